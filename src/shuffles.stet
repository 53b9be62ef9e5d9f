// What the p-value means: counts of the orderings of a record's own readings, defined with no
// formula. Only proofs use this module.
//
// `sizes` says how many readings there are of each height, from the highest down. Swapping tied
// readings doesn't make a new ordering. Each count adds up the orderings that end in each height.
part proofs/shuffles

// What's left when one reading of the height at `level` is taken out.
pub spec fn without_one(sizes: [Int], level: Int) -> [Int] {
  claim result.size == sizes.size
  claim if 0 <= level < sizes.size { result.sum() == sizes.sum() - 1 }

  if 0 <= level < sizes.size { sizes.with_item_at(level, sizes[level] - 1) } else { sizes }
}

// The number of orderings.
pub spec fn total(sizes: [Int]) -> Int {
  decreases (max(sizes.sum(), 0), sizes.size + 1)

  if sizes.sum() <= 0 { 1 } else { total_by_last_year(sizes, sizes.size) }
}

// Counts only the orderings that end in one of the first `levels` heights.
spec fn total_by_last_year(sizes: [Int], levels: Int) -> Int {
  decreases (max(sizes.sum(), 0), max(levels, 0))

  if sizes.sum() <= 0 or not (0 < levels <= sizes.size) { return 0 }

  last = levels - 1
  ending_here = if sizes[last] > 0 { total(without_one(sizes, last)) } else { 0 }
  total_by_last_year(sizes, last) + ending_here
}

// The number of orderings in which at most `falls` pairs of years fall.
pub spec fn at_most(sizes: [Int], falls: Int) -> Int {
  decreases (max(sizes.sum(), 0), sizes.size + 1)

  if sizes.sum() > 0 { return at_most_by_last_year(sizes, falls, sizes.size) }
  if falls >= 0 { 1 } else { 0 }
}

spec fn at_most_by_last_year(sizes: [Int], falls: Int, levels: Int) -> Int {
  decreases (max(sizes.sum(), 0), max(levels, 0))

  if sizes.sum() <= 0 or not (0 < levels <= sizes.size) { return 0 }

  // The last year makes a falling pair with each reading that's higher.
  last = levels - 1
  higher = sizes[..last].sum()
  ending_here = if sizes[last] > 0 { at_most(without_one(sizes, last), falls - higher) } else { 0 }
  at_most_by_last_year(sizes, falls, last) + ending_here
}

// The same, with just `falls` falling pairs.
pub spec fn exactly(sizes: [Int], falls: Int) -> Int {
  at_most(sizes, falls) - at_most(sizes, falls - 1)
}

// The number of pairs of readings that don't tie.
pub spec fn untied_pairs(sizes: [Int]) -> Int {
  last = sizes.last() else return 0
  higher = sizes[..sizes.size - 1]
  untied_pairs(higher) + last * higher.sum()
}

pub spec fn are_sizes(sizes: [Int]) -> Bool {
  every size in sizes { size >= 0 }
}
