// How the counts of orderings change when one reading is added.
part of shuffles

pub proof fn parts_of_sizes(sizes: [Int], level: Int) {
  require are_sizes(sizes), 0 <= level < sizes.size
  claim sizes[..level].sum() >= 0
  claim sizes[..level + 1].sum() == sizes[..level].sum() + sizes[level]
  claim sizes[..level + 1].sum() <= sizes.sum()
  claim if sizes[level] > 0 { are_sizes(without_one(sizes, level)) }
}

proof fn either_order(sizes: [Int], a: Int, b: Int) {
  require 0 <= a < sizes.size, 0 <= b < sizes.size, a != b
  claim without_one(without_one(sizes, a), b) == without_one(without_one(sizes, b), a)
  claim without_one(sizes, a)[b] == sizes[b] and without_one(sizes, b)[a] == sizes[a]
}

// If `size` of the n readings have some height, a share size / n of the orderings end in it.
pub proof fn total_with_one_more(sizes: [Int], level: Int) {
  require are_sizes(sizes), 0 <= level < sizes.size, sizes[level] > 0
  claim total(sizes) * sizes[level] == total(without_one(sizes, level)) * sizes.sum()
  decreases (max(sizes.sum(), 0), sizes.size + 1)

  total_of_highest(sizes, level, sizes.size)
}

// The same, for the orderings that end in one of the `levels` highest levels.
proof fn total_of_highest(sizes: [Int], level: Int, levels: Int) {
  require are_sizes(sizes), 0 <= level < sizes.size, sizes[level] > 0, 0 <= levels <= sizes.size
  claim total_by_last_year(sizes, levels) * sizes[level]
    == total(without_one(sizes, level)) * sizes[..levels].sum()
  decreases (max(sizes.sum(), 0), levels)

  if levels > 0 {
    other = levels - 1
    parts_of_sizes(sizes, other)
    total_of_highest(sizes, level, other)
    if other != level and sizes[other] > 0 {
      either_order(sizes, level, other)
      total_with_one_more(without_one(sizes, other), level)
      total_with_one_more(without_one(sizes, level), other)
    }
  }
}

// MacMahon's theorem, one reading at a time. As a polynomial in q, the counts are multiplied by
// 1 - q^n and divided by 1 - q^size.
pub proof fn at_most_with_one_more(sizes: [Int], level: Int, falls: Int) {
  require are_sizes(sizes), 0 <= level < sizes.size, sizes[level] > 0

  spec fewer = without_one(sizes, level)
  claim at_most(sizes, falls) - at_most(sizes, falls - sizes[level])
    == at_most(fewer, falls) - at_most(fewer, falls - sizes.sum())

  decreases (max(sizes.sum(), 0), sizes.size + 1)

  at_most_of_highest(sizes, level, falls, sizes.size)
}

// The same, for the orderings that end in one of the `levels` highest levels. The sum telescopes.
proof fn at_most_of_highest(sizes: [Int], level: Int, falls: Int, levels: Int) {
  require are_sizes(sizes), 0 <= level < sizes.size, sizes[level] > 0, 0 <= levels <= sizes.size

  spec fewer = without_one(sizes, level)
  claim at_most_by_last_year(sizes, falls, levels)
      - at_most_by_last_year(sizes, falls - sizes[level], levels)
    == at_most(fewer, falls) - at_most(fewer, falls - sizes[..levels].sum())

  decreases (max(sizes.sum(), 0), levels)

  if levels > 0 {
    other = levels - 1
    left = falls - sizes[..other].sum()
    at_most_of_highest(sizes, level, falls, other)
    if other != level and sizes[other] > 0 {
      // Taking out the two readings in either order leaves the same ones, so the two agree.
      either_order(sizes, level, other)
      at_most_with_one_more(without_one(sizes, other), level, left)
      at_most_with_one_more(fewer, other, left)
    }
  }
}

pub proof fn untied_pairs_with_one_more(sizes: [Int], level: Int) {
  require 0 <= level < sizes.size
  claim untied_pairs(sizes) == untied_pairs(without_one(sizes, level)) + sizes.sum() - sizes[level]
  decreases sizes.size

  last = sizes.size - 1
  if level < last { untied_pairs_with_one_more(sizes[..last], level) }
}

pub proof fn no_readings(sizes: [Int]) {
  require are_sizes(sizes), sizes.sum() <= 0
  claim untied_pairs(sizes) == 0
  decreases sizes.size

  if sizes.size > 0 { no_readings(sizes[..sizes.size - 1]) }
}

// An ordering has from 0 to `untied_pairs` falling pairs.
pub proof fn range_of_falls(sizes: [Int], falls: Int) {
  require are_sizes(sizes)
  claim if falls < 0 { at_most(sizes, falls) == 0 }
  claim if falls >= untied_pairs(sizes) { at_most(sizes, falls) == total(sizes) }
  decreases (max(sizes.sum(), 0), sizes.size + 1)

  if sizes.sum() <= 0 { no_readings(sizes) } else { range_of_highest(sizes, falls, sizes.size) }
}

proof fn range_of_highest(sizes: [Int], falls: Int, levels: Int) {
  require are_sizes(sizes), sizes.sum() > 0, 0 <= levels <= sizes.size
  claim if falls < 0 { at_most_by_last_year(sizes, falls, levels) == 0 }
  claim if falls >= untied_pairs(sizes) {
    at_most_by_last_year(sizes, falls, levels) == total_by_last_year(sizes, levels)
  }

  decreases (max(sizes.sum(), 0), levels)

  if levels > 0 {
    last = levels - 1
    range_of_highest(sizes, falls, last)
    if sizes[last] > 0 {
      untied_pairs_with_one_more(sizes, last)
      range_of_falls(without_one(sizes, last), falls - sizes[..last].sum())
    }
  }
}

pub proof fn none_out_of_range(sizes: [Int], falls: Int) {
  require are_sizes(sizes)
  claim if falls < 0 or falls > untied_pairs(sizes) { exactly(sizes, falls) == 0 }

  range_of_falls(sizes, falls)
  range_of_falls(sizes, falls - 1)
}

pub proof fn one_ordering_never_falls(sizes: [Int]) {
  require are_sizes(sizes)
  claim at_most(sizes, 0) == 1
  decreases max(sizes.sum(), 0)

  if sizes.find_where(size => size > 0) is some(level) {
    at_most_with_one_more(sizes, level, 0)
    range_of_falls(sizes, -sizes[level])
    range_of_falls(without_one(sizes, level), -sizes.sum())
    one_ordering_never_falls(without_one(sizes, level))
  }
}

// The sizes partway through a loop that has placed the readings above `level`, and `count` of its
// own.
pub spec fn placed(sizes: [Int], level: Int, count: Int) -> [Int] {
  opaque

  claim result.size == sizes.size
  claim every i in 0..sizes.size {
    result[i] == if i < level { sizes[i] } else if i == level { count } else { 0 }
  }

  range_list(0, sizes.size)
    .map(i => if i < level { sizes.get(i) else 0 } else if i == level { count } else { 0 })
}

pub proof fn placing_starts(sizes: [Int]) {
  spec start = placed(sizes, 0, 0)
  claim start.sum() == 0 and untied_pairs(start) == 0
  claim total(start) == 1 and exactly(start, 0) == 1
  claim placed(sizes, sizes.size, 0) == sizes
}

pub proof fn placing_one(sizes: [Int], level: Int, count: Int) {
  require are_sizes(sizes), 0 <= level < sizes.size, count > 0

  spec before = placed(sizes, level, count - 1)
  spec after = placed(sizes, level, count)
  claim are_sizes(before) and are_sizes(after)
  claim without_one(after, level) == before
  claim count == after[level] <= after.sum() == before.sum() + 1
}

pub proof fn placing_moves_on(sizes: [Int], level: Int) {
  require 0 <= level < sizes.size
  claim placed(sizes, level, sizes[level]) == placed(sizes, level + 1, 0)
}
