// The exact, one-sided Mann-Kendall test for a rising trend.
part proofs/trend

import big { Integer }
import ./chance { Chance }
import ./levels
import ./record { Reading, Record }
import ./shuffles

// A pair of years rises if the later one has the higher reading.
pub data Pairs { rising: Size = 0, falling: Size = 0, tied: Size = 0 }

// `p_value` is the share of the readings' orderings that have at least as many rising pairs as the
// record has. `least_p_value` is what it would be if the same readings had only ever risen.
pub data Trend { pairs: Pairs, p_value: Chance, least_p_value: Chance }

pub type Verdict = rising | no_rise_found | cannot_tell

pub fn Trend.verdict(self, significance: Chance) -> Verdict {
  claim (result == :rising) == @p_value.is_at_most(significance)
  claim if result != :rising {
    (result == :no_rise_found) == @least_p_value.is_at_most(significance)
  }

  if @p_value.is_at_most(significance) { return :rising }
  if @least_p_value.is_at_most(significance) { :no_rise_found } else { :cannot_tell }
}

// The number of pairs of years in which the later reading is higher (1), equal (0) or lower (-1).
pub spec fn pairs_with(readings: [Reading], sign: Int) -> Int {
  later = readings.last() else return 0
  before = readings[..readings.size - 1]
  pairs_with(before, sign) + before.count(earlier => later.height.compare(earlier.height) == sign)
}

pub spec fn Pairs.are_of(self, readings: [Reading]) -> Bool {
  @rising == pairs_with(readings, 1)
    and @falling == pairs_with(readings, -1)
    and @tied == pairs_with(readings, 0)
}

// Whether `chance` is the share of the orderings that have at most `falls` falling pairs.
pub spec fn is_share(chance: Chance, sizes: [Int], falls: Int) -> Bool {
  chance.numerator.value() == shuffles.at_most(sizes, falls)
    and chance.denominator.value() == shuffles.total(sizes)
}

pub fn measure(record: Record) -> Trend {
  spec sizes = levels.list(record.readings).map(level => level.ranks.last - level.ranks.first + 1)
  claim result.pairs.are_of(record.readings)
  claim is_share(result.p_value, sizes, pairs_with(record.readings, -1))
  claim is_share(result.least_p_value, sizes, 0)

  pairs = count_pairs(record.readings)
  tie_sizes = levels.list(record.readings).map(level => level.tie_size())
  proof shuffles.one_ordering_never_falls(tie_sizes)

  // Every ordering has the same tied pairs, so more rising pairs means fewer falling ones.
  as_steep = count_as_steep(tie_sizes, pairs.falling)
  all = count_orderings(tie_sizes)
  Trend {
    pairs,
    p_value: Chance { numerator: as_steep, denominator: all },
    least_p_value: Chance { numerator: Integer.from_int(1), denominator: all },
  }
}

fn count_pairs(readings: [Reading]) -> Pairs {
  claim result.are_of(readings)

  var pairs = Pairs {}
  for index, later in readings {
    // The pairs among the earlier years are counted, and this adds those that end in `later`.
    invariant pairs.are_of(readings[..index])

    spec start = pairs
    for at, earlier in readings[..index] {
      spec done = readings[..at]

      invariant pairs.rising
        == start.rising + done.count(other => later.height.compare(other.height) == 1)
      invariant pairs.falling
        == start.falling + done.count(other => later.height.compare(other.height) == -1)
      invariant pairs.tied
        == start.tied + done.count(other => later.height.compare(other.height) == 0)

      match later.height.compare(earlier.height) {
        1 => pairs.rising += 1
        -1 => pairs.falling += 1
        else => pairs.tied += 1
      }
    }
  }

  pairs
}

// Returns n! divided by the factorial of each tie's size, since swapping tied readings changes
// nothing.
fn count_orderings(sizes: [Int]) -> Integer {
  proved require shuffles.are_sizes(sizes)
  claim result.value() == shuffles.total(sizes)

  var count = Integer.from_int(1), placed = 0
  for level, size in sizes {
    invariant placed == shuffles.placed(sizes, level, 0).sum()
    invariant count.value() == shuffles.total(shuffles.placed(sizes, level, 0))

    for place in 1..size + 1 {
      invariant placed == shuffles.placed(sizes, level, place - 1).sum()
      invariant count.value() == shuffles.total(shuffles.placed(sizes, level, place - 1))

      proof shuffles.placing_one(sizes, level, place)
      proof shuffles.total_with_one_more(shuffles.placed(sizes, level, place), level)
      placed += 1
      count = count.mul_int(placed).div_rounded(Integer.from_int(place), :floor)
        else panic("a place isn't 0")
    }

    proof shuffles.placing_moves_on(sizes, level)
  }

  count
}

// Returns how many orderings have at most `most` falling pairs.
fn count_as_steep(sizes: [Int], most: Size) -> Integer {
  proved require shuffles.are_sizes(sizes)
  claim result.value() == shuffles.at_most(sizes, most)

  counts = orderings_by_falling_pairs(sizes, most)
  proof shuffles.range_of_falls(sizes, -1)
  proof shuffles.range_of_falls(sizes, most)
  proof shuffles.range_of_falls(sizes, counts.size - 1)
  var sum = Integer.from_int(0)
  for falls, count in counts {
    invariant sum.value() == shuffles.at_most(sizes, falls - 1)

    sum = sum.add(count)
  }

  sum
}

// Whether `counts` has the orderings with each number of falling pairs, up to `most`.
spec fn are_counts(counts: [Integer], sizes: [Int], most: Int) -> Bool {
  counts.size == min(shuffles.untied_pairs(sizes), most) + 1
    and every falls in 0..counts.size { counts[falls].value() == shuffles.exactly(sizes, falls) }
}

// Returns how many orderings have 0, 1 and so on up to `most` falling pairs.
//
// By MacMahon's theorem, these are the coefficients of the polynomial in q that results if each
// factor k in `count_orderings` is replaced by 1 - q^k. No coefficient depends on a later one, so
// those past `most` are never worked out.
fn orderings_by_falling_pairs(sizes: [Int], most: Size) -> List<Integer> {
  proved require shuffles.are_sizes(sizes)
  claim are_counts(result, sizes, most)

  var counts: List<Integer> = [Integer.from_int(1)], placed = 0

  // With no readings there's one ordering, and it never falls.
  proof shuffles.placing_starts(sizes)
  for level, size in sizes {
    invariant placed == shuffles.placed(sizes, level, 0).sum()

    // `counts` is right for the readings that have been placed.
    invariant are_counts(counts, shuffles.placed(sizes, level, 0), most)

    for place in 1..size + 1 {
      invariant placed == shuffles.placed(sizes, level, place - 1).sum()
      invariant are_counts(counts, shuffles.placed(sizes, level, place - 1), most)

      spec before = shuffles.placed(sizes, level, place - 1)
      spec after = shuffles.placed(sizes, level, place)
      proof shuffles.placing_one(sizes, level, place)
      proof shuffles.untied_pairs_with_one_more(after, level)
      placed += 1
      counts.grow_to(min(counts.size + placed - place, most + 1), Integer.from_int(0))
      prove every falls in 0..counts.size {
        counts[falls].value() == shuffles.exactly(before, falls)
      } by {
        shuffles.none_out_of_range(before, falls)
      }

      spec was = counts
      multiply_by_factor(edit counts, placed)
      spec product = counts
      divide_by_factor(edit counts, place)
      proof counts_with_one_more(was, product, counts, after, level, counts.size)
    }

    proof shuffles.placing_moves_on(sizes, level)
  }

  counts
}

spec fn coefficient(polynomial: [Integer], power: Int) -> Int {
  if 0 <= power < polynomial.size { polynomial[power].value() } else { 0 }
}

// Whether `product` is `factor` times 1 - q^power, as far as they go.
spec fn is_product(product: [Integer], factor: [Integer], power: Int) -> Bool {
  product.size == factor.size and every i in 0..product.size {
    product[i].value() == factor[i].value() - coefficient(factor, i - power)
  }
}

// Multiplies by 1 - q^power.
fn multiply_by_factor(edit polynomial: [Integer], power: Int) {
  require power > 0
  claim is_product(polynomial, old polynomial, power)

  for i in reverse power..polynomial.size {
    invariant every j in i..polynomial.size {
      polynomial[j].value() == (old polynomial)[j].value() - coefficient(old polynomial, j - power)
    }

    polynomial[i] = polynomial[i].sub(polynomial[i - power])
  }
}

// Divides by 1 - q^power.
fn divide_by_factor(edit polynomial: [Integer], power: Int) {
  require power > 0
  claim is_product(old polynomial, polynomial, power)

  for i in power..polynomial.size {
    invariant every j in i..polynomial.size { polynomial[j].value() == (old polynomial)[j].value() }
    invariant every j in 0..min(i, polynomial.size) {
      (old polynomial)[j].value() == polynomial[j].value() - coefficient(polynomial, j - power)
    }

    polynomial[i] = polynomial[i].add(polynomial[i - power])
  }
}
