// The exact, one-sided Mann-Kendall test for a rising trend.
import big { Integer }
import ./chance { Chance }
import ./levels
import ./record { Record }

// A pair of years rises if the later one has the higher reading.
pub data Pairs { rising: Size = 0, falling: Size = 0, tied: Size = 0 }

// `p_value` is the share of the readings' orderings that have at least as many rising pairs as the
// record has. `least_p_value` is what it would be if the same readings had only ever risen.
pub data Trend { pairs: Pairs, p_value: Chance, least_p_value: Chance }

pub type Verdict = rising | no_rise_found | cannot_tell

pub fn Trend.verdict(self, significance: Chance) -> Verdict {
  claim (result == :rising) == @p_value.is_at_most(significance)

  if @p_value.is_at_most(significance) { return :rising }
  if @least_p_value.is_at_most(significance) { :no_rise_found } else { :cannot_tell }
}

pub fn measure(record: Record) -> Trend {
  pairs = count_pairs(record)
  tie_sizes = levels.list(record.readings).map(level => level.tie_size())

  // Every ordering has the same tied pairs, so more rising pairs means fewer falling ones.
  var as_steep = Integer.from_int(0)
  for count in orderings_by_falling_pairs(tie_sizes, pairs.falling) {
    as_steep = as_steep.add(count)
  }

  all = count_orderings(tie_sizes)
  Trend {
    pairs,
    p_value: Chance { numerator: as_steep, denominator: all },
    least_p_value: Chance { numerator: Integer.from_int(1), denominator: all },
  }
}

fn count_pairs(record: Record) -> Pairs {
  var pairs = Pairs {}
  for index, later in record.readings {
    for earlier in record.readings[..index] {
      match later.height.compare(earlier.height) {
        1 => pairs.rising += 1
        -1 => pairs.falling += 1
        else => pairs.tied += 1
      }
    }
  }

  pairs
}

// Returns n! divided by the factorial of each tie's size, since swapping tied readings changes
// nothing.
fn count_orderings(tie_sizes: [Int]) -> Integer {
  var count = Integer.from_int(1), placed = 0
  for size in tie_sizes {
    for place in 1..=size {
      placed += 1
      count = count.mul_int(placed).div_rounded(Integer.from_int(place), :floor)
        else panic("a place isn't 0")
    }
  }

  count
}

// Returns how many orderings have 0, 1 and so on up to `most` falling pairs.
//
// By MacMahon's theorem, these are the coefficients of the polynomial in q that results if each
// factor k in `count_orderings` is replaced by 1 - q^k. No coefficient depends on a later one, so
// those past `most` are never worked out.
fn orderings_by_falling_pairs(tie_sizes: [Int], most: Size) -> List<Integer> {
  var counts: List<Integer> = [Integer.from_int(1)], placed = 0
  for size in tie_sizes {
    for place in 1..=size {
      placed += 1
      counts.grow_to(min(counts.size + placed - place, most + 1), Integer.from_int(0))

      // Multiply by 1 - q^placed, and divide by 1 - q^place.
      for i in reverse placed..counts.size { counts[i] = counts[i].sub(counts[i - placed]) }
      for i in place..counts.size { counts[i] = counts[i].add(counts[i - place]) }
    }
  }

  counts
}
