// A slow, plain model of the report's numbers. It shares no code with the program, and works each
// number out in another way.
import big { Integer }

pub data Ratio { part: Integer, whole: Integer }

pub fn ratio(part: Int, whole: Int) -> Ratio {
  Ratio { part: Integer.from_int(part), whole: Integer.from_int(whole) }
}

pub fn Ratio.is_above(self, other: Ratio) -> Bool {
  @part.mul(other.whole).compare(other.part.mul(@whole)) > 0
}

fn divide(a: Integer, b: Integer) -> big.Division {
  a.div_rem_floor(b) else panic("the model never divides by 0")
}

pub fn Ratio.fraction(self) -> Text {
  var a = copy @whole, b = copy @part
  while not b.is_zero() { (a, b) = (copy b, divide(a, b).remainder) }
  "{divide(@part, a).quotient}/{divide(@whole, a).quotient}".trim_suffix("/1")
}

// In hundredths of a percent, after adding `extra` to the scaled numerator.
fn Ratio.hundredths(self, extra: Integer) -> Text {
  points = divide(@part.mul_int(10_000).add(extra), @whole).quotient.to_int() else panic("too big")
  "{points / 100}.{(points % 100).zero_pad(2)}"
}

pub fn Ratio.percent(self) -> Text {
  if @part.is_zero() { return "0%" }
  if @part == @whole { return "100%" }

  nearest = @hundredths(@whole.shr(1))
  if nearest == "0.00" { "<0.01%" } else if nearest == "100.00" { ">99.99%" } else { "{nearest}%" }
}

// Shows the least and the greatest of these chances.
pub fn show(chances: [Ratio], is_exact: Bool) -> Text {
  var low = copy chances[0], high = copy chances[0]
  for chance in chances {
    if low.is_above(chance) { low = chance }
    if chance.is_above(high) { high = chance }
  }

  if not high.is_above(low) {
    return if is_exact { low.fraction() } else { low.percent() }
  }

  if is_exact { return "{low.fraction()} to {high.fraction()}" }
  "{low.hundredths(Integer.from_int(0))}-{high.hundredths(high.whole.sub_int(1))}%"
}

fn choose(n: Int, k: Int) -> Integer {
  var ways = Integer.from_int(if 0 <= k <= n { 1 } else { 0 })
  for i in 0..min(k, n - k) {
    ways = divide(ways.mul_int(n - i), Integer.from_int(i + 1)).quotient
  }

  ways
}

// The chance that `times` future years exceed the reading at `rank`.
pub fn exactly(past: Int, future: Int, rank: Int, times: Int) -> Ratio {
  below = past - rank
  Ratio {
    part: choose(rank - 1 + times, times).mul(choose(below + future - times, future - times)),
    whole: choose(past + future, future),
  }
}

pub fn at_least(past: Int, future: Int, rank: Int, times: Int) -> Ratio {
  whole = choose(past + future, future)
  var part = copy whole
  for fewer in 0..times { part = part.sub(exactly(past, future, rank, fewer).part) }
  Ratio { part, whole }
}

// The same, for a rank that may be 0 or the one below the last.
pub fn at_least_for_height(past: Int, future: Int, rank: Int, times: Int) -> Ratio {
  if rank == 0 or times > future { return ratio(0, 1) }
  if rank > past { ratio(1, 1) } else { at_least(past, future, rank, times) }
}

// The number of pairs of years whose change has this sign.
pub fn pairs(heights: [Int], sign: Int) -> Int {
  var count = 0
  for j, later in heights {
    count += heights[..j].count(earlier => (later - earlier).sign() == sign)
  }

  count
}

// Counts the orderings by their rising pairs, adding each tie above the readings so far. The last
// year is either one of the tie, which rises from all of those, or one of those.
pub fn p_value(heights: [Int]) -> Ratio {
  var counts: List<Integer> = [Integer.from_int(1)], lower = 0
  for tie in heights.sorted().chunks_by(height => height) {
    // Item j has the counts for j of the tie among `others` lower readings.
    var mixed = List.filled(tie.size + 1, counts)
    for others in 1..=lower {
      for j in 1..=tie.size {
        ending_in_tie = copy mixed[j - 1]
        mixed[j].grow_to(ending_in_tie.size + others, Integer.from_int(0))
        for rises, count in ending_in_tie {
          mixed[j][rises + others] = mixed[j][rises + others].add(count)
        }
      }
    }

    counts = mixed[tie.size]
    lower += tie.size
  }

  Ratio { part: sum(counts[pairs(heights, 1)..]), whole: sum(counts) }
}

fn sum(counts: [Integer]) -> Integer {
  var total = Integer.from_int(0)
  for count in counts { total = total.add(count) }
  total
}

// The sentence on missing years, given whether each year from `first_year` on is missing.
pub fn left_out(is_missing: [Bool], first_year: Int) -> Text {
  var runs = List<Text>(), year = first_year
  for run in is_missing.chunks_by(flag => flag) {
    if run[0] {
      runs.push(if run.size == 1 { "{year}" } else { "{year} to {year + run.size - 1}" })
    }

    year += run.size
  }

  count = is_missing.count(flag => flag)
  if count == 0 {
    ""
  } else {
    " Left out: {count.with_noun("missing year")} ({runs.join(", ")})."
  }
}
