// A slow, plain model of the report and the brief answer. It shares no code with the program, and
// works each number out in another way.
import big { Integer }
import ./wording { height_warning, untested_note }

pub data Ratio { part: Integer, whole: Integer }

pub fn ratio(part: Int, whole: Int) -> Ratio {
  Ratio { part: Integer.from_int(part), whole: Integer.from_int(whole) }
}

pub fn Ratio.is_above(self, other: Ratio) -> Bool {
  @part.mul(other.whole).compare(other.part.mul(@whole)) > 0
}

fn divide(a: Integer, b: Integer) -> big.Division {
  a.div_rem_floor(b) else panic("the model never divides by 0")
}

pub fn Ratio.fraction(self) -> Text {
  var a = copy @whole, b = copy @part
  while not b.is_zero() { (a, b) = (copy b, divide(a, b).remainder) }
  "{divide(@part, a).quotient}/{divide(@whole, a).quotient}".trim_suffix("/1")
}

// In hundredths of a percent, after adding `extra` to the scaled numerator.
fn Ratio.hundredths(self, extra: Integer) -> Text {
  points = divide(@part.mul_int(10_000).add(extra), @whole).quotient.to_int() else panic("too big")
  "{points / 100}.{(points % 100).zero_pad(2)}"
}

pub fn Ratio.percent(self) -> Text {
  if @part.is_zero() { return "0%" }
  if @part == @whole { return "100%" }

  nearest = @hundredths(@whole.shr(1))
  if nearest == "0.00" { "<0.01%" } else if nearest == "100.00" { ">99.99%" } else { "{nearest}%" }
}

// Shows the least and the greatest of these chances.
pub fn show(chances: [Ratio], is_exact: Bool) -> Text {
  var low = copy chances[0], high = copy chances[0]
  for chance in chances {
    if low.is_above(chance) { low = chance }
    if chance.is_above(high) { high = chance }
  }

  if not high.is_above(low) {
    return if is_exact { low.fraction() } else { low.percent() }
  }

  if is_exact { return "{low.fraction()} to {high.fraction()}" }
  "{low.hundredths(Integer.from_int(0))}-{high.hundredths(high.whole.sub_int(1))}%"
}

fn choose(n: Int, k: Int) -> Integer {
  var ways = Integer.from_int(if 0 <= k <= n { 1 } else { 0 })
  for i in 0..min(k, n - k) {
    ways = divide(ways.mul_int(n - i), Integer.from_int(i + 1)).quotient
  }

  ways
}

// The chance that `times` future years exceed the reading at `rank`.
pub fn exactly(past: Int, future: Int, rank: Int, times: Int) -> Ratio {
  below = past - rank
  Ratio {
    part: choose(rank - 1 + times, times).mul(choose(below + future - times, future - times)),
    whole: choose(past + future, future),
  }
}

pub fn at_least(past: Int, future: Int, rank: Int, times: Int) -> Ratio {
  whole = choose(past + future, future)
  var part = copy whole
  for fewer in 0..times { part = part.sub(exactly(past, future, rank, fewer).part) }
  Ratio { part, whole }
}

// The same, for a rank that may be 0 or the one below the last.
pub fn at_least_for_height(past: Int, future: Int, rank: Int, times: Int) -> Ratio {
  if rank == 0 or times > future { return ratio(0, 1) }
  if rank > past { ratio(1, 1) } else { at_least(past, future, rank, times) }
}

// The number of pairs of years whose change has this sign.
pub fn pairs(heights: [Int], sign: Int) -> Int {
  var count = 0
  for j, later in heights {
    count += heights[..j].count(earlier => (later - earlier).sign() == sign)
  }

  count
}

// Counts the orderings by their rising pairs, adding each tie above the readings so far. The last
// year is either one of the tie, which rises from all of those, or one of those.
pub fn p_value(heights: [Int]) -> Ratio {
  var counts: List<Integer> = [Integer.from_int(1)], lower = 0
  for tie in heights.sorted().chunks_by(height => height) {
    // Item j has the counts for j of the tie among `others` lower readings.
    var mixed = List.filled(tie.size + 1, counts)
    for others in 1..=lower {
      for j in 1..=tie.size {
        ending_in_tie = copy mixed[j - 1]
        mixed[j].grow_to(ending_in_tie.size + others, Integer.from_int(0))
        for rises, count in ending_in_tie {
          mixed[j][rises + others] = mixed[j][rises + others].add(count)
        }
      }
    }

    counts = mixed[tie.size]
    lower += tie.size
  }

  Ratio { part: sum(counts[pairs(heights, 1)..]), whole: sum(counts) }
}

fn sum(counts: [Integer]) -> Integer {
  var total = Integer.from_int(0)
  for count in counts { total = total.add(count) }
  total
}

// The sentence on missing years, given whether each year from `first_year` on is missing.
pub fn left_out(is_missing: [Bool], first_year: Int) -> Text {
  var runs = List<Text>(), year = first_year
  for run in is_missing.chunks_by(flag => flag) {
    if run[0] {
      runs.push(if run.size == 1 { "{year}" } else { "{year} to {year + run.size - 1}" })
    }

    year += run.size
  }

  count = is_missing.count(flag => flag)
  if count == 0 {
    ""
  } else {
    " Left out: {count.with_noun("missing year")} ({runs.join(", ")})."
  }
}

// What a user asks. `percent` is the risk.
pub data Question { heights: List<Int>, years: Int, allowed: Int, percent: Int, is_exact: Bool }

// The chance of an event at each rank that `height` could have.
fn Question.chances(self, height: Int, times: Int, or_more: Bool) -> List<Ratio> {
  above = @heights.count(other => other > height)
  List.filled_by(@heights.count(other => other == height), i => if or_more {
    at_least(@heights.size, @years, above + i + 1, times)
  } else {
    exactly(@heights.size, @years, above + i + 1, times)
  })
}

pub fn Question.table(self) -> Text {
  var columns: List<(Int, Bool)> = [(1, false), (2, false), (1, true), (2, true), (3, true)]
  var text = "Level Rank Once Twice 1 or more 2 or more 3 or more"
  if @allowed > 2 {
    columns.push((@allowed + 1, true))
    text.add(" {@allowed + 1} or more")
  }

  var above = 0
  for tie in @heights.sorted().reversed().chunks_by(height => height) {
    text.add(" {tie[0]} {above + 1}")
    above += tie.size
    if tie.size > 1 { text.add("-{above}") }
    for (times, or_more) in columns {
      text.add(" {show(@chances(tie[0], times, or_more), @is_exact)}")
    }
  }

  text
}

fn Question.is_too_risky(self, chance: Ratio) -> Bool { chance.is_above(ratio(@percent, 100)) }

fn Question.risk(self, height: Int) -> Text {
  risks = @chances(height, @allowed + 1, true)
  text = "{show(risks, false)} ({show(risks, true)})"
  if risks.size == 1 {
    text
  } else {
    "{text}, depending on how its {risks.size} tied readings rank"
  }
}

fn Question.needed(self, rank: Int) -> Int {
  var needed = rank
  while @is_too_risky(at_least(needed, @years, rank, @allowed + 1)) { needed += 1 }
  needed
}

fn Question.length(self, rank: Int) -> Text {
  needed = @needed(rank)
  more = needed - @heights.size
  remark = if more > 0 { "{more.with_commas()} more than it has" } else { "which it has" }
  "{needed.with_noun("reading")}, {remark}"
}

pub fn Question.recommendation(self) -> Text {
  for height in @heights.sorted() {
    if not @chances(height, @allowed + 1, true).any(risk => @is_too_risky(risk)) {
      return "The lowest recorded level that meets the target is {height}. "
        + "Its risk is {@risk(height)}."
    }
  }

  highest = @heights.max() else panic("a record has a reading")
  tied = @heights.count(height => height == highest)
  start = "The record is TOO SHORT to name a level that meets the target. "
    + "Even its highest, {highest}, has a risk of {@risk(highest)}."
  if tied == 1 {
    return "{start} The record needs {@length(1)}, for its highest reading by then to meet the "
      + "target."
  }

  "{start} While they tie for the highest, the record needs {@length(tied)}. "
    + "With no tie for the highest, it needs {@length(1)}."
}

pub fn Question.brief_answer(self) -> Text {
  for height in @heights.sorted() {
    risks = @chances(height, @allowed + 1, true)
    if not risks.any(risk => @is_too_risky(risk)) {
      return "Lowest level that meets the target: {height}, risk {show(risks, @is_exact)}."
    }
  }

  tied = @heights.count(height => height == @heights.max())
  start = "TOO SHORT: {@heights.size.with_noun("reading")}, needs {@needed(tied).with_commas()}"
  if tied == 1 { return "{start}." }

  "{start}, or {@needed(1).with_commas()} with no tie for the highest."
}

// The chance of `times` or more exceedances in `years` years, at each rank that `wall` could have.
fn Question.wall_chances(self, wall: Int, years: Int, times: Int) -> List<Ratio> {
  above = @heights.count(height => height > wall)
  tied = @heights.count(height => height == wall)
  ranks: List<Int> = if tied == 0 {
    [above, above + 1]
  } else {
    List.filled_by(tied, i => above + i + 1)
  }

  ranks.map(rank => at_least_for_height(@heights.size, years, rank, times))
}

fn Question.is_safe(self, wall: Int, years: Int, allowed: Int) -> Bool {
  not @wall_chances(wall, years, allowed + 1).any(risk => @is_too_risky(risk))
}

pub fn Question.wall_table(self, walls: [Int]) -> Text {
  var columns: List<Int> = [1, 2, 3]
  if @allowed > 2 { columns.push(@allowed + 1) }

  var text = "Height " + columns.map(times => "{times} or more").join(" ")
  for wall in walls {
    text.add(" {wall}")
    for times in columns {
      text.add(" {show(@wall_chances(wall, @years, times), @is_exact)}")
    }
  }

  text
}

// The readings are for the years from 2001 on.
fn Question.wall_history(self, wall: Int) -> Text {
  if @heights.all(height => height < wall) {
    return "no reading. It's higher than the record, and ranks can't say how much safer that makes it."
  }

  var runs = List<Text>(), year = 2001
  for run in @heights.chunks_by(height => height > wall) {
    if run[0] > wall {
      runs.push(if run.size == 1 { "{year}" } else { "{year} to {year + run.size - 1}" })
    }

    year += run.size
  }

  count = @heights.count(height => height > wall)
  if count == 0 { "no reading." } else { "{count.with_noun("reading")} ({runs.join(", ")})." }
}

pub fn Question.wall_paragraph(self, wall: Int) -> Text {
  risks = @wall_chances(wall, @years, @allowed + 1)
  too_risky = risks.count(risk => @is_too_risky(risk))
  verdict = if too_risky == 0 {
    "it MEETS"
  } else if too_risky == risks.size {
    "it MISSES"
  } else {
    "the record CAN'T TELL whether it meets"
  }

  var planned = 0, longest = @allowed
  while not @is_safe(wall, @years, planned) { planned += 1 }
  while @is_safe(wall, longest + 1, @allowed) { longest += 1 }

  period = if @years == 1 { "year" } else { "{@years} years" }
  lasting = if longest == @allowed {
    "It isn't known to meet the target for any period."
  } else {
    "It's known to meet the target for up to {longest.with_noun("year")}."
  }

  "{wall} was exceeded by {@wall_history(wall)} Its risk is {show(risks, false)} "
    + "({show(risks, true)}), so {verdict} the target. At a {@percent}.00% risk, plan for "
    + "{planned.with_noun("exceedance")} in the next {period}. {lasting}"
}

pub fn Question.wall_caution(self) -> Text {
  if not p_value(@heights).is_above(ratio(5, 100)) {
    height_warning
  } else if p_value(@heights.sorted()).is_above(ratio(5, 100)) {
    untested_note
  } else {
    ""
  }
}

pub fn Question.brief_line(self, wall: Int) -> Text {
  risks = @wall_chances(wall, @years, @allowed + 1)
  verdict = if risks.all(risk => @is_too_risky(risk)) {
    "MISSES"
  } else if risks.any(risk => @is_too_risky(risk)) {
    "CAN'T TELL"
  } else {
    "MEETS"
  }

  "Height {wall}: {verdict}, risk {show(risks, @is_exact)}."
}
