// A slow, plain model of the report and the brief answer. It shares no code with the program, and
// works each number out in another way.
import big { Integer }
import ./wording { untested_note }

pub data Ratio { part: Integer, whole: Integer }

fn ratio(part: Int, whole: Int) -> Ratio {
  Ratio { part: Integer.from_int(part), whole: Integer.from_int(whole) }
}

fn Ratio.is_above(self, other: Ratio) -> Bool {
  @part.mul(other.whole).compare(other.part.mul(@whole)) > 0
}

fn divide(a: Integer, b: Integer) -> big.Division {
  a.div_rem_floor(b) else panic("the model never divides by 0")
}

fn Ratio.fraction(self) -> Text {
  var a = copy @whole, b = copy @part
  while not b.is_zero() { (a, b) = (copy b, divide(a, b).remainder) }
  "{divide(@part, a).quotient}/{divide(@whole, a).quotient}".trim_suffix("/1")
}

// In hundredths of a percent, after adding `extra` to the scaled numerator.
fn Ratio.hundredths(self, extra: Integer) -> Text {
  points = divide(@part.mul_int(10_000).add(extra), @whole).quotient.to_int() else panic("too big")
  "{points / 100}.{(points % 100).zero_pad(2)}"
}

fn Ratio.percent(self) -> Text {
  if @part.is_zero() { return "0%" }
  if @part == @whole { return "100%" }

  nearest = @hundredths(@whole.shr(1))
  if nearest == "0.00" { "<0.01%" } else if nearest == "100.00" { ">99.99%" } else { "{nearest}%" }
}

// Shows the least and the greatest of these chances.
pub fn show(chances: [Ratio], is_exact: Bool) -> Text {
  var low = copy chances[0], high = copy chances[0]
  for chance in chances {
    if low.is_above(chance) { low = chance }
    if chance.is_above(high) { high = chance }
  }

  if not high.is_above(low) {
    return if is_exact { low.fraction() } else { low.percent() }
  }

  if is_exact { return "{low.fraction()} to {high.fraction()}" }
  "{low.hundredths(Integer.from_int(0))}-{high.hundredths(high.whole.sub_int(1))}%"
}

fn choose(n: Int, k: Int) -> Integer {
  var ways = Integer.from_int(if 0 <= k <= n { 1 } else { 0 })
  for i in 0..min(k, n - k) {
    ways = divide(ways.mul_int(n - i), Integer.from_int(i + 1)).quotient
  }

  ways
}

// The chance that `times` future years exceed the reading at `rank`.
fn exactly(past: Int, future: Int, rank: Int, times: Int) -> Ratio {
  below = past - rank
  Ratio {
    part: choose(rank - 1 + times, times).mul(choose(below + future - times, future - times)),
    whole: choose(past + future, future),
  }
}

// A height's rank may also be 0, or the one below the last.
fn at_least(past: Int, future: Int, rank: Int, times: Int) -> Ratio {
  if rank == 0 or times > future { return ratio(0, 1) }
  if rank > past { return ratio(1, 1) }

  whole = choose(past + future, future)
  var part = copy whole
  for fewer in 0..times { part = part.sub(exactly(past, future, rank, fewer).part) }
  Ratio { part, whole }
}

// The number of pairs of years whose change has this sign.
pub fn pairs(readings: [Int], sign: Int) -> Int {
  var count = 0
  for j, later in readings {
    count += readings[..j].count(earlier => (later - earlier).sign() == sign)
  }

  count
}

// Counts the orderings by their rising pairs, adding each tie above the readings so far. The last
// year is either one of the tie, which rises from all of those, or one of those.
fn p_value(readings: [Int]) -> Ratio {
  var counts: List<Integer> = [Integer.from_int(1)], lower = 0
  for tie in readings.sorted().chunks_by(reading => reading) {
    // Item j has the counts for j of the tie among `others` lower readings.
    var mixed = List.filled(tie.size + 1, counts)
    for others in 1..=lower {
      for j in 1..=tie.size {
        ending_in_tie = copy mixed[j - 1]
        mixed[j].grow_to(ending_in_tie.size + others, Integer.from_int(0))
        for rises, count in ending_in_tie {
          mixed[j][rises + others] = mixed[j][rises + others].add(count)
        }
      }
    }

    counts = mixed[tie.size]
    lower += tie.size
  }

  Ratio { part: sum(counts[pairs(readings, 1)..]), whole: sum(counts) }
}

fn sum(counts: [Integer]) -> Integer {
  var total = Integer.from_int(0)
  for count in counts { total = total.add(count) }
  total
}

pub data Trend { p_value: Ratio, is_rising: Bool, is_untested: Bool }

pub fn trend(readings: [Int]) -> Trend {
  observed = p_value(readings)
  Trend {
    p_value: observed,
    is_rising: not observed.is_above(ratio(5, 100)),
    is_untested: p_value(readings.sorted()).is_above(ratio(5, 100)),
  }
}

// What follows a height's paragraph or a brief line, whose warning would be `warning`.
pub fn Trend.caution(self, warning: Str) -> Text {
  if @is_rising { warning } else if @is_untested { untested_note } else { "" }
}

// Counts and lists years, given whether each from `first_year` on is one of them.
fn list_years(is_listed: [Bool], first_year: Int, noun: Str) -> Text {
  var runs = List<Text>(), year = first_year
  for run in is_listed.chunks_by(flag => flag) {
    if run[0] {
      runs.push(if run.size == 1 { "{year}" } else { "{year} to {year + run.size - 1}" })
    }

    year += run.size
  }

  "{is_listed.count(flag => flag).with_noun(noun)} ({runs.join(", ")})"
}

// The sentence on missing years, given whether each year from `first_year` on is missing.
pub fn left_out(is_missing: [Bool], first_year: Int) -> Text {
  if not is_missing.has(true) { return "" }

  " Left out: {list_years(is_missing, first_year, "missing year")}."
}

// What a user asks. `percent` is the risk.
pub data Question { readings: List<Int>, years: Int, allowed: Int, percent: Int, is_exact: Bool }

// The chance of an event at each rank that `height` could have, whether or not it's a level.
fn Question.chances(self, height: Int, times: Int, or_more: Bool) -> List<Ratio> {
  above = @readings.count(reading => reading > height)
  tied = @readings.count(reading => reading == height)
  ranks: List<Int> = if tied == 0 {
    [above, above + 1]
  } else {
    List.filled_by(tied, i => above + i + 1)
  }

  ranks.map(rank => if or_more {
    at_least(@readings.size, @years, rank, times)
  } else {
    exactly(@readings.size, @years, rank, times)
  })
}

fn Question.risks(self, height: Int) -> List<Ratio> { @chances(height, @allowed + 1, true) }

fn Question.is_too_risky(self, chance: Ratio) -> Bool { chance.is_above(ratio(@percent, 100)) }

fn Question.meets(self, height: Int) -> Bool { not @risks(height).any(risk => @is_too_risky(risk)) }

fn Question.misses(self, height: Int) -> Bool { @risks(height).all(risk => @is_too_risky(risk)) }

// The numbers of exceedances that have an "or more" column.
fn Question.columns(self) -> List<Int> {
  if @allowed > 2 { [1, 2, 3, @allowed + 1] } else { [1, 2, 3] }
}

fn Question.or_more_headings(self) -> Text { @columns().map(times => "{times} or more").join(" ") }

fn Question.cells(self, height: Int, counts: [Int], or_more: Bool) -> Text {
  counts.map(times => show(@chances(height, times, or_more), @is_exact)).join(" ")
}

pub fn Question.odds_table(self) -> Text {
  var text = "Level Rank Once Twice {@or_more_headings()}", above = 0
  for tie in @readings.sorted().reversed().chunks_by(reading => reading) {
    text.add(" {tie[0]} {above + 1}")
    above += tie.size
    if tie.size > 1 { text.add("-{above}") }
    text.add(" {@cells(tie[0], [1, 2], false)} {@cells(tie[0], @columns(), true)}")
  }

  text
}

fn Question.level_risk(self, level: Int) -> Text {
  risks = @risks(level)
  text = "{show(risks, false)} ({show(risks, true)})"
  if risks.size == 1 {
    text
  } else {
    "{text}, depending on how its {risks.size} tied readings rank"
  }
}

fn Question.needed(self, rank: Int) -> Int {
  var needed = rank
  while @is_too_risky(at_least(needed, @years, rank, @allowed + 1)) { needed += 1 }
  needed
}

fn Question.needed_text(self, rank: Int) -> Text {
  needed = @needed(rank)
  more = needed - @readings.size
  remark = if more > 0 { "{more.with_commas()} more than it has" } else { "which it has" }
  "{needed.with_noun("reading")}, {remark}"
}

pub fn Question.recommendation(self) -> Text {
  if @readings.sorted().first_where(reading => @meets(reading)) is some(level) {
    return "The lowest recorded level that meets the target is {level}. "
      + "Its risk is {@level_risk(level)}."
  }

  highest = @readings.max() else panic("a record has a reading")
  tied = @readings.count(reading => reading == highest)
  start = "The record is TOO SHORT to name a level that meets the target. "
    + "Even its highest, {highest}, has a risk of {@level_risk(highest)}."
  if tied == 1 {
    return "{start} The record needs {@needed_text(1)}, for its highest reading by then to meet "
      + "the target."
  }

  "{start} While they tie for the highest, the record needs {@needed_text(tied)}. "
    + "With no tie for the highest, it needs {@needed_text(1)}."
}

pub fn Question.brief_recommendation(self) -> Text {
  if @readings.sorted().first_where(reading => @meets(reading)) is some(level) {
    return "Lowest level that meets the target: {level}, risk {show(@risks(level), @is_exact)}."
  }

  tied = @readings.count(reading => reading == @readings.max())
  start = "TOO SHORT: {@readings.size.with_noun("reading")}, needs {@needed(tied).with_commas()}"
  if tied == 1 { return "{start}." }

  "{start}, or {@needed(1).with_commas()} with no tie for the highest."
}

pub fn Question.heights_table(self, heights: [Int]) -> Text {
  rows = heights.map(height => "{height} {@cells(height, @columns(), true)}")
  "Height {@or_more_headings()} {rows.join(" ")}"
}

// The readings are for the years from `first_year` on.
fn Question.exceeded_by(self, height: Int, first_year: Int) -> Text {
  if @readings.all(reading => reading < height) {
    return "no reading. It's higher than the record, and ranks can't say how much safer that "
      + "makes it."
  }

  is_higher = @readings.map(reading => reading > height)
  if is_higher.has(true) {
    "{list_years(is_higher, first_year, "reading")}."
  } else {
    "no reading."
  }
}

pub fn Question.height_paragraph(self, height: Int, first_year: Int) -> Text {
  verdict = if @meets(height) {
    "it MEETS"
  } else if @misses(height) {
    "it MISSES"
  } else {
    "the record CAN'T TELL whether it meets"
  }

  var planned = 0, longest = @allowed
  while not Question { ..self, allowed: planned }.meets(height) { planned += 1 }
  while Question { ..self, years: longest + 1 }.meets(height) { longest += 1 }

  period = if @years == 1 { "year" } else { "{@years} years" }
  lasting = if longest == @allowed {
    "It isn't known to meet the target for any period."
  } else {
    "It's known to meet the target for up to {longest.with_noun("year")}."
  }

  risks = @risks(height)
  "{height} was exceeded by {@exceeded_by(height, first_year)} Its risk is {show(risks, false)} "
    + "({show(risks, true)}), so {verdict} the target. At a {@percent}.00% risk, plan for "
    + "{planned.with_noun("exceedance")} in the next {period}. {lasting}"
}

pub fn Question.brief_height(self, height: Int) -> Text {
  verdict = if @meets(height) { "MEETS" } else if @misses(height) { "MISSES" } else { "CAN'T TELL" }
  "Height {height}: {verdict}, risk {show(@risks(height), @is_exact)}."
}
