// Puts the results into words.
part report/heights_section, report/brief
part report/cautions, report/tables, report/wrapping, report/years

import big { Integer }
import system
import unicode
import ./advice { Shortfall }
import ./chance { Bounds, Chance }
import ./heights { Height }
import ./levels { Level, best_rank, worst_rank }
import ./odds { Event }
import ./orderings
import ./ranks { Ranks }
import ./record { Reading, Record, Span }
import ./target { Target }
import ./trend { Trend }

// How the odds are shown.
pub type Notation = percent | fraction

pub fn write(record: Record, target: Target, heights: [Height], notation: Notation) -> Text {
  spec usual = main_sections(record, target, trend.measure(record), notation)
  claim if heights.is_empty() {
    result == usual
  } else {
    result
      == usual + "\n" + heights_section(record, target, heights, trend.measure(record), notation)
  }

  // Advice is never given without a caution if the water has never once been lower than before.
  claim if trend.pairs_with(record.readings, -1) == 0 {
    usual.ends_with(recommendation_warning) or usual.ends_with(recommendation_untested_note)
  }

  measured = trend.measure(record)
  sections = main_sections(record, target, measured, notation)
  if heights.is_empty() { return sections }

  sections + "\n" + heights_section(record, target, heights, measured, notation)
}

// The sections that every report has. Only the section on heights may follow them.
fn main_sections(record: Record, target: Target, measured: Trend, notation: Notation) -> Text {
  claim result.starts_with(record_section(record))
  claim result.contains(odds_section(record, target, notation))
  claim result.contains(trend_section(measured, notation))
  claim result.contains(advice_section(record, target))
  claim result.ends_with(advice_section(record, target) + caution_due(measured, :recommendation))

  sections = [
    record_section(record),
    odds_section(record, target, notation),
    trend_section(measured, notation),
    advice_section(record, target),
  ]

  sections.join("\n") + caution(measured, :recommendation)
}

fn record_section(record: Record) -> Text {
  var text = "{record.readings.size.with_noun("reading")}, "
  text.add("{year_range_text(record.first_year, record.last_year)}.")
  "RECORD\n" + paragraph(text + left_out_sentence(record) + mark_sentences(record))
}

// The sentence on any missing years, with a space before it.
fn left_out_sentence(record: Record) -> Text {
  claim result
    == if record.readings.size == record.last_year - record.first_year + 1 {
      ""
    } else {
      " Left out: {count_and_years(record.gaps(), "missing year")}."
    }

  gaps = record.gaps()
  if gaps.is_empty() { "" } else { " Left out: {count_and_years(gaps, "missing year")}." }
}

// A sentence for each mark that matches no year, with a space before it.
fn mark_sentences(record: Record) -> Text {
  var text = ""
  for mark in record.unmatched_marks {
    // This escapes any line break or other control character in the mark.
    text.add(system.unquoted_line(" No year has the --missing mark \"{mark}\".").unquoted())
  }

  text
}

// Whether these are the least and the greatest chance of `event`, over every rank that `reading`
// could have. For a reading that doesn't tie, both are its exact chance.
spec fn are_bounds_for(
  bounds: Bounds,
  reading: Reading,
  event: Event,
  record: Record,
  target: Target,
) -> Bool {
  past = record.readings.size
  first = best_rank(record.readings, reading)
  last = worst_rank(record.readings, reading)
  all = orderings.total(past, target.years)
  (every rank in first..=last {
    bounds.low.is_within(event.count(past, target.years, rank), all)
      and bounds.high.is_at_least(event.count(past, target.years, rank), all)
  })
    and (any rank in first..=last {
      odds.is_share(bounds.low, event.count(past, target.years, rank), past, target.years)
    })
    and any rank in first..=last {
      odds.is_share(bounds.high, event.count(past, target.years, rank), past, target.years)
    }
}

fn bounds_at(level: Level, event: Event, record: Record, target: Target) -> Bounds {
  claim if level.is_in(record.readings) {
    are_bounds_for(result, level.reading, event, record, target)
  }

  level.ranks.level_bounds(event, target.years)
}

fn rank_cell(level: Level) -> Text {
  if level.is_tied() { "{level.ranks.first}-{level.ranks.last}" } else { "{level.ranks.first}" }
}

fn odds_row(level: Level, record: Record, target: Target, notation: Notation) -> List<Text> {
  spec events = columns(target)
  claim result.size == 2 + events.size
  claim result[0] == level.reading.written and result[1] == rank_cell(level)
  claim every i, event in events {
    result[2 + i] == cell(bounds_at(level, event, record, target), notation)
  }

  var row: List<Text> = [level.reading.written, rank_cell(level)]
  for event in columns(target) {
    row.push(cell(bounds_at(level, event, record, target), notation))
  }

  row
}

// The headings, and then a row for each level.
fn odds_rows(record: Record, target: Target, notation: Notation) -> List<List<Text>> {
  spec ranked = levels.list(record.readings)
  spec events = columns(target)
  claim result.size == 1 + ranked.size
  claim result[0].size == 2 + events.size
  claim every i, event in events { result[0][2 + i] == heading(event) }
  claim every i, level in ranked { result[1 + i] == odds_row(level, record, target, notation) }

  var rows: List<List<Text>> = [["Level", "Rank"]]
  for event in columns(target) { rows[0].push(heading(event)) }
  for level in levels.list(record.readings) { rows.push(odds_row(level, record, target, notation)) }
  rows
}

fn odds_section(record: Record, target: Target, notation: Notation) -> Text {
  claim result.ends_with(aligned(odds_rows(record, target, notation)))

  var text = "How often each level will be exceeded in {next_years(target.years)}, "
  text.add("if all orderings of the past and future years are equally likely.")
  if levels.list(record.readings).any(level => level.is_tied()) {
    text.add(" Tied readings could hold their ranks in any order, so their rows give the least ")
    text.add("and the greatest chance among those ranks.")
  }

  "ODDS\n{paragraph(text)}\n{aligned(odds_rows(record, target, notation))}"
}

// A p-value that's a little above the limit rounds to it, and would then seem to fail the test.
fn p_value_text(p_value: Chance, notation: Notation) -> Text {
  figure = cell(Bounds { low: p_value, high: p_value }, notation)
  is_just_over = figure == significance.percent() and not p_value.is_at_most(significance)
  if is_just_over { "just over {figure}" } else { figure }
}

fn trend_section(measured: Trend, notation: Notation) -> Text {
  pairs = measured.pairs
  p_value = p_value_text(measured.p_value, notation)
  var text = "Pairs of years: {pairs.rising.with_commas()} rising, "
  text.add("{pairs.falling.with_commas()} falling, {pairs.tied.with_commas()} tied. ")
  text.add("Of all orderings of these readings, {p_value} rise at least as often. ")

  limit = significance.percent()
  text.add(match measured.verdict(significance) {
    :rising => "That's {limit} or less, so the test FAILS: the record shows a rising trend."
    :no_rise_found => "That's more than {limit}, so the test finds no rising trend."
    :cannot_tell => "The record is too short, or has too many ties, to be tested: "
      + "even a steady rise wouldn't bring that down to {limit}."
  })

  "TREND TEST\n" + paragraph(text)
}

fn advice_section(record: Record, target: Target) -> Text {
  claim result.ends_with(paragraph(recommendation_text(record, target)))

  breach = if target.allowed == 0 {
    "any exceedance"
  } else {
    "more than {target.allowed.with_noun("exceedance")}"
  }

  goal = "Target: at most a {target.risk.percent()} ({target.risk.fraction()}) risk of {breach} "
    + "in {next_years(target.years)}."

  "RECOMMENDATION\n{paragraph(goal)}\n{paragraph(recommendation_text(record, target))}"
}

fn recommendation_text(record: Record, target: Target) -> Text {
  spec chosen = advice.recommend(record.readings, target)
  claim if chosen is :use_level(level) {
    result.starts_with(
      "The lowest recorded level that meets the target is {level.reading.written}. "
    ) and result.ends_with(" {level_risk_text(level, record, target)}.")
  }

  claim if chosen is :too_short(shortfall) {
    result.starts_with("The record is TOO SHORT")
      and result.contains(level_risk_text(shortfall.highest, record, target))
      and result.ends_with(shortfall_sentences(shortfall, record.readings.size))
  }

  match advice.recommend(record.readings, target) {
    :use_level(level) =>
      "The lowest recorded level that meets the target is {level.reading.written}. "
        + "Its risk is {level_risk_text(level, record, target)}."
    :too_short(shortfall) => "The record is TOO SHORT to name a level that meets the target. "
      + "Even its highest, {shortfall.highest.reading.written}, has a risk of "
      + "{level_risk_text(shortfall.highest, record, target)}. "
      + shortfall_sentences(shortfall, record.readings.size)
  }
}

// This always gives the fraction, since a rounded risk can look equal to a target that it misses.
fn risk_text(bounds: Bounds) -> Text { "{bounds.percent()} ({bounds.fractions()})" }

fn level_risk_text(level: Level, record: Record, target: Target) -> Text {
  spec of_breach = bounds_at(level, target.breach(), record, target)
  claim result.starts_with("{of_breach.percent()} ({of_breach.fractions()})")

  risk = risk_text(bounds_at(level, target.breach(), record, target))
  if not level.is_tied() { return risk }

  "{risk}, depending on how its {level.tie_size()} tied readings rank"
}

fn shortfall_sentences(shortfall: Shortfall, past: Int) -> Text {
  claim result.contains("needs {readings_needed_text(shortfall.needed, past)}")
  claim if shortfall.highest.is_tied() {
    result.starts_with(
      "While they tie for the highest, the record needs "
        + readings_needed_text(shortfall.needed_if_tied, past)
    )
  }

  untied = readings_needed_text(shortfall.needed, past)
  if not shortfall.highest.is_tied() {
    return "The record needs {untied}, for its highest reading by then to meet the target."
  }

  tied = readings_needed_text(shortfall.needed_if_tied, past)
  "While they tie for the highest, the record needs {tied}. "
    + "With no tie for the highest, it needs {untied}."
}

// As in "180 readings, 145 more than it has".
fn readings_needed_text(needed: Integer, past: Int) -> Text {
  claim result.starts_with("{needed.decimal().with_commas()} reading")

  more = needed.sub_int(past)
  noun = if needed.to_int() == 1 { "reading" } else { "readings" }
  remark = if more.sign() > 0 {
    "{more.decimal().with_commas()} more than it has"
  } else {
    "which it has"
  }

  "{needed.decimal().with_commas()} {noun}, {remark}"
}
