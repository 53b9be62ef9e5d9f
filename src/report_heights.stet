// The report's section on the client's own heights.
part of report

fn heights_section(
  heights: [Height],
  record: Record,
  target: Target,
  tested: Trend,
  notation: Notation,
) -> Text {
  "HEIGHTS\nHow often each height will be exceeded, as closely as ranks can tell.\n\n"
    + aligned(height_rows(heights, record, target, notation))
    + "\n"
    + heights.map(height => paragraph(answer(height, record, target, tested))).join("\n")
}

// The numbers of exceedances that have an "or more" column in the table of odds.
fn or_more_columns(target: Target) -> List<Count> {
  columns(target).filter_map(event => if event is :at_least(times) { times } else { none })
}

// The headings, and then a row for each height.
fn height_rows(
  heights: [Height],
  record: Record,
  target: Target,
  notation: Notation,
) -> List<List<Text>> {
  var rows: List<List<Text>> = [["Height"]]
  for times in or_more_columns(target) { rows[0].push(heading(:at_least(times))) }
  for height in heights { rows.push(height_row(height, record, target, notation)) }
  rows
}

fn height_row(height: Height, record: Record, target: Target, notation: Notation) -> List<Text> {
  possible = height.ranks(record.readings)
  var row: List<Text> = [height.written]
  for times in or_more_columns(target) {
    row.push(cell(possible.bounds(target.years, times), notation))
  }

  row
}

// A client may be sent this alone, so it has its own caution.
fn answer(height: Height, record: Record, target: Target, tested: Trend) -> Text {
  possible = height.ranks(record.readings)
  var text = history_sentence(height, record)
  if possible.first == 0 {
    text.add(" It's higher than the record, and ranks can't say how much safer that makes it.")
  }

  text.add(" {risk_sentence(possible, target)}")
  text.add(" {plan_sentence(possible, target)}")
  text.add(" {period_sentence(possible, target)}")
  match tested.verdict(significance) {
    :rising => text + " WARNING: The record shows a rising trend, so the real risk may be higher."
    :cannot_tell => text + " Note: The record couldn't be tested for a rising trend."
    :no_rise_found => text
  }
}

fn history_sentence(height: Height, record: Record) -> Text {
  years = height.exceeded_in(record.readings)
  higher = if years.is_empty() { "no reading" } else { count_and_years(years, "reading") }
  "{height.written} was exceeded by {higher}."
}

fn risk_sentence(possible: Ranks, target: Target) -> Text {
  verdict = match possible.verdict(target) {
    :meets => "it MEETS the target"
    :misses => "it MISSES the target"
    :cannot_tell => "the record CAN'T TELL whether it meets the target"
  }

  "Its risk is {risk_text(possible.bounds(target.years, target.allowed + 1))}, so {verdict}."
}

fn plan_sentence(possible: Ranks, target: Target) -> Text {
  planned = target.exceedances_to_plan_for(possible.past, possible.last)
  "At a {target.risk.percent()} risk, plan for {planned.with_noun("exceedance")} in "
    + "{next_years(target.years)}."
}

fn period_sentence(possible: Ranks, target: Target) -> Text {
  period = target.longest_period(possible.past, possible.last)
    else return "It isn't known to meet the target for any period."
  noun = if period.to_int() == 1 { "year" } else { "years" }
  "It's known to meet the target for up to {period.decimal().with_commas()} {noun}."
}
