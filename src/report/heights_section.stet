// The report's section on the client's own heights.
part of report

fn heights_section(
  record: Record,
  target: Target,
  heights: [Height],
  measured: Trend,
  notation: Notation,
) -> Text {
  claim result.contains(aligned(height_rows(record, target, heights, notation)))
  claim every height in heights {
    result.contains(paragraph(height_paragraph_text(height, record, target, measured)))
  }

  var text = "HEIGHTS\nHow often each height will be exceeded, as closely as ranks can tell.\n\n"
    + aligned(height_rows(record, target, heights, notation))
  for height in heights {
    text.add("\n" + paragraph(height_paragraph_text(height, record, target, measured)))
  }

  text
}

// The columns of the table of odds that a height has too.
fn or_more_columns(target: Target) -> List<Event> {
  claim every event: Event {
    result.has(event) == (columns(target).has(event) and event is :at_least(_))
  }

  columns(target).filter(event => event is :at_least(_))
}

// The headings, and then a row for each height.
fn height_rows(
  record: Record,
  target: Target,
  heights: [Height],
  notation: Notation,
) -> List<List<Text>> {
  spec events = or_more_columns(target)
  claim result.size == 1 + heights.size
  claim result[0].size == 1 + events.size
  claim every i, event in events { result[0][1 + i] == heading(event) }
  claim every i, height in heights {
    result[1 + i] == height_row(height, record, target, notation)
  }

  var rows: List<List<Text>> = [["Height"]]
  for event in or_more_columns(target) { rows[0].push(heading(event)) }
  for height in heights { rows.push(height_row(height, record, target, notation)) }
  rows
}

fn height_row(height: Height, record: Record, target: Target, notation: Notation) -> List<Text> {
  spec events = or_more_columns(target)
  claim result.size == 1 + events.size and result[0] == height.written
  claim every i, event in events {
    result[1 + i]
      == cell(height.ranks(record.readings).height_bounds(event, target.years), notation)
  }

  ranks = height.ranks(record.readings)
  var row: List<Text> = [height.written]
  for event in or_more_columns(target) {
    row.push(cell(ranks.height_bounds(event, target.years), notation))
  }

  row
}

fn height_paragraph_text(height: Height, record: Record, target: Target, measured: Trend) -> Text {
  claim result == height_sentences(height, record, target) + caution_due(measured, :height)

  height_sentences(height, record, target) + caution(measured, :height)
}

fn height_sentences(height: Height, record: Record, target: Target) -> Text {
  claim result.starts_with(history_sentence(height, record))
  claim result.ends_with(
    " {risk_sentence(height.ranks(record.readings), target)}"
      + " {plan_sentence(height.ranks(record.readings), target)}"
      + " {period_sentence(height.ranks(record.readings), target)}"
  )

  ranks = height.ranks(record.readings)
  var text = history_sentence(height, record)
  if ranks.first == 0 {
    text.add(" It's higher than the record, and ranks can't say how much safer that makes it.")
  }

  text.add(" {risk_sentence(ranks, target)}")
  text.add(" {plan_sentence(ranks, target)}")
  text.add(" {period_sentence(ranks, target)}")
  text
}

fn history_sentence(height: Height, record: Record) -> Text {
  years = height.exceeded_in(record.readings)
  higher = if years.is_empty() { "no reading" } else { count_and_years(years, "reading") }
  "{height.written} was exceeded by {higher}."
}

fn risk_sentence(ranks: Ranks, target: Target) -> Text {
  spec risk = ranks.height_bounds(target.breach(), target.years)
  claim result.starts_with("Its risk is {risk.percent()} ({risk.fractions()}), so ")
  claim result.ends_with(
    if every rank in ranks.first..=ranks.last { target.is_met(ranks.past, rank) } {
      "it MEETS the target."
    } else if every rank in ranks.first..=ranks.last { not target.is_met(ranks.past, rank) } {
      "it MISSES the target."
    } else {
      "the record CAN'T TELL whether it meets the target."
    }
  )

  verdict = match ranks.verdict(target) {
    :meets => "it MEETS the target"
    :misses => "it MISSES the target"
    :cannot_tell => "the record CAN'T TELL whether it meets the target"
  }

  "Its risk is {risk_text(ranks.height_bounds(target.breach(), target.years))}, so {verdict}."
}

fn plan_sentence(ranks: Ranks, target: Target) -> Text {
  spec at_worst = target.exceedances_to_plan_for(ranks.past, ranks.last)
  claim result.contains("plan for {at_worst.with_noun("exceedance")} in ")

  planned = target.exceedances_to_plan_for(ranks.past, ranks.last)
  "At a {target.risk.percent()} risk, plan for {planned.with_noun("exceedance")} in "
    + "{next_years(target.years)}."
}

fn period_sentence(ranks: Ranks, target: Target) -> Text {
  claim match target.longest_period(ranks.past, ranks.last) {
    some(years) => result.starts_with(
      "It's known to meet the target for up to {years.decimal().with_commas()} year"
    )
    none => result.starts_with("It isn't known")
  }

  period = target.longest_period(ranks.past, ranks.last)
    else return "It isn't known to meet the target for any period."
  noun = if period.to_int() == 1 { "year" } else { "years" }
  "It's known to meet the target for up to {period.decimal().with_commas()} {noun}."
}
