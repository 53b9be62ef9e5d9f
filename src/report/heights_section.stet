// The report's section on the client's own heights.
part of report

fn heights_section(
  heights: [Height],
  record: Record,
  target: Target,
  tested: Trend,
  notation: Notation,
) -> Text {
  claim result.contains(aligned(height_rows(heights, record, target, notation)))
  claim every height in heights {
    result.contains(paragraph(answer(height, record, target, tested)))
  }

  var text = "HEIGHTS\nHow often each height will be exceeded, as closely as ranks can tell.\n\n"
    + aligned(height_rows(heights, record, target, notation))
  for height in heights {
    text.add("\n" + paragraph(answer(height, record, target, tested)))
  }

  text
}

// The columns of the table of odds that a height has too.
fn or_more_columns(target: Target) -> List<Event> {
  claim every event: Event {
    result.has(event) == (columns(target).has(event) and event is :at_least(_))
  }

  columns(target).filter(event => event is :at_least(_))
}

// The headings, and then a row for each height.
fn height_rows(
  heights: [Height],
  record: Record,
  target: Target,
  notation: Notation,
) -> List<List<Text>> {
  spec events = or_more_columns(target)
  claim result.size == 1 + heights.size
  claim result[0].size == 1 + events.size
  claim every i, event in events { result[0][1 + i] == heading(event) }
  claim every i, height in heights {
    result[1 + i] == height_row(height, record, target, notation)
  }

  var rows: List<List<Text>> = [["Height"]]
  for event in or_more_columns(target) { rows[0].push(heading(event)) }
  for height in heights { rows.push(height_row(height, record, target, notation)) }
  rows
}

fn height_row(height: Height, record: Record, target: Target, notation: Notation) -> List<Text> {
  spec events = or_more_columns(target)
  claim result.size == 1 + events.size and result[0] == height.written
  claim every i, event in events {
    result[1 + i]
      == cell(height.ranks(record.readings).height_bounds(event, target.years), notation)
  }

  possible = height.ranks(record.readings)
  var row: List<Text> = [height.written]
  for event in or_more_columns(target) {
    row.push(cell(possible.height_bounds(event, target.years), notation))
  }

  row
}

fn answer(height: Height, record: Record, target: Target, tested: Trend) -> Text {
  claim result == height_finding(height, record, target) + caution_due(tested, :height)

  height_finding(height, record, target) + caution(tested, :height)
}

fn height_finding(height: Height, record: Record, target: Target) -> Text {
  spec own = height.ranks(record.readings)
  claim result.starts_with(history_sentence(height, record))
  claim result.ends_with(
    " {risk_sentence(own, target)} {plan_sentence(own, target)} {period_sentence(own, target)}"
  )

  possible = height.ranks(record.readings)
  var text = history_sentence(height, record)
  if possible.first == 0 {
    text.add(" It's higher than the record, and ranks can't say how much safer that makes it.")
  }

  text.add(" {risk_sentence(possible, target)}")
  text.add(" {plan_sentence(possible, target)}")
  text.add(" {period_sentence(possible, target)}")
  text
}

fn history_sentence(height: Height, record: Record) -> Text {
  years = height.exceeded_in(record.readings)
  higher = if years.is_empty() { "no reading" } else { count_and_years(years, "reading") }
  "{height.written} was exceeded by {higher}."
}

fn risk_sentence(possible: Ranks, target: Target) -> Text {
  spec risk = possible.height_bounds(target.breach(), target.years)
  claim result.starts_with("Its risk is {risk.percent()} ({risk.fractions()}), so ")
  claim result.ends_with(
    if every rank in possible.first..=possible.last { target.is_met(possible.past, rank) } {
      "it MEETS the target."
    } else if every rank in possible.first..=possible.last {
      not target.is_met(possible.past, rank)
    } {
      "it MISSES the target."
    } else {
      "the record CAN'T TELL whether it meets the target."
    }
  )

  verdict = match possible.verdict(target) {
    :meets => "it MEETS the target"
    :misses => "it MISSES the target"
    :cannot_tell => "the record CAN'T TELL whether it meets the target"
  }

  "Its risk is {risk_text(possible.height_bounds(target.breach(), target.years))}, so {verdict}."
}

fn plan_sentence(possible: Ranks, target: Target) -> Text {
  spec at_worst = target.exceedances_to_plan_for(possible.past, possible.last)
  claim result.contains("plan for {at_worst.with_noun("exceedance")} in ")

  planned = target.exceedances_to_plan_for(possible.past, possible.last)
  "At a {target.risk.percent()} risk, plan for {planned.with_noun("exceedance")} in "
    + "{next_years(target.years)}."
}

fn period_sentence(possible: Ranks, target: Target) -> Text {
  claim match target.longest_period(possible.past, possible.last) {
    some(years) => result.starts_with(
      "It's known to meet the target for up to {years.decimal().with_commas()} year"
    )
    none => result.starts_with("It isn't known")
  }

  period = target.longest_period(possible.past, possible.last)
    else return "It isn't known to meet the target for any period."
  noun = if period.to_int() == 1 { "year" } else { "years" }
  "It's known to meet the target for up to {period.decimal().with_commas()} {noun}."
}
