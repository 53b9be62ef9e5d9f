// The brief answer, which takes the report's place. Its lines are never wrapped.
part of report

const brief_warning =
  " WARNING: The record shows a rising trend, so the assumption behind this answer is in doubt."

pub fn write_brief(record: Record, target: Target, heights: [Height], notation: Notation) -> Text {
  brief_lines(record, target, heights, notation).join("\n") + "\n"
}

// Any line may be copied out alone, so each has its own caution.
fn brief_lines(
  record: Record,
  target: Target,
  heights: [Height],
  notation: Notation,
) -> List<Text> {
  // These are the cases in which `main_sections` claims the report's warning and its note.
  spec fails_test = trend.measure(record).p_value.is_within(5, 100)
  spec can_fail_test = trend.measure(record).least_p_value.is_within(5, 100)
  claim result.size == 1 + heights.size
  claim result[0]
    == brief_finding(record, target, notation)
      + (if fails_test { brief_warning } else if can_fail_test { "" } else { short_note })
      + left_out_sentence(record)
      + mark_sentences(record)
  claim every i, height in heights {
    result[1 + i]
      == brief_height(height, record, target, notation)
        + if fails_test { height_warning } else if can_fail_test { "" } else { short_note }
  }

  tested = trend.measure(record)
  first = brief_finding(record, target, notation) + caution(tested, brief_warning)
  var lines: List<Text> = [first + left_out_sentence(record) + mark_sentences(record)]
  for height in heights {
    lines.push(brief_height(height, record, target, notation) + caution(tested, height_warning))
  }

  lines
}

fn brief_finding(record: Record, target: Target, notation: Notation) -> Text {
  // The level, its risk and the lengths are those that the claims on `finding` name.
  spec chosen = advice.recommend(record.readings, target)
  claim if chosen is :use_level(level) {
    result
      == "Lowest level that meets the target: {level.reading.written}, "
        + "risk {cell(bounds_at(level, target.breach(), record, target), notation)}."
  }

  claim if chosen is :too_short(shortfall) {
    result
      == "TOO SHORT: {record.readings.size.with_noun("reading")}, needs {brief_lengths(shortfall)}."
  }

  match advice.recommend(record.readings, target) {
    :use_level(level) => "Lowest level that meets the target: {level.reading.written}, "
      + "risk {cell(bounds_at(level, target.breach(), record, target), notation)}."
    :too_short(shortfall) =>
      "TOO SHORT: {record.readings.size.with_noun("reading")}, needs {brief_lengths(shortfall)}."
  }
}

fn brief_lengths(shortfall: Shortfall) -> Text {
  spec untied = shortfall.needed.decimal().with_commas()
  spec tied = shortfall.needed_if_tied.decimal().with_commas()
  claim result
    == if shortfall.highest.is_tied() {
      "{tied}, or {untied} with no tie for the highest"
    } else {
      untied
    }

  needed = shortfall.needed.decimal().with_commas()
  if not shortfall.highest.is_tied() { return needed }

  "{shortfall.needed_if_tied.decimal().with_commas()}, or {needed} with no tie for the highest"
}

fn brief_height(height: Height, record: Record, target: Target, notation: Notation) -> Text {
  // The risk and the verdict are those that the claims on `risk_sentence` name.
  spec own = height.ranks(record.readings)
  spec word = if every rank in own.first..=own.last { target.is_met(own.past, rank) } {
    "MEETS"
  } else if every rank in own.first..=own.last { not target.is_met(own.past, rank) } {
    "MISSES"
  } else {
    "CAN'T TELL"
  }

  claim result
    == "Height {height.written}: {word}, "
      + "risk {cell(own.height_bounds(target.breach(), target.years), notation)}."

  possible = height.ranks(record.readings)
  verdict = match possible.verdict(target) {
    :meets => "MEETS"
    :misses => "MISSES"
    :cannot_tell => "CAN'T TELL"
  }

  risk = cell(possible.height_bounds(target.breach(), target.years), notation)
  "Height {height.written}: {verdict}, risk {risk}."
}
