// The brief answer, which takes the report's place. Its lines are never wrapped.
part of report

pub fn write_brief(record: Record, target: Target, heights: [Height], notation: Notation) -> Text {
  brief_lines(record, target, heights, notation).join("\n") + "\n"
}

fn brief_lines(
  record: Record,
  target: Target,
  heights: [Height],
  notation: Notation,
) -> List<Text> {
  claim result.size == 1 + heights.size
  claim result[0]
    == brief_finding(record, target, notation)
      + caution_due(trend.measure(record), :brief_recommendation)
      + left_out_sentence(record)
      + mark_sentences(record)
  claim every i, height in heights {
    result[1 + i]
      == brief_height(height, record, target, notation)
        + caution_due(trend.measure(record), :height)
  }

  tested = trend.measure(record)
  first = brief_finding(record, target, notation) + caution(tested, :brief_recommendation)
  var lines: List<Text> = [first + left_out_sentence(record) + mark_sentences(record)]
  for height in heights {
    lines.push(brief_height(height, record, target, notation) + caution(tested, :height))
  }

  lines
}

fn brief_finding(record: Record, target: Target, notation: Notation) -> Text {
  // The level, its risk and the lengths are those that the claims on `finding` name.
  spec chosen = advice.recommend(record.readings, target)
  claim if chosen is :use_level(level) {
    result
      == "Lowest level that meets the target: {level.reading.written}, "
        + "risk {cell(bounds_at(level, target.breach(), record, target), notation)}."
  }

  claim if chosen is :too_short(shortfall) {
    result
      == "TOO SHORT: {record.readings.size.with_noun("reading")}, needs {brief_lengths(shortfall)}."
  }

  match advice.recommend(record.readings, target) {
    :use_level(level) => "Lowest level that meets the target: {level.reading.written}, "
      + "risk {cell(bounds_at(level, target.breach(), record, target), notation)}."
    :too_short(shortfall) =>
      "TOO SHORT: {record.readings.size.with_noun("reading")}, needs {brief_lengths(shortfall)}."
  }
}

fn brief_lengths(shortfall: Shortfall) -> Text {
  spec untied = shortfall.needed.decimal().with_commas()
  spec tied = shortfall.needed_if_tied.decimal().with_commas()
  claim result
    == if shortfall.highest.is_tied() {
      "{tied}, or {untied} with no tie for the highest"
    } else {
      untied
    }

  needed = shortfall.needed.decimal().with_commas()
  if not shortfall.highest.is_tied() { return needed }

  "{shortfall.needed_if_tied.decimal().with_commas()}, or {needed} with no tie for the highest"
}

fn brief_height(height: Height, record: Record, target: Target, notation: Notation) -> Text {
  // The risk and the verdict are those that the claims on `risk_sentence` name.
  spec own = height.ranks(record.readings)
  spec word = if every rank in own.first..=own.last { target.is_met(own.past, rank) } {
    "MEETS"
  } else if every rank in own.first..=own.last { not target.is_met(own.past, rank) } {
    "MISSES"
  } else {
    "CAN'T TELL"
  }

  claim result
    == "Height {height.written}: {word}, "
      + "risk {cell(own.height_bounds(target.breach(), target.years), notation)}."

  possible = height.ranks(record.readings)
  verdict = match possible.verdict(target) {
    :meets => "MEETS"
    :misses => "MISSES"
    :cannot_tell => "CAN'T TELL"
  }

  risk = cell(possible.height_bounds(target.breach(), target.years), notation)
  "Height {height.written}: {verdict}, risk {risk}."
}
