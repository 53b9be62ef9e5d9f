// The brief answer, which takes the report's place. Its lines are never wrapped.
part of report

pub fn write_brief(record: Record, target: Target, heights: [Height], notation: Notation) -> Text {
  brief_lines(record, target, heights, notation).join("\n") + "\n"
}

fn brief_lines(
  record: Record,
  target: Target,
  heights: [Height],
  notation: Notation,
) -> List<Text> {
  claim result.size == 1 + heights.size
  claim result[0]
    == brief_recommendation(record, target, notation)
      + caution_due(trend.measure(record), :brief_recommendation)
      + left_out_sentence(record)
      + mark_sentences(record)
  claim every i, height in heights {
    result[1 + i]
      == brief_height(height, record, target, notation)
        + caution_due(trend.measure(record), :height)
  }

  measured = trend.measure(record)
  first = brief_recommendation(record, target, notation) + caution(measured, :brief_recommendation)
  var lines: List<Text> = [first + left_out_sentence(record) + mark_sentences(record)]
  for height in heights {
    lines.push(brief_height(height, record, target, notation) + caution(measured, :height))
  }

  lines
}

fn brief_recommendation(record: Record, target: Target, notation: Notation) -> Text {
  // The level, its risk and the lengths are those that the claims on `recommendation_text` name.
  spec chosen = advice.recommend(record.readings, target)
  claim if chosen is :use_level(level) {
    result
      == "Lowest level that meets the target: {level.reading.written}, "
        + "risk {cell(bounds_at(level, target.breach(), record, target), notation)}."
  }

  claim if chosen is :too_short(shortfall) {
    result
      == "TOO SHORT: {record.readings.size.with_noun("reading")}, needs {brief_lengths(shortfall)}."
  }

  match advice.recommend(record.readings, target) {
    :use_level(level) => "Lowest level that meets the target: {level.reading.written}, "
      + "risk {cell(bounds_at(level, target.breach(), record, target), notation)}."
    :too_short(shortfall) =>
      "TOO SHORT: {record.readings.size.with_noun("reading")}, needs {brief_lengths(shortfall)}."
  }
}

fn brief_lengths(shortfall: Shortfall) -> Text {
  spec untied = shortfall.needed.decimal().with_commas()
  spec tied = shortfall.needed_if_tied.decimal().with_commas()
  claim result
    == if shortfall.highest.is_tied() {
      "{tied}, or {untied} with no tie for the highest"
    } else {
      untied
    }

  needed = shortfall.needed.decimal().with_commas()
  if not shortfall.highest.is_tied() { return needed }

  "{shortfall.needed_if_tied.decimal().with_commas()}, or {needed} with no tie for the highest"
}

fn brief_height(height: Height, record: Record, target: Target, notation: Notation) -> Text {
  claim result
    == "Height {height.written}: {brief_verdict(height.ranks(record.readings), target, notation)}."

  "Height {height.written}: {brief_verdict(height.ranks(record.readings), target, notation)}."
}

// As in "MEETS, risk 0.00-4.35%".
fn brief_verdict(ranks: Ranks, target: Target, notation: Notation) -> Text {
  // The risk and the verdict are those that the claims on `risk_sentence` name.
  spec word = if every rank in ranks.first..=ranks.last { target.is_met(ranks.past, rank) } {
    "MEETS"
  } else if every rank in ranks.first..=ranks.last { not target.is_met(ranks.past, rank) } {
    "MISSES"
  } else {
    "CAN'T TELL"
  }

  claim result
    == "{word}, risk {cell(ranks.height_bounds(target.breach(), target.years), notation)}"

  verdict = match ranks.verdict(target) {
    :meets => "MEETS"
    :misses => "MISSES"
    :cannot_tell => "CAN'T TELL"
  }

  "{verdict}, risk {cell(ranks.height_bounds(target.breach(), target.years), notation)}"
}
