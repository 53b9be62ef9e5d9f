// The brief answer, which takes the report's place. Its lines are never wrapped.
part of report

const brief_warning =
  " WARNING: The record shows a rising trend, so the assumption behind this answer is in doubt."

// Any line may be copied out alone, so each has its own warning.
pub fn write_brief(record: Record, target: Target, heights: [Height], notation: Notation) -> Text {
  is_rising = trend.measure(record).verdict(significance) == :rising
  var text = brief_finding(record, target, notation)
  if is_rising { text.add(brief_warning) }
  text.add(mark_sentences(record))
  for height in heights {
    text.add("\n" + brief_height(height, record, target, notation))
    if is_rising { text.add(height_warning) }
  }

  text + "\n"
}

fn brief_finding(record: Record, target: Target, notation: Notation) -> Text {
  match advice.recommend(record.readings, target) {
    :use_level(level) => "Lowest level that meets the target: {level.reading.written}, "
      + "risk {cell(bounds_at(level, target.breach(), record, target), notation)}."
    :too_short(shortfall) =>
      "TOO SHORT: {record.readings.size.with_noun("reading")}, needs {brief_lengths(shortfall)}."
  }
}

fn brief_lengths(shortfall: Shortfall) -> Text {
  needed = shortfall.needed.decimal().with_commas()
  if not shortfall.highest.is_tied() { return needed }

  "{shortfall.needed_if_tied.decimal().with_commas()}, or {needed} with no tie for the highest"
}

fn brief_height(height: Height, record: Record, target: Target, notation: Notation) -> Text {
  possible = height.ranks(record.readings)
  verdict = match possible.verdict(target) {
    :meets => "MEETS"
    :misses => "MISSES"
    :cannot_tell => "CAN'T TELL"
  }

  risk = cell(possible.bounds(target.years, target.allowed + 1), notation)
  "Height {height.written}: {verdict}, risk {risk}."
}
