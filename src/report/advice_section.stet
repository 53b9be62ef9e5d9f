// The report's section that recommends a level, or else a length of record.
part of report

fn advice_section(record: Record, target: Target) -> Text {
  claim result.ends_with(paragraph(recommendation_text(record, target)))

  breach = if target.allowed == 0 {
    "any exceedance"
  } else {
    "more than {target.allowed.with_noun("exceedance")}"
  }

  goal = "Target: at most a {target.risk.percent()} ({target.risk.fraction()}) risk of {breach} "
    + "in {next_years(target.years)}."

  "RECOMMENDATION\n{paragraph(goal)}\n{paragraph(recommendation_text(record, target))}"
}

fn recommendation_text(record: Record, target: Target) -> Text {
  spec chosen = advice.recommend(record.readings, target)
  claim if chosen is :use_level(level) {
    result.starts_with(
      "The lowest recorded level that meets the target is {level.reading.written}. "
    ) and result.ends_with(" {level_risk_text(level, record, target)}.")
  }

  claim if chosen is :too_short(shortfall) {
    result.starts_with("The record is TOO SHORT")
      and result.contains(level_risk_text(shortfall.highest, record, target))
      and result.ends_with(shortfall_sentences(shortfall, record.readings.size))
  }

  match advice.recommend(record.readings, target) {
    :use_level(level) =>
      "The lowest recorded level that meets the target is {level.reading.written}. "
        + "Its risk is {level_risk_text(level, record, target)}."
    :too_short(shortfall) => "The record is TOO SHORT to name a level that meets the target. "
      + "Even its highest, {shortfall.highest.reading.written}, has a risk of "
      + "{level_risk_text(shortfall.highest, record, target)}. "
      + shortfall_sentences(shortfall, record.readings.size)
  }
}

// This always gives the fraction, since a rounded risk can look equal to a target that it misses.
fn risk_text(bounds: Bounds) -> Text { "{bounds.percent()} ({bounds.fractions()})" }

fn level_risk_text(level: Level, record: Record, target: Target) -> Text {
  spec of_breach = bounds_at(level, target.breach(), record, target)
  claim result.starts_with("{of_breach.percent()} ({of_breach.fractions()})")

  risk = risk_text(bounds_at(level, target.breach(), record, target))
  if not level.is_tied() { return risk }

  "{risk}, depending on how its {level.tie_size()} tied readings rank"
}

fn shortfall_sentences(shortfall: Shortfall, past: Int) -> Text {
  claim result.contains("needs {readings_needed_text(shortfall.needed, past)}")
  claim if shortfall.highest.is_tied() {
    result.starts_with(
      "While they tie for the highest, the record needs "
        + readings_needed_text(shortfall.needed_if_tied, past)
    )
  }

  untied = readings_needed_text(shortfall.needed, past)
  if not shortfall.highest.is_tied() {
    return "The record needs {untied}, for its highest reading by then to meet the target."
  }

  tied = readings_needed_text(shortfall.needed_if_tied, past)
  "While they tie for the highest, the record needs {tied}. "
    + "With no tie for the highest, it needs {untied}."
}

// As in "180 readings, 145 more than it has".
fn readings_needed_text(needed: Integer, past: Int) -> Text {
  claim result.starts_with("{needed.decimal().with_commas()} reading")

  more = needed.sub_int(past)
  noun = if needed.to_int() == 1 { "reading" } else { "readings" }
  remark = if more.sign() > 0 {
    "{more.decimal().with_commas()} more than it has"
  } else {
    "which it has"
  }

  "{needed.decimal().with_commas()} {noun}, {remark}"
}
