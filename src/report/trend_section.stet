// The report's section on the trend test.
part of report

// A p-value that's a little above the limit rounds to it, and would then seem to fail the test.
fn p_value_text(p_value: Chance, notation: Notation) -> Text {
  figure = cell(Bounds { low: p_value, high: p_value }, notation)
  is_just_over = figure == significance.percent() and not p_value.is_at_most(significance)
  if is_just_over { "just over {figure}" } else { figure }
}

fn trend_section(measured: Trend, notation: Notation) -> Text {
  pairs = measured.pairs
  p_value = p_value_text(measured.p_value, notation)
  var text = "Pairs of years: {pairs.rising.with_commas()} rising, "
  text.add("{pairs.falling.with_commas()} falling, {pairs.tied.with_commas()} tied. ")
  text.add("Of all orderings of these readings, {p_value} rise at least as often. ")

  limit = significance.percent()
  text.add(match measured.verdict(significance) {
    :rising => "That's {limit} or less, so the test FAILS: the record shows a rising trend."
    :no_rise_found => "That's more than {limit}, so the test finds no rising trend."
    :cannot_tell => "The record is too short, or has too many ties, to be tested: "
      + "even a steady rise wouldn't bring that down to {limit}."
  })

  "TREND TEST\n" + paragraph(text)
}
