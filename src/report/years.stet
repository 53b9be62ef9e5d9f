// How years, and lists of them, are written.
part of report

fn year_range_text(first: Int, last: Int) -> Text {
  if first == last { "{first}" } else { "{first} to {last}" }
}

// As in "3 readings (1993, 2007 to 2008)".
fn count_and_years(spans: [Span], noun: Str) -> Text {
  count = spans.sum(run => run.last - run.first + 1)
  "{count.with_noun(noun)} ({spans.map(run => year_range_text(run.first, run.last)).join(", ")})"
}

fn next_years(years: Int) -> Text {
  if years == 1 { "the next year" } else { "the next {years.with_commas()} years" }
}
