// Puts the results into words.
import unicode/wrapping
import ./record { Record }

const page_width = 88.0

pub fn write(record: Record) -> Text { record_section(record) }

fn paragraph(text: Str) -> Text {
  wrapping.at_spaces(text, page_width, word => F64(word.char_count())).join("\n") + "\n"
}

fn span(first: Int, last: Int) -> Text {
  if first == last { "{first}" } else { "{first} to {last}" }
}

fn record_section(record: Record) -> Text {
  var text = "{record.readings.size.with_noun("reading")}, "
  text.add("{span(record.first_year, record.last_year)}.")

  gaps = record.gaps()
  if not gaps.is_empty() {
    missing = gaps.sum(gap => gap.last - gap.first + 1)
    years = gaps.map(gap => span(gap.first, gap.last)).join(", ")
    text.add(" Left out: {missing.with_noun("missing year")} ({years}).")
  }

  "RECORD\n" + paragraph(text)
}
