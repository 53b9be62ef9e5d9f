// Puts the results into words.
import unicode
import unicode/wrapping
import ./chance { Bounds, Chance }
import ./levels { Level }
import ./odds { Count, Event }
import ./record { Record }
import ./trend { Trend }

const page_width = 88.0

// The trend test fails if no more than this share of the orderings rise as much as the record.
const significance = Chance(1, 20)

// How the odds are shown.
pub type Notation = percent | fraction

pub fn write(record: Record, years: Count, notation: Notation) -> Text {
  [
    record_section(record),
    odds_section(record, years, notation),
    trend_section(trend.measure(record), notation),
  ].join("\n")
}

fn paragraph(text: Str) -> Text {
  wrapping.at_spaces(text, page_width, word => F64(word.char_count())).join("\n") + "\n"
}

fn span(first: Int, last: Int) -> Text {
  if first == last { "{first}" } else { "{first} to {last}" }
}

fn record_section(record: Record) -> Text {
  var text = "{record.readings.size.with_noun("reading")}, "
  text.add("{span(record.first_year, record.last_year)}.")

  gaps = record.gaps()
  if not gaps.is_empty() {
    missing = gaps.sum(gap => gap.last - gap.first + 1)
    years = gaps.map(gap => span(gap.first, gap.last)).join(", ")
    text.add(" Left out: {missing.with_noun("missing year")} ({years}).")
  }

  "RECORD\n" + paragraph(text)
}

const columns: List<Event> = [:exactly(1), :exactly(2), :at_least(1), :at_least(2), :at_least(3)]

fn heading(event: Event) -> Text {
  match event {
    :exactly(1) => "Once"
    :exactly(2) => "Twice"
    :exactly(times) => "{times} times"
    :at_least(times) => "{times} or more"
  }
}

fn cell(bounds: Bounds, notation: Notation) -> Text {
  match notation {
    :percent => bounds.percent()
    :fraction => bounds.fractions()
  }
}

fn ranks(level: Level) -> Text {
  if level.is_tied() { "{level.first_rank}-{level.last_rank}" } else { "{level.first_rank}" }
}

fn next_years(years: Int) -> Text {
  if years == 1 { "the next year" } else { "the next {years.with_commas()} years" }
}

fn odds_section(record: Record, years: Count, notation: Notation) -> Text {
  ranked = levels.list(record.readings)
  var rows: List<List<Text>> = [["Level", "Rank"]]
  for event in columns { rows[0].push(heading(event)) }
  for level in ranked {
    var row: List<Text> = [level.reading.written, ranks(level)]
    for event in columns {
      bounds = event.bounds(record.readings.size, years, level.first_rank, level.last_rank)
      row.push(cell(bounds, notation))
    }

    rows.push(row)
  }

  var text = "How often each level will be exceeded in {next_years(years)}, "
  text.add("if all orderings of the past and future years are equally likely.")
  if ranked.any(level => level.is_tied()) {
    text.add(" Tied readings could hold their ranks in any order, so their rows give the least ")
    text.add("and the greatest chance among those ranks.")
  }

  alignments = List.filled(rows[0].size, unicode.Align.right)
  "ODDS\n{paragraph(text)}\n{unicode.format_table(rows, alignments)}"
}

fn trend_section(measured: Trend, notation: Notation) -> Text {
  pairs = measured.pairs
  p_value = cell(Bounds { low: measured.p_value, high: measured.p_value }, notation)
  var text = "Pairs of years: {pairs.rising.with_commas()} rising, "
  text.add("{pairs.falling.with_commas()} falling, {pairs.tied.with_commas()} tied. ")
  text.add("Of all orderings of these readings, {p_value} rise at least as often. ")

  limit = significance.percent()
  text.add(match measured.verdict(significance) {
    :rising => "That's {limit} or less, so the test FAILS: the record shows a rising trend."
    :no_rise_found => "That's more than {limit}, so the test finds no rising trend."
    :cannot_tell => "The record is too short, or has too many ties, to be tested: "
      + "even a steady rise wouldn't bring that down to {limit}."
  })

  "TREND TEST\n" + paragraph(text)
}
