// Reads a record of yearly high waters, which has a line such as `1990,3.42` for each year.
part record_format

import csv
import decimal
import system

// Any other number may be a year's last two digits, a month or a column's number.
pub type Year = Int where 1000 <= it <= 9999

// Heights are only ever compared, so their unit and datum don't matter. `written` is the height as
// the record spells it, which is how the report shows it.
pub data Reading { year: Year, height: decimal.Unbounded, written: Text }

// The readings are in order of year. `first_year` and `last_year` may be missing years.
// `unmatched_marks` are the --missing marks that no year has, without their padding.
pub type Record {
  pub readonly readings: List<Reading>,
  pub readonly first_year: Year,
  pub readonly last_year: Year,
  pub readonly unmatched_marks: List<Text>,
} where readings.size > 0
  claim every j in 0..@readings.size {
    every i in 0..j { @readings[i].year < @readings[j].year }
  }
  claim every reading in @readings { @first_year <= reading.year <= @last_year }

pub table Mistake  | message: Str {
  not_two_cells    | "expected a year and a reading, as in 1990,3.42"
  bad_year         | "the year isn't a whole number from 1000 to 9999"
  bad_reading      | "the reading isn't a number, such as 3.42 (leave it empty if it's missing)"
  year_second      | "the year has to come first, as in 1990,3.42"
  repeated_year    | "this year is already in the record"
  break_in_comment | "this comment has an unusual line break inside it, which may hide a line"
}

pub type RecordError = bad_line(line_number: Int, mistake: Mistake) | no_readings

pub fn RecordError.message(self) -> Text {
  match self {
    :bad_line(line_number, mistake) => "line {line_number}: {mistake.message}"
    :no_readings => "the record has no readings"
  }
}

// A line of the file that isn't blank or a comment.
type Row { line_number: Int, year: Text, reading: Text }

fn parse_row(line: Str, line_number: Int) -> Row {
  claim succeeds == (cells_of(line) is some([_, _]))
  claim if succeeds {
    result.line_number == line_number and result.is_read_from(line)
  }

  parsed = csv.rows(line, ',') catch _ { fail RecordError.bad_line(line_number, :not_two_cells) }
  [[year, reading]] = parsed else fail RecordError.bad_line(line_number, :not_two_cells)
  Row { line_number, year: year.trim(), reading: reading.trim() }
}

// Lines are only split at LF, but an editor or a terminal may start a new one at any of these.
fn has_line_break(line: Str) -> Bool {
  ["\r", "\u{b}", "\u{c}", "\u{85}", "\u{2028}", "\u{2029}"].any(mark => line.contains(mark))
}

fn parse_rows(text: Str) -> List<Row> {
  spec all = text.trim_prefix("\u{feff}").lines()
  claim succeeds == every line in all { is_well_formed(line) }
  claim if succeeds { are_rows_of(result, all) }

  var rows = List<Row>()
  for index, line in text.trim_prefix("\u{feff}").lines() {
    // No line so far has been dropped.
    invariant are_rows_of(rows, all[..index])

    line_number = index + 1

    // A spreadsheet saves a blank row as a lone comma.
    if line.trim() is "" | "," { continue }
    if line.trim().starts_with("#") {
      if has_line_break(line.trim()) { fail RecordError.bad_line(line_number, :break_in_comment) }
      continue
    }

    rows.push(parse_row(line, line_number))
  }

  rows
}

// This is strict, so that a first reading with a mistyped year isn't dropped as a header.
fn Row.is_header(self) -> Bool {
  not @year.bytes.any(byte => byte.is_digit()) and decimal.Unbounded.read(@reading) is none
}

fn Row.parse_year(self) -> Year {
  number = @year.to_int() else fail RecordError.bad_line(@line_number, :bad_year)
  Year.of(number) else fail RecordError.bad_line(@line_number, :bad_year)
}

// Returns none if the year is marked as missing.
fn Row.parse_height(self, missing_marks: [Text]) -> decimal.Unbounded? {
  claim succeeds == (@is_marked_missing(missing_marks) or number_in(@reading) is not none)
  claim if succeeds {
    result == if @is_marked_missing(missing_marks) { none } else { number_in(@reading) }
  }

  if @reading.lower_ascii() is "" | "-" | "na" | "n/a" | "nan" { return none }
  if missing_marks.any(mark => is_same_mark(mark.trim(), @reading)) { return none }

  height = parse_number(@reading) else fail RecordError.bad_line(@line_number, :bad_reading)
  height
}

// A spreadsheet may have saved the mark -999 as -999.00.
fn is_same_mark(mark: Str, cell: Str) -> Bool {
  mark == cell or (parse_number(mark) is some(n) and parse_number(cell) == n)
}

fn unmatched_marks(entries: [Row], missing_marks: [Text]) -> List<Text> {
  claim are_unmatched(result, entries, missing_marks)

  var unmatched = List<Text>()
  for mark in missing_marks {
    if not entries.any(row => is_same_mark(mark.trim(), row.reading)) {
      unmatched.push_unique(mark.trim())
    }
  }

  unmatched
}

// The library clamps an exponent to this, which would put such numbers in the wrong order.
const exponent_limit = 1 << 56

pub fn parse_number(text: Str) -> decimal.Unbounded? {
  claim result == number_in(text)

  if (try decimal.split(text)).exponent.abs() >= exponent_limit { return none }
  decimal.Unbounded.read(text)
}

// `missing_marks` are further ways in which this record marks a missing year, such as -999.
pub fn parse(text: Str, missing_marks: [Text] = []) -> Record {
  // A record is accepted just if it has a reading, no damaged line, no repeated year and no header
  // that puts the year second.
  claim if succeeds { parse_rows(text) succeeds }
  claim if parse_rows(text) returns rows {
    succeeds == (is_record(entries_of(rows), missing_marks) and not puts_year_second(rows))
  }

  // Only a year that's marked as missing is left out, and no reading is made up.
  claim if succeeds and parse_rows(text) returns rows {
    are_readings_of(result.readings, entries_of(rows), missing_marks)
      and result.spans(entries_of(rows))
  }

  // Every mark that matches no year is found, and no mark that matches one.
  claim if succeeds and parse_rows(text) returns rows {
    are_unmatched(result.unmatched_marks, entries_of(rows), missing_marks)
  }

  rows = parse_rows(text)
  has_header = rows.first() is some(first) and first.is_header()
  if has_header and rows[0].reading.lower_ascii() == "year" {
    fail RecordError.bad_line(rows[0].line_number, :year_second)
  }

  from_entries(if has_header { rows[1..] } else { rows[..] }, missing_marks)
}

fn from_entries(entries: [Row], missing_marks: [Text]) -> Record {
  claim succeeds == is_record(entries, missing_marks)
  claim if succeeds { are_readings_of(result.readings, entries, missing_marks) }
  claim if succeeds { result.spans(entries) }
  claim if succeeds {
    are_unmatched(result.unmatched_marks, entries, missing_marks)
  }

  var readings = List<Reading>(), years = List<Year>(), seen = Set<Year>()
  for index, row in entries {
    invariant are_sound(entries[..index], missing_marks)
    invariant are_readings_of(readings, entries[..index], missing_marks)
    invariant years.size == index and every i in 0..index { entries[i].is_for(years[i]) }
    invariant every other: Year { seen.has(other) == years.has(other) }
    invariant every j in 0..readings.size {
      every i in 0..j { readings[i].year != readings[j].year }
    }

    year = row.parse_year()
    if seen.has(year) { fail RecordError.bad_line(row.line_number, :repeated_year) }
    seen.add(year)
    years.push(year)
    if row.parse_height(missing_marks) is some(height) {
      readings.push(Reading { year, height, written: row.reading })
    }
  }

  if readings.is_empty() { fail RecordError.no_readings }

  readings.sort_by(reading => reading.year)
  years.sort()
  Record {
    readings,
    first_year: years[0],
    last_year: years[years.size - 1],
    unmatched_marks: unmatched_marks(entries, missing_marks),
  }
}

// A run of years, with both ends included.
pub data Span { first: Int, last: Int }

// Returns the years that have no reading, whether they're marked as missing or have no line.
pub fn Record.gaps(self) -> List<Span> {
  claim every year in @first_year..=@last_year {
    (any gap in result { gap.first <= year <= gap.last })
      != (any reading in @readings { reading.year == year })
  }

  claim every gap in result { @first_year <= gap.first <= gap.last <= @last_year }
  claim result.sum(gap => gap.last - gap.first + 1) + @readings.size == @last_year - @first_year + 1

  var gaps = List<Span>(), expected: Int = @first_year
  for index, reading in @readings {
    invariant expected == if index == 0 { @first_year } else { @readings[index - 1].year + 1 }
    invariant every gap in gaps { @first_year <= gap.first <= gap.last < expected }
    invariant every year in @first_year..expected {
      (any gap in gaps { gap.first <= year <= gap.last })
        != (any other in @readings { other.year == year })
    }

    invariant gaps.sum(gap => gap.last - gap.first + 1) + index == expected - @first_year

    if reading.year > expected { gaps.push(Span { first: expected, last: reading.year - 1 }) }

    expected = reading.year + 1
  }

  if expected <= @last_year { gaps.push(Span { first: expected, last: @last_year }) }
  gaps
}
