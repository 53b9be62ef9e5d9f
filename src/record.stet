// Reads a record of yearly high waters, which has a line such as `1990,3.42` for each year.
import csv
import decimal

pub type Year = i32

// Heights are only ever compared, so their unit and datum don't matter. `written` is the height as
// the record spells it, which is how the report shows it.
pub data Reading { year: Year, height: decimal.Unbounded, written: Text }

// The readings are in order of year. `first_year` and `last_year` may be missing years.
pub data Record { readings: List<Reading>, first_year: Year, last_year: Year }
  where readings.size > 0

pub table Mistake   | message: Str {
  not_two_cells     | "expected a year and a reading, as in 1990,3.42"
  bad_year          | "the year isn't a whole number, such as 1990"
  bad_reading       | "the reading isn't a number, such as 3.42 (leave it empty if it's missing)"
  repeated_year     | "this year is already in the record"
  return_in_comment | "this comment has a carriage return inside it, which may hide a line"
}

pub type RecordError = bad_line(line_number: Int, mistake: Mistake) | no_readings

pub fn RecordError.message(self) -> Text {
  match self {
    :bad_line(line_number, mistake) => "line {line_number}: {mistake.message}"
    :no_readings => "the record has no readings"
  }
}

// A line of the file that isn't blank or a comment.
type Row { line_number: Int, year: Text, reading: Text }

fn parse_rows(text: Str) -> List<Row> {
  var rows = List<Row>()
  for index, line in text.trim_prefix("\u{feff}").lines() {
    line_number = index + 1

    // A spreadsheet saves a blank row as a lone comma.
    if line.trim() is "" | "," { continue }
    if line.trim().starts_with("#") {
      if line.trim().has('\r') { fail RecordError.bad_line(line_number, :return_in_comment) }
      continue
    }

    parsed = csv.rows(line, ',') catch _ { fail RecordError.bad_line(line_number, :not_two_cells) }
    [[year, reading]] = parsed else fail RecordError.bad_line(line_number, :not_two_cells)
    rows.push(Row { line_number, year: year.trim(), reading: reading.trim() })
  }

  rows
}

// This is strict, so that a first reading with a mistyped year isn't dropped as a header.
fn Row.is_header(self) -> Bool {
  not @year.bytes.any(byte => byte.is_digit()) and decimal.Unbounded.read(@reading) is none
}

fn Row.parse_year(self) -> Year {
  number = @year.to_int() else fail RecordError.bad_line(@line_number, :bad_year)
  Year.of(number) else fail RecordError.bad_line(@line_number, :bad_year)
}

// Returns none if the year is marked as missing.
fn Row.parse_height(self, missing_marks: [Text]) -> decimal.Unbounded? {
  if @reading.lower_ascii() is "" | "-" | "na" | "n/a" | "nan" { return none }
  if missing_marks.any(mark => is_same_mark(mark, @reading)) { return none }

  height = parse_number(@reading) else fail RecordError.bad_line(@line_number, :bad_reading)
  height
}

// A spreadsheet may have saved the mark -999 as -999.00.
fn is_same_mark(mark: Str, cell: Str) -> Bool {
  mark == cell or (parse_number(mark) is some(n) and parse_number(cell) == n)
}

// The library clamps an exponent to this, which would put such numbers in the wrong order.
const exponent_limit = 1 << 56

fn parse_number(text: Str) -> decimal.Unbounded? {
  if (try decimal.split(text)).exponent.abs() >= exponent_limit { return none }
  decimal.Unbounded.read(text)
}

// `missing_marks` are further ways in which this record marks a missing year, such as -999.
pub fn parse(text: Str, missing_marks: [Text] = []) -> Record {
  var readings = List<Reading>(), years = List<Year>(), seen = Set<Year>()
  for index, row in parse_rows(text) {
    if index == 0 and row.is_header() { continue }

    year = row.parse_year()
    if seen.has(year) { fail RecordError.bad_line(row.line_number, :repeated_year) }
    seen.add(year)
    years.push(year)
    if row.parse_height(missing_marks) is some(height) {
      readings.push(Reading { year, height, written: row.reading })
    }
  }

  if readings.is_empty() { fail RecordError.no_readings }

  readings.sort_by(reading => reading.year)
  years.sort()
  Record { readings, first_year: years[0], last_year: years[years.size - 1] }
}

// A run of years, with both ends included.
pub data Gap { first: Int, last: Int }

// Returns the years that have no reading, whether they're marked as missing or have no line.
pub fn Record.gaps(self) -> List<Gap> {
  var gaps = List<Gap>(), expected = Int(@first_year)
  for reading in @readings {
    if reading.year > expected {
      gaps.push(Gap { first: expected, last: Int(reading.year) - 1 })
    }

    expected = Int(reading.year) + 1
  }

  if expected <= @last_year { gaps.push(Gap { first: expected, last: @last_year }) }
  gaps
}
