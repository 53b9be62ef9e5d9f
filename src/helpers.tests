// What the tests of several modules share.
import ./chance
import ./odds { Count }
import ./record { Record }
import ./target { Target }

// With so few values, a generated record often has ties.
pub type SmallReading = Int where 0 <= it <= 7
pub type SmallReadings = List<SmallReading> where 1 <= it.size <= 6

// A test's record starts in this year, unless it gives its own.
pub const first_year = 2001

// The line for the year that's `index` years after the first.
pub fn record_line(index: Int, reading: Str) -> Text { "{first_year + index},{reading}\n" }

// A file with these readings, one for each year.
pub fn record_text<T: Shown>(readings: [T]) -> Text {
  var text = ""
  for index, reading in readings { text.add(record_line(index, "{reading}")) }
  text
}

pub fn record_from<T: Shown>(readings: [T]) -> Record {
  record.parse(record_text(readings)) catch e {
    panic("the test's record is invalid: {e.message()}")
  }
}

// The same, for readings that have spaces between them.
pub fn record_of(readings: Str) -> Record { record_from(readings.words().list()) }

// `risk` is written as it is for --risk.
pub fn goal(years: Count, risk: Str = "10%", allowed: Count = 0) -> Target {
  limit = chance.parse(risk) else panic("the test's risk is invalid")
  Target { years, allowed, risk: limit }
}

// Undoes the wrapping of paragraphs and the padding of tables.
pub fn unwrapped(text: Str) -> Text { text.words().list().join(" ") }
