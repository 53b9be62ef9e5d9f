import ./record { Record }

// Returns a record with these heights, in the years from 2001 on.
pub fn record_of(heights: Str) -> Record {
  var text = ""
  for index, height in heights.words().list() { text.add("{2001 + index},{height}\n") }
  record.parse(text) catch e { panic("the test's record is invalid: {e.message()}") }
}

// With so few heights, a generated record often has ties.
pub type Height = Int where 0 <= it <= 7
pub type Heights = List<Height> where 1 <= it.size <= 6

pub fn record_from(heights: [Height]) -> Record {
  record_of(heights.map(height => "{height}").join(" "))
}
