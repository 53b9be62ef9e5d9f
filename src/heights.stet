// The client's own heights, and the ranks that each could have among the readings.
import big { Integer }
import decimal
import ./chance { Bounds }
import ./odds { Count }
import ./record { Reading, Span }
import ./target { Target }

// `written` is the height as the user spelled it, without its padding.
pub data Height { number: decimal.Unbounded, written: Text }

// Keeps the first spelling of each number, in the order given. Returns none if any text isn't a
// number.
pub fn parse(texts: [Text]) -> List<Height>? {
  var heights = List<Height>()
  for text in texts {
    number = try record.parse_number(text.trim())
    if not heights.any(height => height.number == number) {
      heights.push(Height { number, written: text.trim() })
    }
  }

  heights
}

// Returns the runs of years whose readings are strictly above this height.
pub fn Height.exceeded_in(self, readings: [Reading]) -> List<Span> {
  var spans = List<Span>()
  for reading in readings {
    if reading.height.compare(@number) <= 0 { continue }

    if edit spans.last() is some(span) and span.last + 1 == reading.year {
      span.last = reading.year
    } else {
      spans.push(Span { first: reading.year, last: reading.year })
    }
  }

  spans
}

// The ranks `first..=last` that a height could have among `past` readings. Rank 0 is above them
// all, and rank past + 1 is below them all. A height's odds depend on nothing else about it.
pub data Ranks { past: Size, first: Size, last: Size } where first <= last and 1 <= last <= past + 1

pub fn Height.ranks(self, readings: [Reading]) -> Ranks {
  above = readings.count(reading => reading.height.compare(@number) > 0)
  tied = readings.count(reading => reading.height == @number)
  if tied > 0 {
    Ranks { past: readings.size, first: above + 1, last: above + tied }
  } else {
    Ranks { past: readings.size, first: above, last: above + 1 }
  }
}

// Returns the least and the greatest chance of `times` or more exceedances in `years` years.
pub fn Ranks.bounds(self, years: Count, times: Count) -> Bounds {
  require times >= 1

  future = Integer.from_int(years)
  Bounds {
    low: odds.of_at_least(@past, future, @first, times),
    high: odds.of_at_least(@past, future, @last, times),
  }
}

pub type Verdict = meets | misses | cannot_tell

pub fn Ranks.verdict(self, target: Target) -> Verdict {
  risk = @bounds(target.years, target.allowed + 1)
  if risk.high.is_at_most(target.risk) { return :meets }
  if risk.low.is_at_most(target.risk) { :cannot_tell } else { :misses }
}
