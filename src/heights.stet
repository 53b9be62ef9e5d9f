// The client's own heights, and the ranks that each could have among the readings.
import decimal
import ./levels { best_rank, worst_rank }
import ./ranks { Ranks }
import ./record { Reading, Span, number_in }

// `written` is the height as the user spelled it, without its padding.
pub data Height { number: decimal.Unbounded, written: Text }

// Whether these are the heights that `texts` give, in order, without any that's equal to an earlier
// one.
pub spec fn are_read_from(heights: [Height], texts: [Text]) -> Bool {
  text = texts.last() else return heights.is_empty()
  earlier = texts[..texts.size - 1]
  if any other in earlier { number_in(other.trim()) == number_in(text.trim()) } {
    return are_read_from(heights, earlier)
  }

  heights.last() is some(height)
    and height.written == text.trim()
    and number_in(text.trim()) == height.number
    and are_read_from(heights[..heights.size - 1], earlier)
}

// Keeps the first spelling of each number, in the order given. Returns none if any text isn't a
// number.
pub fn parse(texts: [Text]) -> List<Height>? {
  claim (result is not none) == every text in texts { number_in(text.trim()) is not none }
  claim if result is some(heights) { are_read_from(heights, texts) }

  var heights = List<Height>()
  for index, text in texts {
    invariant are_read_from(heights, texts[..index])
    invariant every other in texts[..index] {
      any height in heights { number_in(other.trim()) == height.number }
    }

    invariant every height in heights {
      any other in texts[..index] { number_in(other.trim()) == height.number }
    }

    number = try record.parse_number(text.trim())
    if not heights.any(height => height.number == number) {
      heights.push(Height { number, written: text.trim() })
    }
  }

  heights
}

pub spec fn Height.count_above(self, readings: [Reading]) -> Int {
  readings.count(reading => reading.height.compare(@number) > 0)
}

pub spec fn Height.is_above(self, readings: [Reading]) -> Bool {
  every reading in readings { reading.height.compare(@number) < 0 }
}

// Returns the runs of years whose readings are strictly above this height.
pub fn Height.exceeded_in(self, readings: [Reading]) -> List<Span> {
  claim every year: Int {
    (any span in result { span.first <= year <= span.last })
      == (any reading in readings { reading.year == year and reading.height.compare(@number) > 0 })
  }

  claim result.sum(span => span.last - span.first + 1) == @count_above(readings)

  var spans = List<Span>()
  for reading in readings {
    invariant every span in spans { span.first <= span.last }

    if reading.height.compare(@number) <= 0 { continue }

    if edit spans.last() is some(span) and span.last + 1 == reading.year {
      span.last = reading.year
    } else {
      spans.push(Span { first: reading.year, last: reading.year })
    }
  }

  spans
}

// A height's odds depend on nothing else about it.
pub fn Height.ranks(self, readings: [Reading]) -> Ranks {
  claim result.past == readings.size
  claim every reading in readings {
    if reading.height == @number {
      result.first == best_rank(readings, reading) and result.last == worst_rank(readings, reading)
    }
  }

  claim if every reading in readings { reading.height != @number } {
    result.first == @count_above(readings) and result.last == result.first + 1
  }

  claim (result.first == 0) == @is_above(readings)

  above = readings.count(reading => reading.height.compare(@number) > 0)
  tied = readings.count(reading => reading.height == @number)
  if tied > 0 {
    Ranks { past: readings.size, first: above + 1, last: above + tied }
  } else {
    Ranks { past: readings.size, first: above, last: above + 1 }
  }
}

// All heights above the record have the same ranks, and so the same odds.
pub proof fn all_above_the_record_are_alike(a: Height, b: Height, readings: [Reading]) {
  require a.is_above(readings), b.is_above(readings)
  claim a.ranks(readings) == b.ranks(readings)
}

// Building higher never makes either bound worse.
pub proof fn higher_never_ranks_lower(higher: Height, lower: Height, readings: [Reading]) {
  require higher.number.compare(lower.number) > 0
  claim higher.ranks(readings).first <= lower.ranks(readings).first
  claim higher.ranks(readings).last <= lower.ranks(readings).last
}
