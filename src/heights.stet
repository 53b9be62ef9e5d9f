// The client's own heights, and the ranks that each could have among the readings.
import big { Integer }
import decimal
import ./chance { Bounds }
import ./levels { best_rank, worst_rank }
import ./odds { Count }
import ./orderings
import ./record { Reading, Span, number_in }
import ./target { Target }

// `written` is the height as the user spelled it, without its padding.
pub data Height { number: decimal.Unbounded, written: Text }

// Whether these are the heights that `texts` give, in order, without any that's equal to an earlier
// one.
pub spec fn are_read_from(heights: [Height], texts: [Text]) -> Bool {
  text = texts.last() else return heights.is_empty()
  earlier = texts[..texts.size - 1]
  if any other in earlier { number_in(other.trim()) == number_in(text.trim()) } {
    return are_read_from(heights, earlier)
  }

  heights.last() is some(height)
    and height.written == text.trim()
    and number_in(text.trim()) == height.number
    and are_read_from(heights[..heights.size - 1], earlier)
}

// Keeps the first spelling of each number, in the order given. Returns none if any text isn't a
// number.
pub fn parse(texts: [Text]) -> List<Height>? {
  claim (result is not none) == every text in texts { number_in(text.trim()) is not none }
  claim if result is some(heights) { are_read_from(heights, texts) }

  var heights = List<Height>()
  for index, text in texts {
    invariant are_read_from(heights, texts[..index])
    invariant every other in texts[..index] {
      any height in heights { number_in(other.trim()) == height.number }
    }

    invariant every height in heights {
      any other in texts[..index] { number_in(other.trim()) == height.number }
    }

    number = try record.parse_number(text.trim())
    if not heights.any(height => height.number == number) {
      heights.push(Height { number, written: text.trim() })
    }
  }

  heights
}

pub spec fn Height.count_above(self, readings: [Reading]) -> Int {
  readings.count(reading => reading.height.compare(@number) > 0)
}

pub spec fn Height.is_above(self, readings: [Reading]) -> Bool {
  every reading in readings { reading.height.compare(@number) < 0 }
}

// Returns the runs of years whose readings are strictly above this height.
pub fn Height.exceeded_in(self, readings: [Reading]) -> List<Span> {
  claim every year: Int {
    (any span in result { span.first <= year <= span.last })
      == (any reading in readings { reading.year == year and reading.height.compare(@number) > 0 })
  }

  claim result.sum(span => span.last - span.first + 1) == @count_above(readings)

  var spans = List<Span>()
  for reading in readings {
    invariant every span in spans { span.first <= span.last }

    if reading.height.compare(@number) <= 0 { continue }

    if edit spans.last() is some(span) and span.last + 1 == reading.year {
      span.last = reading.year
    } else {
      spans.push(Span { first: reading.year, last: reading.year })
    }
  }

  spans
}

// The ranks `first..=last` that a height could have among `past` readings. Rank 0 is above them
// all, and rank past + 1 is below them all. A height's odds depend on nothing else about it.
pub data Ranks { past: Size, first: Size, last: Size } where first <= last and 1 <= last <= past + 1

pub fn Height.ranks(self, readings: [Reading]) -> Ranks {
  claim result.past == readings.size
  claim every reading in readings {
    if reading.height == @number {
      result.first == best_rank(readings, reading) and result.last == worst_rank(readings, reading)
    }
  }

  claim if every reading in readings { reading.height != @number } {
    result.first == @count_above(readings) and result.last == result.first + 1
  }

  claim (result.first == 0) == @is_above(readings)

  above = readings.count(reading => reading.height.compare(@number) > 0)
  tied = readings.count(reading => reading.height == @number)
  if tied > 0 {
    Ranks { past: readings.size, first: above + 1, last: above + tied }
  } else {
    Ranks { past: readings.size, first: above, last: above + 1 }
  }
}

// All heights above the record have the same ranks, and so the same odds.
pub proof fn all_above_the_record_are_alike(a: Height, b: Height, readings: [Reading]) {
  require a.is_above(readings), b.is_above(readings)
  claim a.ranks(readings) == b.ranks(readings)
}

// Building higher never makes either bound worse.
pub proof fn higher_never_ranks_lower(higher: Height, lower: Height, readings: [Reading]) {
  require higher.number.compare(lower.number) > 0
  claim higher.ranks(readings).first <= lower.ranks(readings).first
  claim higher.ranks(readings).last <= lower.ranks(readings).last
}

// Returns the least and the greatest chance of `times` or more exceedances in `years` years.
pub fn Ranks.bounds(self, years: Count, times: Count) -> Bounds {
  require times >= 1
  claim odds.is_share(result.low, orderings.at_least(@past, years, @first, times), @past, years)
  claim odds.is_share(result.high, orderings.at_least(@past, years, @last, times), @past, years)
  claim every rank in @first..=@last {
    result.low.is_within(
      orderings.at_least(@past, years, rank, times),
      orderings.total(@past, years),
    )
      and result.high.is_at_least(
        orderings.at_least(@past, years, rank, times),
        orderings.total(@past, years),
      )
  }

  prove every rank in @first..=@last {
    orderings.at_least(@past, years, @first, times)
      <= orderings.at_least(@past, years, rank, times)
      <= orderings.at_least(@past, years, @last, times)
  } by {
    orderings.lower_rank_is_exceeded_more(@past, years, @first, rank, times)
    orderings.lower_rank_is_exceeded_more(@past, years, rank, @last, times)
  }

  future = Integer.from_int(years)
  Bounds {
    low: odds.of_at_least(@past, future, @first, times),
    high: odds.of_at_least(@past, future, @last, times),
  }
}

pub type Verdict = meets | misses | cannot_tell

pub fn Ranks.verdict(self, target: Target) -> Verdict {
  claim (result == :meets) == every rank in @first..=@last { target.is_met(@past, rank) }
  claim (result == :misses) == every rank in @first..=@last { not target.is_met(@past, rank) }

  prove every rank in @first..=@last {
    (if target.is_met(@past, @last) { target.is_met(@past, rank) })
      and (if target.is_met(@past, rank) { target.is_met(@past, @first) })
  } by {
    target.higher_rank_is_safer(@past, rank, @last)
    target.higher_rank_is_safer(@past, @first, rank)
  }

  risk = @bounds(target.years, target.allowed + 1)
  if risk.high.is_at_most(target.risk) { return :meets }
  if risk.low.is_at_most(target.risk) { :cannot_tell } else { :misses }
}
