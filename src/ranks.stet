// The ranks that a level or a height could have, and the least and the greatest odds among them.
//
// There are two ways to work out those bounds, and neither can stand in for the other. Call
// `level_bounds` for a recorded level, and `height_bounds` for a client's height.
import big { Integer }
import ./chance { Bounds, Chance }
import ./odds { Count, Event }
import ./orderings
import ./target { Target }

// The ranks `first..=last` among `past` readings, where 1 is the highest. Rank 0 is above them all,
// and rank past + 1 is below them all.
pub data Ranks { past: Size, first: Size, last: Size } where first <= last and 1 <= last <= past + 1

// Returns the least and the greatest chance of any event, at ranks that readings hold.
//
// The chance of an exact number of exceedances can peak in the middle of a tie, so every rank is
// tried. Each takes only a few steps if `years` is small, however low the rank is, which a table of
// every level needs.
pub fn Ranks.level_bounds(self, event: Event, years: Count) -> Bounds {
  require @first >= 1, @last <= @past
  spec all = orderings.total(@past, years)
  claim every rank in @first..=@last {
    result.low.is_within(event.count(@past, years, rank), all)
      and result.high.is_at_least(event.count(@past, years, rank), all)
  }

  claim any rank in @first..=@last {
    odds.is_share(result.low, event.count(@past, years, rank), @past, years)
  }

  claim any rank in @first..=@last {
    odds.is_share(result.high, event.count(@past, years, rank), @past, years)
  }

  var low = event.chance(@past, years, @first), high = copy low
  spec var low_rank = @first
  spec var high_rank = @first
  for rank in @first + 1..@last + 1 {
    invariant @first <= low_rank <= @last and @first <= high_rank <= @last
    invariant odds.is_share(low, event.count(@past, years, low_rank), @past, years)
    invariant odds.is_share(high, event.count(@past, years, high_rank), @past, years)
    invariant every done in @first..rank {
      event.count(@past, years, low_rank)
        <= event.count(@past, years, done)
        <= event.count(@past, years, high_rank)
    }

    next = event.chance(@past, years, rank)
    proof shares_compare_as_counts(
      next,
      low,
      event.count(@past, years, rank),
      event.count(@past, years, low_rank),
      @past,
      years,
    )
    proof shares_compare_as_counts(
      high,
      next,
      event.count(@past, years, high_rank),
      event.count(@past, years, rank),
      @past,
      years,
    )
    if next.is_at_most(low) {
      low = next
      spec low_rank = rank
    }

    if high.is_at_most(next) {
      high = next
      spec high_rank = rank
    }
  }

  Bounds { low, high }
}

proof fn shares_compare_as_counts(
  a: Chance,
  b: Chance,
  a_count: Int,
  b_count: Int,
  past: Int,
  future: Int,
) {
  require odds.is_share(a, a_count, past, future), odds.is_share(b, b_count, past, future)
  claim a.is_within(b.numerator.value(), b.denominator.value()) == (a_count <= b_count)
}

// Returns the least and the greatest chance of so many exceedances or more, at any ranks, even
// those beyond the ends of the record.
//
// That chance only grows with the rank, so just the first and the last are tried. The steps
// for each are limited by the record's length, however many exceedances there are.
pub fn Ranks.height_bounds(self, event: Event, years: Count) -> Bounds {
  require event is :at_least(least) and least >= 1
  spec all = orderings.total(@past, years)
  claim odds.is_share(result.low, event.count(@past, years, @first), @past, years)
  claim odds.is_share(result.high, event.count(@past, years, @last), @past, years)
  claim every rank in @first..=@last {
    result.low.is_within(event.count(@past, years, rank), all)
      and result.high.is_at_least(event.count(@past, years, rank), all)
  }

  :at_least(times) = event else panic("the event is so many exceedances or more")
  prove every rank in @first..=@last {
    orderings.at_least(@past, years, @first, times)
      <= orderings.at_least(@past, years, rank, times)
      <= orderings.at_least(@past, years, @last, times)
  } by {
    orderings.lower_rank_is_exceeded_more(@past, years, @first, rank, times)
    orderings.lower_rank_is_exceeded_more(@past, years, rank, @last, times)
  }

  future = Integer.from_int(years)
  Bounds {
    low: odds.of_at_least(@past, future, @first, times),
    high: odds.of_at_least(@past, future, @last, times),
  }
}

pub type Verdict = meets | misses | cannot_tell

pub fn Ranks.verdict(self, target: Target) -> Verdict {
  claim (result == :meets) == every rank in @first..=@last { target.is_met(@past, rank) }
  claim (result == :misses) == every rank in @first..=@last { not target.is_met(@past, rank) }

  prove every rank in @first..=@last {
    (if target.is_met(@past, @last) { target.is_met(@past, rank) })
      and (if target.is_met(@past, rank) { target.is_met(@past, @first) })
  } by {
    target.higher_rank_is_safer(@past, rank, @last)

    // In the same way, no rank meets the target unless the first does.
    target.higher_rank_is_safer(@past, @first, rank)
  }

  risk = @height_bounds(target.breach(), target.years)
  if risk.high.is_at_most(target.risk) { return :meets }
  if risk.low.is_at_most(target.risk) { :cannot_tell } else { :misses }
}
