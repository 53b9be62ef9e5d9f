// The odds that future years exceed a past one, if all orderings of the years are equally likely.
import big { Integer }
import ./chance { Chance }
import ./orderings

// A number of future years.
pub type Count = Int where it >= 0

// A place among the past readings, where 1 is the highest.
pub type Rank = Int where it >= 1

// The chances that a level is exceeded in some number of the future years.
pub data Odds { exactly: Chance, at_least: Chance }

// Whether `chance` is the share that `count` orderings have of them all.
pub spec fn is_share(chance: Chance, count: Int, past: Int, future: Int) -> Bool {
  orderings.is_share(chance.numerator.value(), chance.denominator.value(), count, past, future)
}

// Returns the odds that `times` of the `future` years exceed the reading at `rank`, in a record of
// `past` readings. `past` is an Integer because a tiny risk target can call for any length of
// record.
//
// Of the C(past + future, future) orderings, those with exactly k exceedances have k future years
// and rank - 1 past ones above that reading, and the rest below it:
//
//     C(rank - 1 + k, k) * C(past - rank + future - k, future - k)
//
// This works with that count's share of the whole, and goes from each k to the next by a ratio. So
// it takes at most rank + times steps, however many years there are.
pub fn of_rank(past: Integer, future: Count, rank: Rank, times: Count) -> Odds {
  require past.compare(Integer.from_int(rank)) >= 0
  spec n = past.value()
  claim is_share(result.exactly, orderings.exactly(n, future, rank, times), n, future)
  claim is_share(result.at_least, orderings.at_least(n, future, rank, times), n, future)

  proof orderings.no_more_exceedances_than_years(n, future, rank, max(times, future + 1))
  if times > future {
    return Odds { exactly: Chance(0, 1), at_least: Chance(0, 1) }
  }

  years = past.add_int(future)
  unexceeded = of_no_exceedance(past, future, rank)
  var exactly = unexceeded.numerator, whole = unexceeded.denominator
  proof orderings.exactly_is_a_product(n, future, rank, 0)
  var at_least = copy whole
  for k in 0..times {
    invariant orderings.is_share(
      exactly.value(),
      whole.value(),
      orderings.exactly(n, future, rank, k),
      n,
      future,
    )
    invariant orderings.is_share(
      at_least.value(),
      whole.value(),
      orderings.at_least(n, future, rank, k),
      n,
      future,
    )

    proof orderings.ratio_to_next_count(n, future, rank, k)
    above = Integer.from_int(rank).add_int(k)
    scale = years.sub(above).mul_int(k + 1)
    at_least = at_least.sub(exactly).mul(scale)
    exactly = exactly.mul(above).mul_int(future - k)
    whole = whole.mul(scale)
  }

  Odds {
    exactly: Chance { numerator: exactly, denominator: whole },
    at_least: Chance { numerator: at_least, denominator: whole },
  }
}

// There's no exceedance if the highest `rank` of all the years are past ones, or equally if each
// future year falls below them. Either count may be huge, so this goes by the smaller.
fn of_no_exceedance(past: Integer, future: Count, rank: Rank) -> Chance {
  require past.compare(Integer.from_int(rank)) >= 0
  spec n = past.value()
  claim is_share(result, orderings.total(n - rank, future), n, future)

  var part = Integer.from_int(1), whole = Integer.from_int(1)
  if rank <= future {
    years = past.add_int(future)
    for place in 0..rank {
      invariant orderings.is_share(
        part.value(),
        whole.value(),
        orderings.total(n - place, future),
        n,
        future,
      )

      proof orderings.share_by_first_year(n - place, future)
      part = part.mul(past.sub_int(place))
      whole = whole.mul(years.sub_int(place))
    }
  } else {
    below = past.sub_int(rank)
    for year in 0..future {
      // This is the chance that the first `year` future years all fall below it.
      invariant orderings.is_share(
        part.value(),
        whole.value(),
        orderings.total(n - rank, year),
        n,
        year,
      )

      proof orderings.share_with_another_year(part.value(), whole.value(), n - rank, n, year)
      part = part.mul(below.add_int(year + 1))
      whole = whole.mul(past.add_int(year + 1))
    }
  }

  Chance { numerator: part, denominator: whole }
}

// Returns the chance that `times` or more of the `future` years exceed `rank`. Rank 0 is never
// exceeded, and the rank below the last is exceeded every year.
//
// That happens unless `rank` or more past years exceed the future one at rank `times`. Swapping the
// past and the future in this way takes at most past + rank steps, however large the others are.
pub fn of_at_least(past: Size, future: Integer, rank: Size, times: Count) -> Chance {
  require rank <= past + 1, times >= 1, future.sign() >= 0
  spec m = future.value()
  claim is_share(result, orderings.at_least(past, m, rank, times), past, m)

  proof orderings.no_more_exceedances_than_years(past, m, rank, max(times, m + 1))
  if future.compare(Integer.from_int(times)) < 0 { return Chance(0, 1) }

  proof orderings.past_and_future_swap(past, m, rank, times)
  of_rank(future, past, times, rank).at_least.opposite()
}

// How many of the future years exceed a level.
pub type Event = exactly(Count) | at_least(Count)

// The number of orderings in which `event` happens to the reading at `rank`.
pub spec fn Event.count(self, past: Int, future: Int, rank: Int) -> Int {
  match self {
    :exactly(times) => orderings.exactly(past, future, rank, times)
    :at_least(times) => orderings.at_least(past, future, rank, times)
  }
}

pub fn Event.chance(self, past: Size, future: Count, rank: Rank) -> Chance {
  require rank <= past
  claim is_share(result, @count(past, future, rank), past, future)

  match self {
    :exactly(times) => of_rank(Integer.from_int(past), future, rank, times).exactly
    :at_least(times) => of_rank(Integer.from_int(past), future, rank, times).at_least
  }
}
