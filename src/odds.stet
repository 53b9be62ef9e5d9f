// The odds that future years exceed a past one, if all orderings of the years are equally likely.
import big { Integer }
import ./chance { Chance }
import ./orderings

// A place among the past readings, where 1 is the highest.
pub type Rank = Size where it >= 1

// The chances that a level is exceeded in some number of the future years.
pub data Odds { exactly: Chance, at_least: Chance }

// Whether `chance` is the share that `count` orderings have of them all.
pub spec fn is_share(chance: Chance, count: Int, past: Int, future: Int) -> Bool {
  orderings.is_share(chance.numerator.value(), chance.denominator.value(), count, past, future)
}

// Returns the odds that `times` of the `future` years exceed the reading at `rank`, in a record of
// `past` readings. `past` is an Integer because a tiny risk target can call for any length of
// record.
//
// Of the C(past + future, future) orderings, those with exactly k exceedances have k future years
// and rank - 1 past ones above that reading, and the rest below it:
//
//     C(rank - 1 + k, k) * C(past - rank + future - k, future - k)
//
// This works with that count's share of the whole, and goes from each k to the next by a ratio. So
// it takes rank + times steps, however many years there are.
pub fn of_rank(past: Integer, future: Size, rank: Rank, times: Size) -> Odds {
  require past.compare(Integer.from_int(rank)) >= 0
  spec n = past.value()
  claim is_share(result.exactly, orderings.exactly(n, future, rank, times), n, future)
  claim is_share(result.at_least, orderings.at_least(n, future, rank, times), n, future)

  proof orderings.no_more_exceedances_than_years(n, future, rank, max(times, future + 1))
  proof orderings.no_more_exceedances_than_years(n, future, rank, max(times, future) + 1)
  if times > future {
    return Odds { exactly: Chance(0, 1), at_least: Chance(0, 1) }
  }

  // There's no exceedance if the highest `rank` of all the years are past ones.
  years = past.add_int(future)
  var exactly = Integer.from_int(1), whole = Integer.from_int(1)
  for place in 0..rank {
    invariant orderings.is_share(
      exactly.value(),
      whole.value(),
      orderings.total(n - place, future),
      n,
      future,
    )

    proof orderings.share_by_first_year(n - place, future)
    exactly = exactly.mul(past.sub_int(place))
    whole = whole.mul(years.sub_int(place))
  }

  proof orderings.exactly_is_a_product(n, future, rank, 0)
  var at_least = copy whole
  for k in 0..times {
    invariant orderings.is_share(
      exactly.value(),
      whole.value(),
      orderings.exactly(n, future, rank, k),
      n,
      future,
    )
    invariant orderings.is_share(
      at_least.value(),
      whole.value(),
      orderings.at_least(n, future, rank, k),
      n,
      future,
    )

    proof orderings.ratio_to_next_count(n, future, rank, k)
    scale = years.sub_int(rank + k).mul_int(k + 1)
    at_least = at_least.sub(exactly).mul(scale)
    exactly = exactly.mul_int(rank + k).mul_int(future - k)
    whole = whole.mul(scale)
  }

  Odds {
    exactly: Chance { numerator: exactly, denominator: whole },
    at_least: Chance { numerator: at_least, denominator: whole },
  }
}
