// What the odds mean: counts of orderings, defined with no formula. Only proofs use this module.
//
// An ordering lists `past` past years and `future` future ones from the highest water down. Each
// count adds the orderings whose highest year is a past one to those where it's a future one.

// The number of orderings.
pub spec fn total(past: Int, future: Int) -> Int {
  claim result >= 1
  decreases max(past + future, 0)

  if past <= 0 or future <= 0 { 1 } else { total(past - 1, future) + total(past, future - 1) }
}

// The number of orderings with `times` or more future years above the past year at `rank`. No year
// is above rank 0, and every year is above the rank below the last.
pub spec fn at_least(past: Int, future: Int, rank: Int, times: Int) -> Int {
  decreases max(past + future, 0)

  if times <= 0 { return total(past, future) }
  if rank <= 0 or future <= 0 { return 0 }
  if past <= 0 {
    return if times <= future { 1 } else { 0 }
  }

  at_least(past - 1, future, rank - 1, times) + at_least(past, future - 1, rank, times - 1)
}

// The same, with just `times` future years above it.
pub spec fn exactly(past: Int, future: Int, rank: Int, times: Int) -> Int {
  at_least(past, future, rank, times) - at_least(past, future, rank, times + 1)
}

// Whether `part / whole` is the share that `count` orderings have of them all.
pub spec fn is_share(part: Int, whole: Int, count: Int, past: Int, future: Int) -> Bool {
  part * total(past, future) == count * whole
}

pub proof fn at_least_is_in_range(past: Int, future: Int, rank: Int, times: Int) {
  claim 0 <= at_least(past, future, rank, times) <= total(past, future)
}

pub proof fn no_more_exceedances_than_years(past: Int, future: Int, rank: Int, times: Int) {
  require 0 <= future < times
  claim at_least(past, future, rank, times) == 0
}

// A share future / (past + future) of the orderings begin with a future year, and the rest with a
// past one.
pub proof fn share_by_first_year(past: Int, future: Int) {
  require past >= 0, future >= 0
  claim if future > 0 {
    total(past, future) * future == total(past, future - 1) * (past + future)
  }

  claim if past > 0 {
    total(past, future) * past == total(past - 1, future) * (past + future)
  }

  decreases past + future

  if past > 0 { share_by_first_year(past - 1, future) }
  if future > 0 { share_by_first_year(past, future - 1) }
}

// How the ratio of two totals changes when both get one more future year.
pub proof fn share_with_another_year(part: Int, whole: Int, fewer: Int, past: Int, future: Int) {
  require fewer >= 0, past >= 0, future >= 0
  require is_share(part, whole, total(fewer, future), past, future)
  claim is_share(
    part * (fewer + future + 1),
    whole * (past + future + 1),
    total(fewer, future + 1),
    past,
    future + 1,
  )

  share_by_first_year(fewer, future + 1)
  share_by_first_year(past, future + 1)
  prove part * (fewer + future + 1) * total(past, future + 1) * (future + 1)
    == part * total(past, future) * (fewer + future + 1) * (past + future + 1)
  prove total(fewer, future + 1) * whole * (past + future + 1) * (future + 1)
    == total(fewer, future) * whole * (fewer + future + 1) * (past + future + 1)
}

// The years above the reading and those below it can be ordered independently.
pub proof fn exactly_is_a_product(past: Int, future: Int, rank: Int, times: Int) {
  require 1 <= rank <= past, 0 <= times <= future
  claim exactly(past, future, rank, times)
    == total(rank - 1, times) * total(past - rank, future - times)
  decreases rank + times

  if rank > 1 { exactly_is_a_product(past - 1, future, rank - 1, times) }
  if times > 0 { exactly_is_a_product(past, future - 1, rank, times - 1) }
}

pub proof fn ratio_to_next_count(past: Int, future: Int, rank: Int, times: Int) {
  require 1 <= rank <= past, 0 <= times < future
  claim exactly(past, future, rank, times + 1) * ((past + future - rank - times) * (times + 1))
    == exactly(past, future, rank, times) * ((rank + times) * (future - times))

  // Both counts are products, and each factor changes by one future year.
  exactly_is_a_product(past, future, rank, times)
  exactly_is_a_product(past, future, rank, times + 1)
  share_by_first_year(rank - 1, times + 1)
  share_by_first_year(past - rank, future - times)
}

pub proof fn lower_rank_is_exceeded_more(
  past: Int,
  future: Int,
  higher: Int,
  lower: Int,
  times: Int,
) {
  require 0 <= higher <= lower <= past + 1, past >= 0, future >= 0
  claim at_least(past, future, higher, times) <= at_least(past, future, lower, times)
  decreases past + future

  // This settles rank 0, whose count is 0 unless `times` is.
  at_least_is_in_range(past, future, lower, times)
  if higher > 0 and past > 0 and future > 0 {
    lower_rank_is_exceeded_more(past - 1, future, higher - 1, lower - 1, times)
    lower_rank_is_exceeded_more(past, future - 1, higher, lower, times - 1)
  }
}

// One more past year multiplies the total by (past + 1 + future) / (past + 1), and this count by no
// more than that.
pub proof fn another_reading_lowers_the_share(past: Int, future: Int, rank: Int, times: Int) {
  require 0 <= rank <= past, future >= 0
  claim at_least(past + 1, future, rank, times) * (past + 1)
    <= at_least(past, future, rank, times) * (past + 1 + future)
  decreases past + future

  share_by_first_year(past + 1, future)
  if rank > 0 and future > 0 and times > 0 {
    another_reading_lowers_the_share(past - 1, future, rank - 1, times)
    another_reading_lowers_the_share(past, future - 1, rank, times - 1)
    lower_rank_is_exceeded_more(past, future, rank - 1, rank, times)
  }
}

pub proof fn total_is_symmetric(past: Int, future: Int) {
  claim total(past, future) == total(future, past)
}

// Either the future year at rank `times` is above the past year at `rank`, or it's below it.
pub proof fn past_and_future_swap(past: Int, future: Int, rank: Int, times: Int) {
  require past >= 0, 0 <= rank <= past + 1, 0 <= times <= future, rank + times > 0
  claim at_least(past, future, rank, times) + at_least(future, past, times, rank)
    == total(past, future)
  decreases past + future

  total_is_symmetric(past, future)
  if past > 0 and rank > 0 and times > 0 {
    past_and_future_swap(past - 1, future, rank - 1, times)
    past_and_future_swap(past, future - 1, rank, times - 1)
  }
}

// One more future year multiplies the total by (past + future + 1) / (future + 1), and this count
// by no less than that.
pub proof fn another_year_raises_the_share(past: Int, future: Int, rank: Int, times: Int) {
  require past >= 0, future >= 0, 0 <= rank <= past + 1, times >= 1
  claim at_least(past, future + 1, rank, times) * (future + 1)
    >= at_least(past, future, rank, times) * (past + future + 1)

  if times > future {
    no_more_exceedances_than_years(past, future, rank, times)
  } else {
    // With the past and the future swapped, the new year is another reading.
    past_and_future_swap(past, future, rank, times)
    past_and_future_swap(past, future + 1, rank, times)
    another_reading_lowers_the_share(future, past, times, rank)
    share_by_first_year(past, future + 1)
  }
}

// No other proof calls this. It backs README.md's rule for a height beyond the ends of the record:
// rank 0 is never exceeded, and the rank below the last is exceeded every year.
pub proof fn ends_are_certain(past: Int, future: Int, times: Int) {
  require past >= 0, 1 <= times <= future
  claim at_least(past, future, 0, times) == 0
  claim at_least(past, future, past + 1, times) == total(past, future)
}
