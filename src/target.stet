// A risk target, which ranks meet it, and how long a record it takes.
import big { Integer }
import ./chance { Chance }
import ./odds { Count, Event, Rank }
import ./orderings

// The chance of more than `allowed` exceedances in `years` years may be at most `risk`.
pub data Target { years: Count, allowed: Count, risk: Chance }
  where allowed < years and not risk.is_impossible() and not risk.is_certain()

pub fn Target.breach(self) -> Event {
  claim result is :at_least(times) and times == @allowed + 1

  :at_least(@allowed + 1)
}

// Whether the chance of more than `allowed` exceedances in `years` years is within the risk.
pub spec fn Target.is_met_with(self, past: Int, rank: Int, years: Int, allowed: Int) -> Bool {
  @risk.is_at_least(
    orderings.at_least(past, years, rank, allowed + 1),
    orderings.total(past, years),
  )
}

// Whether the reading at `rank` in a record of `past` readings meets the target.
pub spec fn Target.is_met(self, past: Int, rank: Int) -> Bool {
  @is_met_with(past, rank, @years, @allowed)
}

// Call this for a recorded level. `past` is an Integer so that `shortest_record` can try a record
// of any length. The steps don't grow with that length, but they do with `allowed`.
pub fn Target.accepts(self, past: Integer, rank: Rank) -> Bool {
  require past.compare(Integer.from_int(rank)) >= 0
  claim result == @is_met(past.value(), rank)

  odds.of_rank(past, @years, rank, @allowed + 1).at_least.is_at_most(@risk)
}

// Whether `rank` would meet the target if it had these `years` and `allowed` in place of its own.
//
// Call this in place of `accepts` to search for a height's period or its number of exceedances.
// Either may be huge, so here the steps grow only with the record's length. `rank` may also be
// beyond the ends of the record.
fn Target.accepts_with(self, past: Size, rank: Size, years: Integer, allowed: Count) -> Bool {
  require rank <= past + 1, years.sign() >= 0
  claim result == @is_met_with(past, rank, years.value(), allowed)

  odds.of_at_least(past, years, rank, allowed + 1).is_at_most(@risk)
}

pub spec fn Target.is_shortest(self, past: Int, rank: Int) -> Bool {
  past >= rank
    and @is_met(past, rank)
    and every shorter in rank..past { not @is_met(shorter, rank) }
}

// Returns the fewest readings for which the one at `rank` meets the target.
pub fn Target.shortest_record(self, rank: Rank) -> Integer {
  claim @is_shortest(result.value(), rank)

  var too_short = Integer.from_int(rank - 1), enough = Integer.from_int(rank)
  while not @accepts(enough, rank) {
    // `too_short` misses the target, or has no reading at this rank.
    invariant too_short.value() < rank or not @is_met(too_short.value(), rank)

    too_short = enough
    enough = enough.mul_int(2)
  }

  while too_short.add_int(1).compare(enough) < 0 {
    invariant rank - 1 <= too_short.value() < enough.value()
    invariant too_short.value() < rank or not @is_met(too_short.value(), rank)

    // So the answer is above `too_short`, and at most `enough`.
    invariant @is_met(enough.value(), rank)

    middle = too_short.add(enough).shr(1)
    if @accepts(middle, rank) { enough = middle } else { too_short = middle }
  }

  prove every shorter in rank..enough.value() { not @is_met(shorter, rank) } by {
    @longer_record_is_safer(shorter, too_short.value(), rank)
  }

  enough
}

// Returns the fewest exceedances of `rank` for which the chance of more is within the risk.
pub fn Target.exceedances_to_plan_for(self, past: Size, rank: Size) -> Count {
  require rank <= past + 1
  claim result <= @years and @is_met_with(past, rank, @years, result)
  claim every fewer in 0..result { not @is_met_with(past, rank, @years, fewer) }

  years = Integer.from_int(@years)
  var least: Count = 0, enough = @years
  proof orderings.no_more_exceedances_than_years(past, @years, rank, @years + 1)
  while least < enough {
    // The answer is in `least..=enough`.
    invariant least <= enough <= @years and @is_met_with(past, rank, @years, enough)
    invariant least == 0 or not @is_met_with(past, rank, @years, least - 1)

    middle = least + (enough - least) / 2
    if @accepts_with(past, rank, years, middle) { enough = middle } else { least = middle + 1 }
  }

  prove every fewer in 0..enough { not @is_met_with(past, rank, @years, fewer) } by {
    @allowing_more_is_safer(past, rank, fewer, enough - 1)
  }

  enough
}

// Whether `rank` meets the target for `years` years, and not for one more. By
// `longest_is_the_limit`, it then meets it for every shorter period, and for no longer one.
pub spec fn Target.is_longest(self, past: Int, rank: Int, years: Int) -> Bool {
  @is_met_with(past, rank, years, @allowed) and not @is_met_with(past, rank, years + 1, @allowed)
}

// Returns the most years for which `rank` would meet the target, or none if it wouldn't for any
// period that's longer than `allowed`. Any rank but 0 is exceeded in the end, so there is a most.
pub fn Target.longest_period(self, past: Size, rank: Rank) -> Integer? {
  require rank <= past + 1
  claim match result {
    some(longest) => longest.value() > @allowed and @is_longest(past, rank, longest.value())
    none => @is_longest(past, rank, @allowed)
  }

  var met = Integer.from_int(@allowed + 1)
  proof orderings.no_more_exceedances_than_years(past, @allowed, rank, @allowed + 1)
  if not @accepts_with(past, rank, met, @allowed) { return none }

  var too_long = met.mul_int(2)
  while @accepts_with(past, rank, too_long, @allowed) {
    invariant @allowed < met.value() < too_long.value()

    // The answer is at least `met`.
    invariant @is_met_with(past, rank, met.value(), @allowed)

    met = too_long
    too_long = too_long.mul_int(2)
  }

  while met.add_int(1).compare(too_long) < 0 {
    invariant @allowed < met.value() < too_long.value()

    // The answer is in `met..too_long`.
    invariant @is_met_with(past, rank, met.value(), @allowed)
    invariant not @is_met_with(past, rank, too_long.value(), @allowed)

    middle = met.add(too_long).shr(1)
    if @accepts_with(past, rank, middle, @allowed) { met = middle } else { too_long = middle }
  }

  met
}

pub proof fn Target.higher_rank_is_safer(self, past: Int, higher: Int, lower: Int) {
  require 0 <= higher <= lower <= past + 1, past >= 0
  claim if @is_met(past, lower) { @is_met(past, higher) }

  orderings.lower_rank_is_exceeded_more(past, @years, higher, lower, @allowed + 1)
}

proof fn Target.longer_record_is_safer(self, shorter: Int, longer: Int, rank: Int) {
  require 1 <= rank <= shorter <= longer
  claim if @is_met(shorter, rank) { @is_met(longer, rank) }
  decreases longer - shorter

  if shorter < longer {
    @longer_record_is_safer(shorter, longer - 1, rank)
    orderings.another_reading_lowers_the_share(longer - 1, @years, rank, @allowed + 1)
    orderings.share_by_first_year(longer, @years)
  }
}

pub proof fn Target.longest_is_the_limit(self, past: Int, rank: Int, longest: Int, years: Int) {
  require past >= 0, 0 <= rank <= past + 1, longest >= 0, years >= 0
  require @is_longest(past, rank, longest)
  claim @is_met_with(past, rank, years, @allowed) == (years <= longest)

  if years <= longest {
    @shorter_period_is_safer(past, rank, years, longest)
  } else {
    // If this period met the target, so would the first one that's too long.
    @shorter_period_is_safer(past, rank, longest + 1, years)
  }
}

proof fn Target.shorter_period_is_safer(self, past: Int, rank: Int, shorter: Int, longer: Int) {
  require past >= 0, 0 <= rank <= past + 1, 0 <= shorter <= longer
  claim if @is_met_with(past, rank, longer, @allowed) {
    @is_met_with(past, rank, shorter, @allowed)
  }

  decreases longer - shorter

  if shorter < longer {
    @shorter_period_is_safer(past, rank, shorter, longer - 1)
    orderings.another_year_raises_the_share(past, longer - 1, rank, @allowed + 1)
    orderings.share_by_first_year(past, longer)
  }
}

proof fn Target.allowing_more_is_safer(self, past: Int, rank: Int, fewer: Int, more: Int) {
  require past >= 0, 0 <= rank <= past + 1, 0 <= fewer <= more < @years
  claim if @is_met_with(past, rank, @years, fewer) { @is_met_with(past, rank, @years, more) }

  // With the past and the future swapped, more exceedances are a lower rank.
  orderings.past_and_future_swap(past, @years, rank, fewer + 1)
  orderings.past_and_future_swap(past, @years, rank, more + 1)
  orderings.lower_rank_is_exceeded_more(@years, past, fewer + 1, more + 1, rank)
}
