// A risk target, which ranks meet it, and how long a record it takes.
import big { Integer }
import ./chance { Chance }
import ./odds { Count, Event, Rank }
import ./orderings

// The chance of more than `allowed` exceedances in `years` years may be at most `risk`.
pub data Target { years: Count, allowed: Count, risk: Chance }
  where allowed < years and not risk.is_impossible() and not risk.is_certain()

pub fn Target.breach(self) -> Event {
  claim result is :at_least(times) and times == @allowed + 1

  :at_least(@allowed + 1)
}

// Whether the reading at `rank` in a record of `past` readings meets the target.
pub spec fn Target.is_met(self, past: Int, rank: Int) -> Bool {
  @risk.is_at_least(
    orderings.at_least(past, @years, rank, @allowed + 1),
    orderings.total(past, @years),
  )
}

pub fn Target.accepts(self, past: Integer, rank: Rank) -> Bool {
  require past.compare(Integer.from_int(rank)) >= 0
  claim result == @is_met(past.value(), rank)

  odds.of_rank(past, @years, rank, @allowed + 1).at_least.is_at_most(@risk)
}

pub spec fn Target.is_shortest(self, past: Int, rank: Int) -> Bool {
  past >= rank
    and @is_met(past, rank)
    and every shorter in rank..past { not @is_met(shorter, rank) }
}

// Returns the fewest readings for which the one at `rank` meets the target.
pub fn Target.shortest_record(self, rank: Rank) -> Integer {
  claim @is_shortest(result.value(), rank)

  var too_short = Integer.from_int(rank - 1), enough = Integer.from_int(rank)
  while not @accepts(enough, rank) {
    // `too_short` misses the target, or has no reading at this rank.
    invariant too_short.value() < rank or not @is_met(too_short.value(), rank)

    too_short = enough
    enough = enough.mul_int(2)
  }

  while too_short.add_int(1).compare(enough) < 0 {
    invariant rank - 1 <= too_short.value() < enough.value()
    invariant too_short.value() < rank or not @is_met(too_short.value(), rank)
    invariant @is_met(enough.value(), rank)

    middle = too_short.add(enough).shr(1)
    if @accepts(middle, rank) { enough = middle } else { too_short = middle }
  }

  prove every shorter in rank..enough.value() { not @is_met(shorter, rank) } by {
    @longer_record_is_safer(shorter, too_short.value(), rank)
  }

  enough
}

// Returns the fewest exceedances of `rank` for which the chance of more is within the risk.
pub fn Target.exceedances_to_plan_for(self, past: Size, rank: Size) -> Count {
  require rank <= past + 1

  future = Integer.from_int(@years)
  var least: Count = 0, enough = @years
  while least < enough {
    middle = least + (enough - least) / 2
    if odds.of_at_least(past, future, rank, middle + 1).is_at_most(@risk) {
      enough = middle
    } else {
      least = middle + 1
    }
  }

  enough
}

// Whether `rank` would meet the target if it were for `period` years.
fn Target.accepts_for(self, period: Integer, past: Size, rank: Size) -> Bool {
  require rank <= past + 1

  odds.of_at_least(past, period, rank, @allowed + 1).is_at_most(@risk)
}

// Returns the most years for which `rank` would meet the target, or none if it wouldn't for any
// period that's longer than `allowed`. Any rank but 0 is exceeded in the end, so there is a most.
pub fn Target.longest_period(self, past: Size, rank: Rank) -> Integer? {
  require rank <= past + 1

  var met = Integer.from_int(@allowed + 1)
  if not @accepts_for(met, past, rank) { return none }

  var too_long = met.mul_int(2)
  while @accepts_for(too_long, past, rank) {
    met = too_long
    too_long = too_long.mul_int(2)
  }

  while met.add_int(1).compare(too_long) < 0 {
    middle = met.add(too_long).shr(1)
    if @accepts_for(middle, past, rank) { met = middle } else { too_long = middle }
  }

  met
}

pub proof fn Target.higher_rank_is_safer(self, past: Int, higher: Int, lower: Int) {
  require 1 <= higher <= lower <= past
  claim if @is_met(past, lower) { @is_met(past, higher) }

  orderings.lower_rank_is_exceeded_more(past, @years, higher, lower, @allowed + 1)
}

proof fn Target.longer_record_is_safer(self, shorter: Int, longer: Int, rank: Int) {
  require 1 <= rank <= shorter <= longer
  claim if @is_met(shorter, rank) { @is_met(longer, rank) }
  decreases longer - shorter

  if shorter < longer {
    @longer_record_is_safer(shorter, longer - 1, rank)
    orderings.another_reading_lowers_the_share(longer - 1, @years, rank, @allowed + 1)
    orderings.share_by_first_year(longer, @years)
  }
}
