// Checks a way of choosing a wall against the harm that it's meant to prevent, using no odds.
import ./helpers { SmallReading, SmallReadings, goal, record_from }
import ./record { Reading }
import ./target { Target }

pub type Percent = Int where 1 <= it <= 99

// Two of these readings will be the future years, which may tie with past ones here. `percent` is
// the target's risk.
pub data Trial {
  readings: SmallReadings,
  extra: (SmallReading, SmallReading),
  allows_one: Bool,
  percent: Percent,
}

// Deals the readings out to past and future years in every way, and expects no more floods than the
// target allows. `choose_wall` sees just the past, and returns none if it trusts no wall.
pub fn Trial.check_floods(self, choose_wall: fn([Reading], Target) -> Int?) {
  all = @readings + [@extra.0, @extra.1]
  target = goal(2, "{@percent}%", allowed: if @allows_one { 1 } else { 0 })
  var deals = 0, floods = 0
  for second in 0..all.size {
    for first in 0..second {
      deals += 1
      past = all[..first] + all[first + 1..second] + all[second + 1..]
      wall = choose_wall(record_from(past).readings, target) else continue

      exceedances = [all[first], all[second]].count(reading => reading > wall)
      if exceedances > target.allowed { floods += 1 }
    }
  }

  expect floods * 100 <= @percent * deals
}
