import ./chance { Chance }
import ./helpers { SmallReading, SmallReadings, goal, record_from, record_of }

fn advised(readings: Str, target: Target) -> Text {
  match recommend(record_of(readings).readings, target) {
    :use_level(level) => level.reading.written
    :too_short(shortfall) => "needs {shortfall.needed}, or {shortfall.needed_if_tied} if tied"
  }
}

// Next year exceeds the reading at rank r of 4 with chance r / 5.
expect advised("3 9 5 7", goal(1, "2/5")) == "7"
expect advised("3 9 5 7", goal(1, "399/1000")) == "9"
expect advised("3 9 5 7", goal(1, "99/100")) == "3"
expect advised("3 9 5 7", goal(1, "1/10")) == "needs 9, or 9 if tied"

test "a tied level has to meet the target at its worst rank" {
  expect advised("3 9 7 7", goal(1, "2/5")) == "9"
  expect advised("3 9 9 7", goal(1, "1/5")) == "needs 4, or 9 if tied"
  expect advised("5 5 5 5", goal(1, "1/2")) == "needs 1, or 7 if tied"
}

test "allowing an exceedance lowers the level" {
  expect advised("3 9 5 7", goal(2, "2/5")) == "9"
  expect advised("3 9 5 7", goal(2, "2/5", allowed: 1)) == "5"
}

type Percent = Int where 1 <= it <= 99

// This uses no odds. It deals the heights out to past and future years in every way, follows the
// advice each time, and counts the floods. Future years may tie with past ones here.
test "someone who follows the advice is flooded no more often than the target allows" (
  readings: SmallReadings,
  extra: (SmallReading, SmallReading),
  allows_one: Bool,
  percent: Percent,
) {
  all = readings + [extra.0, extra.1]
  allowed = if allows_one { 1 } else { 0 }
  target = Target { years: 2, allowed, risk: Chance(percent, 100) }
  var deals = 0, floods = 0
  for second in 0..all.size {
    for first in 0..second {
      deals += 1
      past = all[..first] + all[first + 1..second] + all[second + 1..]
      :use_level(level) = recommend(record_from(past).readings, target) else continue

      wall = level.reading.written.to_int() else panic("the heights are whole numbers")
      expect past.any(height => height == wall)
      if [all[first], all[second]].count(height => height > wall) > allowed { floods += 1 }
    }
  }

  expect floods * 100 <= percent * deals
}
