import ./helpers { SmallReading, SmallReadings, record_from, record_of }

fn verdict_of(readings: Str) -> Verdict { measure(record_of(readings)).verdict(Chance(1, 20)) }

// Lists every ordering, and doesn't merge those that only swap tied readings.
fn permutations(readings: [SmallReading]) -> List<List<SmallReading>> {
  if readings.is_empty() { return [[]] }

  var all = List<List<SmallReading>>()
  for index, last in readings {
    for rest in permutations(readings[..index] + readings[index + 1..]) { all.push(rest + [last]) }
  }

  all
}

// Kendall's S, which is the rising pairs minus the falling ones.
fn score(readings: [SmallReading]) -> Int {
  var total = 0
  for j, later in readings {
    total += readings[..j].sum(earlier => (later - earlier).sign())
  }

  total
}

test "the p-value matches a list of every ordering" (readings: SmallReadings) {
  scores = permutations(readings).map(ordering => score(ordering))
  measured = measure(record_from(readings))
  expect measured.pairs.rising - measured.pairs.falling == score(readings)
  expect measured.p_value.fraction()
    == Chance(scores.count(other => other >= score(readings)), scores.size).fraction()
  expect measured.least_p_value.fraction()
    == Chance(scores.count(other => other == scores.max()), scores.size).fraction()
}

test "at most 5% of the orderings raise an alarm" {
  readings: List<SmallReading> = each([1, 2, 3, 4, 5], [1, 2, 2, 4, 4], [3, 3, 3, 3, 3])
  all = permutations(readings)
  alarms = all.count(ordering => measure(record_from(ordering)).verdict(Chance(1, 20)) == :rising)
  expect alarms * 20 <= all.size
}

// Kendall's table for 10 readings gives 0.036 for S = 21, and 0.054 for S = 19.
test "the test agrees with the published table" {
  expect measure(record_of("10 4 1 2 3 5 6 7 8 9")).p_value.percent() == "3.63%"
  expect measure(record_of("10 5 1 2 3 4 6 7 8 9")).p_value.percent() == "5.42%"
}

expect verdict_of("1 2 3 4") == :rising
expect verdict_of("6 5 4 3 2 1") == :no_rise_found
expect verdict_of("1 2 3") == :cannot_tell
expect verdict_of("7 7 7 7 7 7 7 7") == :cannot_tell

// There are 20 orderings, so the p-value is exactly 5%.
expect verdict_of("1 1 1 2 2 2") == :rising

test "the years give the order, and the lines don't" {
  shuffled = record.parse("2004,4\n2003,3\n1950,1\n2002,2\n2005,")
  expect measure(shuffled).pairs == Pairs { rising: 6 }
}
