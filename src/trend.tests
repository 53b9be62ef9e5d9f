import ./helpers { Height, Heights, record_from, record_of }

fn verdict_of(heights: Str) -> Verdict { measure(record_of(heights)).verdict(Chance(1, 20)) }

// Lists every ordering, and doesn't merge those that only swap tied heights.
fn permutations(heights: [Height]) -> List<List<Height>> {
  if heights.is_empty() { return [[]] }

  var all = List<List<Height>>()
  for index, last in heights {
    for rest in permutations(heights[..index] + heights[index + 1..]) { all.push(rest + [last]) }
  }

  all
}

// Kendall's S, which is the rising pairs minus the falling ones.
fn score(heights: [Height]) -> Int {
  var total = 0
  for j, later in heights {
    total += heights[..j].sum(earlier => (later - earlier).sign())
  }

  total
}

test "the p-value matches a list of every ordering" (heights: Heights) {
  scores = permutations(heights).map(ordering => score(ordering))
  trend = measure(record_from(heights))
  expect trend.pairs.rising - trend.pairs.falling == score(heights)
  expect trend.p_value.fraction()
    == Chance(scores.count(other => other >= score(heights)), scores.size).fraction()
  expect trend.least_p_value.fraction()
    == Chance(scores.count(other => other == scores.max()), scores.size).fraction()
}

test "at most 5% of the orderings raise an alarm" {
  heights: List<Height> = each([1, 2, 3, 4, 5], [1, 2, 2, 4, 4], [3, 3, 3, 3, 3])
  all = permutations(heights)
  alarms = all.count(ordering => measure(record_from(ordering)).verdict(Chance(1, 20)) == :rising)
  expect alarms * 20 <= all.size
}

// Kendall's table for 10 readings gives 0.036 for S = 21, and 0.054 for S = 19.
test "the test agrees with the published table" {
  expect measure(record_of("10 4 1 2 3 5 6 7 8 9")).p_value.percent() == "3.63%"
  expect measure(record_of("10 5 1 2 3 4 6 7 8 9")).p_value.percent() == "5.42%"
}

expect verdict_of("1 2 3 4") == :rising
expect verdict_of("6 5 4 3 2 1") == :no_rise_found
expect verdict_of("1 2 3") == :cannot_tell
expect verdict_of("7 7 7 7 7 7 7 7") == :cannot_tell

// There are 20 orderings, so the p-value is exactly 5%.
expect verdict_of("1 1 1 2 2 2") == :rising

test "the years give the order, and the lines don't" {
  shuffled = record.parse("2004,4\n2003,3\n1950,1\n2002,2\n2005,")
  expect measure(shuffled).pairs == Pairs { rising: 6 }
}
