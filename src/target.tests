import ./helpers { goal }

fn needed(target: Target, rank: Rank = 1) -> Text { "{target.shortest_record(rank)}" }

// The highest of n readings is exceeded in m years with chance m / (n + m).
expect needed(goal(20, "10%")) == "180"
expect needed(goal(20, "9.999%")) == "181"
expect needed(goal(20, "4/11")) == "35"
expect needed(goal(1, "50%")) == "1"
expect needed(goal(1_000_000_000_000, "0.0000000001%")) == "999999999999000000000000"

// For two exceedances it's 20 * 19 / ((n + 20) * (n + 19)), which is 10.05% at 42 and 9.73% at 43.
expect needed(goal(20, "10%", allowed: 1)) == "43"

// The second highest is safe with chance n * (n - 1) / ((n + 20) * (n + 19)).
expect needed(goal(20, "10%"), rank: 2) == "371"
expect needed(goal(1, "99%"), rank: 3) == "3"

// A lone reading is exceeded in more than k of m years with chance (m - k) / (m + 1).
test "the plan is for the fewest exceedances that keep within the risk" {
  expect goal(9, "90%").exceedances_to_plan_for(1, 1) == 0
  expect goal(9, "30%").exceedances_to_plan_for(1, 1) == 6
  expect goal(9, "29.999%").exceedances_to_plan_for(1, 1) == 7
  expect goal(9, "9%").exceedances_to_plan_for(1, 1) == 9
  expect goal(Int.max_value(), "50%").exceedances_to_plan_for(1, 1) == (1 << 62) - 1
}

test "the plan ignores --allow, and below the record it's for every year" {
  expect goal(9, "30%", allowed: 8).exceedances_to_plan_for(1, 1) == 6
  expect goal(Int.max_value(), "99.9%").exceedances_to_plan_for(35, 36) == Int.max_value()
}

fn longest(allowed: Count, risk: Str, past: Size, rank: Rank) -> Text? {
  "{try goal(allowed + 1, risk, allowed).longest_period(past, rank)}"
}

test "the longest period may have just the target's risk, and may be any length" {
  expect longest(0, "4/11", 35, 1) == "20"
  expect longest(0, "36.36%", 35, 1) == "19"
  expect longest(0, "99.99999999999999999999%", 4, 1) == "39999999999999999999996"

  // For a lone reading, (m - k) / (m + 1) is a half when m is 2k + 1.
  expect longest(Int.max_value() - 1, "50%", 1, 1) == "18446744073709551613"
}

test "only a period that's longer than --allow counts" {
  expect longest(0, "1/37", 35, 1) is none
  expect longest(3, "1/5", 1, 1) == "4"
  expect longest(3, "1/6", 1, 1) is none
  expect longest(3, "99.9%", 35, 36) is none
}
