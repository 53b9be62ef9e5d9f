import ./helpers { record_of }

fn ranked(readings: Str) -> Text {
  list(record_of(readings).readings)
    .map(level => "{level.reading.written}:{level.ranks.first}-{level.ranks.last}")
    .join(" ")
}

test "heights are ranked as numbers, and not as text" {
  expect ranked("9.5 -2 10 -10 0.25") == "10:1-1 9.5:2-2 0.25:3-3 -2:4-4 -10:5-5"
}

test "equal heights tie, however they're written" {
  expect ranked("3.10 0 4 3.1 -0.0 31e-1") == "4:1-1 3.10:2-4 0:5-6"
}

test "heights that differ in any place don't tie" {
  expect ranked("1 1.00000000000000000000001") == "1.00000000000000000000001:1-1 1:2-2"
}
