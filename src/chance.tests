fn parsed(text: Str) -> Text {
  if parse(text) is some(chance) { chance.fraction() } else { "no" }
}

expect parsed("10%") == "1/10"
expect parsed("2.5%") == "1/40"
expect parsed(".1%") == "1/1000"
expect parsed("0.00000000000000000001%") == "1/10000000000000000000000"
expect parsed("6/8") == "3/4"
expect parsed("0%") == "0"
expect parsed("100%") == "1"

test "a risk is read as the number that's written, whatever zeros it has" {
  places = each(1..=3)
  scale = Int(10).pow(places)
  for units in 0..=100 * scale by scale / 25 + 1 {
    text = "{(units / scale).zero_pad(2)}.{(units % scale).zero_pad(places)}"
    expected = Chance(units, 100 * scale).fraction()
    expect parsed("{text}%") == expected and parsed("{text}00%") == expected
    expect parsed("{units}/{100 * scale}") == expected
  }
}

test "what isn't plainly a chance is refused" {
  expect parsed(each("", "0.5", "5", "%", ".%", "-5%", "1.2.3%", "100.1%", "3/2", "0/0", "1/"))
    == "no"
}

expect Chance(4, 11).percent() == "36.36%"
expect Chance(2, 3).percent() == "66.67%"
expect Chance(1, 20_000).percent() == "0.01%"

test "only an impossible event is 0%, and only a certain one is 100%" {
  expect Chance(0, 7).percent() == "0%"
  expect Chance(1, 20_001).percent() == "<0.01%"
  expect Chance(19_999, 20_000).percent() == ">99.99%"
  expect Chance(7, 7).percent() == "100%"
}

test "chances are compared by value" {
  expect Chance(1, 10).is_at_most(Chance(10, 100)) and Chance(10, 100).is_at_most(Chance(1, 10))
  expect not Chance(1_000_000_000_000_000_001, 2_000_000_000_000_000_001).is_at_most(Chance(1, 2))
}

test "bounds are rounded outward, and shown as one chance if they're equal" {
  expect Bounds { low: Chance(1, 6), high: Chance(1, 3) }.percent() == "16.66-33.34%"
  expect Bounds { low: Chance(1, 6), high: Chance(1, 3) }.fractions() == "1/6 to 1/3"
  expect Bounds { low: Chance(1, 6), high: Chance(2, 12) }.percent() == "16.67%"
  expect Bounds { low: Chance(1, 6), high: Chance(2, 12) }.fractions() == "1/6"
}
