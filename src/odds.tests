fn fractions(past: Int, future: Count, rank: Rank, times: Count) -> (Text, Text) {
  odds = of_rank(Integer.from_int(past), future, rank, times)
  (odds.exactly.fraction(), odds.at_least.fraction())
}

// The highest of all 55 years is one of the 20 future ones, and then so is the next.
expect fractions(35, 20, 1, 1) == ("70/297", "4/11")
expect fractions(35, 20, 1, 2).1 == "38/297"

// The lowest reading goes unexceeded in just one of the C(55, 20) orderings.
expect fractions(35, 20, 35, 0) == ("1/505037289962205", "1")

expect fractions(1, 1_000_000_000_000, 1, 1).1 == "1000000000000/1000000000001"

// Lists every ordering from the highest year down, with true for a future year.
fn list_orderings(past: Int, future: Int) -> List<List<Bool>> {
  range_of(1 << (past + future))
    .map(bits => range_of(past + future).map(place => ((bits >> place) & 1) == 1))
    .filter(ordering => ordering.count(is_future => is_future) == future)
}

fn range_of(size: Int) -> List<Int> { List.filled_by(size, i => i) }

fn exceedances(ordering: [Bool], rank: Int) -> Int {
  past_places = range_of(ordering.size).filter(place => not ordering[place])
  ordering[..past_places[rank - 1]].count(is_future => is_future)
}

test "the odds match a list of every ordering" {
  past = each(1..=6)
  future = each(0..=6)
  all = list_orderings(past, future)
  for rank in 1..=past {
    counts = all.map(ordering => exceedances(ordering, rank))
    for times in 0..=future + 1 {
      exactly = Chance(counts.count(count => count == times), all.size)
      at_least = Chance(counts.count(count => count >= times), all.size)
      expect fractions(past, future, rank, times) == (exactly.fraction(), at_least.fraction())
    }
  }
}

fn or_more(past: Size, future: Int, rank: Size, times: Count) -> Text {
  of_at_least(past, Integer.from_int(future), rank, times).fraction()
}

test "the odds of so many or more match that list, and reach a rank beyond each end" {
  past = each(1..=6)
  future = each(0..=6)
  all = list_orderings(past, future)
  for times in 1..=future + 1 {
    expect or_more(past, future, 0, times) == "0"
    expect or_more(past, future, past + 1, times) == if times <= future { "1" } else { "0" }
    for rank in 1..=past {
      count = all.count(ordering => exceedances(ordering, rank) >= times)
      expect or_more(past, future, rank, times) == Chance(count, all.size).fraction()
    }
  }
}

test "the odds of any number of exceedances take only a few steps" {
  // Every future year exceeds the lowest of 2 readings if the lowest year of all is a past one.
  most = Int.max_value()
  expect or_more(2, most, 2, most) == "2/9223372036854775809"
}
