import ./helpers { record_of }

// Worked out by hand from the 15 orderings of 4 past years and 2 future ones.
test "the table has a row for each level, with bounds for a tie" {
  expect odds_section(record_of("2.5 3.1 1.9 2.50"), 2, :fraction) == """
    ODDS
    How often each level will be exceeded in the next 2 years, if all orderings of the past
    and future years are equally likely. Tied readings could hold their ranks in any order,
    so their rows give the least and the greatest chance among those ranks.

    Level  Rank  Once       Twice   1 or more   2 or more  3 or more
      3.1     1  4/15        1/15         1/3        1/15          0
      2.5   2-3   2/5  1/5 to 2/5  3/5 to 4/5  1/5 to 2/5          0
      1.9     4  4/15         2/3       14/15         2/3          0

    """
}

test "a record with no ties has no bounds" {
  expect odds_section(record_of("1 2"), 1, :percent) == """
    ODDS
    How often each level will be exceeded in the next year, if all orderings of the past and
    future years are equally likely.

    Level  Rank    Once  Twice  1 or more  2 or more  3 or more
        2     1  33.33%     0%     33.33%         0%         0%
        1     2  66.67%     0%     66.67%         0%         0%

    """
}

fn trend_text(heights: Str, notation: Notation) -> Text {
  trend_section(trend.measure(record_of(heights)), notation)
}

expect trend_text("1 2 3 4", :fraction) == """
  TREND TEST
  Pairs of years: 6 rising, 0 falling, 0 tied. Of all orderings of these readings, 1/24
  rise at least as often. That's 5.00% or less, so the test FAILS: the record shows a
  rising trend.

  """

expect trend_text("2 1 3 4", :percent) == """
  TREND TEST
  Pairs of years: 5 rising, 1 falling, 0 tied. Of all orderings of these readings, 16.67%
  rise at least as often. That's more than 5.00%, so the test finds no rising trend.

  """

expect trend_text("1 2 2", :percent) == """
  TREND TEST
  Pairs of years: 2 rising, 0 falling, 1 tied. Of all orderings of these readings, 33.33%
  rise at least as often. The record is too short, or has too many ties, to be tested:
  even a steady rise wouldn't bring that down to 5.00%.

  """
