import ./chance
import ./helpers { goal, record_of, unwrapped }
import ./wording

fn section_with(mark: Str) -> Text { record_section(record.parse("1990,1", [mark])) }

test "a mark is shown as it was typed, apart from its padding and control characters" {
  (mark, shown) = each(
    (" ", ""),
    ("a   b\tc", "a   b\tc"),
    (`"a\b"`, `"a\b"`),
    ("\u{2212}999", "\u{2212}999"),
    ("-99\n-999", `-99\x0a-999`),
    ("\u{1b}[2J", `\x1b[2J`),
  )
  expect section_with(mark)
    == "RECORD\n1 reading, 1990. No year has the --missing mark \"{shown}\".\n"
}

test "a mark wraps with the paragraph, but not inside a run of spaces" {
  word = "x".repeat(38)
  expect section_with("{word} b").ends_with(" mark \"{word}\nb\".\n")
  expect section_with("{word}  b").ends_with(" mark\n\"{word}  b\".\n")

  long = "x".repeat(2000)
  expect section_with(long).ends_with(" mark\n\"{long}\".\n")
}

// Worked out by hand from the 15 orderings of 4 past years and 2 future ones.
test "the table has a row for each level, with bounds for a tie" {
  expect odds_section(record_of("2.5 3.1 1.9 2.50"), goal(2), :fraction) == """
    ODDS
    How often each level will be exceeded in the next 2 years, if all orderings of the past
    and future years are equally likely. Tied readings could hold their ranks in any order,
    so their rows give the least and the greatest chance among those ranks.

    Level  Rank  Once       Twice   1 or more   2 or more  3 or more
      3.1     1  4/15        1/15         1/3        1/15          0
      2.5   2-3   2/5  1/5 to 2/5  3/5 to 4/5  1/5 to 2/5          0
      1.9     4  4/15         2/3       14/15         2/3          0

    """
}

test "a record with no ties has no bounds" {
  expect odds_section(record_of("1 2"), goal(1), :percent) == """
    ODDS
    How often each level will be exceeded in the next year, if all orderings of the past and
    future years are equally likely.

    Level  Rank    Once  Twice  1 or more  2 or more  3 or more
        2     1  33.33%     0%     33.33%         0%         0%
        1     2  66.67%     0%     66.67%         0%         0%

    """
}

fn trend_text(readings: Str, notation: Notation) -> Text {
  trend_section(trend.measure(record_of(readings)), notation)
}

expect trend_text("1 2 3 4", :fraction) == """
  TREND TEST
  Pairs of years: 6 rising, 0 falling, 0 tied. Of all orderings of these readings, 1/24
  rise at least as often. That's 5.00% or less, so the test FAILS: the record shows a
  rising trend.

  """

expect trend_text("2 1 3 4", :percent) == """
  TREND TEST
  Pairs of years: 5 rising, 1 falling, 0 tied. Of all orderings of these readings, 16.67%
  rise at least as often. That's more than 5.00%, so the test finds no rising trend.

  """

expect trend_text("1 2 2", :percent) == """
  TREND TEST
  Pairs of years: 2 rising, 0 falling, 1 tied. Of all orderings of these readings, 33.33%
  rise at least as often. The record is too short, or has too many ties, to be tested:
  even a steady rise wouldn't bring that down to 5.00%.

  """

// The p-value is 6007/120120, or 5.0008%.
expect trend_text("4 1 1 2 3 1 3 2 3 4 4 2 4", :percent) == """
  TREND TEST
  Pairs of years: 45 rising, 18 falling, 15 tied. Of all orderings of these readings, just
  over 5.00% rise at least as often. That's more than 5.00%, so the test finds no rising
  trend.

  """

test "a reader who compares the printed p-value with 5% comes to the printed verdict" {
  notation: Notation = each(:percent, :fraction)
  for millionths in 49_800..=50_200 {
    p_value = Chance(millionths, 1_000_000)
    measured = Trend { pairs: trend.Pairs {}, p_value, least_p_value: Chance(1, 1_000_000) }
    printed = unwrapped(trend_section(measured, notation))

    (before, _) = printed.cut_text(" rise at least as often.")
    figure = chance.parse(before.words().last() else "") else panic("the p-value is a chance")
    looks_above = not figure.is_at_most(Chance(5, 100)) or before.ends_with("just over 5.00%")
    expect printed.contains("FAILS") != looks_above
  }
}

test "the event that the target limits has a column" {
  expect odds_section(record_of("1"), goal(9, allowed: 4), :fraction).ends_with("""
    Level  Rank  Once  Twice  1 or more  2 or more  3 or more  5 or more
        1     1  1/10   1/10       9/10        4/5       7/10        1/2

    """)
}

expect advice_section(record_of("3 9 5 7.0"), goal(2, "1/4", allowed: 1)) == """
  RECOMMENDATION
  Target: at most a 25.00% (1/4) risk of more than 1 exceedance in the next 2 years.

  The lowest recorded level that meets the target is 7.0. Its risk is 20.00% (1/5).

  """

expect advice_section(record_of("3 9 7 7"), goal(1, "3/5")).ends_with("""
  The lowest recorded level that meets the target is 7. Its risk is 40.00-60.00% (2/5 to
  3/5), depending on how its 2 tied readings rank.

  """)

expect advice_section(record_of("3 9 5 7"), goal(20, "1/100")) == """
  RECOMMENDATION
  Target: at most a 1.00% (1/100) risk of any exceedance in the next 20 years.

  The record is TOO SHORT to name a level that meets the target. Even its highest, 9, has
  a risk of 83.33% (5/6). The record needs 1,980 readings, 1,976 more than it has, for its
  highest reading by then to meet the target.

  """

expect advice_section(record_of("3 9 9 7"), goal(1, "1/5")).ends_with("""
  The record is TOO SHORT to name a level that meets the target. Even its highest, 9, has
  a risk of 20.00-40.00% (1/5 to 2/5), depending on how its 2 tied readings rank. While
  they tie for the highest, the record needs 9 readings, 5 more than it has. With no tie
  for the highest, it needs 4 readings, which it has.

  """)

test "either kind of recommendation has the warning, just when the trend test fails" {
  (risk, finding) = each(("1/2", "The lowest recorded"), ("1/100", "TOO SHORT"))
  (readings, is_rising) = each(("1 2 3 5 4", true), ("2 1 3 5 4", false), ("5 4 3 2 1", false))
  text = write(record_of(readings), goal(1, risk), [], each(:percent, :fraction))
  expect text.contains(finding)
  expect text.contains("WARNING") == is_rising
  expect not text.contains("Note:")
}

expect write(record_of("1 2 3"), goal(1), [], :percent).ends_with(
  "\n\nNote: This assumes that there's no rising trend, which this record couldn't be tested for.\n"
)

fn asked(spellings: Str) -> List<Height> {
  heights.parse(spellings.words().map(word => "{word}"))
    else panic("the test's heights are invalid")
}

// The ranks of 2.5 are as in the table of levels above.
test "the table of heights has a row for each, in the order given" {
  rows = height_rows(record_of("2.5 3.1 1.9 2.50"), goal(2), asked("2.500 4 3 -1"), :fraction)
  expect aligned(rows) == """
    Height   1 or more    2 or more  3 or more
     2.500  3/5 to 4/5   1/5 to 2/5          0
         4    0 to 1/3    0 to 1/15          0
         3  1/3 to 3/5  1/15 to 1/5          0
        -1  14/15 to 1     2/3 to 1          0

    """
}

test "the table of heights has the column that the target limits" {
  expect aligned(height_rows(record_of("1"), goal(9, allowed: 4), asked("1 2"), :percent)) == """
    Height    1 or more    2 or more    3 or more    5 or more
         1       90.00%       80.00%       70.00%       50.00%
         2  0.00-90.00%  0.00-80.00%  0.00-70.00%  0.00-50.00%

    """
}

test "the years above a height run on until one is missing, lower or equal" {
  lines = "1000,9\n1001,9\n1002,9\n1003,NA\n1004,9\n1005,5.0\n1006,9\n1007,1\n9998,6\n9999,6\n"
  expect history_sentence(asked("5")[0], record.parse(lines))
    == "5 was exceeded by 7 readings (1000 to 1002, 1004, 1006, 9998 to 9999)."
}

fn paragraph_for(height: Str, readings: Str, target: Target) -> Text {
  history = record_of(readings)
  height_paragraph_text(asked(height)[0], history, target, trend.measure(history))
}

test "only a height above the highest reading is called higher than the record" {
  target = goal(1, "1/5")
  expect paragraph_for("9.01", "3 9 9 7 1", target).starts_with(
    "9.01 was exceeded by no reading. It's higher than the record, and ranks can't say how much "
      + "safer that makes it. Its risk is 0.00-16.67% (0 to 1/6), so it MEETS the target."
  )
  expect paragraph_for("9.0", "3 9 9 7 1", target).starts_with(
    "9.0 was exceeded by no reading. Its risk is 16.66-33.34% (1/6 to 1/3), so the record "
      + "CAN'T TELL whether it meets the target."
  )
  expect paragraph_for("8", "3 9 9 7 1", target).starts_with(
    "8 was exceeded by 2 readings (2002 to 2003). Its risk is 33.33-50.00% (1/3 to 1/2), so it "
      + "MISSES the target."
  )
}

test "every height's paragraph ends with the caution that the trend test calls for" {
  readings = each("1 2 3 5 4", "1 2 3", "2 1 3 5 4")
  text = write(record_of(readings), goal(1, "1/2"), asked("0 2.5 3 99"), :percent)
  paragraphs = text.split_text("\n\n").map(lines => unwrapped(lines))
  for printed in paragraphs.last_items(4) {
    expect printed.contains(" was exceeded by ")
    expect printed.ends_with(wording.height_warning) == (readings == "1 2 3 5 4")
    expect printed.ends_with(wording.untested_note) == (readings == "1 2 3")
  }
}

test "the plan is for a height's worst rank" {
  expect plan_sentence(Ranks { past: 1, first: 0, last: 1 }, goal(1999))
    == "At a 10.00% risk, plan for 1,799 exceedances in the next 1,999 years."
  expect plan_sentence(Ranks { past: 9, first: 1, last: 2 }, goal(1))
    == "At a 10.00% risk, plan for 1 exceedance in the next year."
}

test "the longest period is for a height's worst rank" {
  expect period_sentence(Ranks { past: 9, first: 0, last: 1 }, goal(20))
    == "It's known to meet the target for up to 1 year."
  expect period_sentence(Ranks { past: 9, first: 0, last: 1 }, goal(20, "999/1000"))
    == "It's known to meet the target for up to 8,991 years."
  expect period_sentence(Ranks { past: 9, first: 1, last: 2 }, goal(20))
    == "It isn't known to meet the target for any period."
}
