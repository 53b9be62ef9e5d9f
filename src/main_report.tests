// Whole reports, word for word.
import server/scenarios { CommandResult, run_command }
import ./helpers { record_text }
import ./main { with_tool }

fn check_report(input: Str, options: Str, report: Str) {
  with_tool(() => {
    expect run_command("- {options}", input) == CommandResult { stdout: report }
  })
}

test "a report ends with the warning at a p-value of just 5%" with scenarios {
  check_report(
    "2006,3.60\n2001,3.2\n2004,3.6\n2003,3.2\n2005,3.6\n2002,3.2\n",
    "--years 1 --risk 3/7 --exact",
    """
      RECORD
      6 readings, 2001 to 2006.

      ODDS
      How often each level will be exceeded in the next year, if all orderings of the past and
      future years are equally likely. Tied readings could hold their ranks in any order, so
      their rows give the least and the greatest chance among those ranks.

      Level  Rank        Once  Twice   1 or more  2 or more  3 or more
        3.6   1-3  1/7 to 3/7      0  1/7 to 3/7          0          0
        3.2   4-6  4/7 to 6/7      0  4/7 to 6/7          0          0

      TREND TEST
      Pairs of years: 9 rising, 0 falling, 6 tied. Of all orderings of these readings, 1/20
      rise at least as often. That's 5.00% or less, so the test FAILS: the record shows a
      rising trend.

      RECOMMENDATION
      Target: at most a 42.86% (3/7) risk of any exceedance in the next year.

      The lowest recorded level that meets the target is 3.6. Its risk is 14.28-42.86% (1/7 to
      3/7), depending on how its 3 tied readings rank.

      WARNING: The record shows a rising trend, so the assumption behind this recommendation,
      that all orderings of the years are equally likely, is in doubt. The real risk may be
      higher, and a longer record may not help.

      """,
  )
}

test "a report has no caution at a p-value that's just over 5%" with scenarios {
  check_report(
    record_text("3.4 3.1 3.1 3.2 3.3 3.1 3.3 3.2 3.3 3.4 3.4 3.2 3.4".words().list()),
    "--years 3 --risk 2/3",
    """
      RECORD
      13 readings, 2001 to 2013.

      ODDS
      How often each level will be exceeded in the next 3 years, if all orderings of the past
      and future years are equally likely. Tied readings could hold their ranks in any order,
      so their rows give the least and the greatest chance among those ranks.

      Level   Rank          Once         Twice     1 or more     2 or more     3 or more
        3.4    1-4  16.25-39.29%   2.32-17.86%  18.75-60.72%   2.50-21.43%    0.17-3.58%
        3.3    5-7  35.00-40.18%  24.10-35.00%  70.53-85.00%  30.35-50.00%   6.25-15.00%
        3.2   8-10  17.85-30.00%  38.57-40.18%  90.00-96.43%  60.00-78.58%  21.42-39.29%
        3.1  11-13   2.32-11.79%  16.25-35.36%  98.21-99.83%  86.42-97.50%  51.07-81.25%

      TREND TEST
      Pairs of years: 45 rising, 18 falling, 15 tied. Of all orderings of these readings, just
      over 5.00% rise at least as often. That's more than 5.00%, so the test finds no rising
      trend.

      RECOMMENDATION
      Target: at most a 66.67% (2/3) risk of any exceedance in the next 3 years.

      The lowest recorded level that meets the target is 3.4. Its risk is 18.75-60.72% (3/16
      to 17/28), depending on how its 4 tied readings rank.

      """,
  )
}
