// The command with --height.
import shlex
import server/scenarios { CommandResult, run_command }
import ./main { with_tool }

// Checks that the heights add just this table and these paragraphs to the usual report.
fn check_heights(input: Str, options: Str, asked: [Str], answers: Str) {
  arguments = shlex.join(asked.flat_map(height => ["--height", height]))
  with_tool(() => {
    usual = run_command("- {options}", input).stdout
    heading = "HEIGHTS\nHow often each height will be exceeded, as closely as ranks can tell."
    expect run_command("- {options} {arguments}", input)
      == CommandResult { stdout: "{usual}\n{heading}\n\n{answers}\n" }
  })
}

test "a height that isn't a number is refused before the record is read" with scenarios {
  height = each("4,10", "''", "NA", "-", "3.4m", `'"3.4"'`, "inf", "1e72057594037927936")
  with_tool(() => {
    expect run_command("{each("-", "x")} --height 4.1 --height {height}", "1990,3.4\n1991,oops\n")
      == CommandResult {
        exit_code: 2,
        stderr: "highwater: --height has to be a number, such as 3.42 (see --help)\n",
      }
  })
}

test "heights follow the whole of the usual report, and aren't taken for missing marks"
    with scenarios {
  with_tool(() => {
    usual = run_command("pier.csv --missing -999").stdout
    expect run_command("pier.csv --missing -999 --height -999").stdout.starts_with(
      usual + """

        HEIGHTS
        How often each height will be exceeded, as closely as ranks can tell.

        Height      1 or more      2 or more      3 or more
          -999  99.56-100.00%  98.70-100.00%  97.40-100.00%

        """
    )
  })
}

test "heights are answered between, on, above and below the readings" with scenarios {
  check_heights(
    "year,level\n2001,3.4\n2002,3.9\n2003,3.2\n2004,3.7\n2005,3.6\n2006,3.1\n2007,3.3\n",
    "--years 2 --risk 5/12",
    ["3.5", "3.65", "3.70", "3.8", "9", "3"],
    """
      Height      1 or more      2 or more  3 or more
         3.5   58.33-72.23%   16.66-27.78%         0%
        3.65   41.66-58.34%    8.33-16.67%         0%
        3.70         41.67%          8.33%         0%
         3.8   22.22-41.67%     2.77-8.34%         0%
           9    0.00-22.23%     0.00-2.78%         0%
           3  97.22-100.00%  77.77-100.00%         0%

      3.5 was exceeded by 3 readings (2002, 2004 to 2005). Its risk is 58.33-72.23% (7/12 to
      13/18), so it MISSES the target. At a 41.67% risk, plan for 1 exceedance in the next 2
      years. It isn't known to meet the target for any period.

      3.65 was exceeded by 2 readings (2002, 2004). Its risk is 41.66-58.34% (5/12 to 7/12),
      so the record CAN'T TELL whether it meets the target. At a 41.67% risk, plan for 1
      exceedance in the next 2 years. It's known to meet the target for up to 1 year.

      3.70 was exceeded by 1 reading (2002). Its risk is 41.67% (5/12), so it MEETS the
      target. At a 41.67% risk, plan for 0 exceedances in the next 2 years. It's known to meet
      the target for up to 2 years.

      3.8 was exceeded by 1 reading (2002). Its risk is 22.22-41.67% (2/9 to 5/12), so it
      MEETS the target. At a 41.67% risk, plan for 0 exceedances in the next 2 years. It's
      known to meet the target for up to 2 years.

      9 was exceeded by no reading. It's higher than the record, and ranks can't say how much
      safer that makes it. Its risk is 0.00-22.23% (0 to 2/9), so it MEETS the target. At a
      41.67% risk, plan for 0 exceedances in the next 2 years. It's known to meet the target
      for up to 5 years.

      3 was exceeded by 7 readings (2001 to 2007). Its risk is 97.22-100.00% (35/36 to 1), so
      it MISSES the target. At a 41.67% risk, plan for 2 exceedances in the next 2 years. It
      isn't known to meet the target for any period.
      """,
  )
}

test "--exact and ties reach the heights" with scenarios {
  check_heights(
    "1990,3.80\n1991,3.2\n1992,3.8\n1993,3.5\n1994,3.5\n1995,3.1\n1996,3.5\n",
    "--years 1 --risk 15% --exact",
    ["3.9", "3.8", "3.7", "3.4"],
    """
      Height   1 or more  2 or more  3 or more
         3.9    0 to 1/8          0          0
         3.8  1/8 to 1/4          0          0
         3.7  1/4 to 3/8          0          0
         3.4  5/8 to 3/4          0          0

      3.9 was exceeded by no reading. It's higher than the record, and ranks can't say how
      much safer that makes it. Its risk is 0.00-12.50% (0 to 1/8), so it MEETS the target. At
      a 15.00% risk, plan for 0 exceedances in the next year. It's known to meet the target
      for up to 1 year.

      3.8 was exceeded by no reading. Its risk is 12.50-25.00% (1/8 to 1/4), so the record
      CAN'T TELL whether it meets the target. At a 15.00% risk, plan for 1 exceedance in the
      next year. It isn't known to meet the target for any period.

      3.7 was exceeded by 2 readings (1990, 1992). Its risk is 25.00-37.50% (1/4 to 3/8), so
      it MISSES the target. At a 15.00% risk, plan for 1 exceedance in the next year. It isn't
      known to meet the target for any period.

      3.4 was exceeded by 5 readings (1990, 1992 to 1994, 1996). Its risk is 62.50-75.00% (5/8
      to 3/4), so it MISSES the target. At a 15.00% risk, plan for 1 exceedance in the next
      year. It isn't known to meet the target for any period.
      """,
  )
}

test "a rising record warns for every height" with scenarios {
  check_heights(
    "2010,3.1\n2011,3.3\n2012,3.2\n2013,3.4\n2014,3.5\n2015,9999\n2016,3.7\n2017,3.6\n2018,3.9\n",
    "--years 3 --risk 50% --missing 9999",
    ["3.25", "3.85"],
    """
      Height     1 or more     2 or more     3 or more
        3.25  93.93-97.58%  72.12-84.85%  33.93-50.91%
        3.85  27.27-49.10%   5.45-15.16%    0.60-2.43%

      3.25 was exceeded by 6 readings (2011, 2013 to 2014, 2016 to 2018). Its risk is
      93.93-97.58% (31/33 to 161/165), so it MISSES the target. At a 50.00% risk, plan for 3
      exceedances in the next 3 years. It isn't known to meet the target for any period.
      WARNING: The record shows a rising trend, so the real risk may be higher.

      3.85 was exceeded by 1 reading (2018). Its risk is 27.27-49.10% (3/11 to 27/55), so it
      MEETS the target. At a 50.00% risk, plan for 0 exceedances in the next 3 years. It's
      known to meet the target for up to 3 years. WARNING: The record shows a rising trend, so
      the real risk may be higher.
      """,
  )
}

test "a height may be spelled as any reading may" with scenarios {
  check_heights(
    "2020,-0.4\n2021,-999\n2022,-0.9\n2023,-0.2\n",
    "--years 2 --risk 1/2 --missing -999",
    [" -.50 ", "-5e-1", "-999", "1e1"],
    """
      Height      1 or more      2 or more  3 or more
        -.50   70.00-90.00%   30.00-60.00%         0%
        -999  90.00-100.00%  60.00-100.00%         0%
         1e1    0.00-40.00%    0.00-10.00%         0%

      -.50 was exceeded by 2 readings (2020, 2023). Its risk is 70.00-90.00% (7/10 to 9/10),
      so it MISSES the target. At a 50.00% risk, plan for 2 exceedances in the next 2 years.
      It isn't known to meet the target for any period. Note: The record couldn't be tested
      for a rising trend.

      -999 was exceeded by 3 readings (2020, 2022 to 2023). Its risk is 90.00-100.00% (9/10 to
      1), so it MISSES the target. At a 50.00% risk, plan for 2 exceedances in the next 2
      years. It isn't known to meet the target for any period. Note: The record couldn't be
      tested for a rising trend.

      1e1 was exceeded by no reading. It's higher than the record, and ranks can't say how
      much safer that makes it. Its risk is 0.00-40.00% (0 to 2/5), so it MEETS the target. At
      a 50.00% risk, plan for 0 exceedances in the next 2 years. It's known to meet the target
      for up to 3 years. Note: The record couldn't be tested for a rising trend.
      """,
  )
}

test "--allow reaches the heights" with scenarios {
  check_heights(
    "1995,3450\n1996,3612\n1997,3388\n1998,3905\n1999,3120\n2000,3530\n2001,3301\n2002,3475\n2003,3222\n",
    "--years 10 --allow 3 --risk 20%",
    ["3500", "3700"],
    """
      Height     1 or more     2 or more     3 or more     4 or more
        3500  91.33-96.75%  75.07-88.09%  55.57-74.15%  36.99-57.01%
        3700  52.63-78.95%  26.31-54.18%  12.38-33.29%   5.41-18.43%

      3500 was exceeded by 3 readings (1996, 1998, 2000). Its risk is 36.99-57.01% (239/646 to
      4787/8398), so it MISSES the target. At a 20.00% risk, plan for 6 exceedances in the
      next 10 years. It's known to meet the target for up to 5 years.

      3700 was exceeded by 1 reading (1998). Its risk is 5.41-18.43% (35/646 to 7/38), so it
      MEETS the target. At a 20.00% risk, plan for 3 exceedances in the next 10 years. It's
      known to meet the target for up to 10 years.
      """,
  )
}

test "a period may be too long for 64 bits" with scenarios {
  check_heights(
    "1990,3.4\n1991,3.9\n1992,3.2\n1993,3.7\n",
    "--years 1 --risk 99.99999999999999999999%",
    ["4"],
    """
      Height    1 or more  2 or more  3 or more
           4  0.00-20.00%         0%         0%

      4 was exceeded by no reading. It's higher than the record, and ranks can't say how much
      safer that makes it. Its risk is 0.00-20.00% (0 to 1/5), so it MEETS the target. At a
      >99.99% risk, plan for 0 exceedances in the next year. It's known to meet the target for
      up to 39,999,999,999,999,999,999,996 years.
      """,
  )
}
