# Higher Than the Record

`highwater` uses only the ranks of past yearly high waters to give the exact odds of future
exceedances, and says when the record is too short. It assumes that all orderings of the past and
future years are equally likely, and fits no curve. Its report has:

- the chance that each recorded level is exceeded once, twice or more, with bounds where readings tie
- an exact test for a rising trend (one-sided Mann-Kendall, at 5%)
- the lowest recorded level that meets a risk target, or else the length of record needed, with a
  warning if the trend test fails

## Running it

    stet build -o highwater
    ./highwater examples/harbour.csv

That made-up record has 35 readings, and its report ends:

    Target: at most a 10.00% (1/10) risk of any exceedance in the next 20 years.

    The record is TOO SHORT to name a level that meets the target. Even its highest, 4.28,
    has a risk of 36.36% (4/11). The record needs 180 readings, 145 more than it has, for
    its highest reading by then to meet the target.

It can meet an easier target, with 4.13 for the first of these and 4.28 for the second:

    ./highwater examples/harbour.csv --years 5 --risk 30%
    ./highwater examples/harbour.csv --allow 2

| Option | Meaning | Default |
|-|-|-|
| `--years N` | how many years to look ahead | 20 |
| `--risk CHANCE` | the largest acceptable risk over all those years, such as `2.5%` or `1/40` | 10% |
| `--allow N` | how many exceedances in those years are acceptable | 0 |
| `--exact` | show the odds as exact fractions | |
| `--missing MARK` | a reading that marks a missing year, such as `-999` (can be repeated) | |

The record is a CSV file, or `-` for standard input, with a line such as `1990,3.42` for each year,
in any order and any one unit. It may have a header, and comment lines that begin with `#`. A year
is missing if it has no line, or its reading is empty, `-`, `NA`, `N/A` or `NaN`.

The exit code is 0 for any report, 1 for a damaged or empty record, 2 for a wrong option or a file
that can't be read, and 3 if the report couldn't be written.

The trend test is exact at any length, which is slow for a very long record: 200 readings take
under a second, 500 a few seconds, and 1,000 a minute or more and up to 600 MB.

## What's proved, and what's tested

Proved, for every calculation that finishes:

- The odds worked out for a rank are exactly the share of all orderings in which the event happens.
  [src/orderings.stet](src/orderings.stet) defines those counts, with no formula.
- The bounds worked out for a tie are the least and the greatest odds among its ranks.
- The level that's chosen is one of the readings. It meets the target however its ties are broken,
  and no reading that ranks below it is sure to.
- The record is found too short only if no reading is sure to meet the target, and the length
  that's worked out is the shortest that would do.
- If the trend test's p-value is 5% or less, the report ends with the warning.

Only tested:

- The p-value itself, against lists of every ordering of short records.
- Reading the options and the file, which includes leaving out missing years, and comparing two heights.
- That the report shows those results in the right places, words and rounding.
