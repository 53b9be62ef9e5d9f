# Higher Than the Record

`highwater` uses only the ranks of past yearly high waters to give the exact odds of future
exceedances, and says when the record is too short. It assumes that all orderings of the past and
future years are equally likely, and fits no curve. Its report has:

- the chance that each recorded level is exceeded exactly or at least so many times, with bounds
  where readings tie
- an exact test for a rising trend (one-sided Mann-Kendall, at 5%)
- the lowest recorded level that meets a risk target, or else the length of record needed, with a
  warning if the trend test fails
- the odds of any heights that you give, such as a client's wall, with a paragraph on each

## Running it

    stet build -o highwater
    ./highwater examples/harbour.csv

That made-up record has 35 readings, and its report ends:

    Target: at most a 10.00% (1/10) risk of any exceedance in the next 20 years.

    The record is TOO SHORT to name a level that meets the target. Even its highest, 4.28,
    has a risk of 36.36% (4/11). The record needs 180 readings, 145 more than it has, for
    its highest reading by then to meet the target.

It can meet an easier target, with 4.13 for the first of these and 4.28 for the second:

    ./highwater examples/harbour.csv --years 5 --risk 30%
    ./highwater examples/harbour.csv --allow 2

| Option | Meaning | Default |
|-|-|-|
| `--years N` | how many years to look ahead | 20 |
| `--risk CHANCE` | the largest acceptable risk over all those years, such as `2.5%` or `1/40` | 10% |
| `--allow N` | how many exceedances in those years are acceptable | 0 |
| `--height H` | a height of your own to give the odds for, such as `3.42` (can be repeated) | |
| `--exact` | show the odds as exact fractions | |
| `--brief` | print each answer on one line, in place of the report | |
| `--missing MARK` | a reading that marks a missing year, such as `-999` (can be repeated) | |

The record is a CSV file, or `-` for standard input, with a line such as `1990,3.42` for each year,
in any order and any one unit. A year may have only one line, and is missing if it has none. Lines
end in LF or CR LF, though the last needs no ending. Each has one of these forms, and any other line
is damaged and stops the command:

- **A year and its reading.** The year is a whole number from 1000 to 9999, and may have a plus sign
  or leading zeros. The reading is a number such as `3.42`, `-.5` or `31e-1`, with any exponent
  under 2^56 in size.
- **A year that's marked as missing.** The year has the same limits. Its reading is empty, or `-`,
  `NA`, `N/A` or `NaN` in any mix of capitals, or it matches a `--missing` mark by being spelled
  alike or equal as a number. "Spelled alike" means the same bytes, apart from padding and a cell's
  quotes. Those bytes needn't be UTF-8, and no encoding is guessed or converted.
- **A header,** with only blank lines and comments before it. Its first cell has no digit from 0 to
  9, and its second isn't a number.
- **A comment,** which begins with `#`. It can't have a line break inside it, such as a lone carriage
  return, a form feed or Unicode's line separator, since that could hide the next line.
- **A blank line,** or a lone comma.

The first three are just two cells of CSV, so a decimal comma is refused, and a cell may be wholly in
double quotes. Those lines, and the file, may begin with a byte-order mark. Padding doesn't count
around a cell's text, a mark, a comment or a lone comma. It's spaces, tabs, form feeds and, where
CSV allows them, carriage returns.

The report doesn't list the lines that it skips. A number such as -999 is a real reading unless
`--missing` names it, since levels can be negative.

The year has to come first. A header whose second cell is just the word `year`, in any mix of
capitals, stops the command. Swapped columns under any other header, or none, aren't caught.

A `--missing` mark that matches no year isn't refused, so that one command suits many records. The
report names it instead, since it may be mistyped:

    4 readings, 1990 to 1993. No year has the --missing mark "999".

The exit code is 0 for any report, a brief answer or the help, 1 for a record that's damaged, is
empty or has a header that puts `year` second, 2 for a wrong option or a file that can't be read,
and 3 if the output couldn't be written. A message with exit code 1 names the file, unless the
record came from standard input:

    highwater: "gauges/north.csv": line 3: the year isn't a whole number from 1000 to 9999

The trend test is exact at any length, which is slow for a very long record: 200 readings take
under a second, 500 a few seconds, and 1,000 a minute or more and up to 600 MB. The time also grows
with the square of `--allow`: 1,000 takes a moment, and 10,000 several seconds.

## Your own heights

    ./highwater examples/harbour.csv --height 4.00 --height 4.50

This adds a table of each height's odds to the report, and then a paragraph on each for the client:

    4.00 was exceeded by 2 readings (2007 to 2008). Its risk is 59.93-75.06% (178/297 to
    358/477), so it MISSES the target. At a 10.00% risk, plan for 4 exceedances in the next
    20 years. It's known to meet the target for up to 1 year.

A height is written as a reading's number is, in the record's unit. Heights are compared with the
readings as written, with no allowance for rounding, so 4.281 is above a reading of 4.28.

- **Its odds.** A height that equals a recorded level has that level's ranks, with any tie. Any
  other, with A readings above it, has odds between those of rank A and rank A + 1. Rank 0 is never
  exceeded, and the rank below the last is exceeded every year. So all heights above the record get
  the same odds, however high they are.
- **The verdict.** It MEETS the target if its greatest risk is at most `--risk`, and MISSES it if
  its least is above that. Otherwise the record CAN'T TELL.
- **The number to plan for** is the least for which the greatest chance of more exceedances than
  that is at most `--risk`.
- **The period** is the longest for which the verdict would be MEETS, with the same `--risk` and
  `--allow`. Only periods longer than `--allow` count.

On 100 readings, twenty heights take under a second at any `--years`. Finding the period is slow if
`--risk` is 99.99...% with thousands of nines, and more so with `--allow`.

## A brief answer

    ./highwater examples/harbour.csv --brief --allow 2 --height 4.00 --height 4.50

In place of the report, this prints the recommendation on one line, and then a line for each height.
No line is wrapped:

    Lowest level that meets the target: 4.28, risk 4.35%. Left out: 2 missing years (1998, 2013).
    Height 4.00: MISSES, risk 13.11-24.82%.
    Height 4.50: MEETS, risk 0.00-4.35%.

`--exact` makes each risk a fraction or two. A record that's too short gets one of these first
lines, and the second is for a tied highest level:

    TOO SHORT: 35 readings, needs 180.
    TOO SHORT: 12 readings, needs 371, or 180 with no tie for the highest.

If the trend test fails, every answer is followed by a warning on the same line:

    Height 4: MISSES, risk 83.33%. WARNING: The record shows a rising trend, so the real risk may be higher.

If the record couldn't be tested for a trend, every answer is followed by a note instead:

    Height 4: MEETS, risk 0.00-25.00%. Note: The record couldn't be tested for a rising trend.

The first line then names any years that were left out, and last any `--missing` marks that match no
year, in the report's words.

To list many gauges:

    for gauge in gauges/*.csv; do echo "$gauge: $(./highwater "$gauge" --brief)"; done

## What's proved, and what's tested

The proofs cover every calculation that finishes. They don't rule out a panic, or say how long one
takes, and they assume what Stet's libraries claim, such as those for big integers and CSV.

Proved, of the record:

- It's accepted if it has a reading, no damaged line, no repeated year and no header that puts
  `year` second, and otherwise it's refused. [src/record_format.stet](src/record_format.stet)
  defines a sound line, whose year is from 1000 to 9999 even if it's marked as missing.
- Every line gives a reading unless it's blank, a comment, the header or marked as missing, and
  there are no other readings. They're in order of year.
- From the file's first year to its last, every year with no reading is found to be missing, and no
  other is.
- Every `--missing` mark that matches no year is found, once, and no other is.

Proved, of the calculations, which depend only on the readings' heights and their order:

- Each recorded level is listed once, from the highest down, with a rank for each of its readings.
- The odds worked out for a rank are exactly the share of all orderings in which the event happens.
  [src/orderings.stet](src/orderings.stet) defines those counts, with no formula.
- The bounds worked out for a tie are the least and the greatest odds among its ranks.
- The trend test's p-value is exactly the share of the readings' orderings that rise at least as
  often as the record, at any length and with any ties. [src/shuffles.stet](src/shuffles.stet)
  defines those counts, with no formula. The counts of rising, falling and tied pairs are right too.
- The level that's chosen is one of the readings. It meets the target however its ties are broken,
  and no lower reading is sure to.
- The record is found too short only if no reading is sure to meet the target, and the length
  that's worked out is the shortest that would do.

Proved, of your own heights:

- They're accepted if all are numbers, and otherwise refused before the record is opened. They keep
  their order, and equal ones are kept once, as first spelled.
- Each has the ranks that "Your own heights" describes, and its bounds are the least and the
  greatest odds among them.
- All heights above the record have the same ranks, and so the same odds. Raising a height never
  gives it a worse rank.
- A height MEETS the target if it meets it at every rank that it could have, and MISSES it if it
  meets it at none. Otherwise the record CAN'T TELL.
- At its worst rank, the number to plan for is the least that keeps within the risk, and the period
  is the longest that meets the target. If any period meets it, one is found.
- Every year with a higher reading is found to have exceeded the height, and no other is.

Proved, of the report:

- The table has a row for each level, and each cell is made from the bounds for its own level and
  its column's event, over every rank of a tie.
- A single percentage is rounded to the nearest 0.01%, and is 0% only for an impossible event and
  100% only for a certain one. A range is rounded outward.
- The recommendation names the level that was chosen and its risk, or else says that the record is
  too short, and gives the lengths that were worked out.
- If the p-value is 5% or less, the recommendation is followed by the warning. If even a steady rise
  couldn't bring it that low, it's followed by a note that the record couldn't be tested. Otherwise
  it has neither. A record that never falls always gets the warning or the note.
- Giving heights adds their section at the end, and changes nothing before it.
- Each height has a row, whose cells are made from its own bounds, and a paragraph that gives its
  risk, its verdict, the number to plan for and the period. That paragraph has a warning or a note
  when the recommendation does, and only then.

Proved, of a brief answer's lines, before they're joined and printed:

- The first names the same level and risk as the report's recommendation, or else the same lengths.
- Each height follows in order, with the same risk and verdict as its paragraph.
- Every line has a warning or a note when the report's recommendation does, and only then.
- The first has the "Left out" sentence unless every year has a reading, and it's made from the
  years that were found to be missing.

Proved, of the command:

- A target is accepted if `--allow` is less than `--years`, and `--risk` was read as a chance above
  0% and below 100%. Any other is refused.
- Standard output gets nothing but the help that was asked for, or the report or brief answer for
  the record and the options that were read.
- The exit code is 0 if that was written, 3 if writing it failed, and otherwise neither.

Only tested:

- The last steps from those results to the page: writing a chance as a fraction, as `--exact` does
  throughout, aligning the tables, wrapping paragraphs and joining a brief answer's lines.
- That no brief line has a line break inside it.
- What the RECORD and TREND TEST sections say, figures included, such as the p-value and the years
  left out. Working those out is proved, but printing them isn't.
- How a list of years is written, and that the report's "Left out" sentence is the brief answer's.
- Naming the `--missing` marks that match no year, in the report and in a brief answer.
- The rest of the wording, which includes the table's headings and ranks, the line that gives the
  target, how many more readings are needed, and the words of the warnings and notes.
- The order of the heights' paragraphs, how each lists the years that exceeded it, and its sentence
  on being higher than the record.
- That a reading is spelled like a mark just if they're the same bytes. The proofs compare them as
  text, after any bytes that aren't UTF-8 have been escaped.
- Reading the command line and `--risk`, and that a correct command line is never refused.
- Opening the file, the messages for errors, and exit codes 1 and 2.
- That the library reads a number's digits rightly, and that its order for heights is that of the
  numbers.

The tests compare the printed table, trend test and recommendation with a separate
[model](src/model.tests), on records of 35 to 45 readings with ties and missing years, and the
heights' section on records of up to 12. They compare the brief answer for each of those records
with the model too. They also damage each byte of two sample records in every way.

Checked at run time: that each chance is between 0 and 1, and that Int arithmetic doesn't overflow.

Damage that leaves a sound line isn't caught, such as a wrong digit, a line that's lost or has become
a comment or a header, or one that's cut off anywhere after its comma.

A line such as `#REF!,4.28` is a comment. If that loses the record's first or last year, the record
is just shorter, and the year isn't named as left out.
