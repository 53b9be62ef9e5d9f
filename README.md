# Higher Than the Record

`highwater` is a command for someone who has a record of yearly high waters, and has to say how
likely each level is to be exceeded in the years ahead. It names the lowest recorded level that
meets a risk target, or says that the record is too short.

It uses only the ranks of the readings, and fits no curve. Its odds are exact if all orderings of
the past and future years are equally likely, so it also tests the record for a rising trend.

## Running it

Build the command, and give it a record, which is a CSV file with a line such as `1990,3.42` for
each year:

    stet build -o highwater
    ./highwater examples/harbour.csv

That made-up record has 35 readings, and its report ends:

    Target: at most a 10.00% (1/10) risk of any exceedance in the next 20 years.

    The record is TOO SHORT to name a level that meets the target. Even its highest, 4.28,
    has a risk of 36.36% (4/11). The record needs 180 readings, 145 more than it has, for
    its highest reading by then to meet the target.

The same record can meet an easier target:

    ./highwater examples/harbour.csv --years 5 --risk 30%

That report ends:

    The lowest recorded level that meets the target is 4.13. Its risk is 23.72% (37/156).

Every report has these four sections:

- **RECORD** counts the readings, and names any missing years that were left out.
- **ODDS** gives the chance that each recorded level is exceeded exactly once or twice, and at least
  so many times. Where readings tie, it gives the least and the greatest chance.
- **TREND TEST** is an exact, one-sided Mann-Kendall test. It fails if at most 5% of the orderings
  of the same readings rise as much as the record does.
- **RECOMMENDATION** gives the lowest recorded level that meets the target, or else the length of
  record needed. A warning follows if the trend test fails, and a note if the record couldn't be
  tested, as with three readings.

| Option | Meaning | Default |
|-|-|-|
| `--years N` | how many years to look ahead | 20 |
| `--risk CHANCE` | the largest acceptable risk over all those years, such as `2.5%` or `1/40` | 10% |
| `--allow N` | how many exceedances in those years are acceptable | 0 |
| `--height H` | a height of your own to give the odds for, such as `3.42` (can be repeated) | |
| `--exact` | show the odds as exact fractions | |
| `--brief` | print each answer on one line, in place of the report | |
| `--missing MARK` | a reading that marks a missing year, such as `-999` (can be repeated) | |

`--risk` has to be above 0% and below 100%, and a risk that's equal to it meets the target.
`--allow` has to be less than `--years`.

## Your own heights

To ask about a height that may not be in the record, such as a client's wall, give it with
`--height`:

    ./highwater examples/harbour.csv --height 4.00 --height 4.50

This adds a table of each height's odds to the report, and then a paragraph on each for the client:

    4.00 was exceeded by 2 readings (2007 to 2008). Its risk is 59.93-75.06% (178/297 to
    358/477), so it MISSES the target. At a 10.00% risk, plan for 4 exceedances in the next
    20 years. It's known to meet the target for up to 1 year.

A height is written as a reading's number is, in the record's unit. Heights keep the order given,
and those that are equal as numbers are answered once, as first spelled.

- **Its odds** come from its ranks. A height that equals a recorded level has that level's ranks,
  with any tie. Any other, with A readings above it, has odds between those of rank A and rank
  A + 1. Rank 0 is never exceeded, and the rank below the last is exceeded every year. So all
  heights above the record get the same odds, however high they are.
- **The verdict** is MEETS if its greatest risk is at most `--risk`, and MISSES if its least is
  above that. Otherwise the record CAN'T TELL.
- **The number to plan for** is the least for which the greatest chance of more exceedances than
  that is at most `--risk`.
- **The period** is the longest for which the verdict would be MEETS, with the same `--risk` and
  `--allow`. Only periods longer than `--allow` count.

## A brief answer

In place of the report, `--brief` prints the recommendation on one line, and then a line for each
height:

    ./highwater examples/harbour.csv --brief --allow 2 --height 4.00 --height 4.50

No line is wrapped:

    Lowest level that meets the target: 4.28, risk 4.35%. Left out: 2 missing years (1998, 2013).
    Height 4.00: MISSES, risk 13.11-24.82%.
    Height 4.50: MEETS, risk 0.00-4.35%.

`--exact` makes each risk a fraction or two. A record that's too short gets one of these first
lines, and the second is for a tied highest level:

    TOO SHORT: 35 readings, needs 180.
    TOO SHORT: 12 readings, needs 371, or 180 with no tie for the highest.

If the trend test fails, every answer is followed by a warning on the same line:

    Height 4: MISSES, risk 83.33%. WARNING: The record shows a rising trend, so the real risk may be higher.

If the record couldn't be tested for a trend, every answer is followed by a note instead:

    Height 4: MEETS, risk 0.00-25.00%. Note: The record couldn't be tested for a rising trend.

The first line then names any years that were left out, and last any `--missing` marks that match no
year, in the report's words.

If you keep many records in a folder named gauges, this lists them all:

    for gauge in gauges/*.csv; do echo "$gauge: $(./highwater "$gauge" --brief)"; done

## The record

The record is a CSV file, or `-` for standard input. Its lines may be in any order, and its readings
in any one unit. The year has to come first, so a header whose second cell is just the word `year`,
in any mix of capitals, stops the command.

A year may have only one line, and is missing if it has none. A number such as -999 is a real
reading unless `--missing` names it, since levels can be negative. A mark that matches no year isn't
refused, so that one command suits many records. The report names it instead, since it may be
mistyped:

    4 readings, 1990 to 1993. No year has the --missing mark "999".

Each line has one of these forms, and any other line is damaged and stops the command:

- **A year and its reading.** The year is a whole number from 1000 to 9999, and may have a plus sign
  or leading zeros. The reading is a number such as `3.42`, `-.5` or `31e-1`, with any exponent
  under 2^56 in size.
- **A year that's marked as missing.** The year has the same limits. Its reading is empty, or `-`,
  `NA`, `N/A` or `NaN` in any mix of capitals, or it matches a `--missing` mark by being spelled
  alike or equal as a number. "Spelled alike" means the same bytes, apart from padding and a cell's
  quotes. Those bytes needn't be UTF-8, and no encoding is guessed or converted.
- **A header.** Only blank lines and comments may come before it. Its first cell has no digit from 0
  to 9, and its second isn't a number.
- **A comment.** It begins with `#`, and can't have a line break inside it, such as a lone carriage
  return, a form feed or Unicode's line separator, since that could hide the next line.
- **A blank line.** A lone comma counts as one.

The report doesn't list the lines that it skips. The first three forms are just two cells of CSV, so
a decimal comma is refused, and a cell may be wholly in double quotes. Those lines, and the file,
may begin with a byte-order mark. Lines end in LF or CR LF, though the last needs no ending. Padding
doesn't count around a cell's text, a mark, a comment or a lone comma. It's spaces, tabs, form feeds
and, where CSV allows them, carriage returns.

## Exit codes

| Code | Meaning |
|-|-|
| 0 | A report, a brief answer or the help was printed. |
| 1 | The record is damaged, is empty or has a header that puts `year` second. |
| 2 | An option is wrong, or the file can't be read. |
| 3 | The output couldn't be written. |

A message with exit code 1 names the file, unless the record came from standard input:

    highwater: "gauges/north.csv": line 3: the year isn't a whole number from 1000 to 9999

## Limits

- Damage that leaves a sound line isn't caught, such as a wrong digit, a line that's lost or has
  become a comment or a header, or one that's cut off anywhere after its comma.
- A line such as `#REF!,4.28`, which a spreadsheet may write for a broken cell, is a comment. Its
  year is named as left out, unless it was the record's first or last. Then the record is just
  shorter, and neither the report nor a brief answer names the year.
- Swapped columns with four-digit levels aren't caught, unless the header's second cell is `year`.
- A brief answer doesn't reveal a forgotten `--missing -999`. Each -999 then counts as a reading, so
  the record seems longer than it is. Only the report's table shows that level.
- Numbers are compared as written, with no allowance for rounding. So a height of 4.281 is above a
  reading of 4.28, and a reading of 3.8000000000000003, as a script may write it, doesn't tie with
  3.8.
- A brief risk can round to a target that it misses. On the example, `--brief --risk 36.36% --height
  4.28` says "MISSES, risk 36.36%", and `--exact` shows that the risk is 4/11.
- A height's paragraph rounds the target and gives no fraction for it, so 36.364% and 36.36% are
  both "a 36.36% risk".
- The trend test is exact at any length, which is slow for a very long record. 200 readings take
  under a second, 500 a few seconds, and 1,000 a minute or more and up to 600 MB.
- The time also grows with the square of `--allow`: 1,000 takes a moment, and 10,000 several seconds.
- On 100 readings, twenty heights take under a second at any `--years`. But finding a height's
  period is slow if `--risk` is 99.99...% with thousands of nines, and more so with `--allow`.

## What's proved

`stet prove` checks these for every calculation that finishes. The proofs don't rule out a panic, or
say how long a calculation takes, and they assume what Stet's libraries claim, such as those for big
integers and CSV.

- **The record** is accepted just if it has a reading, no damaged line, no repeated year and no
  header that puts `year` second. [src/record_format.stet](src/record_format.stet) defines a sound
  line. The readings are just those of the lines that aren't blank, a comment, the header or marked
  as missing, in order of year. Exactly the missing years between the file's first and last are
  found, and so is each mark that matches no year, once.
- **The odds** for a rank are exactly the share of all orderings in which the event happens, which
  [src/orderings.stet](src/orderings.stet) defines with no formula. Each level is listed once, from
  the highest down, with a rank for each of its readings. A tie's bounds are the least and the
  greatest odds among its ranks.
- **The trend test** counts the rising, falling and tied pairs rightly. Its p-value is exactly the
  share of the readings' orderings that rise at least as often as the record, at any length and with
  any ties. [src/shuffles.stet](src/shuffles.stet) defines those counts with no formula.
- **The level that's chosen** is one of the readings. It meets the target however its ties are
  broken, and no lower reading is sure to. The record is found too short only if no reading is sure
  to meet the target, and the length that's worked out is the shortest that would do.
- **Each height** has the ranks, odds, verdict, number to plan for and period that "Your own
  heights" describes, and the years found to have exceeded it are just those with a higher reading.
  Raising a height never gives it a worse rank. Heights are accepted just if all are numbers, which
  is checked before the record is opened. They keep their order, and equal ones are kept once, as
  first spelled.
- **The report** has a row for each level and each height, whose cells are made from its own bounds.
  The recommendation names the chosen level and its risk, or else the lengths that were worked out.
  Heights add their section at the end and change nothing before it, and each has a paragraph that
  gives its risk, its verdict, the number to plan for and the period.
- **A single percentage** is rounded to the nearest 0.01%, and is 0% only for an impossible event
  and 100% only for a certain one. A range is rounded outward.
- **A brief answer's lines,** before they're joined and printed, have the same level, risks, lengths
  and verdicts as the report, with the heights in order. The first has the "Left out" sentence
  unless every year has a reading, and it's made from the years that were found to be missing.
- **A warning** follows the recommendation, each height's paragraph and each brief line if the
  p-value is 5% or less. If even a steady rise couldn't bring it that low, each has a note instead,
  and otherwise neither. A record that never falls always gets the warning or the note.
- **The command** accepts a target just if `--allow` is less than `--years`, and `--risk` was read
  as a chance above 0% and below 100%. Standard output gets nothing but the help that was asked for,
  or the report or brief answer for the record and the options that were read. The exit code is 0
  just if that was written, and 3 just if writing it failed.

As it runs, the program also checks that each chance is between 0 and 1, and that Int arithmetic
doesn't overflow.

## What's only tested

Only the tests cover these parts, and `stet test --scripts` runs them.

- The last steps from the results to the page aren't proved. They write a chance as a fraction,
  align the tables, wrap the paragraphs, and join a brief answer's lines with no break inside any.
- The RECORD and TREND TEST sections print figures that are proved, such as the p-value and the
  years left out, but printing them isn't. Nor is how any list of years is written, that the report's
  "Left out" sentence is the brief answer's, or the naming of marks that match no year.
- The rest of the wording isn't proved. That includes the tables' headings and ranks, the line that
  gives the target, how many more readings are needed, and the words of the warnings and notes. It
  also includes the order of the heights' paragraphs, and their sentences on the years that exceeded
  a height and on being higher than the record.
- The proofs compare a reading and a mark as text, after any bytes that aren't UTF-8 have been
  escaped. Only tests show that they're spelled alike just if they're the same bytes.
- Reading the command line and `--risk` isn't proved, nor that a correct command line is never
  refused. The same goes for opening the file, the messages for errors, and exit codes 1 and 2.
- The proofs take it that the library reads a number's digits rightly, and orders heights as numbers.

The tests compare the printed table, trend test and recommendation with a separate
[model](src/model.tests), on records of 35 to 45 readings with ties and missing years, and the
heights' section on records of up to 12. They compare the brief answer for each of those records
with the model too. They also damage each byte of two sample records in every way.
