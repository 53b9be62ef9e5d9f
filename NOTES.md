# Notes

## Open questions about the spec
- **What does it mean for the trend test to fail?** Here it fails when it finds a rise: at most 5%
  of the orderings of the same readings rise as much as the record does. A fall never fails it.
- **What is a risk target?** Here it's the largest acceptable chance that a level is exceeded in
  even one of the coming years. A user may allow some exceedances. A risk equal to the target
  meets it.
- **Does "once, twice or more" mean exactly or at least?** The report gives both.
- **Do ties put bounds on the trend test too?** Here they don't. The test counts the orderings of
  the readings as they are, so its result is exact, and a tied pair neither rises nor falls. So
  1, 3, 2, 2, 4, 4 passes at 6.11% with no warning, though it would fail if both ties really rose.
- **Should a file be refused if its last line has no line ending?** It could have been cut short.
  Here it's accepted, since many programs leave that ending off. So `1990,` and `1990,-` (cut from
  `1990,-0.5`) are missing years, which the report lists, and `1990,3` (from `1990,3.42`) is a reading.
- **Should the report list the lines that it skipped?** Here it doesn't. A year whose line begins
  with `#` is listed as missing if it's between others, but goes unmentioned at either end. So does
  a first line with no ASCII digit in its year and no number for its reading, which is a header.
- **Should a `--missing` mark that matches nothing be refused?** Here it's accepted, so that one
  command suits many records. But after a slip such as `--missing 999` for 9999, or two marks joined
  by a comma, the marked years count as readings, and one of them can be recommended.
- **Should a header that names the columns the other way round be refused?** Here its words are
  ignored, so `level,year` followed by `345,1990` is read as a height of 1990 in the year 345.

## Rules that must always hold
1. The odds are exact: each is the share of all orderings of past and future years in which it happens.
2. I'm only ever recommended a level that's in my record, so never one above the highest reading.
3. The recommended level meets my risk target however its ties are broken, and no lower one does.
4. If no level meets my target, I'm told the shortest record that would.
5. The odds of a tied level lie between the stated bounds, however the tie is broken.
6. A missing year counts for nothing. A damaged line is never taken for a missing year, unless the
   damage leaves a line that I could have meant, as in the questions above.
7. When the trend test fails, every recommendation warns me that its assumption is in doubt.

## Other rules
- Tied readings are taken to be rounded. The odds are about the true heights, which never tie, so a
  future year that's recorded as equal to a level may or may not have exceeded it.
- Heights tie if they're equal as numbers, as 3.1 and 3.10 are. The report spells a level as its
  earliest year does.
- A tied level is recommended only if its worst rank meets the target. If the highest level is tied
  and misses it, the report gives two lengths: with that tie, and with none.
- The length of record needed counts readings, and not calendar years. It's for the highest reading
  of that longer record, which may be above today's.
- If even a steady rise couldn't fail the trend test, as with three readings, the recommendation
  says that its assumption couldn't be tested.
- A single chance is rounded to the nearest 0.01%, and bounds are rounded outward. Only an
  impossible event is shown as 0%, and only a certain one as 100%. A p-value that's above 5% but
  rounds to it is shown as "just over 5.00%".
- `--risk` needs a % or a /, since 0.5 could mean 50% or 0.5%. It's above 0% and below 100%, and
  `--allow` is less than `--years`.
- A line has just two cells, so a decimal comma is refused. So is a year that appears twice.
- A reading may have an exponent, as in 31e-1. One of 2^56 or more, with either sign, is refused.
- A comment with a line break inside it, such as a lone carriage return, a form feed or Unicode's
  line separator, is refused, since it could hide the next line.
- The first line is a header only if its first cell has no digit and its second isn't a number.
- A number such as -999 is a real reading unless `--missing` names it, since levels can be negative.
  Spaces around a mark don't count, just as they don't around a cell.
