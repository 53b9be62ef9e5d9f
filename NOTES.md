# Notes

## Open questions about the spec
- Should a line such as `#REF!,4.28` be refused? It's a comment, so its year is named as left out.
  But if that was the record's first or last year, the record is just shorter, and neither the
  report nor a brief answer names the year.

## Rules that must always hold
1. The odds are exact: each is the share of all orderings of past and future years in which it happens.
2. I'm only ever recommended a level that's in my record, so never one above the highest reading.
3. The recommended level meets my risk target however its ties are broken, and no lower one does.
4. If no level meets my target, I'm told the shortest record that would.
5. The odds of a tied level lie between the stated bounds, however the tie is broken.
6. A missing year counts for nothing. A damaged line, which is one that has none of the forms that
   README.md gives, is never taken for a missing year.
7. When the trend test fails, every recommendation warns me that its assumption is in doubt.
8. A record whose header puts `year` second never gets a report.
9. The report names every mark of mine that matches no year, and no mark that matches one. So does
   a brief answer's first line.
10. A height MEETS or MISSES my target only if it does so at every rank that it could have.
11. All heights above my highest reading get the same odds, however high they are.
12. When the trend test fails, every height's paragraph warns me.
13. A brief answer gives the same level, risks, lengths and verdicts as the report does for the same
    record and options.
14. Each brief answer takes one line, however long it is.
15. A record with a year outside 1000 to 9999 never gets an answer.
16. Every brief line has a warning or a note just when the report does, and the first names the same
    missing years.
17. A reading that isn't a number matches a mark of mine only if they're the same bytes, apart from
    padding and a cell's quotes, and then always.

## Other rules
The owner has settled these:
- The trend test fails on a rise at 5% or less: at most 5% of the orderings of the same readings rise
  as much as the record does. Ties put no bounds on it, since a tied pair neither rises nor falls.
- A risk target covers the whole period, and a risk equal to it meets it.
- The report gives the odds of both "exactly" and "at least" so many exceedances.
- A last line needs no line ending. Skipped lines aren't listed.
- A `--height` that isn't a number is refused before the record is read. Missing marks don't
  apply to it.
- Heights keep the order given. Those that are equal as numbers are answered once, as first spelled.
- The HEIGHTS table has just the "or more" columns of the ODDS table, aligned and rounded as they are.
- A height's paragraph lists the years of the readings strictly above it, as missing years are listed.
  Its risk is written as in the recommendation, without the words on ties.
- Only the paragraph of a height above the highest reading says that it's higher than the record.
- If the record couldn't be tested for a trend, every height's paragraph says so.
- `--brief` gives the heights in the report's order and spelling, and writes each risk as a cell of
  the ODDS table is written.

The rest are the program's own choices:
- Tied readings are taken to be rounded. The odds are about the true heights, which never tie, so a
  future year that's recorded as equal to a level may or may not have exceeded it.
- Heights tie if they're equal as numbers, as 3.1 and 3.10 are. The report spells a level as its
  earliest year does.
- A tied level is recommended only if its worst rank meets the target. If the highest level is tied
  and misses it, the report gives two lengths: with that tie, and with none.
- The length of record needed counts readings, and not calendar years. It's for the highest reading
  of that longer record, which may be above today's.
- If even a steady rise couldn't fail the trend test, as with three readings, the recommendation
  says that its assumption couldn't be tested.
- A single chance is rounded to the nearest 0.01%, and bounds are rounded outward. Only an
  impossible event is shown as 0%, and only a certain one as 100%. A p-value that's above 5% but
  rounds to it is shown as "just over 5.00%".
- `--risk` needs a % or a /, since 0.5 could mean 50% or 0.5%. It's above 0% and below 100%, and
  `--allow` is less than `--years`.
- A number such as -999 is a real reading unless `--missing` names it, since levels can be negative.
- Only one mistake in a record is reported. A line that isn't two cells, or a comment with a line
  break inside it, is reported ahead of any other, even a header that puts `year` second.
- Marks that match no year are named after any "Left out" sentence, in the order given and without
  their padding. Those that are then spelled alike are named once.
- Spaces and tabs inside such a mark are kept, and any other control character is escaped, as in `\x0a`.
  So is a byte that isn't UTF-8, as in `\x{96}`.
- Capitals count in a mark, so `--missing na` doesn't match a year's `NA`. An empty mark matches an
  empty reading, but not a year that has no line.
- A `--height` has the same padding as a mark, and is shown without it. The double quotes that a
  cell may have aren't part of a number, so a height can't have them.
