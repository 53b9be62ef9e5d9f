# Notes

## Rules that must always hold
1. The odds are exact: each is the share of all orderings of past and future years in which it
   happens. Those of a tied level lie between the stated bounds, however the tie is broken.
2. I'm only ever recommended a level that's in my record, so never one above the highest reading.
   It meets my risk target however its ties are broken, and no lower one does.
3. If no level meets my target, I'm told the shortest record that would.
4. A height MEETS or MISSES my target only if it does so at every rank that it could have.
5. All heights above my highest reading get the same odds, however high they are.
6. When the trend test fails, every recommendation, height's paragraph and brief line warns me. If
   even a steady rise couldn't fail it, each has a note that the record couldn't be tested.
   Otherwise none has a warning or a note.
7. A missing year counts for nothing. A damaged line, which is one that has none of the forms that
   README.md gives, is never taken for a missing year.
8. A record never gets an answer if its header puts `year` second, or if it has a year outside 1000
   to 9999.
9. A reading that isn't a number matches a mark of mine just if they're the same bytes, apart from
   padding and a cell's quotes.
10. The report names every mark of mine that matches no year, and no mark that matches one.
11. A brief answer gives the same level, risks, lengths and verdicts as the report does for the same
    record and options. Its first line names the same missing years and marks.
12. Each brief answer takes one line, however long it is.

## Other rules
- Tied readings are taken to be rounded. The odds are about the true heights, which never tie, so a
  future year that's recorded as equal to a level may or may not have exceeded it.
- Readings tie if they're equal as numbers, as 3.1 and 3.10 are. The report spells a level as its
  earliest year does.
- Ties put no bounds on the trend test, since a tied pair neither rises nor falls.
- The length of record needed counts readings, and not calendar years. It's for the highest reading
  of that longer record, which may be above today's. If the highest level is tied, the report gives
  two lengths: with that tie, and with none.
- A single chance is shown as 0% only if it's impossible, and as 100% only if it's certain, but a
  range is rounded outward, so it may end in 0.00 or 100.00%.
- A p-value that's above 5% but rounds to it is shown as "just over 5.00%".
- `--risk` needs a % or a /, since 0.5 could mean 50% or 0.5%.
- Only one mistake in a record is reported. A line that isn't two cells, or a comment with a line
  break inside it, is reported ahead of any other, even a header that puts `year` second.
- Capitals count in a mark, so `--missing na` doesn't match a year's `NA`. An empty mark matches an
  empty reading, but not a year that has no line.
- Marks that match no year are named after any "Left out" sentence, in the order given and without
  their padding. Those that are then spelled alike are named once.
- Spaces and tabs inside such a mark are kept, and any other control character is escaped, as in
  `\x0a`. So is a byte that isn't UTF-8, as in `\x{96}`.
- A `--height` has the same padding as a mark, and is shown without it. It can't have the double
  quotes that a cell may have, and missing marks don't apply to it.
- The HEIGHTS table has just the "or more" columns of the ODDS table, aligned and rounded as they are.
- A height's paragraph lists the years of the readings strictly above it, as missing years are listed.
  Its risk is written as in the recommendation, without the words on ties.
- Only the paragraph of a height above the highest reading says that it's higher than the record.
- `--brief` gives the heights in the report's order and spelling, and writes each risk as a cell of
  the ODDS table is written.
