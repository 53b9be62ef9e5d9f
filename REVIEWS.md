# Reviews

## 2027-01-09, at c39efe9, after `--brief` was added

**No bug was found.**

### What was tried
- The report and the brief answer on 3,000 random records of 1 to 50 readings, against a model that
  was written for this review. They had ties, trends, missing years, shuffled lines, heights of
  every kind, `--allow`, `--exact` and targets equal to a risk. Every answer agreed.
- The order of 20,000 oddly spelled numbers, against exact fractions. It was always right.
- Odd records: byte-order marks, UTF-16, stray line breaks, quotes, the same record twice, the
  largest years and exponents, and the example cut off at every byte.
- Odd options, line breaks in marks and heights, a link, a pipe, a folder, a full disk, closed
  streams, and the command piped into itself. None gave a panic or split a brief line.
- Large inputs, which took about as long as README.md says: 3 s for 500 readings, 38 to 71 s for
  1,000, 5 to 13 s for `--allow 10000`, and 0.1 s for twenty heights at the largest `--years`.

### For the owner to decide
README.md or NOTES.md allows each of these, so none is a bug. But each can mislead, and exits with 0.
"The example" is examples/harbour.csv.

1. **A brief answer doesn't show that a year was left out.** In the example, change `2007,4.28` to
   `#REF!,4.28`, as a spreadsheet does with a broken cell. That makes it a comment, so the highest
   flood is lost, and `--brief --years 5 --risk 30%` recommends 3.96 in place of 4.13. The report
   lists 2007 as missing, but the brief line has no sign of it. Should it count the missing years?
2. **A brief answer hides a forgotten `--missing`.** Give the example's two missing years the reading
   -999, and run `--brief --years 4`. It says "Lowest level that meets the target: 4.28, risk
   9.76%.", where the true record gets "TOO SHORT: 35 readings, needs 36." The report's table would
   show the -999. Should a brief answer give the lowest reading?
3. **A brief answer doesn't say that the trend couldn't be tested.** For 3.1, 3.5 and 3.9 in
   successive years, `--brief --years 1 --risk 25%` recommends 3.9 with no caution, just as if the
   test had passed. The report has a note. Should the brief line have one too?
4. **A height that's within the rounding of a reading can MEET the target.** On the example, with
   `--brief --years 5 --risk 20%`, 4.281 MEETS it at 0.00-12.50%, and 4.279 gets CAN'T TELL at
   12.50-23.72%. But readings are taken to be rounded, so that 4.28 may have been 4.284.
5. **A brief risk can look equal to a target that it misses.** On the example, `--brief --risk 36.36%
   --height 4.28` says "MISSES, risk 36.36%". The report adds the fraction, 4/11, for this reason.
6. **README.md's loop over gauges goes past a damaged record.** That gauge's line is just its name,
   and the message on standard error gives a line number but no file.

The owner has already ruled on these, and they still happen:

- Swapped columns under a header such as `level,Year AD` or `# level,year` get a year as their level.
- A file that's cut off inside its last reading is accepted. Cutting a highest `1993,3.9` to `1993,3`
  lowered the recommendation from 3.9 to 3.5.
- Ties put no bounds on the trend test. So 1, 3, 2, 2, 4, 4 passes at 6.11%, with no warning.
