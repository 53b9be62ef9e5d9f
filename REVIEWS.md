# Reviews

## 2027-01-09, at c39efe9, after `--brief` was added

**No bug was found.**

### What was tried
- The report and the brief answer on 3,000 random records of 1 to 50 readings, against a model that
  was written for this review. They had ties, trends, missing years, shuffled lines, heights of
  every kind, `--allow`, `--exact` and targets equal to a risk. Every answer agreed.
- The order of 20,000 oddly spelled numbers, against exact fractions. It was always right.
- Odd records: byte-order marks, UTF-16, stray line breaks, quotes, the same record twice, the
  largest years and exponents, and the example cut off at every byte.
- Odd options, line breaks in marks and heights, a link, a pipe, a folder, a full disk, closed
  streams, and the command piped into itself. None gave a panic or split a brief line.
- Large inputs, which took about as long as README.md says: 3 s for 500 readings, 38 to 71 s for
  1,000, 5 to 13 s for `--allow 10000`, and 0.1 s for twenty heights at the largest `--years`.

### For the owner to decide
README.md or NOTES.md allows each of these, so none is a bug. But each can mislead, and exits with 0.
"The example" is examples/harbour.csv.

1. **A brief answer doesn't show that a year was left out.** In the example, change `2007,4.28` to
   `#REF!,4.28`, as a spreadsheet does with a broken cell. That makes it a comment, so the highest
   flood is lost, and `--brief --years 5 --risk 30%` recommends 3.96 in place of 4.13. The report
   lists 2007 as missing, but the brief line has no sign of it. Should it count the missing years?
2. **A brief answer hides a forgotten `--missing`.** Give the example's two missing years the reading
   -999, and run `--brief --years 4`. It says "Lowest level that meets the target: 4.28, risk
   9.76%.", where the true record gets "TOO SHORT: 35 readings, needs 36." The report's table would
   show the -999. Should a brief answer give the lowest reading?
3. **A brief answer doesn't say that the trend couldn't be tested.** For 3.1, 3.5 and 3.9 in
   successive years, `--brief --years 1 --risk 25%` recommends 3.9 with no caution, just as if the
   test had passed. The report has a note. Should the brief line have one too?
4. **A height that's within the rounding of a reading can MEET the target.** On the example, with
   `--brief --years 5 --risk 20%`, 4.281 MEETS it at 0.00-12.50%, and 4.279 gets CAN'T TELL at
   12.50-23.72%. But readings are taken to be rounded, so that 4.28 may have been 4.284.
5. **A brief risk can look equal to a target that it misses.** On the example, `--brief --risk 36.36%
   --height 4.28` says "MISSES, risk 36.36%". The report adds the fraction, 4/11, for this reason.
6. **README.md's loop over gauges goes past a damaged record.** That gauge's line is just its name,
   and the message on standard error gives a line number but no file.

The owner has already ruled on these, and they still happen:

- Swapped columns under a header such as `level,Year AD` or `# level,year` get a year as their level.
- A file that's cut off inside its last reading is accepted. Cutting a highest `1993,3.9` to `1993,3`
  lowered the recommendation from 3.9 to 3.5.
- Ties put no bounds on the trend test. So 1, 3, 2, 2, 4, 4 passes at 6.11%, with no warning.

## 2027-01-09, at 891563d, looking where the review above didn't

**One small bug was found.** No odds, level, length or verdict was wrong.

### Bug: a `--missing` mark doesn't match the same bytes in a record that isn't UTF-8
This record marks 1991 with an en dash in Windows-1252, as a spreadsheet on Windows may save it.
In bash:

    printf '1990,3.4\n1991,\x96\n1992,3.1\n1993,3.6\n' > record.csv
    ./highwater record.csv --brief --years 1 --risk 25% --missing $'\x96'

- **The right answer** is "Lowest level that meets the target: 3.6, risk 25.00%.", which it gives
  when both are in UTF-8. README.md says that a reading matches a mark "by being spelled alike", and
  asks for no encoding. These two are the same byte.
- **The program** exits with 1 and "line 2: the reading isn't a number". So does a Latin-1 `défaut`.
- The mark that does work is `�` (U+FFFD), which isn't in the file. With both marks given, the answer
  ends `No year has the --missing mark "\x{96}".`, against rule 9. And with `--missing '�'`, an added
  `1994,\xbd` (`½`) is taken for a missing year, though it's a damaged line, against rule 6.

### What was tried
- The report's figures on 400 random records of 51 to 150 readings, against a new model. They had
  heavy ties, years before 0, `--years` up to 2^63 - 1, `--allow` up to 40, and risks within 10^-20
  of 0 and of 1. Every cell, fraction, p-value, length, list of years and paragraph on a height agreed.
- About 70 command lines: spellings of `--risk` and `--years`, repeated options, negative heights,
  values left out, two files, and odd file names. A repeated `--years` or `--risk` takes the last.
- About 50 records as spreadsheets, R and pandas write them, or as people annotate them, with
  footers, flags on readings, water years, fill values and other encodings.
- A terminal, a named pipe, slow non-blocking input and output, and a file overwritten during a run.
- Memory, and large options together. A steady fall of 1,000 readings took 59 s and 565 MiB, as
  README.md says. `--allow 10000` on 200 readings took 22 s. A million missing years, 10,000
  heights and 1,000 tied readings each took under a second.

### For the owner to decide
README.md or NOTES.md allows each of these, so none is a bug. The six above are still open.

1. **Two-digit years can lose the trend warning.** Give the years 96, 97, 98, 99, 00, 01, 02 and 03
   the readings 3.1 to 3.8, in a steady rise. `--years 1 --risk 25%` "finds no rising trend" and
   recommends 3.7 with no warning, which it has with four-digit years. The only sign is "0 to 99.
   Left out: 92 missing years", and `--brief` has none. Should so large a gap be refused or flagged?
2. **A header of `0,1` is a reading.** pandas writes that for unnamed columns. Above 0.62, 0.71, 0.55
   and 0.68 for 1990 to 1993, `--brief --years 1 --risk 1/6` recommends the level 1, which was never
   measured. Without that line, the record is TOO SHORT.
3. **Months and days pass for years.** 35 years of monthly highs, as in `199001,3.42`, got a level at
   8.89%, but that's the risk for 20 months. 3,650 daily lines such as `19900101,3.42` printed
   nothing in four minutes, and had taken 1.3 GiB when stopped. Should a very long record get a
   notice first? A yearly record of 1,300 readings took 95 s.
4. **Floating-point noise breaks a tie.** 3.8, 3.1, 3.8, 3.2 and 3.0 are TOO SHORT for `--years 1
   --risk 20%`. Write the second 3.8 as 3.8000000000000003, as a script's change of datum may, and
   that's recommended at 16.67%, though the tie's risk is up to 33.33%.
5. **A height's paragraph rounds the target, with no fraction.** On the example, with `--height 4.28`,
   both `--risk 36.364%` and `--risk 36.36%` are called "a 36.36% risk", but one plans for 0
   exceedances and the other for 1. Any target under 0.005% is "a <0.01% risk". A client who is sent
   just that paragraph can't tell which target was used.
