#!/bin/sh
# Runs the built program, $PROGRAM, for what the simulated tests can't show. It checks the example's
# report, heights and brief answer, the longest records and periods, many heights at once, a mark
# that isn't UTF-8 on a real command line, and output that's lost to a full disk.
set -eu
example="$(dirname "$0")/../examples/harbour.csv"

# Checks the report in the file out, ignoring where its lines wrap and how its columns are padded.
expect_text() {
  tr -s '\n ' '  ' < out | grep -qF -- "$1" || { echo "expected '$1' in:"; cat out; exit 1; }
}

"$PROGRAM" "$example" > out
expect_text '35 readings, 1990 to 2026. Left out: 2 missing years (1998, 2013).'
expect_text '4.28 1 23.57% 8.45% 36.36% 12.79% 4.35%'
expect_text '3.49 16-18 0.03-0.12% 0.15-0.48% 99.98-100.00% 99.87-99.97% 99.39-99.82%'
expect_text 'The record needs 180 readings, 145 more than it has'

# Heights add their section to the end of that report, and change nothing else.
cat out - > expected <<'END'

HEIGHTS
How often each height will be exceeded, as closely as ranks can tell.

Height     1 or more     2 or more     3 or more
  4.00  59.93-75.06%  29.69-46.27%  13.11-24.82%
  4.50   0.00-36.37%   0.00-12.80%    0.00-4.35%

4.00 was exceeded by 2 readings (2007 to 2008). Its risk is 59.93-75.06% (178/297 to
358/477), so it MISSES the target. At a 10.00% risk, plan for 4 exceedances in the next
20 years. It's known to meet the target for up to 1 year.

4.50 was exceeded by no reading. It's higher than the record, and ranks can't say how
much safer that makes it. Its risk is 0.00-36.37% (0 to 4/11), so the record CAN'T TELL
whether it meets the target. At a 10.00% risk, plan for 2 exceedances in the next 20
years. It's known to meet the target for up to 3 years.
END
"$PROGRAM" "$example" --height 4.00 --height 4.50 | diff expected -

# The p-value was worked out separately, by convolving a Mann-Whitney distribution for each tie.
"$PROGRAM" - --years 5 --risk 30% --exact < "$example" > out
expect_text 35732049667484092011849161232627394201/53818478991594504842013809049600000000
expect_text 'meets the target is 4.13. Its risk is 23.72% (37/156).'

# A steady fall is the slowest record to test for a trend, and 400 years is longer than any tide
# gauge has run. Only the highest reading's 20/420 is under 5%.
awk 'BEGIN { for (i = 0; i < 400; i++) print 1600 + i "," 400 - i }' > long.csv
"$PROGRAM" long.csv --risk 5% > out
expect_text 'Of all orderings of these readings, 100% rise at least as often.'
expect_text 'meets the target is 400. Its risk is 4.76% (1/21).'

# The most years that can be asked for. At 10%, the record has to be nine times as long.
"$PROGRAM" "$example" --years 9223372036854775807 > out
expect_text 'The record needs 83,010,348,331,692,982,263 readings'

# The numbers for these heights were worked out separately, from binomial coefficients.
timeout 20 "$PROGRAM" "$example" --years 9223372036854775807 --height 4.50 > out
expect_text 'plan for 587,259,394,897,677,892 exceedances'

# Twenty heights over 1,000 years, on 100 readings, should take seconds at most.
tail -n 100 long.csv > century.csv
heights=$(awk 'BEGIN { for (i = 1; i <= 20; i++) print "--height=" 5 * i ".5" }')
timeout 20 "$PROGRAM" century.csv --years 1000 --allow 500 $heights > out
expect_text "plan for 572 exceedances in the next 1,000 years. It's known to meet the target for up to 874"

# A brief answer has the same numbers at those sizes, with a line for each answer.
"$PROGRAM" long.csv --risk 5% --brief > out
echo 'Lowest level that meets the target: 400, risk 4.76%.' | diff - out
"$PROGRAM" "$example" --years 9223372036854775807 --brief > out
left_out='Left out: 2 missing years (1998, 2013).'
echo "TOO SHORT: 35 readings, needs 83,010,348,331,692,982,263. $left_out" | diff - out
timeout 20 "$PROGRAM" century.csv --years 1000 --allow 500 --exact --brief $heights > out
[ "$(wc -l < out)" -eq 21 ] || { echo "expected 21 lines in:"; cat out; exit 1; }

# A line for every year that's allowed. All but 90 are missing, and one brief line names them.
awk 'BEGIN { for (y = 1000; y <= 9999; y++) print y "," (y % 100 ? "NA" : 10000 - y) }' > wide.csv
"$PROGRAM" wide.csv --brief > out
expect_text 'TOO SHORT: 90 readings, needs 180. Left out: 8,910 missing years (1001 to 1099, 1101 to'
expect_text ', 9901 to 9999).'
[ "$(wc -l < out)" -eq 1 ] || { echo "expected 1 line in:"; cat out; exit 1; }

# A real command line can hold a mark that isn't UTF-8, such as an en dash as Windows saves it.
printf '1990,3.4\n1991,\226\n1992,3.1\n1993,3.6\n' > windows.csv
"$PROGRAM" windows.csv --years 1 --risk 25% --missing "$(printf '\226')" > out
expect_text 'Left out: 1 missing year (1991). ODDS'
expect_text 'meets the target is 3.6.'

if [ -w /dev/full ]; then
  code=0
  "$PROGRAM" "$example" > /dev/full 2> out || code=$?
  [ "$code" = 3 ] || { echo "lost output should exit with 3, and not $code"; exit 1; }
  expect_text 'the report is incomplete'

  code=0
  "$PROGRAM" "$example" --brief > /dev/full 2> out || code=$?
  [ "$code" = 3 ] || { echo "a lost brief answer should exit with 3, and not $code"; exit 1; }

  code=0
  "$PROGRAM" --help > /dev/full 2> out || code=$?
  [ "$code" = 3 ] || { echo "lost help should exit with 3, and not $code"; exit 1; }
  expect_text 'highwater: the help is incomplete: "standard output": the disk is full'
fi
