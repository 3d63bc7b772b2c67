#!/bin/sh
# Runs two nights of a hospital through the built program, whose vector instructions are real. Files are
# swept a night at a time, and pipes are loaded whole by the plain code, so the two have to agree.
set -eu
export LC_ALL=C

sh "$(dirname "$0")/../demo/hospital.sh" . 2
options='--diary diary.csv --interval 125ms --change 2027-01-05'

compare() {
  file=$1
  shift
  "$PROGRAM" "$file" desk*.csv $options "$@" > swept
  cat "$file" | "$PROGRAM" /dev/stdin desk*.csv $options "$@" > whole
  cmp swept whole
}

compare wards.csv --list
test "$(grep -c '100.0%\|9[0-9].[0-9]%' swept)" -eq 48
mv swept listed

# The list measures every background, and the rest of the report only compares them.
compare wards.csv
head -n "$(wc -l < swept)" listed | cmp - swept

# The allowance for chance is the same either way, and only adds its two tables.
mv swept plain
compare wards.csv --beyond-chance
test "$(grep -c 'beyond chance' swept)" -eq 2
sed '/beyond chance/,/^$/d' swept | cmp - plain

# Correcting two meters gives the report that rewriting their columns does, and two notes.
compare wards.csv --list --correct 'Bay 2=-2.5' --correct 'bay 19=+1.23'
awk -F, -v OFS=, '
  function corrected(cell, amount) { return cell == "" ? "" : sprintf("%.2f", cell + amount) }
  NR > 1 { $3 = corrected($3, -2.5); $20 = corrected($20, 1.23) }
  { print }' wards.csv > rewritten.csv
"$PROGRAM" rewritten.csv desk*.csv $options --list > expected
sed '3,4d' swept | cmp - expected

# Hundredths, CR LF, daytime rows, and a night that's in another file too.
sed '2,$s/\(,[0-9]*\.[0-9]\)/\17/2; s/$/\r/' wards.csv > hundredths.csv
compare hundredths.csv --from 23:00 --to 05:00 desk1.csv

# A mistake late in the last night is reported with its own line.
sed '500000s/,[^,]*$/,3x.5/' wards.csv > damaged.csv
code=0
"$PROGRAM" damaged.csv $options 2> err || code=$?
test "$code" -eq 1
grep -qF 'damaged.csv:500000: column 21' err
