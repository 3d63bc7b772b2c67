#!/bin/sh
# Runs four weeks of readings through the built program, whose vector instructions are real, and
# compares every night's figures with a plain version in awk.
set -eu
export LC_ALL=C

sh "$(dirname "$0")/../demo/ward.sh" . 28 3
"$PROGRAM" bay*.csv --diary diary.csv --change 2027-01-18 --list > report

# Prints the rows of the section whose title starts this way.
section() { sed -n "/^$1/,/^\$/p" report | sed '1,2d;/^$/d'; }

awk -F, '
function end_stretch() { if (run >= 600) quiet[key] += run; run = 0 }

FNR == 1 { meter = $2; next }
{
  hour = substr($1, 12, 2) + 0
  second = (hour + 2) % 24 * 3600 + substr($1, 15, 2) * 60 + substr($1, 18, 2)
  if (second != previous + 1) end_stretch()
  previous = second
  if (hour >= 22) key = substr($1, 1, 10) " " meter

  level = $2 + 0
  count[key]++; energy[key] += 10 ^ (level / 10)
  if (level > peak[key]) peak[key] = level
  over40[key] += level > 40; over45[key] += level > 45; over60[key] += level > 60
  if (level <= 40) run++; else end_stretch()
}
END {
  end_stretch()
  for (key in count) {
    printf "%s %.1f %.1f %d %d %d\n", key, 10 * log(energy[key] / count[key]) / log(10), peak[key],
      over40[key], over45[key], over60[key]
    printf "%s %d:%02d:%02d\n", key, quiet[key] / 3600, quiet[key] / 60 % 60, quiet[key] % 60
  }
}' bay*.csv | sort > expected

{
  section 'Noise each night' | awk '{ print $1, $2, $3, $5, $7, $9, $10, $11 }'
  section 'Quiet each night' | awk '{ print $1, $2, $3, $6 }'
} | sort > actual

test "$(wc -l < expected)" -eq $((28 * 3 * 2))
diff expected actual

# The totals count each listed disturbance once.
test "$(section Totals | awk '$1 == "Total" { print $2 }')" -eq "$(section Every | wc -l)"
test "$(section Totals | awk '$1 == "Shared" { print $2 }')" -eq "$(section Every | grep -c shared:)"

# A mistake many batches into a file is reported with its own line.
sed '700000s/,.*/,loud/' bay1.csv > damaged.csv
code=0
"$PROGRAM" damaged.csv 2> err || code=$?
test "$code" -eq 1
grep -qF 'damaged.csv:700000:' err
