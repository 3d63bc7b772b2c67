#!/bin/sh
# Tests the output and exit codes of the built program, $PROGRAM. It runs in an empty folder.
set -eu

# Runs a command, saves what it prints in the files out and err, and checks its exit code.
expect_exit() {
  expected_code=$1
  shift
  code=0
  "$@" > out 2> err || code=$?
  if [ "$code" != "$expected_code" ]; then
    echo "$*: expected exit code $expected_code, but got $code: $(cat err)"
    exit 1
  fi
}

expect_text() {
  grep -qF -- "$2" "$1" || { echo "expected '$2' in $1, but got: $(cat "$1")"; exit 1; }
}

printf 'time,Bay\n2027-01-04 22:00:00,30.0\n2027-01-04 22:00:01,70.0\n' > in
expect_exit 0 "$PROGRAM" in
expect_text out ' 67.0 '

expect_exit 3 sh -c '"$0" in > /dev/full' "$PROGRAM"
expect_text err 'the report is incomplete'

echo '2027-01-04 22:00:01,71.0' >> in
expect_exit 1 "$PROGRAM" in
expect_text err 'in:4: Bay already has another reading'

# A fan runs from 20:00 to 22:08, and from 06:52 to 09:00, for three days. It's read swept and whole.
awk 'BEGIN {
  print "time,Bay"
  for (at = 19 * 3600; at < 82 * 3600; at++) {
    minute = int(at / 60) % 1440
    is_fan = minute >= 1200 && minute < 1328 || minute >= 412 && minute < 540
    printf "2027-01-%02d %02d:%02d:%02d,%d.0\n", 4 + at / 86400, minute / 60, minute % 60, at % 60,
      is_fan ? 44 : 33
  }
}' > fan
expect_exit 0 "$PROGRAM" fan
grep -q '^Total  *0  *0:00:00$' out
cat fan | "$PROGRAM" /dev/stdin | cmp - out

expect_exit 2 "$PROGRAM" missing
expect_text err 'no such file or folder'

expect_exit 0 "$PROGRAM" --help
expect_text out usage
