#!/bin/sh
# Makes up a hospital's survey: sh demo/hospital.sh FOLDER [NIGHTS]
#
# 24 meters are read eight times a second from 22:00 to 07:00, from 4 January 2027. Twenty are the
# columns of wards.csv, and the others have a file each. Every meter has a spell of fan noise, a few
# gaps and 100 to 200 disturbances a night, which get softer halfway through. The diary has 20 entries
# a night for 12 activities. The default of 56 nights takes 3.4 GB, and a few minutes.
set -eu
mkdir -p "$1"
cd "$1"

awk -v nights="${2:-56}" '
# Every awk gives the same numbers with this, unlike with rand().
function random() { seed = seed * 16807 % 2147483647; return seed / 2147483647 }

function next_date(    last) {
  last = substr("312831303130313130313031", 2 * month - 1, 2) + (month == 2 && year % 4 == 0)
  if (++day > last) { day = 1; if (++month > 12) { month = 1; year++ } }
  return sprintf("%04d-%02d-%02d", year, month, day)
}

# Minutes count from 22:00.
function clock(minute) {
  return sprintf("%s %02d:%02d", minute < 120 ? evening : morning, (22 + int(minute / 60)) % 24, minute % 60)
}

function schedule(    entry, start, end) {
  split("", busy)
  for (entry = 0; entry < 20; entry++) {
    start = int(random() * 525); end = start + 3 + int(random() * 10)
    print clock(start) "," clock(end) ",Activity " (entry % 12 + 1) > "diary.csv"
    while (start < end) busy[start++] = 1
  }
}

# Fills cells with one minute of a meter. Levels are in tenths of a decibel.
function record(meter, minute,    steady, slot, at, bang, fade, level) {
  steady = minute >= fan[meter] && minute < fan[meter] + 40 ? 430 : 320 + meter
  if (gap[meter] <= 0 && random() < 3 / 540) gap[meter] = 1 + int(random() * 7)
  if (gap[meter]-- > 0) { for (slot = 0; slot < 480; slot++) cells[slot] = ","; return 0 }

  at = random() < (busy[minute] ? 0.85 : 0.1) ? int(random() * 400) : -1
  for (slot = 0; slot < 480; slot++) {
    if (slot == at) { bang = 500 + int(random() * loudest); fade = 2 + int(random() * 8) }
    seed = seed * 16807 % 2147483647
    level = steady + seed % 21 + seed % 19
    if (bang > level) { level = bang; bang -= fade }
    cells[slot] = text[level]
  }

  return 1
}

BEGIN {
  seed = 2027; year = 2027; month = 1; day = 3
  for (level = 0; level < 1200; level++) text[level] = sprintf(",%.1f", level / 10)
  for (slot = 0; slot < 480; slot++) seconds[slot] = sprintf(":%06.3f", slot / 8)

  print "start,end,activity" > "diary.csv"
  header = "time"
  for (meter = 1; meter <= 20; meter++) header = header ",Bay " meter
  print header > "wards.csv"
  for (meter = 21; meter <= 24; meter++) print "time,Desk " (meter - 20) > ("desk" (meter - 20) ".csv")

  morning = next_date()
  for (night = 0; night < nights; night++) {
    evening = morning; morning = next_date()
    loudest = night < nights / 2 ? 350 : 250
    schedule()
    for (meter = 1; meter <= 24; meter++) fan[meter] = int(random() * 500)
    for (minute = 0; minute < 540; minute++) {
      prefix = clock(minute)
      for (slot = 0; slot < 480; slot++) rows[slot] = prefix seconds[slot]
      for (meter = 21; meter <= 24; meter++) {
        file = "desk" (meter - 20) ".csv"
        if (record(meter, minute)) for (slot = 0; slot < 480; slot++) print rows[slot] cells[slot] > file
      }

      for (meter = 1; meter <= 20; meter++) {
        record(meter, minute)
        for (slot = 0; slot < 480; slot++) rows[slot] = rows[slot] cells[slot]
      }

      for (slot = 0; slot < 480; slot++) print rows[slot] > "wards.csv"
    }
  }
}'
