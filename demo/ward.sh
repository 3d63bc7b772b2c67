#!/bin/sh
# Makes up a ward's files: sh demo/ward.sh FOLDER [NIGHTS] [METERS]
#
# Each meter gets a file with a reading every second from 22:00 to 07:00, from 4 January 2027. There
# are three cart rounds, cleaning, a delivery, stray bangs, a fan and a few gaps. Halfway through,
# the cart gets quieter wheels.
set -eu
mkdir -p "$1"
cd "$1"

awk -v nights="${2:-4}" -v meters="${3:-2}" '
# Every awk gives the same numbers with this, unlike with rand().
function random() { seed = seed * 16807 % 2147483647; return seed / 2147483647 }

function next_date(    last) {
  last = substr("312831303130313130313031", 2 * month - 1, 2) + (month == 2 && year % 4 == 0)
  if (++day > last) { day = 1; if (++month > 12) { month = 1; year++ } }
  return sprintf("%04d-%02d-%02d", year, month, day)
}

# Minutes count from 22:00.
function clock(minute) {
  return sprintf("%s %02d:%02d", minute < 120 ? evening : morning, (22 + int(minute / 60)) % 24, minute % 60)
}

function schedule(name, start, minutes, level,    minute) {
  print clock(start) "," clock(start + minutes) "," name > "diary.csv"
  for (minute = start; minute < start + minutes; minute++) if (busy[minute] < level) busy[minute] = level
}

function record(file,    gap, minute, prefix, steady, second, bang, level) {
  gap = int(random() * 1000)
  for (minute = 0; minute < 540; minute++) {
    if (minute >= gap && minute < gap + 7) continue
    prefix = clock(minute)
    steady = minute >= 300 && minute < 340 ? 43 : 32
    for (second = 0; second < 60; second++) {
      bang -= 4
      if (busy[minute] && random() < 0.02) bang = busy[minute] + random() * 12
      if (random() < 0.0002) bang = 48 + random() * 25
      level = steady + random() * 3
      printf "%s:%02d,%.1f\n", prefix, second, (bang > level ? bang : level) > file
    }
  }
}

BEGIN {
  seed = 2027; year = 2027; month = 1; day = 3
  morning = next_date()
  print "start,end,activity" > "diary.csv"
  for (meter = 1; meter <= meters; meter++) print "time,Bay " meter > ("bay" meter ".csv")
  for (night = 0; night < nights; night++) {
    evening = morning; morning = next_date()
    split("", busy)
    for (round = 0; round < 3; round++) schedule("Drug cart", 40 + round * 200, 12, night < nights / 2 ? 55 : 28.5)
    schedule("Floor cleaning", 445, 25, 52)
    if (night % 2 == 0) schedule("Linen delivery", 390, 6, 66)
    for (meter = 1; meter <= meters; meter++) record("bay" meter ".csv")
  }
}'
