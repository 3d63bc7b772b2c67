import ./helpers { date, london, stamp }

test "a time needs a date and a time of day" {
  expect parse_stamp("1970-01-01 00:01") == Stamp { ms: 60_000, has_offset: false }
  expect parse_stamp("1970-01-01T01:00:00.125+01:00") == Stamp { ms: 125, has_offset: true }
  expect parse_stamp(each("", "2027-01-04", "22:00", "2027-02-30 22:00", "9999-12-31 23:00"))
    is none
}

test "the small hours belong to the night before" {
  expect london().latest_night(stamp("2027-01-05 03:00Z").ms).date == date("2027-01-04")
  expect london().latest_night(stamp("2027-07-05 20:59Z").ms).date == date("2027-07-04")
  expect london().latest_night(stamp("2027-07-05 21:00Z").ms).date == date("2027-07-05")
}

test "a night is an hour shorter or longer when the clocks change" {
  expect london().night(date("2027-01-04")).slots == 9 * 60
  expect london().night(date("2027-03-27")).slots == 8 * 60
  expect london().night(date("2027-10-30")).slots == 10 * 60
  expect Calendar { ..london(), zone: none }.night(date("2027-10-30")).slots == 9 * 60
}

test "a night may begin after midnight, or last all day" {
  start = time.TimeOfDay { hour: 1, minute: 0, second: 0, ms: 0 }
  expect Calendar { ..london(), night_start: start }.night(date("2027-01-04")).slots == 6 * 60
  expect Calendar { ..london(), night_start: start, night_end: start }.night(
    date("2027-01-04")
  ).slots == 24 * 60
}

test "a clock time can happen twice, or never" {
  expect london().instants(stamp("2027-10-31 01:30"))
    == Instants { earlier: stamp("2027-10-31 00:30Z").ms, later: stamp("2027-10-31 01:30Z").ms }
  expect london().instants(stamp("2027-03-28 01:30")) fails :skipped
}

test "a time with an offset needs the ward's zone" {
  expect Calendar { ..london(), zone: none }.instants(stamp("2027-01-04 22:00Z")) fails :needs_zone
}
