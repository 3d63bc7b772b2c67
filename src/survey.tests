import time
import ./helpers { date, london, series, stamp }

// Each file is a meter's name and its rows. Every row is a batch, as if the file were very long.
fn load(files: [(Text, Text)]) -> Survey {
  var loaded = Survey(london())
  for (name, text) in files {
    var loader = Loader(loaded, [name])
    for line in text.lines() { loader.add(rows.parse(line, 1)) }
    loaded = loader.finish()
  }

  loaded
}

// The first meter's readings on a night, with their slots.
fn readings(loaded: Survey, night: Str) -> List<(Int, Int)> {
  var found = List<(Int, Int)>()
  for slot, level in loaded.levels(london().night(date(night)), 0) {
    if level != missing { found.push((slot, level)) }
  }

  found
}

test "files that name the same meter are merged, in any order" {
  loaded = load([
    ("Bay A", "2027-01-06 06:59,31\n2027-01-04 22:00,32"),
    ("Desk", "2027-01-04 22:00,50"),
    ("bay a", "2027-01-04 22:02,33"),
  ])
  expect loaded.meters == ["Bay A", "Desk"]
  expect loaded.sorted_nights().map(night => night.date) == [date("2027-01-04"), date("2027-01-05")]
  expect readings(loaded, "2027-01-04") == [(0, 3200), (2, 3300)]
  expect readings(loaded, "2027-01-05") == [(539, 3100)]
  expect loaded.levels(london().night(date("2027-01-05")), 1) == List.filled(540, missing)
}

test "readings from the daytime add no night" {
  expect load([("A", "2027-01-04 21:59,31\n2027-01-05 07:00,32")]).sorted_nights() == []
}

test "daytime readings near a night are kept, and of two in one slot the louder" {
  loaded = load([
    ("A", "2027-01-04 21:49,31\n2027-01-04 21:50,32\n2027-01-04 21:59,33\n2027-01-05 07:00,34"),
    ("A", "2027-01-05 07:10,35\n2027-01-05 07:09,36\n2027-01-05 07:00,30\n2027-01-04 21:59,37"),
  ])
  expect loaded.daytime(london().night(date("2027-01-04")), 0) == Daytime {
    evening: series([(37, 1), (0, 8), (32, 1)]),
    morning: series([(34, 1), (0, 8), (36, 1)]),
  }
}

test "a reading goes in the nearest slot" {
  loaded = load([("A", "2027-01-04 21:59:59,31\n2027-01-04 22:01:01,32")])
  expect readings(loaded, "2027-01-04") == [(0, 3100), (1, 3200)]
}

test "a repeated reading counts once, and a contradiction is refused" {
  repeated = "2027-01-04 22:00,31\n2027-01-04 22:00,\n2027-01-04 22:00,31.0"
  expect readings(load([("A", repeated)]), "2027-01-04") == [(0, 3100)]
  expect load([("A", "{repeated}\n2027-01-04 22:00,32")]) fails BadLine { line: 5, .. }
}

test "a file can't have two columns for one meter" {
  expect Loader(Survey(london()), ["A", "a"]) fails BadLine { line: 1, .. }
}

test "both passes through the repeated hour are kept" {
  text = each(
    "2027-10-31 01:00,31\n2027-10-31 01:59,32\n2027-10-31 01:00,33\n2027-10-31 01:59,34",
    "2027-10-31 01:00Z,33\n2027-10-31 01:59Z,34\n2027-10-31 01:00+01:00,31\n2027-10-31 00:59Z,32",
  )

  expect readings(load([("A", text)]), "2027-10-30")
    == [(180, 3100), (239, 3200), (240, 3300), (299, 3400)]
}

// Nights in London between two times, which are given in minutes after midnight.
fn nights_between(from: Int, to: Int, interval: Int) -> Calendar {
  Calendar {
    ..london(),
    night_start: time.time_of_day(Moment.from_ms(from * 60_000)),
    night_end: time.time_of_day(Moment.from_ms(to * 60_000)),
    interval_ms: interval * 60_000,
  }
}

// Each night's readings, in whole decibels.
fn counted(ward_calendar: Calendar, text: Str) -> List<List<Int>> {
  var loader = Loader(Survey(ward_calendar), ["A"])
  loader.add(rows.parse(text, 1))
  loaded = loader.finish()
  loaded.sorted_nights().map(night => {
    loaded.levels(night, 0).filter(level => level != missing).map(level => Int(level) / 100)
  })
}

test "a short daytime serves both of its nights, and neither night is the other's daytime" {
  long_nights = nights_between(22 * 60, 22 * 60 - 1, 1)
  var loader = Loader(Survey(long_nights), ["A"])
  loader.add(rows.parse("2027-01-05 21:58,31\n2027-01-05 21:59,32\n2027-01-05 22:00,33", 1))
  loaded = loader.finish()
  expect loaded.sorted_nights().map(night => loaded.daytime(night, 0))
    == [Daytime { morning: [3200] }, Daytime { evening: [3200] }]
}

test "a night that begins or ends at a skipped time does so as the clocks change" {
  text = "2027-03-28 00:59,31\n2027-03-28 02:00,90\n2027-03-28 02:30,32"
  expect counted(nights_between(90, 7 * 60, 1), text) == [[90, 32]]
  expect counted(nights_between(22 * 60, 90, 1), text) == [[31]]
}

test "an interval that a clock change cuts short is still part of the night" {
  text = "2027-03-28 05:45,31\n2027-03-28 06:30,90"
  expect counted(nights_between(22 * 60, 7 * 60, 45), text) == [[31, 90]]
}

// Watches London's clock until it shows this many minutes past the day's midnight, or more.
fn first_showing(day: Str, minutes: Int) -> Int {
  wall = stamp("{day} 00:00").ms + minutes * 60_000
  var instant = wall - 2 * 3_600_000
  loop {
    clock = london().clock(instant)
    if clock.date.at(clock.time).ms() >= wall { return instant }
    instant += 15 * 60_000
  }
}

test "a night has the readings from its start up to its end, by the ward's clock" {
  day = each("2027-03-28", "2027-10-31")
  (from, interval) = (each(-120, 45, 60, 75, 105, 120), each(15, 45, 90))
  to = from + interval * each(1, 2, 5, 14)
  (start, end) = (first_showing(day, from), first_showing(day, to))
  var text = "", expected = List<Int>()
  for step in 0..22 {
    instant = start + (step - 1) * interval * 60_000
    if instant >= end + 2 * 3_600_000 { break }  // Any later could be in the next night.
    text += "{Moment.from_ms(instant)},{30 + step}\n"
    if start <= instant < end { expected.push(30 + step) }
  }

  expect counted(nights_between(from, to, interval), text).flat_map(night => night) == expected
}

test "nights that last all day have every reading, whatever the order" {
  start = stamp(each("2027-03-28 12:00Z", "2027-10-31 12:00Z")).ms + each(0..6) * 900_000
  interval = each(15, 45, 90)
  all_day = nights_between(22 * 60, 22 * 60, interval)
  for step in 0..16 {
    lines = [step, step + 2].map(at => "{Moment.from_ms(start + at * interval * 60_000)},{30 + at}")
    nights = counted(all_day, lines.join("\n"))
    expect nights.flat_map(night => night) == [30 + step, 32 + step]
    expect counted(all_day, lines.reversed().join("\n")) == nights
  }
}
