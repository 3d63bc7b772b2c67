import sim
import ./daytime { Daytime }
import ./helpers { date, london, series, stamp }

// The readings that these files leave on a sheet for the night of 4 January, with their slots.
fn readings(files: [Str]) -> List<(Int, Int)> {
  ward_calendar = london()
  day = Day.of(ward_calendar, stamp("2027-01-05 03:00").ms)
  expect day.night.date == date("2027-01-04")

  var sheet = Sheet(), found = List<(Int, Int)>()
  sheet.clear(1, day.night)
  for text in files {
    var filler = Filler(ward_calendar, day, [0])
    taken = filler.add(edit sheet, text)
    expect taken == text.size
  }

  sheet.finish(1, day.night)
  expect sheet.levels(0).size == 540
  for slot, level in sheet.levels(0) {
    if level != missing { found.push((slot, level)) }
  }

  expect sheet.has_rows == not found.is_empty()
  found
}

test "a night's rows can come in any order, and from several files" {
  expect readings(["2027-01-05 06:59,31\n2027-01-04 21:59:30,32", "2027-01-04 22:02,33"])
    == [(0, 3200), (2, 3300), (539, 3100)]
}

test "the daytime on each side is no part of the night" {
  expect readings(["2027-01-05 07:00,31\n2027-01-05 21:49:29,32"]) == []
  expect readings(["2027-01-04 07:09:30,31", "2027-01-04 21:59:29,32"]) == []
}

test "a repeated reading counts once" {
  expect readings(["2027-01-04 22:00,31\n2027-01-04 22:00,", "2027-01-04 22:00,31.0"])
    == [(0, 3100)]
}

test "a sheet gives up at another day's row, a contradiction or a mistake" {
  row = each(
    "2027-01-04 07:09:29,31",
    "2027-01-05 21:49:30,31",
    "2027-01-04 22:00,32",
    "2027-01-05 12:00,loud",
  )

  expect readings(["2027-01-04 22:00,31", row]) fails LoadWhole {}
}

// Fills a sheet from the text, with or without streaks, and returns its two series and
// their daytimes.
fn filled(
  ward_calendar: Calendar,
  day: Day,
  text: [u8],
  has_streaks: Bool,
) -> (List<List<Level>>, List<Daytime>)? {
  var sheet = Sheet(), filler = Filler(ward_calendar, day, [1, 0]), at: Size = 0
  sheet.clear(2, day.night)
  if has_streaks {
    while at < text.size {
      at += filler.add(edit sheet, text[at..]) catch _ { return none }
    }
  } else {
    filler.add_batch(edit sheet, rows.parse(text, 2)) catch _ { return none }
  }

  sheet.finish(2, day.night)
  (
    if sheet.has_rows { sheet.series } else { [] },
    [0, 1].map(meter => sheet.daytimes.at_meter(meter)),
  )
}

test "the daytime rows in a batch are left out of the night, wherever they are" {
  text = """
    2027-01-05 07:00,31,41
    2027-01-04 22:00,,42
    2027-01-05 07:00,33,40
    2027-01-04 21:59,34,44
    2027-01-05 06:59,35,45
    """
  day = Day.of(london(), stamp("2027-01-05 03:00").ms)
  (night, outside) = filled(london(), day, text, false) else panic("every row is in the day")
  expect night == [series([(42, 1), (0, 538), (45, 1)]), series([(0, 539), (35, 1)])]
  expect outside
    == [Daytime { evening: [4400], morning: [4100] }, Daytime { evening: [3400], morning: [3300] }]
}

// Rows about an interval apart, which now and then skip, go back, or change their shape or offset.
fn any_rows(ward_calendar: Calendar, start: Int) -> Text {
  step = ward_calendar.interval_ms
  utc = Calendar { ..ward_calendar, zone: none }
  var text = "", instant = start
  for _ in 0..4 {
    offset = sim.one_of(["", "", "Z"])
    late_by = sim.one_of([0, 0, step - step / 2 - 1, step - step / 2, -(step / 2)])
    second_cell = sim.one_of(["", "", "NA", "41.25"])
    for row in 0..Sim.below(90) {
      written = instant + if row % 20 == 19 { late_by } else { 0 }
      clock = (if offset == "" { ward_calendar } else { utc }).clock(written)
      (date, time) = (clock.date, clock.time)
      text += "{date} {time.hour.zero_pad(2)}:{time.minute.zero_pad(2)}:{time.second.zero_pad(2)}"
      text += ".{time.ms.zero_pad(3)}{offset},{30 + instant / step % 50}.5,{second_cell}\n"
      instant += step
    }

    instant += step * sim.one_of([0, 0, 1, 50, -1, -50])
  }

  text
}

// The rows begin a little before an end of a night or of the daytime that it needs, midnight, or a
// change of the clocks.
table Edge | start: Str {
  morning  | "2027-01-05 07:00Z"
  daytime  | "2027-01-05 07:05Z"
  day_end  | "2027-01-05 21:55Z"
  evening  | "2027-01-05 22:00Z"
  midnight | "2027-07-04 23:00Z"
  forward  | "2027-03-28 01:00Z"
  repeat   | "2027-10-31 00:00Z"
  back     | "2027-10-31 01:00Z"
  repeated | "2027-10-31 02:00Z"
}

test "streaks leave the same readings as one row at a time does" (edge: Edge, lead: u8) {
  interval_ms = sim.one_of([625, 1000, 5000])
  ward_calendar = Calendar { ..london(), interval_ms, daytime_slots: 300_000 / interval_ms }
  start = stamp(edge.start).ms - (Int(lead) + 1) * ward_calendar.interval_ms
  day = Day.of(ward_calendar, start)
  text = any_rows(ward_calendar, start)
  expect filled(ward_calendar, day, text, true) == filled(ward_calendar, day, text, false)
}

test "ordinary rows are taken as a streak" {
  ward_calendar = Calendar { ..london(), interval_ms: 1000 }
  text = List.filled_by(60, second => "2027-01-04 23:00:{second.zero_pad(2)},35.0\n").join("")
  var sheet = Sheet()
  var filler = Filler(ward_calendar, Day.of(ward_calendar, stamp("2027-01-04 23:00").ms), [0])
  sheet.clear(1, filler.day.night)
  expect filler.add(edit sheet, text) == (1 + rows.block_rows) * 25
  expect filler.streak?.slot == 3600 + 1 + rows.block_rows
}

test "a filler notices when no stencil fits for long" {
  ward_calendar = london()
  var sheet = Sheet()
  var filler = Filler(ward_calendar, Day.of(ward_calendar, stamp("2027-01-04 23:00").ms), [0])
  sheet.clear(1, filler.day.night)
  for _ in 0..20 { _ = filler.add(edit sheet, "2027-01-04 23:00,35.0\n") }
  expect not filler.is_irregular()
  _ = filler.add(edit sheet, "2027-01-04 23:00,35.0\n".repeat(3000))
  expect filler.is_irregular()
}
