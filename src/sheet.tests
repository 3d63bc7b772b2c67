import ./helpers { date, london, stamp }

// The readings that these files leave on a sheet for the night of 4 January, with their slots.
fn readings(files: [Str]) -> List<(Int, Int)> {
  ward_calendar = london()
  day = Day.of(ward_calendar, stamp("2027-01-05 03:00").ms)
  expect day.night.date == date("2027-01-04")

  var sheet = Sheet(), found = List<(Int, Int)>()
  sheet.clear(1, day.night)
  for text in files {
    var filler = Filler(ward_calendar, day, [0])
    filler.add(edit sheet, text)
  }

  sheet.finish(1, day.night)
  expect sheet.levels(0).size == 540
  for slot, level in sheet.levels(0) {
    if level != missing { found.push((slot, level)) }
  }

  expect sheet.has_rows == not found.is_empty()
  found
}

test "a night's rows can come in any order, and from several files" {
  expect readings(["2027-01-05 06:59,31\n2027-01-04 21:59:30,32", "2027-01-04 22:02,33"])
    == [(0, 3200), (2, 3300), (539, 3100)]
}

test "the daytime after the night is left out" {
  expect readings(["2027-01-05 07:00,31\n2027-01-05 21:59:29,32"]) == []
}

test "a repeated reading counts once" {
  expect readings(["2027-01-04 22:00,31\n2027-01-04 22:00,", "2027-01-04 22:00,31.0"])
    == [(0, 3100)]
}

test "a sheet gives up at another day's row, a contradiction or a mistake" {
  row = each(
    "2027-01-04 21:59:29,31",
    "2027-01-05 21:59:30,31",
    "2027-01-04 22:00,32",
    "2027-01-05 12:00,loud",
  )

  expect readings(["2027-01-04 22:00,31", row]) fails NotInOrder {}
}
