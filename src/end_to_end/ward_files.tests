// Writes the readings and the diaries that these tests give to the program.
import server/scenarios { write_file }
import ../helpers { series, stamp, time_text }

// A column of a readings file.
pub data Meter { name: Text, cells: List<Text> }

// Each run is (whole decibels, how many). 0 is a missing reading.
pub fn Meter.new(name: Str, runs: [(Int, Int)]) -> Meter {
  Meter { name, cells: series(runs).map(level => "{level / 100}.0") }
}

// It has the usual cell, apart from the rows that are given another.
pub fn Meter.mostly(name: Str, usual: Str, size: Size, others: [(Int, Text)] = []) -> Meter {
  var cells: List<Text> = List.filled(size, copy usual)
  for (row, cell) in others { cells[row] = cell }
  Meter { name, cells }
}

const first_night = "2027-01-04 22:00"

pub fn write_readings(
  file: Str,
  meters: [Meter],
  start: Str = first_night,
  interval: Duration = 1m,
) {
  write_lines(file, reading_lines(meters, start, interval))
}

// The header and the rows, for a test that has to rearrange them.
pub fn reading_lines(
  meters: [Meter],
  start: Str = first_night,
  interval: Duration = 1m,
) -> List<Text> {
  first_ms = stamp(start).ms
  var lines: List<Text> = ["time,{meters.map(meter => meter.name).join(",")}"]
  for row in 0..meters[0].cells.size {
    cells = meters.map(meter => meter.cells[row])
    lines.push("{time_text(first_ms + row * interval.ms())},{cells.join(",")}")
  }

  lines
}

pub fn write_lines(file: Str, lines: [Text]) { write_file(file, "{lines.join("\n")}\n") }

// Monday has bangs at 22:05, 22:40 and 23:10, and four absent rows from 23:50. Tuesday has a bang
// at 22:05.
pub fn write_monday_and_tuesday() {
  bay = Meter("Bay", [(30, 5), (70, 1), (30, 34), (60, 2), (30, 28), (50, 1), (30, 49)])
  monday = reading_lines([bay])
  write_lines("monday", monday[..111] + monday[115..])
  write_readings("tuesday", [Meter("Bay", [(30, 5), (50, 1), (30, 114)])], "2027-01-05 22:00")
}

// The cart makes both nights' first bangs, and shares Monday's second with the cleaning.
pub const cart_and_cleaning = """
  start,end,activity,meter
  2027-01-04 22:42,2027-01-04 22:50,Cleaning,Bay
  2027-01-04 22:00,2027-01-04 22:04,Cart,
  2027-01-04 22:35,2027-01-04 22:40,Cart,
  2027-01-05 22:00,2027-01-05 22:04,Cart,
  2027-01-04 23:05,2027-01-04 23:15,Bins,Sluice
  """

// Writes a diary with a steady column. Each entry is a start, an end and the other three cells.
pub fn write_marked(entries: [(Str, Str, Str)]) {
  lines = entries.map(((start, end, cells)) => "2027-01-04 {start},2027-01-04 {end},{cells}\n")
  write_file("diary", "start,end,activity,meter,steady\n{lines.join("")}")
}

// Writes a diary that has these starts, ends and activities on every night.
pub fn write_routine(nights: Int, routine: [(Str, Str, Str)]) {
  var text = "start,end,activity\n"
  for day in 4..4 + nights {
    for (start, end, name) in routine {
      text += "2027-01-0{day} {start},2027-01-0{day} {end},{name}\n"
    }
  }

  write_file("diary", text)
}

pub const listed = "ward --diary diary --list"
