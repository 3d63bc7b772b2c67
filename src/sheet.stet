// One night's readings at the meters that some files share. A core fills the same sheet again for
// each night, so its memory is only allocated once.
import ./calendar { Calendar, Night }
import ./decibels { Level, missing }
import ./rows { Batch }
import ./timeline { Timeline }

// The files can't be taken a night at a time, since they're out of order or have a mistake. Loading
// them whole will tell which, and where.
pub data NotInOrder {}

// A night, and the daytime that follows it until the instant `end`.
pub data Day { night: Night, end: Int }

pub fn Day.of(ward_calendar: Calendar, instant: Int) -> Day {
  night = ward_calendar.latest_night(instant)
  Day { night, end: ward_calendar.night_after(night).start }
}

pub type Sheet {
  // Each one stops at its latest reading, so that rows in order are only appended.
  series: List<List<Level>> = [],
  pub readonly has_rows: Bool = false,  // in the night, and not just in the daytime
}

pub fn Sheet.new() -> Sheet { Sheet {} }

pub fn Sheet.clear(edit self, meters: Size, night: Night) {
  @series.grow_to(meters, [])
  for edit levels in @series[..meters] {
    levels.clear()
    levels.reserve(night.slots)
  }

  @has_rows = false
}

// Ends each series with the night, once all of its rows have been added.
pub fn Sheet.finish(edit self, meters: Size, night: Night) {
  for edit levels in @series[..meters] { levels.grow_to(night.slots, missing) }
}

pub fn Sheet.levels(self, meter: Size) -> [Level] { @series[meter] }

// Adds one file's rows for one day to a sheet.
pub type Filler {
  calendar: read Calendar,
  day: Day,
  columns: [Size],  // the series that each column is for
  timeline: Timeline = Timeline {},
}

pub fn Filler.new(ward_calendar: read Calendar, day: Day, columns: [Size]) -> Filler {
  Filler { calendar: ward_calendar, day, columns }
}

// `text` is whole lines.
pub fn Filler.add(edit self, edit sheet: Sheet, text: [u8]) {
  batch = rows.parse(text, @columns.size) catch _ { fail NotInOrder {} }
  @add_batch(edit sheet, batch)
}

fn Filler.add_batch(edit self, edit sheet: Sheet, batch: Batch) {
  night = @day.night
  middles = @timeline.middles(@calendar, batch.rows) catch _ { fail NotInOrder {} }
  if middles.any(middle => not (night.start <= middle < @day.end)) { fail NotInOrder {} }

  slots = middles.map(middle => (middle - night.start) / night.interval_ms)
  if slots.any(slot => slot < night.slots) { sheet.has_rows = true }
  for column, meter in @columns {
    edit series = sheet.series[meter]
    for row, slot in slots {
      if slot < night.slots {
        put(edit series, slot, batch.levels[row * @columns.size + column])
      }
    }
  }
}

// Exports often overlap, so a reading may be repeated.
inline fn put(edit series: List<Level>, slot: Size, level: Level) {
  if slot >= series.size {
    if slot > series.size { series.grow_to(slot, missing) }
    series.push(level)
  } else if series[slot] == missing {
    series[slot] = level
  } else if level != missing and level != series[slot] {
    fail NotInOrder {}
  }
}
