// One night's readings at the meters that some files share. A core fills the same sheet again for
// each night, so its memory is only allocated once.
import ./calendar { Calendar, Night, Stamp }
import ./daytime { Daytimes, NearRow }
import ./decibels { Level, missing }
import ./merging { Column, keeps_readings, put, put_column, reading_at }
import ./rows { Batch, Stencil, StepMs }
import ./timeline { Timeline }

// The files have to be loaded whole, as when they're out of order. If they have a mistake, that
// will say what it is.
pub data LoadWhole {}

// A night, and the daytime around it that no other night needs. The rest are instants.
pub data Day { night: Night, start: Int, end: Int, next_night: Int }

// The first day that ends after this instant. If two nights both need the instant, no day has it.
pub fn Day.of(ward_calendar: Calendar, instant: Int) -> Day {
  day = Day.around(ward_calendar, ward_calendar.latest_night(instant))
  if instant < day.end { return day }
  Day.around(ward_calendar, ward_calendar.night_after(day.night))
}

fn Day.around(ward_calendar: Calendar, night: Night) -> Day {
  (previous, next) = (ward_calendar.night_before(night), ward_calendar.night_after(night))
  reach_ms = ward_calendar.daytime_slots * night.interval_ms
  Day {
    night,
    start: min(previous.end() + reach_ms, night.start),
    end: max(next.start - reach_ms, min(night.end(), next.start)),
    next_night: next.start,
  }
}

pub type Sheet {
  // Each one stops at its latest reading, so that rows in order are only appended.
  series: List<List<Level>> = [],
  pub readonly daytimes: Daytimes = Daytimes(),
  pub readonly has_rows: Bool = false,  // in the night, and not just in the daytime
}

pub fn Sheet.new() -> Sheet { Sheet {} }

pub fn Sheet.clear(edit self, meters: Size, night: Night) {
  @series.grow_to(meters, [])
  for edit levels in @series[..meters] {
    levels.clear()
    levels.reserve(night.slots + rows.block_rows)  // A column is appended in whole blocks.
  }

  @daytimes = Daytimes()
  @has_rows = false
}

// Ends each series with the night, once all of its rows have been added.
pub fn Sheet.finish(edit self, meters: Size, night: Night) {
  for edit levels in @series[..meters] { levels.grow_to(night.slots, missing) }
}

pub fn Sheet.levels(self, meter: Size) -> edit [Level] { @series[meter] }

spec fn Sheet.keeps(self, was: Sheet) -> Bool {
  @series.size == was.series.size
    and every meter, levels in was.series { keeps_readings(levels, @series[meter]) }
}

// Adds one file's rows for one day to a sheet.
pub type Filler {
  calendar: read Calendar,
  day: Day,
  columns: [Size],  // the series that each column is for
  timeline: Timeline = Timeline {},
  streak: Streak? = none,

  // How much has been parsed since a stencil last paid for itself. As much again is parsed before
  // the next one is made.
  scalar_bytes: Size = 0,
}

// Rows that fit one stencil, and go in one slot after another.
type Streak {
  stencil: Stencil,
  step: StepMs,
  shift: Int,  // turns their times into instants
  slot: Int,   // for the next row
}

const worthwhile_rows = 16
const most_scalar_bytes = 1 << 16

// A streak is taken this much at a time, so that its text stays in the nearest cache for each
// column.
const streak_bytes = 1 << 15

pub fn Filler.new(ward_calendar: read Calendar, day: Day, columns: [Size]) -> Filler {
  Filler { calendar: ward_calendar, day, columns }
}

// Adds whole lines from the front of the text, and returns their size. It takes at least one, but
// may leave the last few, so that they can be read with those that follow.
pub fn Filler.add(edit self, edit sheet: Sheet, text: [u8]) -> Size {
  // No reading is ever replaced, and no mistake or contradiction is passed over.
  claim sheet.keeps(old sheet)
  claim if succeeds { put never failed and rows.parse never failed }

  var at: Size = 0
  while at < text.size {
    if @streak is some(streak) {
      if at > 0 and streak.stencil.rows_within(text[at..]) == 0 { break }
      at += @add_streak(edit sheet, text[at..])
    } else {
      last = min(at + @scalar_bytes, text.size - 1)
      end = min(last + text[last..].find_or_end('\n') + 1, text.size)
      @add_lines(edit sheet, text[at..end])
      at = end
    }
  }

  at
}

// Whether it's been a long while since a stencil was any use.
pub fn Filler.is_irregular(self) -> Bool { @scalar_bytes == most_scalar_bytes }

// Adds lines with the scalar parser, and begins a streak at the last one if it can.
fn Filler.add_lines(edit self, edit sheet: Sheet, text: [u8]) {
  batch = rows.parse(text, @columns.size) catch _ { fail LoadWhole {} }
  @add_batch(edit sheet, batch)
  @scalar_bytes = min(@scalar_bytes + text.size, most_scalar_bytes)
  if batch.rows.last() is some(row) and row.line == batch.lines and text.ends_with("\n") {
    line = text[(text[..text.size - 1].find_last('\n') else -1) + 1..]
    @streak = @streak_after(line, row.stamp)
  }
}

fn Filler.streak_after(self, line: [u8], stamp: Stamp) -> Streak? {
  step = try StepMs.of(@day.night.interval_ms)
  stencil = try Stencil.of(line, stamp)
  shift = try @calendar.steady_shift(stencil.start, rows.stencil_ms)
  middle = stamp.ms + shift + step / 2
  Streak { stencil, step, shift, slot: @day.night.slot_at(middle) + 1 }
}

// Adds the rows that continue the streak, and returns their size. Any other row ends it, and so
// does the night's start or end.
fn Filler.add_streak(edit self, edit sheet: Sheet, text: [u8]) -> Size {
  claim sheet.keeps(old sheet)

  edit streak = @streak else return 0
  (stencil, night, slot) = (streak.stencil, @day.night, streak.slot)
  available = stencil.rows_within(text.first_items(max(streak_bytes, 128 * stencil.stride)))
  is_night = night.has_slot(slot)
  end = if slot < 0 { 0 } else if is_night { night.slots } else { Int.max_value() }
  slots_left = min(end, night.slot_at(@day.end)) - slot
  fitting = stencil.count_fitting(text, max(min(available, slots_left), 0))
  first_ms = night.instant(slot) - streak.step / 2 - streak.shift - stencil.start.ms
  count = stencil.count_in_step(text, fitting, i32(first_ms), streak.step)

  if not is_night {
    near = daytime.near_rows_from(@calendar, night, slot, count)
    if not near.is_empty() {
      var levels = List<Level>()
      for column in 0..@columns.size { stencil.read_column(text, count, column, edit levels) }
      sheet.add_daytime(night, near, @columns, (row, column) => levels[column * count + row])
    }
  } else if count > 0 {
    for column, meter in @columns { sheet.add_column(meter, slot, stencil, text, count, column) }
  }

  size = count * stencil.stride
  if count > 0 {
    @timeline.previous_instant = stencil.stamp(text, count - 1).ms + streak.shift
  }

  if count >= worthwhile_rows { @scalar_bytes = 0 }
  streak.slot += count
  if count == 0 or count < available { @streak = none }
  size
}

fn Sheet.add_column(
  edit self,
  meter: Size,
  slot: Size,
  stencil: Stencil,
  text: [u8],
  count: Size,
  column: Size,
) {
  proved require stencil.fits_rows(text, count)
  claim @keeps(old self)
  claim if succeeds {
    every row in 0..count {
      stencil.plain_level(text, row, column) is some(level)
        and reading_at(@series[meter], slot + row)
          == if level == missing { reading_at((old @series)[meter], slot + row) } else { level }
    }
  }

  // A gap before the rows stays missing.
  claim every other, level in @series[meter] {
    slot <= other < slot + count or level == reading_at((old @series)[meter], other)
  }

  @has_rows = true
  edit series = @series[meter]
  if slot >= series.size {
    if slot > series.size { series.grow_to(slot, missing) }
    stencil.read_column(text, count, column, edit series)
  } else {
    var levels = List<Level>()
    stencil.read_column(text, count, column, edit levels)
    spec was = series
    for row, level in levels {
      invariant every at, each in levels {
        reading_at(series, slot + at)
          == if at < row and each != missing { each } else { reading_at(was, slot + at) }
      }

      put(edit series, slot + row, level, row) catch _ { fail LoadWhole {} }
    }
  }
}

fn Sheet.add_daytime(
  edit self,
  night: Night,
  near: [NearRow],
  meters: [Size],
  level_at: fn(Size, Size) -> Level,
) {
  // They add no night, and change no night's readings.
  claim @series == old @series and @has_rows == old @has_rows

  @daytimes.add(night, near, meters, level_at)
}

fn Filler.add_batch(edit self, edit sheet: Sheet, batch: Batch) {
  claim sheet.keeps(old sheet)

  night = @day.night
  middles = @timeline.middles(@calendar, batch.rows) catch _ { fail LoadWhole {} }
  if middles.any(middle => not (@day.start <= middle < @day.end)) { fail LoadWhole {} }

  // The rows are taken in groups, each of which is all in the night or all in the daytime.
  (start, end, width) = (night.start, night.end(), @columns.size)
  var first: Size = 0, slots = List<Size>()
  for group in middles.chunks_by(middle => start <= middle < end) {
    levels = batch.levels[first * width..]
    if start <= group[0] < end {
      slots.clear()
      for middle in group { slots.push(night.slot_at(middle)) }
      sheet.add_rows(@columns, levels, slots)
    } else {
      near = daytime.near_rows(@calendar, night, group)
      sheet.add_daytime(night, near, @columns, (row, column) => levels[row * width + column])
    }

    first += group.size
  }
}

fn Sheet.add_rows(edit self, meters: [Size], levels: [Level], slots: [Size]) {
  claim @keeps(old self)
  claim if succeeds {
    every at, meter in meters {
      Column(levels, at, meters.size, slots).is_in(@series[meter], slots.size)
    }
  }

  @has_rows = true
  for at, meter in meters {
    invariant every done in 0..at {
      meters[done] < @series.size
        and Column(levels, done, meters.size, slots).is_in(@series[meters[done]], slots.size)
    }

    column = Column(levels, at, meters.size, slots)
    put_column(edit @series[meter], column) catch _ { fail LoadWhole {} }
  }
}
