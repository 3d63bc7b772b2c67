// Gathers the readings from every file into one series for each meter and night.
import time
import unicode
import ./calendar { Calendar, Night }
import ./daytime { Daytime, Daytimes }
import ./decibels { Level, missing }
import ./merging { Column, keeps_readings, put_column }
import ./rows { BadLine, Batch }
import ./timeline { Timeline }

pub type Survey {
  pub readonly calendar: Calendar,
  pub readonly meters: List<Text> = [],
  nights: Map<time.Date, Night> = Map(),
  series: Map<(time.Date, Size), List<Level>> = Map(),
  daytimes: Map<time.Date, Daytimes> = Map(),
}

pub fn Survey.new(take calendar: Calendar) -> Survey { Survey { calendar } }

// The nights in which any file has a row, in order.
pub fn Survey.sorted_nights(self) -> List<Night> {
  @nights.values().sorted_by(night => night.start)
}

// A meter's reading for each slot of the night.
pub fn Survey.levels(self, night: Night, meter: Size) -> List<Level> {
  if @series.get((night.date, meter)) is some(levels) { return levels }
  List.filled(night.slots, missing)
}

pub fn Survey.daytime(self, night: Night, meter: Size) -> Daytime {
  @daytimes.get(night.date)?.at_meter(meter) else Daytime {}
}

spec fn Survey.stored(self, date: time.Date, meter: Size) -> [Level] {
  @series.get((date, meter)) else []
}

spec fn Survey.keeps(self, was: Survey) -> Bool {
  every key, levels in was.series { keeps_readings(levels, @stored(key.0, key.1)) }
}

pub fn Survey.find_meter(self, name: Str) -> Size? {
  key = unicode.name_key(name)
  @meters.find_where(meter => unicode.name_key(meter) == key)
}

// Adds one file to a survey, a batch at a time.
pub type Loader {
  survey: Survey,
  pub readonly columns: List<Size>,  // the meter that each column is for
  pub readonly lines: Int = 1,       // how many have been read, with the header
  timeline: Timeline = Timeline {},
}

pub fn Loader.new(take survey: Survey, names: [Text]) -> Loader {
  var columns = List<Size>()
  for name in names {
    meter = survey.find_meter(name) else survey.meters.size
    if columns.has(meter) {
      fail BadLine { line: 1, message: "two columns are named {name}" }
    }

    if meter == survey.meters.size { survey.meters.push(name) }
    columns.push(meter)
  }

  Loader { survey, columns }
}

pub fn Loader.finish(take self) -> Survey { @survey }

pub fn Loader.add(edit self, batch: Batch) {
  // No reading is ever replaced, and no contradiction is passed over.
  claim @survey.keeps(old @survey)
  claim if succeeds { merging.put never failed }

  middles = @timeline.middles(@survey.calendar, batch.rows) catch bad {
    fail BadLine { ..bad, line: @lines + bad.line }
  }

  var first: Size = 0, slots = List<Size>()
  while first < middles.size {
    night = @survey.calendar.latest_night(middles[first])
    next = @survey.calendar.night_after(night)
    night_end = min(night.end(), next.start)
    if middles[first] >= night_end {
      count = count_leading(middles[first..], night_end, next.start)
      for beside in [night, next] {
        @store_daytime(batch, first, beside, middles[first..][..count])
      }

      first += count
      continue
    }

    end = first + count_leading(middles[first..], night.start, night_end)
    slots.clear()
    for middle in middles[first..end] { slots.push((middle - night.start) / night.interval_ms) }
    @store(batch, first, night, slots)
    first = end
  }

  @lines += batch.lines
}

// How many instants at the front of the list are from `start` up to `end`.
fn count_leading(instants: [Int], start: Int, end: Int) -> Size {
  instants.find_where(instant => not (start <= instant < end)) else instants.size
}

// Of the daytime rows from `first` on, keeps those that are near this night.
fn Loader.store_daytime(edit self, batch: Batch, first: Size, night: Night, middles: [Int]) {
  // They add no night, and change no night's readings.
  claim identical(@survey.nights, old @survey.nights)
  claim identical(@survey.series, old @survey.series)

  near = daytime.near_rows(@survey.calendar, night, middles)
  if near.is_empty() { return }

  width = @columns.size
  edit kept = @survey.daytimes.get_or_insert(night.date, Daytimes())
  kept.add(night, near, @columns, (row, column) => batch.levels[(first + row) * width + column])
}

// Puts the rows from `first` on in these slots.
fn Loader.store(edit self, batch: Batch, first: Size, night: Night, slots: [Size]) {
  claim @survey.keeps(old @survey)
  claim if succeeds {
    every at, meter in @columns {
      Column(batch.levels[first * @columns.size..], at, @columns.size, slots)
        .is_in(@survey.stored(night.date, meter), slots.size)
    }
  }

  @survey.nights[night.date] = night
  levels = batch.levels[first * @columns.size..]
  for at, meter in @columns {
    invariant @survey.keeps(old @survey)
    invariant every done in 0..at {
      Column(levels, done, @columns.size, slots)
        .is_in(@survey.stored(night.date, @columns[done]), slots.size)
    }

    edit series =
      @survey.series.get_or_insert_by((night.date, meter), () => List.filled(night.slots, missing))
    column = Column(levels, at, @columns.size, slots)
    put_column(edit series, column) catch contradiction {
      fail BadLine {
        line: @lines + batch.rows[first + contradiction.row].line,
        message: "{@survey.meters[meter]} already has another reading for that time (check --interval, --zone, and that each meter has its own name)",
      }
    }
  }
}
