// Puts readings in one meter's series. Exports often overlap, so a reading may be repeated, but it
// may not be contradicted.
import ./decibels { Level, missing }

// The row whose slot already has another reading.
pub data Contradiction { row: Size }

// One meter's readings in some of a night's rows. The first is `levels[first]`, and each row's is
// `stride` later.
pub data Column {
  levels: [Level],
  first: Size,
  stride: Size,
  slots: [Size],  // one for each row
}

pub fn Column.new(levels: [Level], first: Size, stride: Size, slots: [Size]) -> Column {
  Column { levels, first, stride, slots }
}

pub spec fn Column.reading(self, row: Int) -> Level { reading_at(@levels, @first + row * @stride) }

// A series may stop at its latest reading.
pub spec fn reading_at(series: [Level], slot: Int) -> Level { series.get(slot) else missing }

pub spec fn keeps_readings(was: [Level], now: [Level]) -> Bool {
  every slot, level in was { level == missing or reading_at(now, slot) == level }
}

// The series has each reading of the first `rows` rows.
pub spec fn Column.is_in(self, series: [Level], rows: Int) -> Bool {
  every row, slot in @slots {
    row >= rows or @reading(row) == missing or reading_at(series, slot) == @reading(row)
  }
}

// Whatever has changed in the series is one of the column's readings.
spec fn Column.explains(self, was: [Level], now: [Level]) -> Bool {
  every slot, level in now { level == reading_at(was, slot) or @has(slot, level) }
}

spec fn Column.has(self, slot: Int, level: Level) -> Bool {
  any row in 0..@slots.size { @slots[row] == slot and @reading(row) == level }
}

spec fn differ(a: Level, b: Level) -> Bool { a != missing and b != missing and a != b }

pub inline fn put(edit series: List<Level>, slot: Size, level: Level, row: Size) {
  spec was = reading_at(old series, slot)
  claim if differ(level, was) {
    fails Contradiction { row: refused } and refused == row
  } else {
    succeeds
  }

  claim reading_at(series, slot) == if was == missing { level } else { was }
  claim series.size == max(old series.size, slot + 1)
  claim every other, each in series { other == slot or each == reading_at(old series, other) }

  if slot >= series.size {
    if slot > series.size { series.grow_to(slot, missing) }
    series.push(level)
  } else if series[slot] == missing {
    series[slot] = level
  } else if level != missing and level != series[slot] {
    fail Contradiction { row }
  }
}

pub fn put_column(edit series: List<Level>, column: Column) {
  // No reading is changed, made up or left out. So two that differ can't both be accepted.
  claim keeps_readings(old series, series) and column.explains(old series, series)
  claim if succeeds { column.is_in(series, column.slots.size) }

  // The series only grows as far as one of the rows.
  claim series.size >= old series.size
  claim series.size == old series.size or any slot in column.slots { series.size == slot + 1 }

  // Only a contradiction is refused.
  claim if fails Contradiction { row } {
    row < column.slots.size and differ(column.reading(row), reading_at(series, column.slots[row]))
  }

  for row, slot in column.slots {
    // An earlier row's reading stays in its slot, where a later one is compared with it.
    invariant column.is_in(series, row)

    put(edit series, slot, column.levels[column.first + row * column.stride], row)
  }
}
