// The readings just outside a night. They only serve to show how long a noise at its start or end
// really lasted. The night's slots go on into the daytime: the evening's are below 0, and the
// morning's are from `night.slots` on.
import ./calendar { Calendar, Night }
import ./corrections { Offset }
import ./decibels { Level, missing }
import ./merging { reading_at }

// One meter's readings. Each list goes away from the night, and stops at its farthest row.
pub data Daytime { evening: List<Level> = [], morning: List<Level> = [] }

// The daytime around one night, at every meter.
pub type Daytimes { by_meter: List<Daytime> = [] }

pub fn Daytimes.new() -> Daytimes { Daytimes {} }

pub fn Daytimes.at_meter(self, meter: Size) -> Daytime { @by_meter.get(meter) else Daytime {} }

// A daytime row that's near enough to the night to be kept.
pub data NearRow { row: Size, slot: Int }

// Picks them from daytime rows that have these middles.
pub fn near_rows(ward_calendar: Calendar, night: Night, middles: [Int]) -> List<NearRow> {
  var near = List<NearRow>()
  reach = ward_calendar.daytime_slots
  (start, end) = (night.instant(-reach), night.instant(night.slots + reach))
  for row, middle in middles {
    if start <= middle < end { near.push(NearRow { row, slot: night.slot_at(middle) }) }
  }

  near
}

// The same, for daytime rows that are in one slot after another.
pub fn near_rows_from(
  ward_calendar: Calendar,
  night: Night,
  first: Int,
  count: Size,
) -> List<NearRow> {
  reach = ward_calendar.daytime_slots
  (start, end) = (max(first, -reach), min(first + count, night.slots + reach))
  if start >= end { return [] }
  List.filled_by(end - start, at => NearRow { row: start + at - first, slot: start + at })
}

// `meters` has the meter that each column is for, and `level_at` is given a row and a column.
pub fn Daytimes.add(
  edit self,
  night: Night,
  near: [NearRow],
  meters: [Size],
  level_at: fn(Size, Size) -> Level,
) {
  for column, meter in meters {
    @by_meter.grow_to(meter + 1, Daytime {})
    edit kept = @by_meter[meter]
    for each in near { kept.put(night, each.slot, level_at(each.row, column)) }
  }
}

spec fn Daytime.reading(self, night: Night, slot: Int) -> Level {
  if slot < 0 { reading_at(@evening, -1 - slot) } else { reading_at(@morning, slot - night.slots) }
}

fn Daytime.put(edit self, night: Night, slot: Int, level: Level) {
  require not night.has_slot(slot)

  // Of two readings in one slot the louder counts, and no other slot changes.
  claim @reading(night, slot) == max((old self).reading(night, slot), level)
  claim every other: Int {
    other == slot or @reading(night, other) == (old self).reading(night, other)
  }

  if slot < 0 {
    raise(edit @evening, -1 - slot, level)
  } else {
    raise(edit @morning, slot - night.slots, level)
  }
}

fn raise(edit levels: List<Level>, at: Size, level: Level) {
  if at >= levels.size { levels.grow_to(at + 1, missing) }
  levels[at] = max(levels[at], level)
}

// A daytime reading can't stop the report by being too loud. It's only compared with limits that a
// night's reading is above, so 200 dB does as well as any higher level.
pub fn Daytime.corrected(take self, offset: Offset) -> Daytime {
  corrections.apply_capped(edit @evening, offset)
  corrections.apply_capped(edit @morning, offset)
  self
}

// The night, made long enough to hold these readings too.
pub fn Daytime.widened(self, night: Night) -> Night {
  Night {
    ..night,
    start: night.instant(-@evening.size),
    slots: @evening.size + night.slots + @morning.size,
  }
}
