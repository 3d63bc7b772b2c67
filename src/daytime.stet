// The readings just outside a night. They only serve to show how long a noise at its start or end
// really lasted.
import ./calendar { Calendar, Night }
import ./corrections { Offset }
import ./decibels { Level, missing }
import ./merging { reading_at }

// One meter's readings. Each list goes away from the night, and stops at its farthest row.
pub data Daytime { evening: List<Level> = [], morning: List<Level> = [] }

// A side of the night, and how many slots there are in between.
pub type Place = evening(Size) | morning(Size)

// It's none if the slot is in the night, or too far from it.
fn Place.of(ward_calendar: Calendar, night: Night, slot: Int) -> Place? {
  reach = ward_calendar.daytime_slots
  if -reach <= slot < 0 { return :evening(-1 - slot) }
  if night.slots <= slot < night.slots + reach { return :morning(slot - night.slots) }
  none
}

// The rows that are just outside the night, each with its place.
pub fn rows_beside(ward_calendar: Calendar, night: Night, middles: [Int]) -> List<(Size, Place)> {
  var found = List<(Size, Place)>()
  for row, middle in middles {
    // Most rows are within the night, and this saves dividing for them.
    if night.start <= middle < night.end() { continue }
    if Place.of(ward_calendar, night, night.slot_at(middle)) is some(place) {
      found.push((row, place))
    }
  }

  found
}

// The same, for rows that are in one slot after another.
pub fn slots_beside(
  ward_calendar: Calendar,
  night: Night,
  first: Int,
  count: Size,
) -> List<(Size, Place)> {
  var found = List<(Size, Place)>()
  reach = ward_calendar.daytime_slots
  for slot in max(first, -reach)..min(first + count, night.slots + reach) {
    if Place.of(ward_calendar, night, slot) is some(place) { found.push((slot - first, place)) }
  }

  found
}

spec fn Daytime.reading(self, place: Place) -> Level {
  match place {
    :evening(away) => reading_at(@evening, away)
    :morning(away) => reading_at(@morning, away)
  }
}

fn Daytime.put(edit self, place: Place, level: Level) {
  // Of two readings in one slot the louder counts, and no other slot changes.
  claim @reading(place) == max((old self).reading(place), level)
  claim every other: Place {
    other == place or @reading(other) == (old self).reading(other)
  }

  match place {
    :evening(away) => raise(edit @evening, away, level)
    :morning(away) => raise(edit @morning, away, level)
  }
}

// Each row's reading is `stride` after that of the row before.
pub fn Daytime.put_column(edit self, rows: [(Size, Place)], levels: [Level], stride: Size) {
  for (row, place) in rows { @put(place, levels[row * stride]) }
}

fn raise(edit levels: List<Level>, at: Size, level: Level) {
  if at >= levels.size { levels.grow_to(at + 1, missing) }
  levels[at] = max(levels[at], level)
}

// A daytime reading can't stop the report by being too loud. It's only compared with limits that a
// night's reading is above, so 200 dB does as well as any higher level.
pub fn Daytime.corrected(take self, offset: Offset) -> Daytime {
  corrections.apply_capped(edit @evening, offset)
  corrections.apply_capped(edit @morning, offset)
  self
}

// The night, made long enough to hold these readings too.
pub fn Daytime.widened(self, night: Night) -> Night {
  Night {
    ..night,
    start: night.instant(-@evening.size),
    slots: @evening.size + night.slots + @morning.size,
  }
}
