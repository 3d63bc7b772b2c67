import time
import zone
import ./calendar { Calendar, Stamp }
import ./decibels { Level }

// Builds readings from (whole decibels, how many) pairs. 0 is a missing reading.
pub fn series(runs: [(Int, Int)]) -> List<Level> {
  var levels = List<Level>()
  for (level, size) in runs { levels.grow_by(size, i16(level * 100)) }
  levels
}

pub fn date(text: Str) -> time.Date { time.Date.parse(text) else panic("not a date") }

pub fn stamp(text: Str) -> Stamp { calendar.parse_stamp(text) else panic("not a time") }

// Nights from 22:00 to 07:00, with a reading each minute. London's clocks go forward on
// 28 March 2027, and back on 31 October.
pub fn london() -> Calendar {
  Calendar {
    zone: zone.parse_posix("GMT0BST,M3.5.0/1,M10.5.0"),
    night_start: time.TimeOfDay { hour: 22, minute: 0, second: 0, ms: 0 },
    night_end: time.TimeOfDay { hour: 7, minute: 0, second: 0, ms: 0 },
    interval_ms: 60_000,
    daytime_slots: 10,
  }
}
