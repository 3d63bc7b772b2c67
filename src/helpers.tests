import time
import zone
import ./analysis { Rules }
import ./calendar { Calendar, Stamp }
import ./decibels { Level }
import ./disturbances { DisturbanceRule }
import ./quiet { QuietRule }

// Builds readings from (whole decibels, how many) pairs. 0 is a missing reading.
pub fn series(runs: [(Int, Int)]) -> List<Level> {
  var levels = List<Level>()
  for (level, size) in runs { levels.grow_by(size, i16(level * 100)) }
  levels
}

pub fn date(text: Str) -> time.Date { time.Date.parse(text) else panic("not a date") }

pub fn stamp(text: Str) -> Stamp { calendar.parse_stamp(text) else panic("not a time") }

// A time as a file gives it, from the `ms` of a stamp with no offset.
pub fn time_text(ms: Int) -> Text {
  moment = Moment.from_ms(ms)
  "{time.date(moment)} {time.time_of_day(moment)}"
}

// The time that's this many minutes after 22:00 on 4 January 2027.
pub fn minute_text(minute: Int) -> Text {
  time_text(stamp("2027-01-04 22:00").ms + minute * 60_000)
}

// Nights from 22:00 to 07:00, with a reading each minute. London's clocks go forward on
// 28 March 2027, and back on 31 October.
pub fn london() -> Calendar {
  Calendar {
    zone: zone.parse_posix("GMT0BST,M3.5.0/1,M10.5.0"),
    night_start: time.TimeOfDay { hour: 22, minute: 0, second: 0, ms: 0 },
    night_end: time.TimeOfDay { hour: 7, minute: 0, second: 0, ms: 0 },
    interval_ms: 60_000,
    daytime_slots: 10,
  }
}

// Rules for such nights, with a pause and a block that are long enough to matter.
pub const minute_rules = Rules {
  limits: [],
  quiet: QuietRule { limit: 4000, shortest: 10 },
  disturbance: DisturbanceRule {
    quiet_limit: 4000,
    rise: 600,
    longest: 10,
    pause: 1,
    block: 3,
    is_listed: true,
  },
}
