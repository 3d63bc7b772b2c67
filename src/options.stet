// The command line, and what it means in slots and levels.
import cli
import time
import tzdata
import ./analysis { Rules }
import ./calendar { Calendar }
import ./corrections { Correction, Offsets }
import ./decibels { Level }
import ./disturbances { DisturbanceRule }
import ./quiet { QuietRule }

// Reports each night's noise, and ranks the activities that cost the most quiet.
pub data Options {
  readings: Files,  // CSV files, with a time and then a column for each meter
  // a CSV file with the columns start, end, activity and, if you like, meter and steady
  diary: cli.File?,
  margin: Length = 2m,      // how long before and after a diary entry still counts as around it
  change: time.Date?,       // compare the nights before this one with the rest
  beyond_chance: Bool,      // also rank by the quiet lost beyond what nearby times lost anyway
  list: Bool,               // also list every disturbance, with its cause
  interval: Interval = 1s,  // how often the meters take a reading
  // add DB, from -20 to 20, to each of that meter's levels, as in Desk=-2.5
  correct: List<Correction>,
  // when a night begins
  from: time.TimeOfDay = time.TimeOfDay { hour: 22, minute: 0, second: 0, ms: 0 },
  // when a night ends
  to: time.TimeOfDay = time.TimeOfDay { hour: 7, minute: 0, second: 0, ms: 0 },
  zone: ZoneName?,        // the ward's time zone, such as Europe/London
  above: List<Decibels>,  // count the readings above this level (default: 40, 45 and 60)
  quiet: Decibels = 40,   // the highest level that's quiet
  stretch: Length = 10m,  // the shortest quiet stretch that counts
  rise: Decibels = 6,     // a disturbance peaks more than this above the background
  brief: Length = 10m,    // unexplained noise that lasts longer is background
}
  where (to.ms_since_midnight() - from.ms_since_midnight()) % interval.ms() == 0,
    "the night has to be a whole number of intervals",
    not beyond_chance or diary is not none, "--beyond-chance needs --diary",
    corrections.names_each_once(correct), "--correct names a meter twice"

pub Options is cli.Cli {
  readings as "READINGS",
  change as "--change DATE",
  correct as "--correct METER=DB",
  from as "--from HH:MM",
  to as "--to HH:MM",
  above as "--above DB",
  quiet as "--quiet DB",
  rise as "--rise DB"
}

pub type Files = List<cli.File> where it.size > 0
pub type Hundredths = Decimal(2)
pub type Decibels = Hundredths where 0 <= it <= 200, "has to be from 0 to 200"
pub type Length = Duration where 0s <= it <= 24h, "has to be from 0s to 24h"
pub type ZoneName = Text where tzdata.load(it) is not none, "has to be a zone such as Europe/London"

pub type Interval = Duration
  where 1ms <= it <= 24h and it.micros() % 1000 == 0 and 86_400_000 % it.ms() == 0,
    "has to be whole milliseconds that divide a day, such as 125ms, 1s or 5m"

const default_limits: List<Level> = [4000, 4500, 6000]
const longest_pause = 10s
const background_block = 1m

pub fn Options.calendar(self) -> Calendar {
  Calendar {
    zone: if @zone is some(name) { tzdata.load(name) } else { none },
    night_start: @from,
    night_end: @to,
    interval_ms: @interval.ms(),
    daytime_slots: @brief.ms() / @interval.ms(),
  }
}

pub fn Options.rules(self) -> Rules {
  slot_ms = @interval.ms()
  Rules {
    limits: if @above.is_empty() { default_limits } else { @above.map(level) },
    quiet: QuietRule { limit: level(@quiet), shortest: @stretch.ms().ceil_div(slot_ms) },
    disturbance: DisturbanceRule {
      quiet_limit: level(@quiet),
      rise: level(@rise),
      longest: @brief.ms() / slot_ms,
      pause: longest_pause.ms() / slot_ms,
      block: background_block.ms().ceil_div(slot_ms),
      is_listed: @list,
    },
    allows_for_chance: @beyond_chance,
    offsets: Offsets(@correct),
  }
}

fn level(decibels: Decibels) -> Level { i16(decibels.units) }
