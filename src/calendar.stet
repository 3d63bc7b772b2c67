// Turns the times in files into instants, and instants into the slots of a night. An instant is a
// count of milliseconds since 1970 in UTC.
import time
import zone
import ./spans { Span }

// A time as it was written. With no offset, `ms` is the ward's clock, read as if it showed UTC.
pub data Stamp { ms: Int, has_offset: Bool }

pub fn parse_stamp(text: Str) -> Stamp? {
  if not text.has(':') { return none }  // A date alone would pass for midnight.
  parsed = try zone.parse_iso8601(text)
  wall = parsed.local_time()
  if not (1 <= wall.date.year <= 9998) { return none }  // The nights on each side need dates too.
  Stamp {
    ms: wall.date.at(wall.time).ms() - (parsed.offset else 0) * 1000,
    has_offset: parsed.offset is not none,
  }
}

pub table TimeError | message: Str {
  needs_zone        | "the time has an offset, so name the ward's time zone with --zone"
  skipped           | "the clocks skipped that time in this zone"
}

// The two are the same, except in the hour that the clocks repeat.
pub data Instants { earlier: Int, later: Int }

pub type IntervalMs = Int where 1 <= it <= 86_400_000

pub data Calendar {
  zone: zone.Zone?,  // With none, the clocks never change.
  night_start: time.TimeOfDay,
  night_end: time.TimeOfDay,
  interval_ms: IntervalMs,
  daytime_slots: Size,  // how many are kept on each side of a night
}

pub data Night {
  date: time.Date,  // the day on which it begins
  start: Int,
  slots: Size,
  interval_ms: IntervalMs,
}

pub fn Calendar.instants(self, stamp: Stamp) -> Instants {
  if stamp.has_offset {
    if @zone is none { fail TimeError.needs_zone }
    return Instants { earlier: stamp.ms, later: stamp.ms }
  }

  match @look_up(Moment.from_ms(stamp.ms)) {
    :unique(only) => Instants { earlier: only.ms(), later: only.ms() }
    :ambiguous(earlier, later) => Instants { earlier: earlier.ms(), later: later.ms() }
    :skipped(_, _) => fail TimeError.skipped
  }
}

// What to add to any time in the `ms` from `start` to get its instant, if that's the same for all.
// `ms` has to be too short for the clocks to change twice.
pub fn Calendar.steady_shift(self, start: Stamp, ms: Size) -> Int? {
  first = @instants(start) catch _ { return none }
  last = @instants(Stamp { ..start, ms: start.ms + ms - 1 }) catch _ { return none }
  is_steady = first.earlier == first.later
    and last.earlier == last.later
    and last.earlier - first.earlier == ms - 1
  if is_steady { first.earlier - start.ms } else { none }
}

fn Calendar.look_up(self, wall: Moment) -> zone.LocalResult {
  ward_zone = @zone else return :unique(wall)
  ward_zone.to_moment(zone.LocalTime { date: time.date(wall), time: time.time_of_day(wall) })
}

// What the ward's clock showed at an instant.
pub fn Calendar.clock(self, instant: Int) -> zone.LocalTime {
  moment = Moment.from_ms(instant)
  if @zone is some(ward_zone) { return ward_zone.to_local(moment) }
  zone.LocalTime { date: time.date(moment), time: time.time_of_day(moment) }
}

pub fn Calendar.night(self, date: time.Date) -> Night {
  start = @boundary(date, @night_start)
  end = @boundary(if @night_end > @night_start { date } else { days_after(date, 1) }, @night_end)

  // A clock change can cut the last interval short, or skip the whole of a very short night.
  Night { date, start, slots: (end - start).ceil_div(@interval_ms), interval_ms: @interval_ms }
}

// The first instant at which the ward's clock shows this time, or a later one.
fn Calendar.boundary(self, date: time.Date, clock: time.TimeOfDay) -> Int {
  match @look_up(date.at(clock)) {
    :unique(moment) | :ambiguous(moment, _) => moment.ms()
    :skipped(earlier, _) => @zone?.next_change(earlier)?.ms() else panic("the clocks have changed")
  }
}

pub fn Calendar.night_before(self, night: Night) -> Night { @night(days_after(night.date, -1)) }

pub fn Calendar.night_after(self, night: Night) -> Night { @night(days_after(night.date, 1)) }

// The last night that had begun by this instant. It may also have ended.
pub fn Calendar.latest_night(self, instant: Int) -> Night {
  var night = @night(days_after(@clock(instant).date, 1))
  while night.start > instant { night = @night(days_after(night.date, -1)) }
  night
}

fn days_after(date: time.Date, days: Int) -> time.Date {
  date.plus_days(days) else panic("parse_stamp leaves a year to spare at each end")
}

pub fn Night.instant(self, slot: Int) -> Int { @start + slot * @interval_ms }

// The instant at which the last slot ends.
pub fn Night.end(self) -> Int { @instant(@slots) }

// The slots go on into the daytime, so those before the night are negative.
pub fn Night.slot_at(self, instant: Int) -> Int { (instant - @start).floor_div(@interval_ms) }

// Any other slot is in the daytime.
pub fn Night.has_slot(self, slot: Int) -> Bool { 0 <= slot < @slots }

// Whether the slot shares some time with the instants from `start` up to `end`.
pub spec fn Night.slot_meets(self, slot: Int, start: Int, end: Int) -> Bool {
  @start + slot * @interval_ms < end and start < @start + (slot + 1) * @interval_ms
}

// The slots that share some time with the instants from `start` up to `end`, if any do.
pub fn Night.slots_between(self, start: Int, end: Int) -> Span? {
  claim if result is some(span) { span.start < span.end <= @slots }
  claim every slot in 0..@slots {
    (result is some(span) and span.has(slot)) == @slot_meets(slot, start, end)
  }

  // Most of a diary's entries are on other nights, and this saves dividing for them.
  if end <= @start or start >= @end() { return none }
  first = max((start - @start).floor_div(@interval_ms), 0)
  after_last = min((end - @start).ceil_div(@interval_ms), @slots)
  if first < after_last { Span { start: first, end: after_last } } else { none }
}
