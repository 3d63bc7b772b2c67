// Writes the report's opening and its tables of nights.
import printf
import time
import ./analysis { MeterNight, Rules }
import ./blame { Blamed }
import ./calendar { Night }
import ./corrections { offset_text }
import ./diary { Diary, Window }
import ./layout { decibels_text, level_text, percent_text, section, unknown }
import ./survey { Survey }

pub data Report { ward: read Survey, diary: read Diary, rules: read Rules, results: [MeterNight] }
  where results.size > 0

pub fn Report.length(self, slots: Int) -> Text {
  layout.length_text(slots * @ward.calendar.interval_ms)
}

pub fn Report.clock(self, night: Night, slot: Size) -> Text {
  clock = @ward.calendar.clock(night.instant(slot)).time
  "{clock.hour.zero_pad(2)}:{clock.minute.zero_pad(2)}:{clock.second.zero_pad(2)}"
}

pub fn Report.opening(self) -> Text {
  nights = @results.size / @ward.meters.size
  first = @results[0].night.date
  last = @results[@results.size - 1].night.date
  var text = "Quiet ward night report\n"
  text += "{nights.with_noun("night", "nights")} from {first} to {last}, "
  text += "{@ward.calendar.night_start} to {@ward.calendar.night_end}, "
  text += "at {@ward.meters.size.with_noun("meter", "meters")}. Lengths are h:mm:ss.\n"

  for name in @ward.meters {
    offset = @rules.offsets.for_meter(name)
    if offset != 0 {
      text += "Note: {layout.cell_text(name)} is corrected by {offset_text(offset)} dB.\n"
    }
  }

  absent = time.days_between(first, last) + 1 - nights
  if absent > 0 {
    text += "Note: no readings for {absent.with_noun("night", "nights")} in between.\n"
  }

  if @results.sum(each => each.loudness.recorded) * 2 <= @results.sum(each => each.night.slots) {
    interval = Duration.from_ms(@ward.calendar.interval_ms)
    text += "Note: at least half of the readings are missing. Is --interval {interval} right?\n"
  }

  for name in @diary.unknown_meters {
    text += "Note: the diary's meter {printf.replace_control_chars(name)} is in no file, so its entries are left out.\n"
  }

  long = @results.sum(each => each.long_disturbances)
  if long > 0 and not @diary.has_steady_column {
    counted = long.with_noun("long disturbance", "long disturbances")
    text += "Note: {counted} may be background, such as a fan. Add a steady column to the diary.\n"
  }

  text
}

pub fn Report.nightly_levels(self) -> Text {
  var headings: List<Text> = [
    "Night", "Meter", "Recorded", "Average", "Background", "Peak", "Peak at",
  ]
  for limit in @rules.limits { headings.push(">{level_text(limit)}") }

  var rows: List<List<Text>> = [headings]
  for entry in @results {
    measured = entry.loudness
    has_readings = measured.recorded > 0
    var row: List<Text> = [
      "{entry.night.date}",
      @ward.meters[entry.meter],
      percent_text(measured.recorded, entry.night.slots),
      decibels_text(measured.average()),
      decibels_text(measured.background()),
      if has_readings { level_text(measured.peak) } else { unknown },
      if has_readings { @clock(entry.night, entry.peak_slot) } else { unknown },
    ]

    for count in measured.above { row.push("{count}") }
    rows.push(row)
  }

  section("Noise each night (dB, and the number of readings above each level)", 2, rows)
}

pub fn Report.nightly_quiet(self) -> Text {
  var rows: List<List<Text>> = [
    ["Night", "Meter", "Disturbances", "Stretches", "Quiet", "Longest", "Missing"],
  ]
  for entry in @results {
    rows.push([
      "{entry.night.date}",
      @ward.meters[entry.meter],
      if entry.loudness.recorded > 0 { "{entry.disturbance_count()}" } else { unknown },
      "{entry.stretches}",
      @length(entry.quiet),
      @length(entry.longest_quiet),
      @length(entry.night.slots - entry.loudness.recorded),
    ])
  }

  rule = "{@length(@rules.quiet.shortest)} or more at or below {level_text(@rules.quiet.limit)} dB"
  section("Quiet each night (unbroken stretches of {rule})", 2, rows)
}

pub fn Report.disturbance_list(self) -> Text {
  var rows: List<List<Text>> = [
    ["Night", "Meter", "Start", "Cause", "Length", "Peak", "Background"],
  ]
  for entry in @results {
    for blamed in entry.disturbances {
      rows.push([
        "{entry.night.date}",
        @ward.meters[entry.meter],
        @clock(entry.night, blamed.disturbance.span.start),
        @cause_text(blamed, entry.windows),
        @length(blamed.disturbance.span.size()),
        level_text(blamed.disturbance.peak),
        level_text(blamed.disturbance.background else panic("the list asks for backgrounds")),
      ])
    }
  }

  section("Every disturbance", 4, rows)
}

fn Report.cause_text(self, blamed: Blamed, windows: [Window]) -> Text {
  match blamed.cause {
    :activity(activity) => @diary.activities[activity]
    :unexplained => "(not in the diary)"
    :shared => {
      var names = Set<Text>()
      for window in windows {
        if window.span.overlaps(blamed.disturbance.span) {
          names.add(@diary.activities[window.activity])
        }
      }

      "shared: {names.keys().join(" + ")}"
    }
  }
}
