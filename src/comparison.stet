// Compares the nights before a change with those after it. Every figure is a level or a rate over
// the recorded time, so a side with fewer nights or more gaps doesn't look calmer.
import time
import ./analysis { MeterNight }
import ./chance_ranking
import ./layout { level_text, section, unknown }
import ./loudness { Loudness }
import ./ranking
import ./report { Report }

// The night that begins on the day of the change is the first one after it.
fn count_before(results: [MeterNight], change: time.Date) -> Size {
  results.count(entry => entry.night.date < change)
}

pub fn has_both_sides(results: [MeterNight], change: time.Date) -> Bool {
  0 < count_before(results, change) < results.size
}

pub fn sections(report: Report, change: time.Date) -> Text {
  split = count_before(report.results, change)
  (before, after) = (report.results[..split], report.results[split..])
  meters = report.ward.meters.size
  by_meter =
    List.filled_by(meters, meter => (side(report, before, meter), side(report, after, meter)))
  nights =
    "{(before.size / meters).with_noun("night", "nights")} before, {after.size / meters} after"
  title = "The change on {change} ({nights}; rates are over the recorded time)"
  var text = meters_section(report, title, by_meter)
  if report.diary.activities.is_empty() { return text }

  text += activities_section(report, by_meter)
  if report.rules.allows_for_chance { text += beyond_chance_section(report, by_meter) }
  text
}

// One meter's nights on one side of the change.
data Side {
  loudness: Loudness,
  slots: Int = 0,
  quiet: Int = 0,
  disturbances: Int = 0,
  lost: List<Int>,        // the quiet lost to each activity's own disturbances
  allowed_ms: List<Int>,  // what each activity's visits are allowed for chance
}

fn side(report: Report, results: [MeterNight], meter: Size) -> Side {
  var pooled = Side {
    loudness: loudness.measure([], report.rules.limits),
    lost: List.filled(report.diary.activities.size, 0),
    allowed_ms: List.filled(report.diary.activities.size, 0),
  }

  for entry in results {
    if entry.meter != meter { continue }
    pooled.loudness.add(entry.loudness)
    pooled.slots += entry.night.slots
    pooled.quiet += entry.quiet
    pooled.disturbances += entry.disturbance_count()
    for activity, cost in entry.costs { pooled.lost[activity] += cost.restored }
    for activity, chance in entry.chances { pooled.allowed_ms[activity] += chance.allowed_ms }
  }

  pooled
}

fn meters_section(report: Report, title: Str, by_meter: [(Side, Side)]) -> Text {
  slots_per_hour = 3_600_000.0 / F64(report.ward.calendar.interval_ms)
  var rows: List<List<Text>> = [["Meter", "Measure", "Before", "After", "Change"]]
  for meter, name in report.ward.meters {
    sides = by_meter[meter]
    rows.push(row(name, "Recorded (%)", sides, each => rate(each.loudness.recorded, each.slots)))
    rows.push(row(name, "Average (dB)", sides, each => each.loudness.average()))
    rows.push(row(name, "Background (dB)", sides, each => each.loudness.background()))
    rows.push(row(name, "Quiet (%)", sides, each => rate(each.quiet, each.loudness.recorded)))
    rows.push(row(name, "Disturbances an hour", sides, each => {
      rate(each.disturbances, each.loudness.recorded, per: slots_per_hour)
    }))

    for at, limit in report.rules.limits {
      rows.push(row(name, "Above {level_text(limit)} dB (%)", sides, each => {
        rate(each.loudness.above[at], each.loudness.recorded)
      }))
    }
  }

  section(title, 2, rows)
}

fn row(meter: Str, label: Str, sides: (Side, Side), measure: fn(Side) -> F64?) -> List<Text> {
  labels: List<Text> = [meter, label]
  labels + compared(measure(sides.0), measure(sides.1))
}

fn activities_section(report: Report, by_meter: [(Side, Side)]) -> Text {
  ranked = ranking.rank(report.results, report.diary.activities.size)
  rows = loss_rows(report, ranked.map(each => each.activity), by_meter, (pooled, activity) => {
    rate(pooled.lost[activity], pooled.loudness.recorded)
  })

  section("Quiet lost to each activity's own disturbances (% of the recorded time)", 1, rows)
}

fn beyond_chance_section(report: Report, by_meter: [(Side, Side)]) -> Text {
  slot_ms = report.ward.calendar.interval_ms
  ranked = chance_ranking.rank(report.results, report.diary.activities.size, slot_ms)
  rows = loss_rows(report, ranked.map(each => each.activity), by_meter, (pooled, activity) => {
    beyond_ms = pooled.lost[activity] * slot_ms - pooled.allowed_ms[activity]
    rate(beyond_ms, pooled.loudness.recorded * slot_ms)
  })

  section("Quiet lost to each activity beyond chance (% of the recorded time)", 1, rows)
}

fn loss_rows(
  report: Report,
  activities: [Size],
  by_meter: [(Side, Side)],
  loss: fn(Side, Size) -> F64?,
) -> List<List<Text>> {
  var rows: List<List<Text>> = [["Activity", "Before", "After", "Change"]]
  for activity in activities {
    label: List<Text> = [report.diary.activities[activity]]
    rows.push(label + compared_loss(by_meter, pooled => loss(pooled, activity)))
  }

  rows
}

// A meter has the same weight on both sides, so one that comes or goes can't look like a change.
fn compared_loss(by_meter: [(Side, Side)], loss: fn(Side) -> F64?) -> List<Text> {
  var was = 0.0, now = 0.0, weights = 0
  for (before, after) in by_meter {
    rate_before = loss(before) else continue
    rate_after = loss(after) else continue
    weight = min(before.loudness.recorded, after.loudness.recorded)
    was += rate_before * F64(weight)
    now += rate_after * F64(weight)
    weights += weight
  }

  if weights == 0 { return compared(none, none) }

  // Only the combined figure is raised to 0, so a meter below chance counts against the others.
  compared(max(was, 0.0) / F64(weights), max(now, 0.0) / F64(weights))
}

fn rate(part: Int, whole: Int, per: F64 = 100.0) -> F64? {
  if whole == 0 { none } else { per * F64(part) / F64(whole) }
}

// The change is worked out from the two figures as they're printed, so that each row adds up.
fn compared(before: F64?, after: F64?) -> List<Text> {
  (was, now) = (before.map(rounded), after.map(rounded))
  var change: Text = unknown
  if was is some(first) and now is some(second) {
    change = "{if second > first { "+" } else { "" }}{(second - first).to_fixed(1)}"
  }

  [was?.to_fixed(1) else unknown, now?.to_fixed(1) else unknown, change]
}

fn rounded(figure: F64) -> F64 { (figure * 10.0).round() / 10.0 }

expect compared(1.04, 1.06) == ["1.0", "1.1", "+0.1"]
expect compared(1.04, 0.96) == ["1.0", "1.0", "0.0"]
expect compared(none, 2.0) == ["-", "2.0", "-"]
