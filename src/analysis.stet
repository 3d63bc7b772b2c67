// Works out all that the report says about each meter's night.
import parallel
import ./blame { Blamed, Cost, Totals, WhatIf }
import ./calendar { Night }
import ./decibels { Level }
import ./diary { Diary, Window }
import ./disturbances { DisturbanceRule }
import ./loudness { Loudness }
import ./quiet { QuietRule }
import ./survey { Survey }

pub data Rules { limits: List<Level>, quiet: QuietRule, disturbance: DisturbanceRule }
  where quiet.limit == disturbance.quiet_limit

pub data MeterNight {
  night: Night,
  meter: Size,
  loudness: Loudness,
  peak_slot: Size,
  stretches: Size,
  quiet: Int,
  longest_quiet: Int,
  disturbances: List<Blamed>,  // Only the list needs these, so they're otherwise left out.
  costs: List<Cost>,           // one for each activity
  totals: Totals,
  windows: List<Window>,
}

// The results are in order of night, and then of meter.
pub fn analyze(ward: Survey, schedule: Diary, rules: Rules) -> List<MeterNight> {
  jobs = ward.sorted_nights()
    .flat_map(night => List.filled_by(ward.meters.size, meter => (night, meter)))
  parallel.map(
    jobs,
    ((night, meter)) => analyze_night(night, meter, ward.levels(night, meter), schedule, rules),
  )
}

pub fn analyze_night(
  night: Night,
  meter: Size,
  levels: [Level],
  schedule: Diary,
  rules: Rules,
) -> MeterNight {
  (measured, background) = loudness.measure(levels, rules.limits)
  calm = quiet.measure(levels, rules.quiet)
  windows = schedule.windows(night, meter)
  found = disturbances.find(
    levels,
    background,
    calm.lulls,
    rules.disturbance,
    windows.map(window => window.span),
  )
  blamed =
    found.map(disturbance => Blamed { disturbance, cause: blame.cause(disturbance.span, windows) })
  what_if = WhatIf(calm, blamed)
  costs = List.filled_by(schedule.activities.size, activity => what_if.cost(windows, activity))
  totals = what_if.totals()
  MeterNight {
    night,
    meter,
    loudness: measured,
    peak_slot: levels.find(measured.peak) else panic("a surveyed night has at least one slot"),
    stretches: calm.stretches.size,
    quiet: calm.total(),
    longest_quiet: calm.stretches.map(stretch => stretch.size()).max() else 0,
    disturbances: if rules.disturbance.is_listed { blamed } else { [] },
    costs,
    totals,
    windows,
  }
}

pub fn MeterNight.disturbance_count(self) -> Int { @totals.all().disturbances }
