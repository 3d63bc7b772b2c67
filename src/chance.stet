// Estimates how much of the quiet that's lost around an activity would have been lost anyway.
import ./blame { WhatIf }
import ./calendar { IntervalMs }
import ./decibels { missing }
import ./diary { Window }
import ./kernels
import ./spans { Span }
import ./trials
import ./visits

// What some of an activity's visits are allowed. It's in milliseconds, since an allowance is whole
// seconds and needn't be whole slots.
pub data Chance { visits: Int = 0, unchecked: Int = 0, allowed_ms: Int = 0 }

pub fn Chance.add(edit self, more: Chance) {
  @visits += more.visits
  @unchecked += more.unchecked
  @allowed_ms += more.allowed_ms
}

// One for each activity, at one meter on one night.
pub fn estimate(
  what_if: WhatIf,
  windows: [Window],
  activities: Size,
  interval_ms: IntervalMs,
) -> List<Chance> {
  levels = what_if.quiet.levels
  in_diary = what_if.blamed.filter(each => each.cause is not :unexplained)
  taken = windows.map(window => window.span) + in_diary.map(each => each.disturbance.span)
  free = trials.free_spans(levels, taken)

  var chances = List.filled(activities, Chance {})
  for visit in visits.find(windows) {
    recorded = kernels.count_above(levels[visit.span.start..visit.span.end], missing)
    if recorded == 0 { continue }
    gains = trials.nearest(visit.span, free).map(trial => what_if.restored_during(trial))
    chances[visit.activity].add(allowance(gains, recorded, visit.span, interval_ms))
  }

  chances
}

// The mean gain, times the share of the visit that's recorded. It's only rounded once.
fn allowance(gains: [Int], recorded: Size, visit: Span, interval_ms: IntervalMs) -> Chance {
  if gains.is_empty() { return Chance { visits: 1, unchecked: 1 } }
  seconds = gains.sum() * interval_ms * recorded / (gains.size * visit.size() * 1000)
  Chance { visits: 1, allowed_ms: seconds * 1000 }
}
