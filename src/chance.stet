// Estimates how much of the quiet that's lost around an activity would have been lost anyway.
import ./blame { WhatIf }
import ./calendar { IntervalMs }
import ./decibels { missing }
import ./diary { Window }
import ./kernels
import ./spans { Span }
import ./trials
import ./visits

// What some of an activity's visits are allowed. It's in milliseconds, since an allowance is whole
// seconds and needn't be whole slots.
pub data Chance { visits: Int = 0, unchecked: Int = 0, allowed_ms: Int = 0 }

pub fn Chance.add(edit self, more: Chance) {
  claim @is_sum_of([old self, more])
  claim every most_ms: Int {
    if (old self).is_within(most_ms) and more.is_within(most_ms) { @is_within(most_ms) }
  }

  @visits += more.visits
  @unchecked += more.unchecked
  @allowed_ms += more.allowed_ms
}

pub spec fn Chance.is_sum_of(self, parts: [Chance]) -> Bool {
  @visits == parts.sum(each => each.visits)
    and @unchecked == parts.sum(each => each.unchecked)
    and @allowed_ms == parts.sum(each => each.allowed_ms)
}

// The trial is in the night and fully recorded. It's clear of the diary's entries, and of every
// disturbance that's near one.
spec fn is_fair(trial: Span, what_if: WhatIf, windows: [Window]) -> Bool {
  trial.start < trial.end <= what_if.quiet.levels.size
    and (every slot in trial.start..trial.end { what_if.quiet.levels[slot] != missing })
    and (every window in windows { not window.span.overlaps(trial) })
    and every each in what_if.blamed {
      if each.disturbance.span.overlaps(trial) { each.cause is :unexplained }
    }
}

// Only checked visits are allowed anything, and none more than `most_ms`.
pub spec fn Chance.is_within(self, most_ms: Int) -> Bool {
  0 <= @unchecked <= @visits and 0 <= @allowed_ms <= (@visits - @unchecked) * most_ms
}

// One for each activity, at one meter on one night.
pub fn estimate(
  what_if: WhatIf,
  windows: [Window],
  activities: Size,
  interval_ms: IntervalMs,
) -> List<Chance> {
  proved require every window in windows { window.span.start < window.span.end }
  proved require every each in what_if.blamed { each.disturbance.span.size() > 0 }
  spec most_ms = what_if.unexplained_gain() * interval_ms
  claim result.size == activities and every each in result { each.is_within(most_ms) }

  levels = what_if.quiet.levels
  in_diary = what_if.blamed.filter(each => each.cause is not :unexplained)
  taken = windows.map(window => window.span) + in_diary.map(each => each.disturbance.span)
  free = trials.free_spans(levels, taken)
  prove every span in free { is_fair(span, what_if, windows) }

  var chances = List.filled(activities, Chance {})
  for visit in visits.find(windows) {
    recorded = kernels.count_above(levels[visit.span.start..visit.span.end], missing)
    if recorded == 0 { continue }
    gains = gains_in(trials.nearest(visit.span, free), what_if, windows)
    allowed = allowance(gains, recorded, visit.span, interval_ms)
    chances[visit.activity].add(allowed)
  }

  chances
}

// The windows are only here so that every caller has to prove that the trials are fair.
fn gains_in(tried: [Span], what_if: WhatIf, windows: [Window]) -> List<Int> {
  proved require every trial in tried { is_fair(trial, what_if, windows) }
  claim every gain in result { 0 <= gain <= what_if.unexplained_gain() }

  var gains = List<Int>()
  for trial in tried {
    proof blame.gains_are_in_order(
      what_if,
      what_if.blamed.filter(each => each.disturbance.span.overlaps(trial)),
      what_if.blamed.filter(each => each.cause is :unexplained),
    )
    gains.push(what_if.restored_during(trial))
  }

  gains
}

// The mean gain, times the share of the visit that's recorded. It's only rounded once.
fn allowance(gains: [Int], recorded: Size, visit: Span, interval_ms: IntervalMs) -> Chance {
  require 0 < recorded <= visit.size()
  proved require every each in gains { each >= 0 }
  claim result.visits == 1 and result.unchecked == Int(gains.is_empty())
  claim 0 <= result.allowed_ms <= (gains.max() else 0) * interval_ms

  if gains.is_empty() { return Chance { visits: 1, unchecked: 1 } }
  seconds = gains.sum() * interval_ms * recorded / (gains.size * visit.size() * 1000)
  Chance { visits: 1, allowed_ms: seconds * 1000 }
}
