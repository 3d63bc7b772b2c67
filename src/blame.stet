// Matches disturbances to the diary, and works out how much quiet their removal would restore.
import ./decibels { Level, missing }
import ./diary { Window }
import ./disturbances { Disturbance }
import ./quiet { QuietRule }
import ./spans { Span }

pub type Cause = activity(Size) | shared | unexplained

pub data Blamed { disturbance: Disturbance, cause: Cause }

spec fn share_a_slot(a: Span, b: Span) -> Bool {
  (a.start < a.end and b.start <= a.start < b.end)
    or (b.start < b.end and a.start <= b.start < a.end)
}

// Two entries for the same activity don't make a disturbance shared.
pub fn cause(span: Span, windows: [Window]) -> Cause {
  claim (result is :unexplained) == every window in windows { not share_a_slot(span, window.span) }
  claim if result is :activity(only) {
    every window in windows {
      if share_a_slot(span, window.span) { window.activity == only }
    }
  }

  claim if result is :shared {
    any a in windows {
      any b in windows {
        a.activity != b.activity and share_a_slot(span, a.span) and share_a_slot(span, b.span)
      }
    }
  }

  first = windows.first_where(window => span.overlaps(window.span)) else return :unexplained
  has_other =
    windows.any(window => window.activity != first.activity and span.overlaps(window.span))
  if has_other { :shared } else { :activity(first.activity) }
}

// The readings as they'd have been if the chosen disturbances had stayed at their background.
fn without(levels: [Level], blamed: [Blamed], is_removed: fn(Blamed) -> Bool) -> List<Level> {
  claim result.size == levels.size
  claim every at in 0..levels.size {
    if levels[at] == missing { result[at] == missing }
  }

  var calmed = copy levels
  for each in blamed {
    if not is_removed(each) { continue }
    for at in each.disturbance.span.start..each.disturbance.span.end {
      calmed[at] = min(calmed[at], each.disturbance.background)
    }
  }

  calmed
}

// What one activity costs. Quiet is in slots.
pub data Cost {
  own: Int = 0,  // disturbances that overlap no other activity
  shared: Int = 0,
  restored: Int = 0,  // the quiet gained by removing its own disturbances
  restored_with_shared: Int = 0,
}

pub fn cost(
  levels: [Level],
  rule: QuietRule,
  blamed: [Blamed],
  windows: [Window],
  activity: Size,
) -> Cost {
  spans = windows.filter(window => window.activity == activity).map(window => window.span)
  around = blamed.filter(each => spans.any(span => span.overlaps(each.disturbance.span)))
  if around.is_empty() { return Cost {} }

  actual = quiet.total(levels, rule)
  Cost {
    own: around.count(each => each.cause is not :shared),
    shared: around.count(each => each.cause is :shared),
    restored: quiet.total(without(levels, around, each => each.cause is not :shared), rule)
      - actual,
    restored_with_shared: quiet.total(without(levels, around, _ => true), rule) - actual,
  }
}

pub data Tally { disturbances: Int, restored: Int }

pub data Totals { own: Tally, shared: Tally, unexplained: Tally }

// The three kinds are removed one after another, and each is credited with the quiet that it adds.
// Adding up the activities' costs wouldn't do, since two of them can restore the same minutes.
pub fn totals(levels: [Level], rule: QuietRule, blamed: [Blamed]) -> Totals {
  claim result.shared.disturbances == blamed.count(each => each.cause is :shared)
  claim result.own.disturbances + result.shared.disturbances + result.unexplained.disturbances
    == blamed.size

  actual = quiet.total(levels, rule)
  without_own = quiet.total(without(levels, blamed, each => each.cause is :activity(_)), rule)
  without_diary = quiet.total(without(levels, blamed, each => each.cause is not :unexplained), rule)
  without_any = quiet.total(without(levels, blamed, _ => true), rule)
  Totals {
    own: Tally {
      disturbances: blamed.count(each => each.cause is :activity(_)),
      restored: without_own - actual,
    },
    shared: Tally {
      disturbances: blamed.count(each => each.cause is :shared),
      restored: without_diary - without_own,
    },
    unexplained: Tally {
      disturbances: blamed.count(each => each.cause is :unexplained),
      restored: without_any - without_diary,
    },
  }
}

pub fn Totals.all(self) -> Tally {
  Tally {
    disturbances: @own.disturbances + @shared.disturbances + @unexplained.disturbances,
    restored: @own.restored + @shared.restored + @unexplained.restored,
  }
}
