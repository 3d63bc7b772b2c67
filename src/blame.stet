// Matches disturbances to the diary, and works out how much quiet their removal would restore.
part blame_lemmas

import ./decibels { Level, missing }
import ./diary { Window }
import ./disturbances { Disturbance }
import ./plain_quiet { is_set, quiet_time }
import ./quiet { Quiet, QuietRule, quiet_slots, stretches_are_enough }
import ./spans { Span, covered_slots }

pub type Cause = activity(Size) | shared | unexplained

pub data Blamed { disturbance: Disturbance, cause: Cause }

spec fn share_a_slot(a: Span, b: Span) -> Bool {
  (a.start < a.end and b.start <= a.start < b.end)
    or (b.start < b.end and a.start <= b.start < a.end)
}

pub spec fn is_near(span: Span, windows: [Window], activity: Int) -> Bool {
  any window in windows {
    window.activity == activity and share_a_slot(span, window.span)
  }
}

// Two entries for the same activity don't make a disturbance shared.
pub spec fn is_near_two(span: Span, windows: [Window]) -> Bool {
  any a in windows {
    any b in windows {
      a.activity != b.activity and share_a_slot(span, a.span) and share_a_slot(span, b.span)
    }
  }
}

pub spec fn is_near_only(span: Span, windows: [Window], activity: Int) -> Bool {
  is_near(span, windows, activity) and not is_near_two(span, windows)
}

pub spec fn Cause.fits(self, span: Span, windows: [Window]) -> Bool {
  match self {
    :activity(only) => is_near_only(span, windows, only)
    :shared => is_near_two(span, windows)
    :unexplained => every window in windows { not share_a_slot(span, window.span) }
  }
}

pub fn cause(span: Span, windows: [Window]) -> Cause {
  claim result.fits(span, windows)

  first = windows.first_where(window => span.overlaps(window.span)) else return :unexplained
  has_other =
    windows.any(window => window.activity != first.activity and span.overlaps(window.span))
  if has_other { :shared } else { :activity(first.activity) }
}

// The plain version of the quiet that's gained by removing these disturbances.
pub spec fn plain_restored(levels: [Level], rule: QuietRule, removed: [Blamed]) -> Int {
  quiet_time(calmed_slots(levels, rule.limit, removed), rule.shortest)
    - quiet_time(quiet_slots(levels, rule.limit), rule.shortest)
}

// For each slot, whether it would have been quiet. A missing reading never is.
spec fn calmed_slots(levels: [Level], limit: Level, removed: [Blamed]) -> [Bool] {
  range_list(0, levels.size).map(slot => {
    levels[slot] != missing and (levels[slot] <= limit or any each in removed { each.calms(slot) })
  })
}

spec fn Blamed.calms(self, slot: Int) -> Bool {
  @disturbance.has_quiet_background and @disturbance.span.has(slot)
}

// One meter's night, ready to be asked what removing some of its disturbances would do.
pub type WhatIf {
  pub readonly quiet: read Quiet,
  pub readonly blamed: [Blamed],
  reliefs: List<Relief>,
}
  claim are_in_order(@reliefs) and follow_their_disturbances(@reliefs)
  claim every each in @reliefs { each.is_from(@quiet, @blamed) }
  claim every removed in @blamed { is_relieved(removed, @quiet.levels, @reliefs) }

// A lull that there would be if one disturbance had stayed at its background.
type Relief { removed: Blamed, lull: Span }

spec fn Relief.is_from(self, quiet: Quiet, blamed: [Blamed]) -> Bool {
  blamed.has(@removed)
    and @removed.disturbance.has_quiet_background
    and @removed.disturbance.span.start < @removed.disturbance.span.end
    and quiet.is_lull_without(@removed.disturbance.span, @lull)
}

spec fn is_relieved(removed: Blamed, levels: [Level], reliefs: [Relief]) -> Bool {
  every slot, level in levels {
    if level != missing and removed.calms(slot) {
      any each in reliefs { each.removed == removed and each.lull.has(slot) }
    }
  }
}

spec fn are_in_order(reliefs: [Relief]) -> Bool {
  every j in 0..reliefs.size {
    every i in 0..j { reliefs[i].lull.start <= reliefs[j].lull.start }
  }
}

spec fn follow_their_disturbances(reliefs: [Relief]) -> Bool {
  every j in 0..reliefs.size {
    every i in 0..j {
      (earlier, later) = (reliefs[i].removed.disturbance.span, reliefs[j].removed.disturbance.span)
      earlier.start <= later.start and earlier.end <= later.end
    }
  }
}

pub fn WhatIf.new(quiet: read Quiet, blamed: [Blamed]) -> WhatIf {
  proved require every j in 0..blamed.size {
    every i in 0..j {
      blamed[i].disturbance.span.end <= blamed[j].disturbance.span.start
    }
  }

  claim identical(result.quiet, quiet) and result.blamed == blamed

  var reliefs = List<Relief>()
  for at, removed in blamed {
    invariant every each in reliefs { each.is_from(quiet, blamed[..at]) }
    invariant every each in blamed[..at] { is_relieved(each, quiet.levels, reliefs) }

    if not removed.disturbance.has_quiet_background { continue }
    lulls = quiet.lulls_without(removed.disturbance.span)

    // A new lull reaches back only through quiet, so it can't start before an earlier one.
    prove every each in reliefs {
      every lull in lulls { each.lull.start <= lull.start }
    }

    reliefs.append(lulls.map(lull => Relief { removed, lull }))
  }

  WhatIf { quiet, blamed, reliefs }
}

pub spec fn WhatIf.gain(self, removed: [Blamed]) -> Int {
  plain_restored(@quiet.levels, @quiet.rule, removed)
}

// The recorded time that wasn't quiet.
pub spec fn WhatIf.lost(self) -> Int {
  @quiet.levels.count(level => level != missing) - @quiet.stretches.sum(stretch => stretch.size())
}

// What removing all of the disturbances that aren't in the diary would gain.
pub spec fn WhatIf.unexplained_gain(self) -> Int {
  @gain(@blamed.filter(each => each.cause is :unexplained))
}

// The quiet that's gained by removing the chosen disturbances.
fn WhatIf.restored(self, is_removed: fn(Blamed) -> Bool) -> Int {
  claim result == @gain(@blamed.filter(is_removed))

  lulls = @reliefs.filter_map(each => if is_removed(each.removed) { each.lull } else { none })
  proof reliefs_are_enough(self, @blamed.filter(is_removed), lulls)
  @quiet.gain_with(lulls)
}

// The quiet that's gained by removing the disturbances that overlap the span, each of them whole.
// A night may ask for thousands of these, so it only looks at that part of the night.
pub fn WhatIf.restored_during(self, span: Span) -> Int {
  require span.start < span.end
  spec removed = @blamed.filter(each => each.disturbance.span.overlaps(span))
  claim result == @gain(removed)

  first = @reliefs.partition_point(each => each.removed.disturbance.span.end <= span.start)
  end = @reliefs.partition_point(each => each.removed.disturbance.span.start < span.end)
  lulls = @reliefs[first..end].map(each => each.lull)

  // The reliefs follow their disturbances, so those of the ones that overlap are side by side.
  prove every at, each in @reliefs { (first <= at < end) == removed.has(each.removed) }
  proof reliefs_are_enough(self, removed, lulls)
  @quiet.gain_with(lulls)
}

// What one activity costs. Quiet is in slots.
pub data Cost {
  own: Int = 0,  // disturbances that overlap no other activity
  shared: Int = 0,
  restored: Int = 0,  // the quiet gained by removing its own disturbances
  restored_with_shared: Int = 0,
}

// An activity is charged for the disturbances that are near it, and for no others. Those that are
// near another one too are shared.
pub spec fn Cost.is_right(
  self,
  levels: [Level],
  rule: QuietRule,
  blamed: [Blamed],
  windows: [Window],
  activity: Int,
) -> Bool {
  near = blamed.filter(each => is_near(each.disturbance.span, windows, activity))
  own = blamed.filter(each => is_near_only(each.disturbance.span, windows, activity))
  @own == own.size
    and @own + @shared == near.size
    and @restored == plain_restored(levels, rule, own)
    and @restored_with_shared == plain_restored(levels, rule, near)
}

pub fn WhatIf.costs(self, windows: [Window], activities: Size) -> List<Cost> {
  proved require every each in @blamed { each.cause.fits(each.disturbance.span, windows) }
  proved require every window in windows { window.activity < activities }
  claim result.size == activities
  claim every activity, cost in result {
    cost.is_right(@quiet.levels, @quiet.rule, @blamed, windows, activity)
  }

  claim every cost in result { 0 <= cost.restored <= cost.restored_with_shared <= @lost() }
  claim result.sum(cost => cost.own) == @blamed.count(each => each.cause is :activity(_))

  costs = List.filled_by(activities, activity => @cost(windows, activity))
  proof own_counts_add_up(@blamed, costs)
  prove every each in @blamed {
    if each.cause is :activity(only) { only < costs.size }
  }

  costs
}

fn WhatIf.cost(self, windows: [Window], activity: Size) -> Cost {
  proved require every each in @blamed { each.cause.fits(each.disturbance.span, windows) }
  claim result.is_right(@quiet.levels, @quiet.rule, @blamed, windows, activity)
  claim result.own == @blamed.count(each => each.cause == :activity(activity))
  claim 0 <= result.restored <= result.restored_with_shared <= @lost()

  spec near = @blamed.filter(each => is_near(each.disturbance.span, windows, activity))
  spec own = @blamed.filter(each => is_near_only(each.disturbance.span, windows, activity))
  proof gains_are_in_order(self, own, near)
  proof nothing_restores_nothing(@quiet.levels, @quiet.rule)

  spans = windows.filter(window => window.activity == activity).map(window => window.span)
  prove every each in @blamed {
    spans.any(span => span.overlaps(each.disturbance.span))
      == is_near(each.disturbance.span, windows, activity)
  }

  prove every each in @blamed {
    is_near_only(each.disturbance.span, windows, activity) == (each.cause == :activity(activity))
  }

  prove every each in @blamed {
    is_near(each.disturbance.span, windows, activity)
      == (each.cause == :activity(activity) or each.is_shared_in(spans))
  }

  prove own == @blamed.filter(each => each.cause == :activity(activity))
  prove near
    == @blamed.filter(each => each.cause == :activity(activity) or each.is_shared_in(spans))
  if spans.is_empty() { return Cost {} }

  Cost {
    own: @blamed.count(each => each.cause == :activity(activity)),
    shared: @blamed.count(each => each.is_shared_in(spans)),
    restored: @restored(each => each.cause == :activity(activity)),
    restored_with_shared: @restored(
      each => each.cause == :activity(activity) or each.is_shared_in(spans)
    ),
  }
}

fn Blamed.is_shared_in(self, spans: [Span]) -> Bool {
  @cause is :shared and spans.any(span => span.overlaps(@disturbance.span))
}

pub data Subtotal { disturbances: Int, restored: Int }

pub data Totals { own: Subtotal, shared: Subtotal, unexplained: Subtotal }

// The three kinds are removed one after another, and each is credited with the quiet that it adds.
// Adding up the activities' costs wouldn't do, since two of them can restore the same minutes.
pub spec fn Totals.is_right(self, levels: [Level], rule: QuietRule, blamed: [Blamed]) -> Bool {
  own = blamed.filter(each => each.cause is :activity(_))
  in_diary = blamed.filter(each => each.cause is not :unexplained)
  @own.restored == plain_restored(levels, rule, own)
    and @own.restored + @shared.restored == plain_restored(levels, rule, in_diary)
    and @own.restored + @shared.restored + @unexplained.restored
      == plain_restored(levels, rule, blamed)
}

pub fn WhatIf.totals(self) -> Totals {
  claim result.shared.disturbances == @blamed.count(each => each.cause is :shared)
  claim result.own.disturbances + result.shared.disturbances + result.unexplained.disturbances
    == @blamed.size
  claim result.is_right(@quiet.levels, @quiet.rule, @blamed)
  claim result.own.restored >= 0
    and result.shared.restored >= 0
    and result.unexplained.restored >= 0
  claim result.own.restored + result.shared.restored + result.unexplained.restored <= @lost()

  spec own = @blamed.filter(each => each.cause is :activity(_))
  spec in_diary = @blamed.filter(each => each.cause is not :unexplained)
  proof gains_are_in_order(self, own, in_diary)
  proof gains_are_in_order(self, in_diary, @blamed)

  without_own = @restored(each => each.cause is :activity(_))
  without_diary = @restored(each => each.cause is not :unexplained)
  without_any = @restored(_ => true)
  Totals {
    own: Subtotal {
      disturbances: @blamed.count(each => each.cause is :activity(_)),
      restored: without_own,
    },
    shared: Subtotal {
      disturbances: @blamed.count(each => each.cause is :shared),
      restored: without_diary - without_own,
    },
    unexplained: Subtotal {
      disturbances: @blamed.count(each => each.cause is :unexplained),
      restored: without_any - without_diary,
    },
  }
}

pub fn Totals.all(self) -> Subtotal {
  claim result.disturbances == @own.disturbances + @shared.disturbances + @unexplained.disturbances
  claim result.restored == @own.restored + @shared.restored + @unexplained.restored

  Subtotal {
    disturbances: @own.disturbances + @shared.disturbances + @unexplained.disturbances,
    restored: @own.restored + @shared.restored + @unexplained.restored,
  }
}
