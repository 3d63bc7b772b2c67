// The lemmas behind the claims about the quiet restored.
part of blame

// Removing noise never costs quiet, and gains at most the recorded time that wasn't quiet.
pub proof fn restored_is_bounded(levels: [Level], rule: QuietRule, removed: [Blamed]) {
  spec actual = quiet_slots(levels, rule.limit)
  claim 0
    <= plain_restored(levels, rule, removed)
    <= levels.count(level => level != missing) - quiet_time(actual, rule.shortest)

  calmed = calmed_slots(levels, rule.limit, removed)
  plain_quiet.more_slots_lose_no_time(actual, calmed, rule.shortest, levels.size)
  plain_quiet.time_is_at_most_the_count(calmed, rule.shortest, levels.size)
}

proof fn nothing_restores_nothing(levels: [Level], rule: QuietRule) {
  claim plain_restored(levels, rule, []) == 0
}

pub proof fn gains_are_in_order(what_if: WhatIf, fewer: [Blamed], more: [Blamed]) {
  require every each in fewer { more.has(each) }
  claim 0 <= what_if.gain(fewer) <= what_if.gain(more) <= what_if.lost()

  (levels, rule) = (what_if.quiet.levels, what_if.quiet.rule)
  restored_is_bounded(levels, rule, fewer)
  plain_quiet.more_slots_lose_no_time(
    calmed_slots(levels, rule.limit, fewer),
    calmed_slots(levels, rule.limit, more),
    rule.shortest,
    levels.size,
  )
}

// Adding the lulls of some disturbances gives the same quiet as calming them and searching again.
proof fn reliefs_are_enough(what_if: WhatIf, removed: [Blamed], lulls: [Span]) {
  spec calm = what_if.quiet
  spec calmed = calmed_slots(calm.levels, calm.rule.limit, removed)

  require every each in removed { what_if.blamed.has(each) }
  require every each in what_if.reliefs {
    if removed.has(each.removed) { lulls.has(each.lull) }
  }

  require every lull in lulls {
    any each in what_if.reliefs { each.lull == lull and removed.has(each.removed) }
  }

  claim quiet_time(covered_slots(calm.stretches + lulls, calm.levels.size), calm.rule.shortest)
    == quiet_time(calmed, calm.rule.shortest)

  prove every lull in lulls {
    every slot in lull.start..lull.end { is_set(calmed, slot) }
  }

  stretches_are_enough(calm, lulls, calmed)
}

// No disturbance is the own of two activities.
proof fn own_counts_add_up(blamed: [Blamed], costs: [Cost]) {
  require every activity, cost in costs {
    cost.own == blamed.count(each => each.cause is :activity(only) and only == activity)
  }

  claim costs.sum(cost => cost.own)
    == blamed.count(each => each.cause is :activity(only) and only < costs.size)

  if costs.size > 0 { own_counts_add_up(blamed, costs[..costs.size - 1]) }
}
