// Unbroken stretches of quiet.
import ./decibels { Level, max_level, missing }
import ./kernels { Band }
import ./plain_quiet { is_set, quiet_time, time_before }
import ./spans { Span, are_apart, covers, covered_slots, start_in_order }

// A quiet stretch is at least `shortest` readings in a row, all at or below `limit`.
pub data QuietRule { limit: Level, shortest: Size }

// For each slot, whether its reading is quiet.
pub spec fn quiet_slots(levels: [Level], limit: Level) -> [Bool] {
  levels.map(level => level != missing and level <= limit)
}

// The quiet in one meter's night.
pub type Quiet {
  pub readonly levels: [Level],
  pub readonly rule: QuietRule,
  pub readonly lulls: List<Span>,      // every run of quiet readings, however short
  pub readonly stretches: List<Span>,  // the lulls that are long enough to count
}
  claim are_apart(@lulls) and are_apart(@stretches)
  claim every lull in @lulls { is_lull(quiet_slots(@levels, @rule.limit), lull) }
  claim every slot in 0..@levels.size {
    if is_set(quiet_slots(@levels, @rule.limit), slot) { covers(@lulls, slot) }
  }
  claim @stretches == @lulls.filter(lull => lull.size() >= @rule.shortest)
  claim @stretches.sum(stretch => stretch.size())
    == quiet_time(quiet_slots(@levels, @rule.limit), @rule.shortest)

spec fn is_lull(is_quiet: [Bool], span: Span) -> Bool {
  is_whole(is_quiet, span) and every slot in span.start..span.end { is_set(is_quiet, slot) }
}

// The span is in the night, and no quiet slot next to it has been left out.
spec fn is_whole(is_quiet: [Bool], span: Span) -> Bool {
  span.start < span.end <= is_quiet.size
    and not is_set(is_quiet, span.start - 1)
    and not is_set(is_quiet, span.end)
}

pub fn measure(levels: [Level], rule: QuietRule) -> Quiet {
  claim result.levels == levels and result.rule == rule
  claim result.stretches.sum(stretch => stretch.size()) <= levels.count(level => level != missing)

  spec is_quiet = quiet_slots(levels, rule.limit)
  band = Band { above: missing, up_to: rule.limit }
  var lulls = List<Span>(), found = List<Span>(), at: Size = 0
  while kernels.next_run(levels, at, band) is some(run) {
    invariant every stretch in found { stretch.end <= at }
    invariant found.sum(stretch => stretch.size()) <= levels[..at].count(level => level != missing)
    invariant at == 0 or not is_set(is_quiet, at)
    invariant every lull in lulls { lull.end <= at and is_lull(is_quiet, lull) }
    invariant found == lulls.filter(lull => lull.size() >= rule.shortest)
    invariant are_apart(lulls) and are_apart(found)
    invariant every slot in 0..at {
      if is_set(is_quiet, slot) { covers(lulls, slot) }
    }

    invariant found.sum(stretch => stretch.size()) == time_before(is_quiet, rule.shortest, at)

    proof plain_quiet.gap_adds_nothing(is_quiet, rule.shortest, at, run.start)
    proof plain_quiet.run_adds_its_size(is_quiet, rule.shortest, run.start, run.end)
    lulls.push(run)
    if run.size() >= rule.shortest { found.push(run) }
    at = run.end
  }

  proof plain_quiet.gap_adds_nothing(is_quiet, rule.shortest, at, levels.size)
  Quiet { levels, rule, lulls, stretches: found }
}

// The number of readings that are in quiet stretches.
pub fn Quiet.total(self) -> Int { @stretches.sum(stretch => stretch.size()) }

// The lulls that there would be in and around `noise`, if all of its readings had been quiet.
pub fn Quiet.lulls_without(self, noise: Span) -> List<Span> {
  require noise.end <= @levels.size

  // Even so, a missing reading isn't quiet.
  claim every lull in result { @is_lull_without(noise, lull) }
  claim every slot in noise.start..noise.end { covers(result, slot) == (@levels[slot] != missing) }
  claim start_in_order(result)
  claim result.is_empty() or noise.start < noise.end

  var start = noise.start, end = noise.end
  if @lull_at(start - 1) is some(before) { start = before.start }
  if @lull_at(end) is some(after) { end = after.end }

  recorded = Band { above: missing, up_to: max_level }
  var found = List<Span>(), at = noise.start
  while kernels.next_run(@levels[..noise.end], at, recorded) is some(run) {
    invariant noise.start <= at <= noise.end
    invariant at == noise.start or at == noise.end or @levels[at] == missing
    invariant every lull in found { lull.start < at and @is_lull_without(noise, lull) }
    invariant every slot in noise.start..at { @levels[slot] == missing or covers(found, slot) }

    found.push(Span {
      start: if run.start == noise.start { start } else { run.start },
      end: if run.end == noise.end { end } else { run.end },
    })

    at = run.end
  }

  found
}

pub spec fn Quiet.is_lull_without(self, noise: Span, lull: Span) -> Bool {
  is_quiet = quiet_slots(@levels, @rule.limit)
  is_whole(is_quiet, lull)
    and is_recorded(@levels, lull)
    and lull.start < noise.end
    and noise.start < lull.end
    and every slot in lull.start..lull.end { is_set(is_quiet, slot) or noise.has(slot) }
}

spec fn is_recorded(levels: [Level], span: Span) -> Bool {
  span.end <= levels.size and every at in span.start..span.end { levels[at] != missing }
}

fn Quiet.lull_at(self, slot: Int) -> Span? {
  claim if result is some(lull) { @lulls.has(lull) and lull.start <= slot < lull.end }
  claim (result is not none) == is_set(quiet_slots(@levels, @rule.limit), slot)

  lull = try @lulls.get(@lulls.partition_point(each => each.end <= slot))
  if lull.start <= slot < lull.end { lull } else { none }
}

// What these lulls, which may overlap, would add to the total. It only looks at the stretches among
// them, so it's quick if they're close together.
pub fn Quiet.gain_with(self, more: [Span]) -> Int {
  proved require start_in_order(more), every lull in more { lull.start < lull.end <= @levels.size }
  claim result
    == quiet_time(covered_slots(@stretches + more, @levels.size), @rule.shortest)
      - quiet_time(quiet_slots(@levels, @rule.limit), @rule.shortest)

  proof stretches_are_enough(self, [], quiet_slots(@levels, @rule.limit))
  end = more.map(lull => lull.end).max() else return 0
  first = @stretches.partition_point(stretch => stretch.end < more[0].start)
  after_last = @stretches.partition_point(stretch => stretch.start <= end)
  near = @stretches[first..after_last]
  proof far_stretches_add_their_own(self, first, after_last, more)
  proof far_stretches_add_their_own(self, first, after_last, [])
  @joined_total(near, more) - @joined_total(near, [])
}

// The stretches outside `first..end` touch none of these lulls, so their time can be counted apart.
proof fn far_stretches_add_their_own(calm: Quiet, first: Int, end: Int, more: [Span]) {
  require 0 <= first <= end <= calm.stretches.size

  spec far = calm.stretches[..first] + calm.stretches[end..]
  spec all_slots = covered_slots(calm.stretches + more, calm.levels.size)
  spec near_slots = covered_slots(calm.stretches[first..end] + more, calm.levels.size)
  spec far_slots = covered_slots(far, calm.levels.size)

  require every stretch in far {
    every lull in more { stretch.end < lull.start or lull.end < stretch.start }
  }

  claim quiet_time(all_slots, calm.rule.shortest)
    == quiet_time(near_slots, calm.rule.shortest) + quiet_time(far_slots, calm.rule.shortest)

  plain_quiet.separate_runs_add_up(
    all_slots, near_slots, far_slots, calm.rule.shortest, calm.levels.size,
  )
}

// The total if only these two sets of lulls were quiet.
fn Quiet.joined_total(self, stretches: [Span], more: [Span]) -> Int {
  proved require start_in_order(stretches), start_in_order(more)
  proved require every lull in stretches + more { lull.start < lull.end <= @levels.size }
  claim result == quiet_time(covered_slots(stretches + more, @levels.size), @rule.shortest)

  spec is_quiet = covered_slots(stretches + more, @levels.size)
  var total = 0, joined = Span { start: 0, end: 0 }, at: Size = 0, more_at: Size = 0
  while at < stretches.size or more_at < more.size {
    invariant is_joined_up_to(stretches, at, joined) and is_joined_up_to(more, more_at, joined)

    // `joined` is the start of a run of quiet, and `total` has all that came before it.
    invariant not is_set(is_quiet, joined.start - 1)
      and every slot in joined.start..joined.end { is_set(is_quiet, slot) }
    invariant total == time_before(is_quiet, @rule.shortest, joined.start)

    var next = joined
    if more_at == more.size or (at < stretches.size and stretches[at].start < more[more_at].start) {
      (next, at) = (stretches[at], at + 1)
    } else {
      (next, more_at) = (more[more_at], more_at + 1)
    }

    if next.start <= joined.end {
      joined = Span { start: joined.start, end: max(joined.end, next.end) }
    } else {
      proof plain_quiet.run_adds_its_size(is_quiet, @rule.shortest, joined.start, joined.end)
      proof plain_quiet.gap_adds_nothing(is_quiet, @rule.shortest, joined.end, next.start)
      total += @rule.quiet_in(joined)
      joined = next
    }
  }

  proof plain_quiet.run_adds_its_size(is_quiet, @rule.shortest, joined.start, joined.end)
  proof plain_quiet.gap_adds_nothing(is_quiet, @rule.shortest, joined.end, @levels.size)
  total + @rule.quiet_in(joined)
}

// The first `count` spans are in `joined` or before it, and the others start no earlier.
spec fn is_joined_up_to(spans: [Span], count: Int, joined: Span) -> Bool {
  every at, span in spans {
    if at < count { span.end <= joined.end } else { joined.start <= span.start }
  }
}

// `gain_with` passes over the short lulls that no removal touches. This shows that it can.
pub proof fn stretches_are_enough(calm: Quiet, more: [Span], calmed: [Bool]) {
  spec actual = quiet_slots(calm.levels, calm.rule.limit)
  spec kept = covered_slots(calm.stretches + more, calm.levels.size)

  require calmed.size == actual.size, every lull in more { is_whole(actual, lull) }
  require every slot in 0..calmed.size {
    is_set(calmed, slot) == (is_set(actual, slot) or covers(more, slot))
  }

  claim quiet_time(kept, calm.rule.shortest) == quiet_time(calmed, calm.rule.shortest)

  prove every slot in 0..calmed.size {
    is_set(kept, slot) == (covers(calm.stretches, slot) or covers(more, slot))
  }

  prove every lull in calm.lulls {
    every slot in lull.start..lull.end { plain_quiet.run_before(actual, slot + 1) <= lull.size() }
  } by {
    plain_quiet.run_adds_its_size(actual, calm.rule.shortest, lull.start, slot + 1)
  }

  plain_quiet.short_runs_add_nothing(kept, calmed, actual, calm.rule.shortest, calmed.size)
}

fn QuietRule.quiet_in(self, lull: Span) -> Size {
  if lull.size() >= @shortest { lull.size() } else { 0 }
}
