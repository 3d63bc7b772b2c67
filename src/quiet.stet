// Unbroken stretches of quiet.
import ./decibels { Level, max_level, missing }
import ./kernels { Band }
import ./plain_quiet { is_set, quiet_time, time_before }
import ./spans { Span, are_apart, covers }

// A quiet stretch is at least `shortest` readings in a row, all at or below `limit`.
pub data QuietRule { limit: Level, shortest: Size }

// For each slot, whether its reading is quiet.
pub spec fn quiet_slots(levels: [Level], limit: Level) -> [Bool] {
  levels.map(level => level != missing and level <= limit)
}

// The quiet in one meter's night.
pub type Quiet {
  pub readonly levels: [Level],
  pub readonly rule: QuietRule,
  pub readonly lulls: List<Span>,      // every run of quiet readings, however short
  pub readonly stretches: List<Span>,  // the lulls that are long enough to count
}
  claim are_apart(@lulls) and are_apart(@stretches)
  claim every lull in @lulls { is_lull(quiet_slots(@levels, @rule.limit), lull) }
  claim every slot in 0..@levels.size {
    if is_set(quiet_slots(@levels, @rule.limit), slot) { covers(@lulls, slot) }
  }
  claim @stretches == @lulls.filter(lull => lull.size() >= @rule.shortest)
  claim @stretches.sum(stretch => stretch.size())
    == quiet_time(quiet_slots(@levels, @rule.limit), @rule.shortest)

spec fn is_lull(is_quiet: [Bool], span: Span) -> Bool {
  is_whole(is_quiet, span) and every slot in span.start..span.end { is_set(is_quiet, slot) }
}

// The span is in the night, and no quiet slot next to it has been left out.
spec fn is_whole(is_quiet: [Bool], span: Span) -> Bool {
  span.start < span.end <= is_quiet.size
    and not is_set(is_quiet, span.start - 1)
    and not is_set(is_quiet, span.end)
}

pub fn measure(levels: [Level], rule: QuietRule) -> Quiet {
  claim result.levels == levels and result.rule == rule
  claim every stretch in result.stretches { is_quiet_stretch(levels, rule, stretch) }
  claim every lull in result.lulls { is_recorded(levels, lull) }
  claim result.total() <= levels.count(level => level != missing)

  spec is_quiet = quiet_slots(levels, rule.limit)
  band = Band { above: missing, up_to: rule.limit }
  var lulls = List<Span>(), found = List<Span>(), at: Size = 0
  while kernels.next_run(levels, at, band) is some(run) {
    invariant every lull in lulls { is_recorded(levels, lull) }
    invariant every stretch in found { stretch.end <= at }
    invariant found.sum(stretch => stretch.size()) <= levels[..at].count(level => level != missing)
    invariant at == 0 or not is_set(is_quiet, at)
    invariant every lull in lulls { lull.end <= at and is_lull(is_quiet, lull) }
    invariant found == lulls.filter(lull => lull.size() >= rule.shortest)
    invariant are_apart(lulls) and are_apart(found)
    invariant every slot in 0..at {
      if is_set(is_quiet, slot) { covers(lulls, slot) }
    }

    invariant found.sum(stretch => stretch.size()) == time_before(is_quiet, rule.shortest, at)

    proof plain_quiet.gap_adds_nothing(is_quiet, rule.shortest, at, run.start)
    proof plain_quiet.run_adds_its_size(is_quiet, rule.shortest, run.start, run.end)
    lulls.push(run)
    if run.size() >= rule.shortest { found.push(run) }
    at = run.end
  }

  proof plain_quiet.gap_adds_nothing(is_quiet, rule.shortest, at, levels.size)
  Quiet { levels, rule, lulls, stretches: found }
}

spec fn is_quiet_stretch(levels: [Level], rule: QuietRule, span: Span) -> Bool {
  span.end <= levels.size
    and span.end - span.start >= rule.shortest
    and every at in span.start..span.end { levels[at] != missing and levels[at] <= rule.limit }
}

spec fn is_recorded(levels: [Level], span: Span) -> Bool {
  span.end <= levels.size and every at in span.start..span.end { levels[at] != missing }
}

// The number of readings that are in quiet stretches.
pub fn Quiet.total(self) -> Int { @stretches.sum(stretch => stretch.size()) }

// The lulls that there would be in and around `noise`, if all of its readings had been quiet.
pub fn Quiet.lulls_without(self, levels: [Level], noise: Span) -> List<Span> {
  require noise.end <= levels.size

  // Even so, a missing reading isn't quiet.
  claim if every lull in @lulls { is_recorded(levels, lull) } {
    every lull in result { is_recorded(levels, lull) }
  }

  var start = noise.start, end = noise.end
  if @lull_at(start - 1) is some(before) { start = before.start }
  if @lull_at(end) is some(after) { end = after.end }

  recorded = Band { above: missing, up_to: max_level }
  var found = List<Span>(), at = noise.start
  while kernels.next_run(levels[..noise.end], at, recorded) is some(run) {
    found.push(Span {
      start: if run.start == noise.start { start } else { run.start },
      end: if run.end == noise.end { end } else { run.end },
    })

    at = run.end
  }

  found
}

fn Quiet.lull_at(self, slot: Int) -> Span? {
  claim if result is some(lull) { @lulls.has(lull) and lull.start <= slot < lull.end }

  lull = try @lulls.get(@lulls.partition_point(each => each.end <= slot))
  if lull.start <= slot < lull.end { lull } else { none }
}

// What the total would be with these lulls too. They're in order of their starts, and may overlap.
pub fn Quiet.total_with(self, more: [Span]) -> Int {
  var total = 0, joined = Span { start: 0, end: 0 }, stretches = @stretches[..], others = more
  loop {
    var next = joined
    if stretches.first() is some(stretch)
        and (others.is_empty() or stretch.start < others[0].start) {
      (next, stretches) = (stretch, stretches[1..])
    } else if others.first() is some(other) {
      (next, others) = (other, others[1..])
    } else {
      return total + @rule.quiet_in(joined)
    }

    if next.start <= joined.end {
      joined = Span { start: joined.start, end: max(joined.end, next.end) }
    } else {
      total += @rule.quiet_in(joined)
      joined = next
    }
  }
}

fn QuietRule.quiet_in(self, lull: Span) -> Size {
  if lull.size() >= @shortest { lull.size() } else { 0 }
}
