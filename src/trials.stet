// Finds times near a visit that show what its part of the night lost anyway.
import ./decibels { Level, max_level, missing }
import ./kernels { Band }
import ./spans { Span, are_apart, covers }

const trials_on_each_side = 2

pub spec fn is_free(levels: [Level], taken: [Span], slot: Int) -> Bool {
  0 <= slot < levels.size and levels[slot] != missing and not covers(taken, slot)
}

// The spans are in order, and hold exactly the free slots before `end`.
pub spec fn are_free_up_to(free: [Span], levels: [Level], taken: [Span], end: Int) -> Bool {
  are_apart(free)
    and (every span in free {
      span.start < span.end <= end
        and every slot in span.start..span.end { is_free(levels, taken, slot) }
    })
    and every slot in 0..end {
      if is_free(levels, taken, slot) { covers(free, slot) }
    }
}

// Every unbroken run of slots that have a reading and aren't taken, in order.
pub fn free_spans(levels: [Level], taken: [Span]) -> List<Span> {
  proved require every span in taken { span.start < span.end }
  claim are_free_up_to(result, levels, taken, levels.size)
  claim every span in result {
    every other in taken { not span.overlaps(other) }
  }

  sorted = taken.sorted_by(each => each.start)
  var free = List<Span>(), start: Size = 0
  for at, span in sorted {
    invariant are_free_up_to(free, levels, taken, start)
    invariant every each in free { each.end < start and each.end <= levels.size }
    invariant every each in sorted[..at] { each.end <= start }

    if start < span.start {
      free.append(recorded_runs(levels, Span { start, end: span.start }))
    }

    start = max(start, span.end)
  }

  free + recorded_runs(levels, Span { start, end: levels.size })
}

fn recorded_runs(levels: [Level], within: Span) -> List<Span> {
  claim are_apart(result)
  claim every run in result {
    within.start <= run.start < run.end <= within.end
      and every slot in run.start..run.end { is_free(levels, [], slot) }
  }

  claim every slot in within.start..within.end { covers(result, slot) == is_free(levels, [], slot) }

  recorded = Band { above: missing, up_to: max_level }
  var runs = List<Span>(), at = within.start
  while kernels.next_run(levels[..within.end], at, recorded) is some(run) {
    invariant within.start <= at <= within.end and are_apart(runs)
    invariant at == within.start or at == within.end or levels[at] == missing
    invariant every each in runs {
      within.start <= each.start < each.end <= at
        and every slot in each.start..each.end { is_free(levels, [], slot) }
    }

    invariant every slot in within.start..at { covers(runs, slot) == is_free(levels, [], slot) }

    runs.push(run)
    at = run.end
  }

  runs
}

// It's the visit, moved by a whole multiple of its length.
pub spec fn is_copy(trial: Span, visit: Span) -> Bool {
  trial.size() == visit.size() > 0 and (trial.start - visit.start).floor_mod(visit.size()) == 0
}

spec fn is_trial(trial: Span, visit: Span, free: [Span]) -> Bool {
  is_copy(trial, visit) and any span in free { span.start <= trial.start and trial.end <= span.end }
}

// The nearest copies of the visit on each side that lie in free time. Going by the free spans
// passes over a long gap in one step, however short the visit is.
pub fn nearest(visit: Span, free: [Span]) -> List<Span> {
  require visit.start < visit.end
  claim every trial in result { is_trial(trial, visit, free) }

  split = free.partition_point(span => span.start < visit.start)
  earlier_trials(visit, free[..split]) + later_trials(visit, free[split..])
}

fn earlier_trials(visit: Span, free: [Span]) -> List<Span> {
  require visit.start < visit.end
  claim every trial in result { is_trial(trial, visit, free) }

  size = visit.size()
  var found = List<Span>()
  for span in reverse free {
    if span.size() < size { continue }
    var end = visit.start - (visit.start - span.end).round_up(size)
    while end - size >= span.start {
      invariant end <= span.end and (end - visit.start).floor_mod(size) == 0

      found.push(Span { start: end - size, end })
      if found.size == trials_on_each_side { return found }
      end -= size
    }
  }

  found
}

fn later_trials(visit: Span, free: [Span]) -> List<Span> {
  require visit.start < visit.end
  claim every trial in result { is_trial(trial, visit, free) }

  size = visit.size()
  var found = List<Span>()
  for span in free {
    if span.size() < size { continue }
    var start = visit.end + (span.start - visit.end).round_up(size)
    while start + size <= span.end {
      invariant span.start <= start and (start - visit.start).floor_mod(size) == 0

      found.push(Span { start, end: start + size })
      if found.size == trials_on_each_side { return found }
      start += size
    }
  }

  found
}
