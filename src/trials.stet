// Finds times near a visit that show what its part of the night lost anyway.
import ./decibels { Level, max_level, missing }
import ./kernels { Band }
import ./spans { Span }

const trials_on_each_side = 2

// Every unbroken run of slots that have a reading and aren't taken, in order.
pub fn free_spans(levels: [Level], taken: [Span]) -> List<Span> {
  var free = List<Span>(), start: Size = 0
  for span in taken.sorted_by(each => each.start) {
    if start < span.start {
      free.append(recorded_runs(levels, Span { start, end: span.start }))
    }

    start = max(start, span.end)
  }

  free + recorded_runs(levels, Span { start, end: levels.size })
}

fn recorded_runs(levels: [Level], within: Span) -> List<Span> {
  recorded = Band { above: missing, up_to: max_level }
  var runs = List<Span>(), at = within.start
  while kernels.next_run(levels[..within.end], at, recorded) is some(run) {
    runs.push(run)
    at = run.end
  }

  runs
}

// The nearest copies of the visit on each side that lie in free time. Going by the free spans
// passes over a long gap in one step, however short the visit is.
pub fn nearest(visit: Span, free: [Span]) -> List<Span> {
  split = free.partition_point(span => span.start < visit.start)
  earlier_trials(visit, free[..split]) + later_trials(visit, free[split..])
}

fn earlier_trials(visit: Span, free: [Span]) -> List<Span> {
  size = visit.size()
  var found = List<Span>()
  for span in reverse free {
    if span.size() < size { continue }
    var end = visit.start - (visit.start - span.end).round_up(size)
    while end - size >= span.start {
      found.push(Span { start: end - size, end })
      if found.size == trials_on_each_side { return found }
      end -= size
    }
  }

  found
}

fn later_trials(visit: Span, free: [Span]) -> List<Span> {
  size = visit.size()
  var found = List<Span>()
  for span in free {
    if span.size() < size { continue }
    var start = visit.end + (span.start - visit.end).round_up(size)
    while start + size <= span.end {
      found.push(Span { start, end: start + size })
      if found.size == trials_on_each_side { return found }
      start += size
    }
  }

  found
}
