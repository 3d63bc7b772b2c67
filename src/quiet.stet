// Unbroken stretches of quiet.
import ./decibels { Level, missing }
import ./kernels { Band }
import ./spans { Span }

// A quiet stretch is at least `shortest` readings in a row, all at or below `limit`.
pub data QuietRule { limit: Level, shortest: Size }

pub fn stretches(levels: [Level], rule: QuietRule) -> List<Span> {
  claim every stretch in result { is_quiet_stretch(levels, rule, stretch) }
  claim every i in 1..result.size { result[i - 1].end <= result[i].start }
  claim result.sum(stretch => stretch.size()) <= levels.count(level => level != missing)

  band = Band { above: missing, up_to: rule.limit }
  var found = List<Span>(), at: Size = 0
  while kernels.next_run(levels, at, band) is some(run) {
    invariant every stretch in found { stretch.end <= at }
    invariant every i in 1..found.size { found[i - 1].end <= found[i].start }
    invariant found.sum(stretch => stretch.size()) <= levels[..at].count(level => level != missing)

    if run.size() >= rule.shortest { found.push(run) }
    at = run.end
  }

  found
}

spec fn is_quiet_stretch(levels: [Level], rule: QuietRule, span: Span) -> Bool {
  span.end <= levels.size
    and span.end - span.start >= rule.shortest
    and every at in span.start..span.end { levels[at] != missing and levels[at] <= rule.limit }
}

// The number of readings that are in quiet stretches.
pub fn total(levels: [Level], rule: QuietRule) -> Int {
  claim result <= levels.count(level => level != missing)

  stretches(levels, rule).sum(stretch => stretch.size())
}
