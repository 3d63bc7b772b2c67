import sim
import ./helpers { series }

fn span(start: Size, end: Size) -> Span { Span { start, end } }

fn trial_starts(levels: [Level], visit: Span, also_taken: [Span]) -> List<Int> {
  trials = nearest(visit, free_spans(levels, [visit] + also_taken))
  expect trials.all(trial => trial.size() == visit.size())
  trials.map(trial => Int(trial.start))
}

test "a visit has two trials on each side, and one side never makes up for the other" {
  levels = series([(33, 100)])
  expect trial_starts(levels, span(45, 55), []) == [35, 25, 55, 65]
  expect trial_starts(levels, span(10, 20), []) == [0, 20, 30]
  expect trial_starts(levels, span(9, 19), []) == [19, 29]
  expect trial_starts(levels, span(80, 90), []) == [70, 60, 90]
  expect trial_starts(levels, span(20, 80), []) == []
}

test "a copy with one slot that's missing or taken is passed over" {
  levels = series([(33, 35), (0, 1), (33, 64)])
  expect trial_starts(levels, span(45, 55), [span(74, 76)]) == [25, 15, 55, 85]
}

fn any_span(slots: Int) -> Span {
  start = Sim.below(slots)
  span(start, min(start + 1 + Sim.below(8), slots))
}

test "the trials match trying one copy after another" (_run: u8) {
  levels = series(List.filled_by(12, _ => (sim.one_of([33, 33, 70, 0]), 1 + Sim.below(12))))
  visit = any_span(levels.size)
  taken = List.filled_by(Sim.below(5), _ => any_span(levels.size))
  var expected = List<Int>()
  for step in [-visit.size(), visit.size()] {
    starts = List.filled_by(levels.size, copies => visit.start + (copies + 1) * step)
    expected.extend(
      starts
        .filter(start => {
          List.filled_by(visit.size(), at => start + at).all(slot => {
            (levels.get(slot) else 0) != 0 and not taken.any(each => each.start <= slot < each.end)
          })
        })
        .first_items(2)
    )
  }

  expect trial_starts(levels, visit, taken) == expected
}
