// Windows and visits are both written as (activity, start, end).
fn visits_in(entries: [(Int, Int, Int)]) -> List<(Int, Int, Int)> {
  windows = entries.map(((activity, start, end)) => {
    Window { activity, span: Span { start, end }, is_marked: false }
  })

  find(windows).map(visit => (visit.activity, Int(visit.span.start), Int(visit.span.end)))
}

test "entries for one activity make one visit if they touch" {
  expect visits_in([(1, 10, 20), (1, 0, 10), (1, 2, 4), (1, 21, 30)]) == [(1, 0, 20), (1, 21, 30)]
  expect visits_in([(0, 0, 10), (1, 10, 20)]) == [(0, 0, 10), (1, 10, 20)]
}

test "time that's around two activities is in no visit" {
  expect visits_in([(0, 0, 30), (1, 10, 20)]) == [(0, 0, 10), (0, 20, 30)]
  expect visits_in([(0, 0, 20), (1, 10, 30)]) == [(0, 0, 10), (1, 20, 30)]
  expect visits_in([(0, 5, 10), (1, 5, 10)]) == []
}

test "visits match a walk of one slot at a time" (drawn: List<(u8, u8, u8)>) {
  entries = drawn.first_items(12).map(((activity, start, size)) => {
    (Int(activity) % 3, Int(start) % 40, Int(start) % 40 + 1 + size % 12)
  })

  var expected = List<(Int, Int, Int)>()
  for slot in 0..60 {
    around = entries.filter(((_, start, end)) => start <= slot < end).map(entry => entry.0)
    [only] = Set.of(around).keys() else continue
    if edit expected.last() is some(last) and last.0 == only and last.2 == slot {
      last.2 += 1
    } else {
      expected.push((only, slot, slot + 1))
    }
  }

  expect visits_in(entries) == expected
}
