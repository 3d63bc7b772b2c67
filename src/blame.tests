import ./decibels { Level }
import ./helpers { series }
import ./quiet { QuietRule }

const rule = QuietRule { limit: 4000, shortest: 10 }

fn window(activity: Size, start: Size, end: Size) -> Window {
  Window { activity, span: Span { start, end }, is_marked: false }
}

fn cost(
  levels: [Level],
  by: QuietRule,
  blamed: [Blamed],
  windows: [Window],
  activity: Size,
) -> Cost {
  WhatIf(quiet.measure(levels, by), blamed).cost(windows, activity)
}

fn totals(levels: [Level], by: QuietRule, blamed: [Blamed]) -> Totals {
  WhatIf(quiet.measure(levels, by), blamed).totals()
}

fn bang(span: Span, background: Level) -> Disturbance {
  Disturbance { span, peak: 7000, has_quiet_background: background <= 4000, background }
}

// A disturbance of one slot at each of these slots.
fn bangs(slots: [Size], windows: [Window], background: Level = 3000) -> List<Blamed> {
  slots.map(start => {
    span = Span { start, end: start + 1 }
    Blamed { disturbance: bang(span, background), cause: cause(span, windows) }
  })
}

test "a disturbance is shared only by different activities that it overlaps" {
  span = Span { start: 10, end: 20 }
  expect cause(span, [window(0, 0, 10), window(1, 20, 30)]) == :unexplained
  expect cause(span, [window(0, 0, 10), window(1, 19, 30)]) == :activity(1)
  expect cause(span, [window(1, 0, 11), window(1, 19, 30)]) == :activity(1)
  expect cause(span, [window(0, 0, 11), window(1, 19, 30)]) == :shared
}

test "a removal restores the short lulls around a disturbance too" {
  levels = series([(30, 6), (70, 1), (30, 6)])
  windows = [window(0, 6, 7)]
  expect cost(levels, rule, bangs([6], windows), windows, 0)
    == Cost { own: 1, restored: 13, restored_with_shared: 13 }
  expect cost(levels, rule, bangs([6], windows), windows, 1) == Cost {}
}

test "a removal restores nothing over a loud background" {
  levels = series([(50, 20), (70, 1), (50, 20)])
  windows = [window(0, 0, 41)]
  expect cost(levels, rule, bangs([20], windows, 5000), windows, 0) == Cost { own: 1 }
}

test "a gap inside a disturbance is still a gap once it's removed" {
  levels = series([(30, 6), (70, 1), (0, 1), (70, 1), (30, 6)])
  disturbance = bang(Span { start: 6, end: 9 }, 3000)
  expect totals(levels, rule, [Blamed { disturbance, cause: :unexplained }]).unexplained.restored
    == 0
}

test "a shared disturbance is in both activities' costs, and once in the totals" {
  levels = series([(30, 6), (70, 1), (30, 6)])
  windows = [window(0, 0, 7), window(1, 6, 13)]
  blamed = bangs([6], windows)
  expect cost(levels, rule, blamed, windows, each(0, 1))
    == Cost { shared: 1, restored_with_shared: 13 }
  nothing = Subtotal { disturbances: 0, restored: 0 }
  expect totals(levels, rule, blamed) == Totals {
    own: nothing,
    shared: Subtotal { disturbances: 1, restored: 13 },
    unexplained: nothing,
  }
}

test "a lull that either of two removals would restore is in the totals once" {
  levels = series([(30, 10), (70, 1), (30, 5), (70, 1), (30, 10)])
  windows = [window(0, 10, 11), window(1, 16, 17)]
  blamed = bangs([10, 16], windows)
  expect cost(levels, rule, blamed, windows, each(0, 1)).restored == 6
  expect totals(levels, rule, blamed).own == Subtotal { disturbances: 2, restored: 7 }
}

// The plain version: the readings as they'd have been if the chosen disturbances had stayed at
// their background.
fn without(levels: [Level], blamed: [Blamed], is_removed: fn(Blamed) -> Bool) -> List<Level> {
  var calmed = copy levels
  for each in blamed {
    if not is_removed(each) { continue }
    for at in each.disturbance.span.start..each.disturbance.span.end {
      calmed[at] = min(calmed[at], each.disturbance.background else 0)
    }
  }

  calmed
}

test "the quiet restored matches a search of the calmed readings" (
  runs: [(u8, u8); 16],
  cuts: [(u8, u8, Bool, Bool); 8],
  shortest: u8,
  during: (u8, u8),
) {
  sounds = [30, 70, 30, 0, 40, 41]
  levels = series(runs.map(((sound, size)) => (sounds[sound % 6], Int(size) % 7 + 1)))
  var blamed = List<Blamed>(), end: Size = 0
  for (gap, size, is_shared, is_over_fan) in cuts {
    span = Span { start: end + gap % 7, end: end + gap % 7 + size % 9 + 1 }
    if span.end > levels.size { break }
    blamed.push(Blamed {
      disturbance: bang(span, if is_over_fan { 4001 } else { 4000 }),
      cause: if is_shared { :shared } else { :unexplained },
    })

    end = span.end
  }

  by = QuietRule { limit: 4000, shortest: shortest % 12 }
  actual = quiet.measure(levels, by)
  for only in [Cause.shared, :unexplained] {
    calmed = without(levels, blamed, each => each.cause == only)
    expect WhatIf(actual, blamed).restored(each => each.cause == only)
      == quiet.measure(calmed, by).total() - actual.total()
  }

  trial = Span { start: during.0 % 60, end: during.0 % 60 + 1 + during.1 % 20 }
  calmed = without(levels, blamed, each => each.disturbance.span.overlaps(trial))
  expect WhatIf(actual, blamed).restored_during(trial)
    == quiet.measure(calmed, by).total() - actual.total()
}
