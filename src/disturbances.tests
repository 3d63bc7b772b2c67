import sim
import ./helpers { series }
import ./quiet

const rule = DisturbanceRule {
  quiet_limit: 4000,
  rise: 600,
  longest: 50,
  pause: 2,
  block: 10,
  is_listed: true,
}

fn search(
  levels: [Level],
  by: DisturbanceRule,
  marked: [Span],
  outside: Daytime = Daytime {},
) -> List<Disturbance> {
  lulls = quiet.measure(levels, quiet.QuietRule { limit: by.quiet_limit, shortest: 1 }).lulls
  find(levels, lulls, by, Surroundings { daytime: outside, marked })
}

fn found_in(runs: [(Int, Int)], marked: [Span] = [], block: SlotCount = 10) -> List<(Int, Int)> {
  search(series(runs), DisturbanceRule { ..rule, block }, marked)
    .map(found => (found.span.start, found.span.end))
}

test "a disturbance takes in all the noise around its peak" {
  levels = series([(33, 100), (41, 2), (60, 3), (41, 2), (33, 100)])
  expect search(levels, rule, []) == [
    Disturbance {
      span: Span { start: 100, end: 107 },
      peak: 6000,
      has_quiet_background: true,
      background: 3300,
    },
  ]
}

test "a disturbance has to break the quiet and stand out from the background" {
  expect found_in([(25, 100), (40, 5), (25, 100)]) == []
  expect found_in([(39, 100), (45, 5), (39, 100)]) == []
  expect found_in([(39, 100), (46, 5), (39, 100)]) == [(100, 105)]
  expect found_in([(50, 100), (56, 5), (57, 1), (50, 100)]) == [(105, 106)]
}

test "bursts with a short pause or gap between them are one disturbance" {
  between = each(33, 0)
  expect found_in([(33, 20), (60, 1), (between, 2), (60, 1), (33, 20)]) == [(20, 24)]
  expect found_in([(33, 20), (60, 1), (between, 3), (60, 1), (33, 20)]) == [(20, 21), (24, 25)]
}

test "joined bursts have the louder of their backgrounds" {
  var found = List<Disturbance>()
  for at, background in each<[Level; 2]>([3000, 4800], [4800, 3000]) {
    span = Span { start: 2 * at, end: 2 * at + 1 }
    found.push(Disturbance {
      span,
      peak: 7000,
      has_quiet_background: background <= 4000,
      background,
    })
  }

  expect found[0].joined_with(found[1]) == Disturbance {
    span: Span { start: 0, end: 3 },
    peak: 7000,
    has_quiet_background: false,
    background: 4800,
  }
}

test "bursts are only joined while they're brief, or half in the diary" {
  beeps = [(60, 1), (33, 1)].repeat(60)
  expect found_in(beeps) == [(0, 49), (50, 99), (100, 119)]
  expect found_in(beeps, [Span { start: 0, end: 60 }]) == [(0, 119)]
}

test "a background at the quiet limit is quiet" {
  expect found_in([(40, 100), (41, 2), (60, 1), (40, 100)]) == [(100, 103)]
}

test "a fan is background, and a bang while it runs is a disturbance" {
  expect found_in([(33, 100), (48, 50), (33, 100)]) == [(100, 150)]
  expect found_in([(33, 100), (48, 51), (33, 100)]) == []
  expect search(series([(33, 100), (48, 60), (70, 2), (48, 60), (33, 100)]), rule, []) == [
    Disturbance {
      span: Span { start: 160, end: 162 },
      peak: 7000,
      has_quiet_background: false,
      background: 4800,
    },
  ]
}

test "a bang's background is the innermost of the steady noises that it's in" {
  levels = series([(33, 100), (70, 1), (52, 60), (44, 100), (33, 100)])
  expect search(levels, rule, []).map(each => (each.span.start, each.background)) == [(100, 5200)]
}

test "a bang in a fan keeps the background around it, if that's higher" {
  levels = series([(33, 100), (44, 100), (48, 40), (70, 1), (48, 40), (33, 100)])
  expect search(levels, rule, []).map(each => (each.span.start, each.background)) == [(240, 4800)]
}

test "bursts that are joined across a steady noise don't turn it into quiet" {
  levels = series([(33, 20), (70, 20), (33, 1), (44, 6), (33, 1), (70, 1), (33, 20)])
  by = DisturbanceRule { ..rule, longest: each(5, 6), pause: 10 }
  is_brief = by.longest == 6
  expect search(levels, by, [Span { start: 20, end: 40 }]) == [
    Disturbance {
      span: Span { start: 20, end: 49 },
      peak: 7000,
      has_quiet_background: is_brief,
      background: if is_brief { 3300 } else { 4400 },
    },
  ]
}

test "a fan that runs for most of the night doesn't hide a bang before it starts" {
  expect found_in([(30, 20), (50, 3), (30, 20), (48, 500)]) == [(20, 23)]
  expect found_in([(30, 20), (70, 3), (45, 2), (30, 20), (48, 500)]) == [(20, 25)]
}

test "a bang between two dips in a fan isn't its own background" {
  expect found_in([(30, 80), (41, 59), (40, 1), (70, 2), (40, 1), (41, 40)], block: 20)
    == [(140, 142)]
}

test "missing readings don't cut a fan into disturbances" {
  expect found_in([(33, 100), (48, 60), (0, 1), (48, 9), (70, 1), (48, 9), (0, 1), (48, 60)])
    == [(170, 171)]
}

test "a dropped reading doesn't make the start of a fan a disturbance" {
  expect found_in([(33, 100), (48, 45), (0, 1), (48, 200), (33, 100)]) == []
}

test "dropped readings don't make the middle of a marked noise background" {
  polisher = [(33, 100), (60, 25), (0, 1), (60, 98), (0, 1), (60, 25), (33, 100)]
  expect found_in(polisher, [Span { start: 100, end: 250 }]) == [(100, 250)]
}

test "each burst of a run has to stand out from the background around the run" {
  middle = each(44, 45)
  runs = [(38, 100), (60, 5), (38, 1), (middle, 5), (38, 1), (60, 5), (38, 100)]
  expect found_in(runs) == if middle == 45 { [(100, 117)] } else { [(100, 105), (112, 117)] }
}

test "a run that includes a background noise is judged a noise at a time" {
  runs = [(33, 100), (44, 51), (33, 1), (65, 80), (33, 100)]
  expect found_in(runs, [Span { start: 152, end: 232 }]) == [(152, 232)]
}

test "gaps with noise at both ends don't cut the middle out of a run" {
  half = [(33, 100), (55, 45), (0, 3), (55, 45)]
  expect found_in(half + [(33, 1)] + half.reversed(), [Span { start: 100, end: 287 }], block: 20)
    == [(100, 145), (148, 239), (242, 287)]
}

test "a fan that hovers at the quiet limit isn't a disturbance" {
  expect found_in([(30, 100), (39, 40), (41, 1), (39, 40), (30, 100)]) == []
}

test "long noise is a disturbance if the diary covers half of it" {
  polisher = [(33, 100), (60, 80), (33, 100)]
  expect found_in(polisher, [Span { start: 90, end: 140 }]) == [(100, 180)]
  expect found_in(polisher, [Span { start: 90, end: 139 }]) == []
}

test "a long piece of a marked noise is background if the diary doesn't cover it" {
  runs = [(33, 100), (48, 100), (0, 10), (48, 30), (70, 1), (48, 30), (33, 100)]
  expect found_in(runs, [Span { start: 100, end: 200 }]) == [(100, 200), (240, 241)]
}

test "disturbances are in order, apart, and begin and end with noise" (runs: List<(u8, u8)>) {
  levels = series(runs.map(((level, size)) => (Int(level) % 201, Int(size) % 70)))
  var previous: Span? = none
  for found in search(levels, rule, []) {
    if previous is some(last) {
      is_brief_together = found.span.end - last.start <= rule.longest
      expect found.span.start > last.end + if is_brief_together { rule.pause } else { 0 }
    }

    expect levels[found.span.start] > 4000 and levels[found.span.end - 1] > 4000
    expect levels[found.span.start..found.span.end].max() == found.peak
    expect found.background is some(background) and missing < background < found.peak
    previous = found.span
  }
}

// These tests plant a noise, so they know the answer without searching as the code does.
test "a bang is found whole, whatever happens beyond the lulls around it" (far: [(u8, u8); 2]) {
  (earlier, later) = (Int(far[0].1) * 10, Int(far[1].1) * 10)
  steady = 30 + Sim.below(30)
  dip = (sim.one_of([0, 40]), Sim.below(2))
  tail = if steady <= 40 { 41 } else { steady + 7 }
  peak = max(tail, steady + 7) + Sim.below(20)
  before = [(Int(far[0].0) % 70, earlier), (30, 1), (steady, 90), dip]
  after = [dip, (steady, 90), (30, 1), (Int(far[1].0) % 70, later)]
  start = before.sum(run => run.1)
  expect found_in(before + [(peak, 2), (tail, 1)] + after, block: 30).has((start, start + 3))
}

test "brief gaps in a noise don't change whether it's a disturbance" (is_marked: Bool) {
  var runs: List<(Int, Int)> = [(33, 100), (60, 1 + Sim.below(40))]
  for _ in 0..Sim.below(5) {
    runs.extend([(0, sim.one_of([1, 2, 3, 20, 50])), (60, 1 + Sim.below(40))])
  }

  noise = Span { start: 100, end: series(runs).size }
  levels = series(runs + [(33, 100)])
  found = search(levels, rule, if is_marked { [noise] } else { [] })
  is_disturbance = is_marked or noise.size() <= rule.longest
  for slot, level in levels {
    if level == missing { continue }
    is_found = found.any(each => each.span.start <= slot < each.span.end)
    expect is_found == (is_disturbance and level == 6000)
  }

  expect found.all(each => each.has_quiet_background)
}

// Bursts at these levels, with a dip or a gap of up to a pause between each and the next. The dips
// are too few to make a block of 60 quiet.
fn any_clatter(sounds: [Int], bursts: Int) -> List<(Int, Int)> {
  var runs = List<(Int, Int)>()
  for burst in 0..bursts {
    if burst > 0 {
      runs.extend([(sim.one_of([33, 40, 0]), 1), (33, Sim.below(2))])
    }

    runs.extend([(sim.one_of(sounds), 1), (sim.one_of(sounds), 30 + Sim.below(100))])
  }

  runs
}

const by_second = DisturbanceRule { ..rule, longest: 600, block: 60 }

test "on a quiet ward, a loud noise that's brief or half marked is calmed whole, dips and all" (
  _run: u8,
) {
  clatter = any_clatter([46, 55, 70], 1 + Sim.below(25))
  start = 120 + Sim.below(60)
  noise = Span { start, end: start + series(clatter).size }
  levels = series([(33, start)] + clatter + [(33, 120)])

  // The diary leaves out half of a long noise, which may be its start, its middle or its end.
  left_out = if noise.size() <= by_second.longest { noise.size() } else { noise.size() / 2 }
  cut = start + Sim.below(noise.size() - left_out + 1)
  marked = [Span { start, end: cut }, Span { start: cut + left_out, end: noise.end }]
  peak = levels.max() else missing
  expect search(levels, by_second, marked)
    == [Disturbance { span: noise, peak, has_quiet_background: true, background: 3300 }]
}

test "dips in a long fan leave its middle as background" (_run: u8) {
  fan = any_clatter([44, 45], 20 + Sim.below(20))
  levels = series([(33, 120)] + fan + [(33, 120)])
  middle = Span { start: 240, end: levels.size - 240 }
  for each in search(levels, by_second, []) {
    expect each.span.start < middle.start or each.span.end > middle.end
  }
}

// What's found when the night begins at slot `cut` of the levels, or ends there if they're
// reversed.
fn search_from(levels: [Level], cut: Size, is_morning: Bool) -> List<Disturbance> {
  outside = levels[..cut].reversed().first_items(by_second.longest)
  if is_morning {
    search(levels[cut..].reversed(), by_second, [], Daytime { morning: outside })
  } else {
    search(levels[cut..], by_second, [], Daytime { evening: outside })
  }
}

test "a fan with gaps is background, wherever the night cuts it" (
  is_morning: Bool,
  is_inner: Bool,
) {
  var fan: List<(Int, Int)> = [(55, 700)]
  for _ in 0..Sim.below(4) {
    fan.extend([(0, sim.one_of([1, 3, 100])), (55, 1 + Sim.below(99))])
  }

  levels = series(fan + [(if is_inner { 44 } else { 33 }, 700)])
  expect search_from(levels, Sim.below(series(fan).size), is_morning) == []
}

test "a run that crosses into the daytime has one background only if all of it is brief" (
  is_morning: Bool,
  is_brief: Bool,
) {
  // The night's last block is long enough that the dip there doesn't make it quiet.
  in_night = [(55, 150), (33, 1), (55, 150), (33, 329)]
  before = [(55, if is_brief { 297 } else { 298 }), (sim.one_of([33, 0]), 2)]
  cut = series(before).size - 5 + Sim.below(10)
  calmed = search_from(series(before[..] + in_night), cut, is_morning)
  expect calmed.size == 1 and calmed[0].has_quiet_background
  expect if is_brief { calmed[0].span.size() >= 297 } else { calmed[0].span.size() == 150 }
}

test "a noise anywhere in a fan has the fan as its background" (is_listed: Bool) {
  (steady, earlier, size) = (41 + Sim.below(20), Sim.below(201), 1 + Sim.below(90))
  levels = series([(33, 100), (steady, earlier), (70, size), (steady, 200 - earlier), (33, 100)])
  span = Span { start: 100 + earlier, end: 100 + earlier + size }
  background: Level? = if is_listed { levels[100..300 + size].min() } else { none }
  expect search(levels, DisturbanceRule { ..rule, is_listed }, [span])
    == [Disturbance { span, peak: 7000, has_quiet_background: false, background }]
}

// This asks only what the steady noises are, and not how disturbances are found in them.
test "no removal turns steady noise into quiet" (runs: [(u8, u8); 30], entries: [(u8, u8); 3]) {
  sounds = [33, 44, 33, 70, 0, 52]
  levels = series(runs.map(((sound, size)) => (sounds[sound % 6], Int(size) % 12 + 1)))
  marked = entries.map(((start, size)) => Span { start, end: Int(start) + size % 40 })
  by = DisturbanceRule { ..rule, longest: Sim.below(20), pause: sim.one_of([0, 2, 10, 30]) }
  calmed = search(levels, by, marked).filter(each => each.has_quiet_background)
  for noise in plain_noises(levels, Span { start: 0, end: levels.size }, 4000, by.longest) {
    if noise.size() > max(by.longest, 2 * noise.covered_by(marked)) {
      expect not calmed.any(each => each.span.overlaps(noise))
    }
  }
}

// The plain version sorts for every background, and walks a reading at a time.
fn plain_background(levels: [Level]) -> Level? {
  sorted = levels.filter(level => level != missing).sorted()
  try sorted.get(sorted.size.ceil_div(10) - 1)
}

fn plain_noises(levels: [Level], within: Span, edge: Level, longest_gap: Size) -> List<Span> {
  var noises = List<Span>(), was_loud = false
  for slot in within.start..within.end {
    if levels[slot] == missing { continue }
    if levels[slot] > edge {
      if was_loud and noises.last() is some(last) and slot - last.end <= longest_gap {
        noises[noises.size - 1] = Span { start: last.start, end: slot + 1 }
      } else {
        noises.push(Span { start: slot, end: slot + 1 })
      }
    }

    was_loud = levels[slot] > edge
  }

  noises
}

fn plain_bursts(
  levels: [Level],
  by: DisturbanceRule,
  within: Span,
  edge: Level,
  floor: Level?,  // the L90 of the innermost long noise
  edit found: List<Disturbance>,
) {
  for noise in plain_noises(levels, within, edge, by.longest) {
    plain_judge(levels, by, noise, edge, floor, edit found)
  }
}

fn plain_judge(
  levels: [Level],
  by: DisturbanceRule,
  noise: Span,
  edge: Level,
  floor: Level?,
  edit found: List<Disturbance>,
) {
  first = max(noise.start / by.block - 1, 0) * by.block
  around = levels[first..min((noise.end.ceil_div(by.block) + 1) * by.block, levels.size)]
  background = around.chunks(by.block).filter_map(plain_background).min() else max_level
  if noise.size() > by.longest {
    steady = plain_background(levels[noise.start..noise.end]) else missing
    plain_bursts(levels, by, noise, by.edge(steady), steady, edit found)
  } else if background > edge {
    plain_bursts(levels, by, noise, by.edge(background), floor, edit found)
  } else {
    for span in plain_noises(levels, noise, edge, by.pause) {
      peak = levels[span.start..span.end].max() else missing
      if peak - background <= by.rise { continue }
      burst = Disturbance {
        span,
        peak,
        has_quiet_background: floor is none and background <= by.quiet_limit,
        background: max(background, floor else background),
      }

      plain_add(burst, by, edit found)
    }
  }
}

fn plain_runs(levels: [Level], by: DisturbanceRule) -> List<Span> {
  var runs = List<Span>()
  for noise in plain_noises(
    levels,
    Span { start: 0, end: levels.size },
    by.quiet_limit,
    by.longest,
  ) {
    if runs.last() is some(last) and noise.start - last.end <= by.pause {
      runs[runs.size - 1] = Span { start: last.start, end: noise.end }
    } else {
      runs.push(noise)
    }
  }

  runs
}

fn plain_add(burst: Disturbance, by: DisturbanceRule, edit found: List<Disturbance>) {
  if found.last() is some(last)
      and burst.span.start - last.span.end <= by.pause
      and burst.span.end - last.span.start <= by.longest {
    found[found.size - 1] = last.joined_with(burst)
  } else {
    found.push(burst)
  }
}

test "disturbances match the plain version's" (runs: [(u8, u8); 30], rise: u8, block: u8) {
  sounds = [0, 1, 30, 34, 35, 40, 41, 46, 47, 48, 54, 55, 70, 200]
  levels = series(runs.map(((sound, size)) => (sounds[sound % 14], Int(size) % 20)))
  by = DisturbanceRule {
    ..rule,
    rise: i16([600, 0, 599, 20_000][rise % 4]),
    block: block % 40 + 1,
    longest: 25,
  }

  var expected = List<Disturbance>()
  for run in plain_runs(levels, by) {
    if run.size() <= by.longest {
      plain_judge(levels, by, run, by.quiet_limit, none, edit expected)
    } else {
      plain_bursts(levels, by, run, by.quiet_limit, none, edit expected)
    }
  }

  expect search(levels, by, []) == expected
  expect search(levels, DisturbanceRule { ..by, is_listed: false }, [])
    == expected.map(each => Disturbance { ..each, background: none })
}
