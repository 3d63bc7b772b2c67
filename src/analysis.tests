import sim
import ./helpers { date, london, minute_rules, minute_text, series }
import ./spans { Span }

// Counts a slot at a time.
fn plain_quiet(is_quiet: [Bool]) -> Int {
  var total = 0, run = 0
  for each in is_quiet {
    run = if each { run + 1 } else { 0 }
    if run == 10 { total += 10 } else if run > 10 { total += 1 }
  }

  total
}

fn plain_quiet_without(levels: [Level], removed: [Blamed]) -> Int {
  plain_quiet(List.filled_by(levels.size, slot => {
    is_calmed = removed.any(each => {
      each.disturbance.span.start <= slot < each.disturbance.span.end
        and each.disturbance.background is some(background)
        and background <= 4000
    })

    levels[slot] != 0 and (levels[slot] <= 4000 or is_calmed)
  }))
}

test "the quiet restored matches a plain model, and nothing is counted twice" (
  runs: [(u8, u8); 24],
  starts: [u8; 5],
) {
  sounds = [30, 70, 30, 0, 35, 48, 30]
  levels = series(runs.map(((sound, size)) => (sounds[sound % 7], Int(size) % 13 + 1)))
  var text = "start,end,activity\n"
  for at, start in starts {
    text += "{minute_text(start % 110)},{minute_text(start % 110 + 9)},job {at % 3}\n"
  }

  ward_diary = diary.parse(text, Survey(london()), 0)
  found = analyze_night(
    london().night(date("2027-01-04")),
    0,
    levels,
    Daytime {},
    ward_diary,
    minute_rules,
  )

  actual = plain_quiet_without(levels, [])
  expect found.quiet == actual
  expect found.totals.all().restored == plain_quiet_without(levels, found.disturbances) - actual
  expect actual + found.totals.all().restored <= found.loudness.recorded
  expect found.costs.sum(cost => cost.own) == found.totals.own.disturbances
  expect found.costs.sum(cost => cost.shared) >= 2 * found.totals.shared.disturbances
  for activity, cost in found.costs {
    own = found.disturbances.filter(each => each.cause == :activity(activity))
    expect cost.restored == plain_quiet_without(levels, own) - actual
    expect cost.restored <= cost.restored_with_shared <= found.totals.all().restored
  }
}

// An entry that's drawn for a test. Its minutes count from 22:00, and its margin is one more.
data Drawn { activity: Int, meter: Str, start: Int, end: Int, is_marked: Bool }

fn any_entries() -> List<Drawn> {
  List.filled_by(Sim.below(7), _ => {
    start = Sim.below(70)
    Drawn {
      activity: Sim.below(2),
      meter: sim.one_of(["", "Bay", "Desk"]),
      start,
      end: start + 1 + Sim.below(25),
      is_marked: Sim.below(2) == 0,
    }
  })
}

fn Drawn.is_at_bay(self, minute: Int) -> Bool {
  @meter != "Desk" and @start - 1 <= minute < @end + 1
}

fn is_half_marked(span: Span, entries: [Drawn]) -> Bool {
  var marked = 0
  for minute in span.start..span.end {
    if entries.any(entry => entry.is_marked and entry.is_at_bay(minute)) { marked += 1 }
  }

  2 * marked >= span.size()
}

fn analyze_bay(
  levels: [Level],
  entries: [Drawn],
  has_column: Bool = true,
  by: Rules = minute_rules,
) -> MeterNight {
  var text = "start,end,activity,meter,{if has_column { "steady" } else { "notes" }}\n"
  for entry in entries {
    text += "{minute_text(entry.start)},{minute_text(entry.end)},job {entry.activity},"
    text += "{entry.meter},{if entry.is_marked { "yes" } else { "no" }}\n"
  }

  ward = survey.Loader(Survey(london()), ["Bay", "Desk"]).finish()
  analyze_night(
    london().night(date("2027-01-04")),
    0,
    levels,
    Daytime {},
    diary.parse(text, ward, 60_000),
    by,
  )
}

fn any_levels() -> List<Level> {
  var runs = List<(Int, Int)>()
  for _ in 0..12 {
    level = sim.one_of([33, 33, 0, 44, 58, 70])
    runs.extend(sim.one_of<List<(Int, Int)>>([
      [(level, 1 + Sim.below(20))],
      [(level, 1), (33, 1)].repeat(1 + Sim.below(10)),
    ]))
  }

  series(runs)
}

test "a long noise is a disturbance exactly if marked entries cover half of it" (is_loud: Bool) {
  start = 1 + Sim.below(40)
  noise = Span { start, end: start + 11 + Sim.below(30) }
  levels = series([(33, start), (if is_loud { 70 } else { 44 }, noise.size()), (33, 20)])
  entries = any_entries()
  found = analyze_bay(levels, entries).disturbances
  if not is_half_marked(noise, entries) {
    expect found == []
    return
  }

  // Every entry counts in deciding whose it is, marked or not.
  near = entries.filter(
    entry => List.filled_by(noise.size(), at => start + at).any(minute => entry.is_at_bay(minute))
  )
  is_shared = near.any(entry => entry.activity != near[0].activity)
  expect found.map(each => (each.disturbance.span, each.cause is :shared)) == [(noise, is_shared)]
}

test "whatever the noise, a long disturbance is half in the marked entries" (_run: u8) {
  entries = any_entries()
  for each in analyze_bay(any_levels(), entries).disturbances {
    span = each.disturbance.span
    expect span.size() <= minute_rules.disturbance.longest or is_half_marked(span, entries)
  }
}

test "with no steady column, every entry counts as marked" (_run: u8) {
  (levels, entries) = (any_levels(), any_entries())
  expect analyze_bay(levels, entries, has_column: false).disturbances
    == analyze_bay(levels, entries.map(entry => Drawn { ..entry, is_marked: true })).disturbances
}

test "marking entries changes nothing that's measured" (_run: u8) {
  (levels, entries) = (any_levels(), any_entries())
  (marked, plain) = (analyze_bay(levels, entries), analyze_bay(levels, entries, has_column: false))
  expect marked.loudness == plain.loudness and marked.peak_slot == plain.peak_slot
  expect (marked.stretches, marked.quiet, marked.longest_quiet)
    == (plain.stretches, plain.quiet, plain.longest_quiet)
}

// The readings are missing from where they end until the night does.
fn analyze_with_chance(start: [Level], entries: [Drawn]) -> MeterNight {
  levels = start + series([(0, 540 - start.size)])
  analyze_bay(levels, entries, by: Rules { ..minute_rules, allows_for_chance: true })
}

test "a disturbance that two trials overlap is removed whole in each" {
  levels = series([(33, 37), (70, 6), (33, 17)])
  round = Drawn { activity: 0, meter: "", start: 21, end: 29, is_marked: false }
  expect analyze_with_chance(levels, [round]).chances
    == [Chance { visits: 1, allowed_ms: 3 * 60_000 }]
}

test "noise that runs on from an activity is no part of its allowance" {
  levels = series([(33, 29), (70, 3), (33, 18), (70, 1), (33, 19)])
  round = Drawn { activity: 0, meter: "", start: 21, end: 29, is_marked: false }
  expect analyze_with_chance(levels, [round]).chances == [Chance { visits: 1, allowed_ms: 15_000 }]
}

test "no visit is allowed more than the noise that's not in the diary costs" (_run: u8) {
  (levels, entries) = (any_levels(), any_entries())
  found = analyze_with_chance(levels, entries)
  stray = found.disturbances.filter(each => each.cause is :unexplained)
  most = (plain_quiet_without(levels, stray) - found.quiet) * 60_000
  for each in found.chances {
    expect 0 <= each.allowed_ms <= most * (each.visits - each.unchecked)
  }
}
