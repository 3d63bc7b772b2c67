import ./helpers { date, london, series }

const rules = Rules {
  limits: [],
  quiet: QuietRule { limit: 4000, shortest: 10 },
  disturbance: DisturbanceRule {
    quiet_limit: 4000,
    rise: 600,
    longest: 10,
    pause: 1,
    block: 3,
    is_listed: true,
  },
}

// Counts a slot at a time.
fn plain_quiet(is_quiet: [Bool]) -> Int {
  var total = 0, run = 0
  for each in is_quiet {
    run = if each { run + 1 } else { 0 }
    if run == 10 { total += 10 } else if run > 10 { total += 1 }
  }

  total
}

fn plain_quiet_without(levels: [Level], removed: [Blamed]) -> Int {
  plain_quiet(List.filled_by(levels.size, slot => {
    is_calmed = removed.any(each => {
      each.disturbance.span.start <= slot < each.disturbance.span.end
        and each.disturbance.background is some(background)
        and background <= 4000
    })

    levels[slot] != 0 and (levels[slot] <= 4000 or is_calmed)
  }))
}

fn minute_text(minute: Int) -> Text { "2027-01-04 {22 + minute / 60}:{(minute % 60).zero_pad(2)}" }

test "the quiet restored matches a plain model, and nothing is counted twice" (
  runs: [(u8, u8); 24],
  starts: [u8; 5],
) {
  sounds = [30, 70, 30, 0, 35, 48, 30]
  levels = series(runs.map(((sound, size)) => (sounds[sound % 7], Int(size) % 13 + 1)))
  var text = "start,end,activity\n"
  for at, start in starts {
    text += "{minute_text(start % 110)},{minute_text(start % 110 + 9)},job {at % 3}\n"
  }

  schedule = diary.parse(text, Survey(london()), 0)
  found = analyze_night(london().night(date("2027-01-04")), 0, levels, schedule, rules)

  actual = plain_quiet_without(levels, [])
  expect found.quiet == actual
  expect found.totals.all().restored == plain_quiet_without(levels, found.disturbances) - actual
  expect actual + found.totals.all().restored <= found.loudness.recorded
  expect found.costs.sum(cost => cost.own) == found.totals.own.disturbances
  expect found.costs.sum(cost => cost.shared) >= 2 * found.totals.shared.disturbances
  for activity, cost in found.costs {
    own = found.disturbances.filter(each => each.cause == :activity(activity))
    expect cost.restored == plain_quiet_without(levels, own) - actual
    expect cost.restored <= cost.restored_with_shared <= found.totals.all().restored
  }
}
