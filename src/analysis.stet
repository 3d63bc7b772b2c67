// Works out all that the report says about each meter's night.
import parallel
import time
import ./blame { Blamed, Cost, Totals, WhatIf }
import ./calendar { Night }
import ./chance { Chance }
import ./corrections { Offsets }
import ./daytime { Daytime }
import ./decibels { Level, missing }
import ./diary { Diary, Window }
import ./disturbances { DisturbanceRule, Surroundings }
import ./loudness { Loudness }
import ./plain_quiet { quiet_time }
import ./quiet { QuietRule }
import ./spans { covers }
import ./survey { Survey }

pub data Rules {
  limits: List<Level>,
  quiet: QuietRule,
  disturbance: DisturbanceRule,
  allows_for_chance: Bool = false,
  offsets: Offsets = Offsets([]),
} where quiet.limit == disturbance.quiet_limit

pub type MeterNight {
  pub readonly night: Night,
  pub readonly meter: Size,
  pub readonly loudness: Loudness,
  pub readonly peak_slot: Size,
  pub readonly stretches: Size,
  pub readonly quiet: Int,
  pub readonly longest_quiet: Int,
  pub readonly disturbances: List<Blamed>,      // These are left out unless they're to be listed.
  pub readonly found: ProofOnly<List<Blamed>>,  // the disturbances, listed or not
  pub readonly long_disturbances: Size,         // how many are longer than --brief
  pub readonly costs: List<Cost>,               // one for each activity
  pub readonly chances: List<Chance>,           // the same, or empty unless they're asked for
  pub readonly totals: Totals,
  pub readonly windows: List<Window>,
}
  // Each disturbance is counted once, and as shared exactly if it's near two activities.
  claim every each in @found { each.cause.fits(each.disturbance.span, @windows) }
  claim @totals.own.disturbances == @found.count(each => each.cause is :activity(_))
  claim @totals.own.disturbances == @costs.sum(cost => cost.own)
  claim @totals.shared.disturbances == count_near_two(@found, @windows)
  claim @totals.own.disturbances + @totals.shared.disturbances + @totals.unexplained.disturbances
    == @found.size

  // No removal costs quiet, or gains more than the recorded time that wasn't quiet.
  claim every cost in @costs {
    0 <= cost.restored <= cost.restored_with_shared <= @loudness.recorded - @quiet
  }
  claim every each in @chances { each.allowed_ms >= 0 }
  claim @totals.own.restored >= 0
    and @totals.shared.restored >= 0
    and @totals.unexplained.restored >= 0
  claim @totals.own.restored + @totals.shared.restored + @totals.unexplained.restored
    <= @loudness.recorded - @quiet

pub spec fn count_near_two(found: [Blamed], windows: [Window]) -> Int {
  found.count(each => blame.is_near_two(each.disturbance.span, windows))
}

// The results are in order of night, and then of meter.
pub fn analyze(ward: Survey, ward_diary: Diary, rules: Rules) -> List<MeterNight> {
  jobs = ward.sorted_nights()
    .flat_map(night => List.filled_by(ward.meters.size, meter => (night, meter)))
  parallel.map(jobs, ((night, meter)) => {
    var levels = ward.levels(night, meter)
    correct_and_analyze(
      ward,
      night,
      meter,
      edit levels,
      ward.daytime(night, meter),
      ward_diary,
      rules,
    )
  })
}

// One of that night's levels would be corrected to over 200 dB.
pub data Overcorrected { meter: Text, night: time.Date }

// The levels are corrected only now that every file's are merged, so that a correction can't hide a
// contradiction.
pub fn correct_and_analyze(
  ward: Survey,
  night: Night,
  meter: Size,
  edit levels: [Level],
  outside: Daytime,
  ward_diary: Diary,
  rules: Rules,
) -> MeterNight {
  require meter < ward.meters.size

  spec offset = rules.offsets.for_meter(ward.meters[meter])
  claim fails == corrections.is_too_loud(old levels, offset)
  claim if succeeds { corrections.are_corrected(old levels, offset, levels) }
  claim if succeeds {
    identical(
      result,
      analyze_night(night, meter, levels, outside.corrected(offset), ward_diary, rules),
    )
  }

  name = ward.meters[meter]
  amount = rules.offsets.for_meter(name)
  corrections.apply(edit levels, amount) catch _ {
    fail Overcorrected { meter: name, night: night.date }
  }

  analyze_night(night, meter, levels, outside.corrected(amount), ward_diary, rules)
}

pub fn analyze_night(
  night: Night,
  meter: Size,
  levels: [Level],
  outside: Daytime,
  ward_diary: Diary,
  rules: Rules,
) -> MeterNight {
  require levels.size <= night.slots
  claim result.night == night and result.meter == meter
  claim ward_diary.has_windows(night, meter, result.windows)
  claim result.loudness.recorded == levels.count(level => level != missing)
  claim result.loudness.above == rules.limits.map(limit => levels.count(level => level > limit))
  claim levels.get(result.peak_slot) == result.loudness.peak
    and every level in levels { level <= result.loudness.peak }
  claim result.quiet
    == quiet_time(quiet.quiet_slots(levels, rules.quiet.limit), rules.quiet.shortest)
  claim result.longest_quiet <= result.quiet
  claim disturbances.are_distinct(
    result.found.map(each => each.disturbance),
    levels,
    rules.disturbance,
  )
  claim every each in result.found {
    span = each.disturbance.span
    in_night = result.windows.filter(window => window.is_marked).map(window => window.span)
    span.size() <= max(rules.disturbance.longest, 2 * span.slots_in(in_night))
  }

  claim disturbances.calm_whole_noises(
    result.found.map(each => each.disturbance),
    levels,
    rules.disturbance.quiet_limit,
  )
  claim result.long_disturbances
    == result.found.count(each => each.disturbance.span.size() > rules.disturbance.longest)
  claim if rules.disturbance.is_listed { result.disturbances == result.found }
  claim result.totals.is_right(levels, rules.quiet, result.found)
  claim result.costs.size == ward_diary.activities.size
  claim every activity, cost in result.costs {
    cost.is_right(levels, rules.quiet, result.found, result.windows, activity)
  }

  // Like the quiet, the average and the background owe nothing to the daytime or the diary.
  claim identical(result.loudness, loudness.measure(levels, rules.limits))

  // Chance only allows for what the disturbances that aren't in the diary cost.
  claim every each in result.chances {
    unexplained = result.found.filter(one => one.cause is :unexplained)
    each.is_within(blame.plain_restored(levels, rules.quiet, unexplained) * night.interval_ms)
  }

  measured = loudness.measure(levels, rules.limits)
  calm = quiet.measure(levels, rules.quiet)
  windows = ward_diary.windows(night, meter)
  surroundings = Surroundings {
    daytime: outside,
    marked: ward_diary.marked_time(outside.widened(night), meter),
  }

  found = disturbances.find(levels, calm.lulls, rules.disturbance, surroundings)
  spec marked_in_night = windows.filter(window => window.is_marked).map(window => window.span)
  proof widening_keeps_marks(
    ward_diary,
    night,
    meter,
    windows,
    surroundings,
    outside.widened(night),
  )
  prove every each in found {
    surroundings.marked_in(each.span) == each.span.slots_in(marked_in_night)
  } by {
    spans.shift_keeps_count(marked_in_night, surroundings.marked, outside.evening.size, each.span)
  }

  blamed =
    found.map(disturbance => Blamed { disturbance, cause: blame.cause(disturbance.span, windows) })
  what_if = WhatIf(calm, blamed)
  costs = what_if.costs(windows, ward_diary.activities.size)
  totals = what_if.totals()
  MeterNight {
    night,
    meter,
    loudness: measured,
    peak_slot: levels.find(measured.peak) else panic("a surveyed night has at least one slot"),
    stretches: calm.stretches.size,
    quiet: calm.total(),
    longest_quiet: calm.stretches.map(stretch => stretch.size()).max() else 0,
    found: proof_only(blamed),
    disturbances: if rules.disturbance.is_listed { blamed } else { [] },
    long_disturbances: blamed.count(
      each => each.disturbance.span.size() > rules.disturbance.longest
    ),
    costs,
    chances: if rules.allows_for_chance {
      chance.estimate(what_if, windows, ward_diary.activities.size, night.interval_ms)
    } else {
      []
    },
    totals,
    windows,
  }
}

// The search counts marked time in widened slots, but those are the same times as the night's.
proof fn widening_keeps_marks(
  ward_diary: Diary,
  night: Night,
  meter: Size,
  windows: [Window],
  surroundings: Surroundings,
  wide: Night,
) {
  spec evening = surroundings.daytime.evening.size
  spec in_night = windows.filter(window => window.is_marked).map(window => window.span)

  require ward_diary.has_windows(night, meter, windows)
  require wide.start == night.start - evening * night.interval_ms
  require wide.interval_ms == night.interval_ms, wide.slots >= evening + night.slots
  require every slot in 0..wide.slots {
    covers(surroundings.marked, slot) == ward_diary.is_marked_at(wide, meter, slot)
  }

  claim every slot in 0..night.slots {
    covers(surroundings.marked, evening + slot) == covers(in_night, slot)
  }

  prove every slot in 0..night.slots {
    ward_diary.is_marked_at(wide, meter, evening + slot)
      == ward_diary.is_marked_at(night, meter, slot)
  }
}

pub fn MeterNight.disturbance_count(self) -> Int { @totals.all().disturbances }
