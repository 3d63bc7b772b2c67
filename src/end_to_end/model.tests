// A plain model of the whole report, which shares no code with it. A survey has two meters and
// three nights of an hour, with a reading in whole decibels each minute.
import sim
import server/scenarios { write_file }
import ../helpers { minute_text }
import ./ward_files { Meter, reading_lines, write_lines }

pub data ModelEntry { activity: Int, night: Int, meter: Int?, start: Int, end: Int }
data ModelBang { start: Int, end: Int, near: List<Int> }
pub data ModelNight { night: Int, meter: Int, levels: List<Int>, bangs: List<ModelBang> }

pub fn any_entry(activity: Int) -> ModelEntry {
  start = Sim.below(45)
  meter = sim.one_of<Int?>([none, 0, 1])
  ModelEntry { activity, night: Sim.below(3), meter, start, end: start + 1 + Sim.below(14) }
}

// Lulls, with a brief bang or a gap after each.
pub fn any_night(night: Int, meter: Int, entries: [ModelEntry]) -> ModelNight {
  here = entries.filter(entry => entry.night == night and (entry.meter else meter) == meter)
  var levels = List<Int>(), bangs = List<ModelBang>()
  while levels.size < 45 {
    levels.grow_by(1 + Sim.below(12), sim.one_of([30, 40]))
    (start, level) = (levels.size, sim.one_of([70, 47, 0]))
    levels.grow_by(1 + Sim.below(3), level)
    around = here.filter(entry => entry.start - 2 < levels.size and start < entry.end + 2)
    near = Set.of(around.map(entry => entry.activity)).keys()
    if level != 0 { bangs.push(ModelBang { start, end: levels.size, near }) }
  }

  levels.grow_to(60, sim.one_of([35, 0]))
  ModelNight { night, meter, levels, bangs }
}

pub fn ModelNight.quiet_without(self, removed: [ModelBang]) -> Int {
  var levels = copy @levels
  for bang in removed {
    for minute in bang.start..bang.end { levels[minute] = 30 }
  }

  levels
    .split_where(level => level == 0 or level > 40)
    .sum(lull => if lull.size >= 10 { lull.size } else { 0 })
}

// How many of the bangs are chosen, and the minutes of quiet that removing them restores.
fn tally(nights: [ModelNight], is_chosen: fn([Int]) -> Bool) -> (Int, Int) {
  var count = 0, restored = 0
  for each in nights {
    chosen = each.bangs.filter(bang => is_chosen(bang.near))
    count += chosen.size
    restored += each.quiet_without(chosen) - each.quiet_without([])
  }

  (count, restored)
}

pub fn minutes_text(minutes: Int) -> Text { "{minutes / 60}:{(minutes % 60).zero_pad(2)}:00" }

fn time_on(night: Int, minute: Int) -> Text { minute_text(night * 24 * 60 + minute) }

pub fn ranking(nights: [ModelNight], entries: [ModelEntry]) -> List<Text> {
  ranked = List
    .filled_by(3, activity => {
      (own, restored) = tally(nights, near => near == [activity])
      (either, with_shared) = tally(nights, near => near.has(activity))
      dates = Set.of(entries.filter(entry => entry.activity == activity).map(entry => entry.night))
      lengths = "{minutes_text(restored)} {minutes_text(with_shared)}"
      (-restored, -with_shared, "job{activity} {dates.size} {own} {either - own} {lengths}")
    })
    .sorted()
  List.filled_by(3, place => "{place + 1} {ranked[place].2}")
}

// The kinds are removed one after another.
pub fn totals(nights: [ModelNight]) -> List<Text> {
  own = tally(nights, near => near.size == 1)
  in_diary = tally(nights, near => near.size >= 1)
  all = tally(nights, _ => true)
  [
    "One activity {own.0} {minutes_text(own.1)}",
    "Shared {in_diary.0 - own.0} {minutes_text(in_diary.1 - own.1)}",
    "Not in the diary {all.0 - in_diary.0} {minutes_text(all.1 - in_diary.1)}",
    "Total {all.0} {minutes_text(all.1)}",
  ]
}

pub fn average(nights: [ModelNight]) -> F64 {
  recorded = nights.flat_map(each => each.levels.filter(level => level != 0))
  var energy = 0.0
  for level in recorded { energy += F64(10).pow(F64(level) / 10.0) }
  10.0 * (energy / F64(recorded.size)).log10()
}

pub fn write_survey(nights: [ModelNight], entries: [ModelEntry], order: [Int]) {
  var lines = List<Text>()
  for night in order {
    meters = nights[2 * night..][..2].map(each => Meter {
      name: "bay{each.meter}",
      cells: each.levels.map(level => "{level}"),
    })

    more = reading_lines(meters, time_on(night, 0))
    lines.extend(if lines.is_empty() { more } else { more[1..] })
  }

  var text = "start,end,activity,meter\n"
  for entry in entries {
    text += "{time_on(entry.night, entry.start)},{time_on(entry.night, entry.end)},"
    text += "job{entry.activity},{entry.meter.map(meter => "bay{meter}") else ""}\n"
  }

  write_lines("levels", lines)
  write_file("diary", text)
}

// What follows adds --beyond-chance to the model. An allowance is in seconds, or none if unchecked.
fn ModelNight.around(self, minute: Int, entries: [ModelEntry]) -> List<Int> {
  here = entries.filter(entry => entry.night == @night and (entry.meter else @meter) == @meter)
  around = here.filter(entry => entry.start - 2 <= minute < entry.end + 2)
  Set.of(around.map(entry => entry.activity)).keys()
}

// The seconds that a copy of a visit gains, if it's a trial.
fn ModelNight.trial_gain(self, start: Int, end: Int, entries: [ModelEntry]) -> Int? {
  for minute in start..end {
    if (@levels.get(minute) else 0) == 0 or @around(minute, entries) != [] { return none }
  }

  removed = @bangs.filter(bang => bang.start < end and start < bang.end)
  if removed.any(bang => bang.near != []) { return none }
  60 * (@quiet_without(removed) - @quiet_without([]))
}

fn ModelNight.allowances(self, activity: Int, entries: [ModelEntry]) -> List<Int?> {
  minutes = List.filled_by(60, minute => minute)
  var allowances = List<Int?>()
  for visit in minutes.split_where(minute => @around(minute, entries) != [activity]) {
    recorded = visit.count(minute => @levels[minute] != 0)
    if recorded == 0 { continue }

    var gains = List<Int>()
    for step in [-visit.size, visit.size] {
      starts = minutes.map(copies => visit[0] + (copies + 1) * step)
      on_this_side = starts.filter_map(start => @trial_gain(start, start + visit.size, entries))
      gains.extend(on_this_side.first_items(2))
    }

    allowances.push(
      if gains == [] { none } else { gains.sum() * recorded / (gains.size * visit.size) }
    )
  }

  allowances
}

// The seconds of quiet restored, less those allowed.
fn seconds_beyond(nights: [ModelNight], activity: Int, entries: [ModelEntry]) -> Int {
  allowed = nights.flat_map(each => each.allowances(activity, entries)).sum(each => each else 0)
  60 * tally(nights, near => near == [activity]).1 - allowed
}

fn seconds_text(seconds: Int) -> Text {
  "{seconds / 3600}:{(seconds / 60 % 60).zero_pad(2)}:{(seconds % 60).zero_pad(2)}"
}

// Each activity and its row, in order.
pub fn chance_ranking(nights: [ModelNight], entries: [ModelEntry]) -> List<(Int, Text)> {
  ranked = List
    .filled_by(3, activity => {
      restored = 60 * tally(nights, near => near == [activity]).1
      with_shared = tally(nights, near => near.has(activity)).1
      visits = nights.flat_map(each => each.allowances(activity, entries))
      allowed = visits.sum(each => each else 0)
      beyond = max(restored - allowed, 0)
      visited = nights.chunks(2)
        .filter(night => { night.any(each => each.allowances(activity, entries) != []) })

      above = visited.count(night => seconds_beyond(night, activity, entries) > 0)
      counts = "{visits.size} {visits.count(each => each is none)}"
      lengths = [restored, allowed, beyond].map(seconds_text).join(" ")
      row = "job{activity} {counts} {lengths} {above} of {visited.size}"
      (-beyond, -restored, -with_shared, activity, row)
    })
    .sorted()
  List.filled_by(3, place => (ranked[place].3, "{place + 1} {ranked[place].4}"))
}

// The percentages before and after a change on the last night.
pub fn chance_change(nights: [ModelNight], activity: Int, entries: [ModelEntry]) -> List<F64> {
  var totals = [0.0, 0.0], weights = 0
  for meter in 0..2 {
    sides: List<List<ModelNight>> = [[nights[meter], nights[2 + meter]], [nights[4 + meter]]]
    recorded = sides.map(side => side.sum(each => each.levels.count(level => level != 0)))
    weight = min(recorded[0], recorded[1])
    weights += weight
    for at, side in sides {
      totals[at] += F64(weight * seconds_beyond(side, activity, entries)) / F64(60 * recorded[at])
    }
  }

  totals.map(total => max(100.0 * total / F64(weights), 0.0))
}

// The nights that the first meter would have recorded, had it read this many decibels higher.
pub fn corrected(nights: [ModelNight], amount: Int) -> List<ModelNight> {
  nights.map(each => ModelNight {
    ..each,
    levels: each.levels.map(level => if each.meter == 0 and level > 0 {
      level + amount
    } else {
      level
    }),
  })
}
