// Ranks the diary's activities by the quiet that they cost beyond chance.
import ./analysis { MeterNight }
import ./blame { Cost }
import ./calendar { IntervalMs }
import ./chance { Chance }
import ./layout { length_text, section }
import ./ranking { Standing }
import ./report { Report }

pub data ChanceStanding {
  activity: Size,
  restored_ms: Int,
  chance: Chance,
  nights: Int,        // on which it has a visit
  nights_above: Int,  // those of them on which it cost more than chance
}

// Only the total is raised to 0, so a night below chance counts against the others.
fn ChanceStanding.beyond_ms(self) -> Int { max(@restored_ms - @chance.allowed_ms, 0) }

spec fn ChanceStanding.is_total(self, results: [MeterNight], interval_ms: Int) -> Bool {
  costs = results.map(entry => entry.costs.get(@activity) else Cost {})
  @restored_ms == costs.sum(cost => cost.restored) * interval_ms
    and @chance.is_sum_of(chances_of(results, @activity))
}

spec fn chances_of(results: [MeterNight], activity: Size) -> [Chance] {
  results.map(entry => entry.chances.get(activity) else Chance {})
}

// The costliest comes first, and ties keep the order of the ranking by quiet restored.
pub fn rank(
  results: [MeterNight],
  activities: Size,
  interval_ms: IntervalMs,
) -> List<ChanceStanding> {
  claim result.size == activities
  claim every activity in 0..activities { result.count(each => each.activity == activity) == 1 }
  claim every each in result { each.is_total(results, interval_ms) }
  claim every each in result { 0 <= each.beyond_ms() <= each.restored_ms }
  claim every i in 1..result.size { result[i - 1].beyond_ms() >= result[i].beyond_ms() }
  claim every each in result { 0 <= each.nights_above <= each.nights }

  ranked = ranking.rank(results, activities)
  standings = ranked.map(plain => standing(results, plain, interval_ms))
  prove every activity in 0..activities {
    standings.count(each => each.activity == activity)
      == ranked.count(each => each.activity == activity)
  }

  standings.sorted_by(each => -each.beyond_ms())
}

fn standing(results: [MeterNight], plain: Standing, interval_ms: IntervalMs) -> ChanceStanding {
  claim result.activity == plain.activity
    and result.restored_ms == plain.cost.restored * interval_ms
  claim result.chance.is_sum_of(chances_of(results, plain.activity))
  claim result.chance.allowed_ms >= 0 and 0 <= result.nights_above <= result.nights

  activity = plain.activity
  var nights = 0, nights_above = 0
  for night in results.chunks_by(entry => entry.night.date) {
    chance = total_chance(night, activity)
    if chance.visits == 0 { continue }
    nights += 1
    restored = night.sum(entry => entry.costs[activity].restored)
    if restored * interval_ms > chance.allowed_ms { nights_above += 1 }
  }

  ChanceStanding {
    activity,
    restored_ms: plain.cost.restored * interval_ms,
    chance: total_chance(results, activity),
    nights,
    nights_above,
  }
}

fn total_chance(results: [MeterNight], activity: Size) -> Chance {
  claim result.is_sum_of(chances_of(results, activity)) and result.allowed_ms >= 0

  var total = Chance {}
  for entry in results { total.add(entry.chances[activity]) }
  total
}

pub fn activities_section(report: Report) -> Text {
  var rows: List<List<Text>> = [
    [
      "Rank", "Activity", "Visits", "Unchecked", "Quiet restored", "By chance", "Beyond chance",
      "Nights above",
    ],
  ]
  activities = report.diary.activities
  for place, entry in rank(report.results, activities.size, report.ward.calendar.interval_ms) {
    rows.push([
      "{place + 1}",
      activities[entry.activity],
      "{entry.chance.visits}",
      "{entry.chance.unchecked}",
      length_text(entry.restored_ms),
      length_text(entry.chance.allowed_ms),
      length_text(entry.beyond_ms()),
      "{entry.nights_above} of {entry.nights}",
    ])
  }

  section("Activities, by the quiet that they cost beyond chance", 2, rows)
}
