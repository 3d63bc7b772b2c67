// Ranks the diary's activities by the quiet that they cost, over all meters and nights.
import time
import ./analysis { MeterNight, count_near_two }
import ./blame { Cost, Subtotal, Totals }
import ./layout { section }
import ./report { Report }

pub data Standing { activity: Size, nights: Int, cost: Cost }

// The costliest comes first. A shared disturbance might go on without the activity, so it only
// breaks a tie.
pub fn rank(results: [MeterNight], activities: Size) -> List<Standing> {
  claim result.size == activities
  claim every i in 1..result.size { result[i - 1].outranks(result[i]) }
  claim every activity in 0..activities { result.count(each => each.activity == activity) == 1 }
  claim every each in result { is_total(each.cost, results, each.activity) }
  claim every each in result {
    0 <= each.cost.restored <= each.cost.restored_with_shared <= lost(results)
  }

  standings = List.filled_by(activities, activity => standing(results, activity))
  standings.sorted_by(each => (-each.cost.restored, -each.cost.restored_with_shared))
}

spec fn Standing.outranks(self, other: Standing) -> Bool {
  if @cost.restored != other.cost.restored {
    @cost.restored > other.cost.restored
  } else if @cost.restored_with_shared != other.cost.restored_with_shared {
    @cost.restored_with_shared > other.cost.restored_with_shared
  } else {
    @activity < other.activity
  }
}

spec fn is_total(total: Cost, results: [MeterNight], activity: Size) -> Bool {
  costs = results.map(entry => entry.costs.get(activity) else Cost {})
  total.own == costs.sum(cost => cost.own)
    and total.shared == costs.sum(cost => cost.shared)
    and total.restored == costs.sum(cost => cost.restored)
    and total.restored_with_shared == costs.sum(cost => cost.restored_with_shared)
}

// The recorded time that wasn't quiet.
spec fn lost(results: [MeterNight]) -> Int {
  results.sum(entry => entry.loudness.recorded - entry.quiet)
}

fn standing(results: [MeterNight], activity: Size) -> Standing {
  claim result.activity == activity and is_total(result.cost, results, activity)
  claim 0 <= result.cost.restored <= result.cost.restored_with_shared <= lost(results)

  var nights = Set<time.Date>(), total = Cost {}
  for at, entry in results {
    invariant is_total(total, results[..at], activity)
    invariant 0 <= total.restored <= total.restored_with_shared <= lost(results[..at])

    if entry.windows.any(window => window.activity == activity) { nights.add(entry.night.date) }
    cost = entry.costs[activity]
    total.own += cost.own
    total.shared += cost.shared
    total.restored += cost.restored
    total.restored_with_shared += cost.restored_with_shared
  }

  Standing { activity, nights: nights.size, cost: total }
}

pub fn activities_section(report: Report) -> Text {
  var rows: List<List<Text>> = [
    ["Rank", "Activity", "Nights", "Own", "Shared", "Quiet restored", "With shared"],
  ]
  for place, entry in rank(report.results, report.diary.activities.size) {
    rows.push([
      "{place + 1}",
      report.diary.activities[entry.activity],
      "{entry.nights}",
      "{entry.cost.own}",
      "{entry.cost.shared}",
      report.length(entry.cost.restored),
      report.length(entry.cost.restored_with_shared),
    ])
  }

  section("Activities, by the quiet that removing their own disturbances would restore", 2, rows)
}

// Each disturbance is counted once, however many activities it's near.
fn grand_totals(results: [MeterNight]) -> Totals {
  claim result.shared.disturbances
    == results.sum(entry => count_near_two(entry.found, entry.windows))
  claim result.own.disturbances
    == results.sum(entry => entry.found.count(each => each.cause is :activity(_)))
  claim result.own.disturbances + result.shared.disturbances + result.unexplained.disturbances
    == results.sum(entry => entry.found.size)
  claim result.own.restored >= 0
    and result.shared.restored >= 0
    and result.unexplained.restored >= 0
  claim result.own.restored + result.shared.restored + result.unexplained.restored <= lost(results)

  Totals {
    own: added_up(results, totals => totals.own),
    shared: added_up(results, totals => totals.shared),
    unexplained: added_up(results, totals => totals.unexplained),
  }
}

fn added_up(results: [MeterNight], subtotal: fn(Totals) -> Subtotal) -> Subtotal {
  Subtotal {
    disturbances: results.sum(entry => subtotal(entry.totals).disturbances),
    restored: results.sum(entry => subtotal(entry.totals).restored),
  }
}

pub fn totals_section(report: Report) -> Text {
  totals = grand_totals(report.results)
  rows: List<List<Text>> = [
    ["Cause", "Disturbances", "Quiet restored"],
    totals_row(report, "One activity", totals.own),
    totals_row(report, "Shared", totals.shared),
    totals_row(report, "Not in the diary", totals.unexplained),
    totals_row(report, "Total", totals.all()),
  ]

  section("Totals (each disturbance once, removed in this order)", 1, rows)
}

fn totals_row(report: Report, label: Str, subtotal: Subtotal) -> List<Text> {
  [label, "{subtotal.disturbances}", report.length(subtotal.restored)]
}
