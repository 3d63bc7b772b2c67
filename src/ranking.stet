// Ranks the diary's activities by the quiet that they cost, over all meters and nights.
import time
import ./analysis { MeterNight }
import ./blame { Cost, Tally, Totals }
import ./layout { section }
import ./report { Report }

pub data Standing { activity: Size, nights: Int, cost: Cost }

// The costliest comes first. A shared disturbance might go on without the activity, so it only
// breaks a tie.
pub fn rank(results: [MeterNight], activities: Size) -> List<Standing> {
  claim result.size == activities
  claim every i in 1..result.size { result[i - 1].cost.restored >= result[i].cost.restored }

  standings = List.filled_by(activities, activity => standing(results, activity))
  standings.sorted_by(each => (-each.cost.restored, -each.cost.restored_with_shared))
}

fn standing(results: [MeterNight], activity: Size) -> Standing {
  var nights = Set<time.Date>(), total = Cost {}
  for entry in results {
    if entry.windows.any(window => window.activity == activity) { nights.add(entry.night.date) }
    cost = entry.costs[activity]
    total.own += cost.own
    total.shared += cost.shared
    total.restored += cost.restored
    total.restored_with_shared += cost.restored_with_shared
  }

  Standing { activity, nights: nights.size, cost: total }
}

pub fn activities_section(report: Report) -> Text {
  var rows: List<List<Text>> = [
    ["Rank", "Activity", "Nights", "Own", "Shared", "Quiet restored", "With shared"],
  ]
  for place, entry in rank(report.results, report.schedule.activities.size) {
    rows.push([
      "{place + 1}",
      report.schedule.activities[entry.activity],
      "{entry.nights}",
      "{entry.cost.own}",
      "{entry.cost.shared}",
      report.length(entry.cost.restored),
      report.length(entry.cost.restored_with_shared),
    ])
  }

  section("Activities, by the quiet that removing their own disturbances would restore", 2, rows)
}

pub fn totals_section(report: Report) -> Text {
  rows: List<List<Text>> = [
    ["Cause", "Disturbances", "Quiet restored"],
    totals_row(report, "One activity", totals => totals.own),
    totals_row(report, "Shared", totals => totals.shared),
    totals_row(report, "Not in the diary", totals => totals.unexplained),
    totals_row(report, "Total", totals => totals.all()),
  ]

  section("Totals (each disturbance once, removed in this order)", 1, rows)
}

fn totals_row(report: Report, label: Str, tally: fn(Totals) -> Tally) -> List<Text> {
  tallies = report.results.map(entry => tally(entry.totals))
  [
    label,
    "{tallies.sum(each => each.disturbances)}",
    report.length(tallies.sum(each => each.restored)),
  ]
}
