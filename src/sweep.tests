// Compares the sweep with loading the whole survey, which is the plain version.
import sim
import system { FakeDisk }
import ./blame { Blamed, Cost, Totals }
import ./calendar { Calendar }
import ./chance { Chance }
import ./diary { Window }
import ./helpers { london, minute_rules, stamp }
import ./inputs
import ./loudness { Loudness }
import ./quiet { QuietRule }
import ./survey { Survey }

with Fs, Disk, FileInfo, FileControl = FakeDisk.new()

const rules = Rules {
  ..minute_rules,
  limits: [4500],
  quiet: QuietRule { limit: 4000, shortest: 3 },
}

fn saved(texts: [Text]) -> List<Path> {
  paths: List<Path> = List.filled_by(texts.size, file => "./{file}")
  for file, text in texts { io.save(paths[file], text) }
  paths
}

// A MeterNight has a part that's only for proofs, and so has no `==`. This is all the rest.
type Figures = (
  (Night, Size, Loudness, Size),
  (Size, Int, Int),
  (List<Blamed>, Size, List<Cost>, List<Chance>, Totals, List<Window>),
)

fn figures(entry: MeterNight) -> Figures {
  MeterNight {
    night,
    meter,
    loudness,
    peak_slot,
    stretches,
    quiet: total_quiet,
    longest_quiet,
    disturbances: listed,
    found: _,
    long_disturbances,
    costs,
    chances,
    totals,
    windows,
  } = entry

  (
    (night, meter, loudness, peak_slot),
    (stretches, total_quiet, longest_quiet),
    (listed, long_disturbances, costs, chances, totals, windows),
  )
}

fn swept(paths: [Path], ward_calendar: Calendar, chunk_bytes: Size) -> List<Figures>? {
  layout = plan.make(paths, ward_calendar) catch _ { return none }
  analyze(layout, Diary.empty(), rules, chunk_bytes)?.map(figures)
}

fn loaded_whole(paths: [Path], ward_calendar: Calendar) -> List<Figures>? {
  var ward = Survey(ward_calendar)
  for path in paths {
    ward = inputs.add_readings(ward, path) catch _ { return none }
  }

  analysis.analyze(ward, Diary.empty(), rules).map(figures)
}

// A file's lines, in order, with gaps of minutes or days. A meter's level only depends on the time,
// so files never contradict each other.
fn any_lines(first_minute: Int) -> List<Text> {
  meters: List<Int> = sim.one_of<List<Int>>([[0], [1], [2, 0], [3, 1, 2]])
  offset = sim.one_of(["", "Z"])
  written_in = if offset == "" { london() } else { Calendar { ..london(), zone: none } }
  var lines: List<Text> = ["time,{meters.map(meter => "Bay {meter}").join(",")}"]
  var minute = first_minute
  for _ in 0..Sim.below(40) {
    minute += sim.one_of([0, 1, 1, 1, 1, 1, 2, 45, 500, 1440])
    instant = minute * 60_000
    clock = written_in.clock(instant)

    // With no offset, a time in the repeated hour may be taken for either pass.
    key = london().clock(instant).time.minute
    cells = meters.map(meter => ["31.5", "", "33", "70.25", "35.0"][(key / 2 + meter) % 5])
    lines.push("{clock.date} {clock.time}{offset},{cells.join(",")}")
    if Sim.below(10) == 0 { lines.push("") }
  }

  lines
}

fn any_files() -> List<List<Text>> {
  start =
    stamp(sim.one_of(["2027-01-04 21:50", "2027-03-28 00:50", "2027-10-31 00:50"])).ms / 60_000
  List.filled_by(1 + Sim.below(3), _ => any_lines(start))
}

test "files in order are swept, with the plain version's results" (chunk: u8) {
  paths = saved(any_files().filter(lines => lines.size > 1).map(lines => lines.join("\n")))
  expected = loaded_whole(paths, london())
  expect expected is not none
  expect swept(paths, london(), Int(chunk) + 1) == expected
}

test "shuffled or damaged files give the plain version's results, or are left to it" (chunk: u8) {
  var files = any_files()
  edit lines = files[0]
  if Sim.below(2) == 0 {
    lines.swap(Sim.below(lines.size), Sim.below(lines.size))
  } else {
    lines[Sim.below(lines.size)] += sim.one_of(["1", ",", "x"])
  }

  paths = saved(files.map(each => each.join("\n")))
  found = swept(paths, london(), Int(chunk) + 1)
  expect found is none or found == loaded_whole(paths, london())
}

test "noise in a short daytime gives the plain version's results, or is left to it" (chunk: u8) {
  daytime_minutes = sim.one_of([0, 1, 10, 19, 20, 30])
  night_end = time.time_of_day(Moment.from_ms((22 * 60 - daytime_minutes) * 60_000))
  long_nights = Calendar { ..london(), night_end }
  (first, last) = (-daytime_minutes - Sim.below(12), Sim.below(12))
  var text = "time,A\n"
  for minute in -60..60 {
    clock = london().clock(stamp("2027-01-05 22:00").ms + minute * 60_000)
    text += "{clock.date} {clock.time},{if first <= minute < last { 55 } else { 33 }}\n"
  }

  paths = saved([text])
  expect swept(paths, long_nights, Int(chunk) + 1)
    == if 0 < daytime_minutes < 20 { none } else { loaded_whole(paths, long_nights) }
}

test "cores that take jobs at the same time do each one once" {
  nights = List.filled_by(6, day => "2027-01-1{day} 23:00,3{day}\n").join("")
  paths = saved(["time,A\n{nights}", "time,B\n{nights}"])
  expected = loaded_whole(paths, london())
  simulate(only: [], () => { expect swept(paths, london(), 64) == expected })
}

test "a file that's cut short or replaced after it was planned is left to the plain version" {
  text = "time,A\n2027-01-04 22:00,31\n2027-01-04 22:01,32\n"
  paths = saved([text])
  layout = plan.make(paths, london())
  if each(true, false) {
    io.open_to_write(paths[0]).resize(text.size - 2)
  } else {
    _ = saved([text])
  }

  expect analyze(layout, Diary.empty(), rules) is none
}
