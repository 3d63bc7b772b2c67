// Cuts the readings files into jobs, one for each night of each group of files that share meters.
// It only samples their rows, as if they were in order of time. Every line lands in some job, which
// gives up if the line isn't its own, so a wrong cut costs time but can't change the report.
import cores
import io
import time
import ./calendar { Calendar }
import ./rows
import ./sheet { Day, LoadWhole }
import ./survey { Loader, Survey }

pub data Plan {
  ward: Survey,  // It has the meters, and no readings.
  files: List<ReadingsFile>,
  jobs: List<Job>,
}

pub data ReadingsFile {
  path: Path,
  stat: io.Stat,
  meters: List<Size>,  // the meter that each column is for
}

pub data Job { day: Day, meters: List<Size>, parts: List<Part> }

// Some whole lines of a file.
pub data Part { file: Size, start: Size, end: Size }

data Cuts { stat: io.Stat, names: List<Text>, days: List<(Day, Part)> }

pub fn make(paths: [Path], ward_calendar: Calendar) -> Plan {
  // A pipe can't be cut up, and even opening it could lose what's in it.
  for path in paths {
    if io.stat(path)?.kind != :file { fail LoadWhole {} }
  }

  cuts = cores.map(
    List.filled_by(paths.size, file => file),
    file => cut(paths[file], file, ward_calendar),
  )
  var ward = Survey(ward_calendar), files = List<ReadingsFile>()
  for file, each in cuts {
    loader = Loader(ward, each.names)
    files.push(ReadingsFile { path: paths[file], stat: each.stat, meters: loader.columns })
    ward = loader.finish()
  }

  groups = meter_groups(files, ward.meters.size)
  all_meters: List<Size> = List.filled_by(groups.size, meter => meter)
  var jobs = Map<(time.Date, Size), Job>()
  for file, each in cuts {
    group = groups[files[file].meters[0]]
    meters = all_meters.filter(meter => groups[meter] == group)
    for (day, part) in each.days {
      jobs
        .get_or_insert_by((day.night.date, group), () => Job { day, meters, parts: [] }).parts
        .push(part)
    }
  }

  Plan { ward, files, jobs: jobs.values() }
}

// Gives each meter a number, which is the same for all the meters that files tie together.
fn meter_groups(files: [ReadingsFile], meters: Size) -> List<Size> {
  var groups: List<Size> = List.filled_by(meters, meter => meter)
  for file in files {
    joined = Set.of(file.meters.map(meter => groups[meter]))
    for edit group in groups {
      if joined.has(group) { group = file.meters[0] }
    }
  }

  groups
}

fn cut(path: Path, number: Size, ward_calendar: Calendar) -> Cuts {
  file = io.open(path)
  stat = file.stat()
  var header = file.reader()
  names = rows.parse_header(header.read_line() else [])
  var start: Size = header.position(), days = List<(Day, Part)>()
  if start > stat.size { fail LoadWhole {} }

  var next = first_row(file, start, stat.size, ward_calendar)
  while next is some(row) {
    day = Day.of(ward_calendar, row.middle)

    // Only a clock change can make a night run into the next, and then a row could be in either.
    if day.night.end() > day.end { fail LoadWhole {} }

    next = first_row_after(day, row, file, stat.size, ward_calendar)
    end = next?.start else stat.size
    days.push((day, Part { file: number, start, end }))
    start = end
  }

  // Even a file with no rows is only taken for blank once its lines have been parsed.
  if start < stat.size { fail LoadWhole {} }
  Cuts { stat, names, days }
}

// Where a row is in its file, and the instant in the middle of its interval.
data Sample { start: Size, end: Size, middle: Int }

// Finds the row that begins the day after `first`'s. A few guesses usually do, and then it's a
// binary search.
fn first_row_after(
  day: Day,
  first: Sample,
  file: io.File,
  to: Size,
  ward_calendar: Calendar,
) -> Sample? {
  var low = first.end, high = to, found: Sample? = none, latest: Sample? = first, guesses = 8
  while low < high {
    var probe = low + (high - low) / 2
    if guesses > 0 and latest?.guess_end_of(day) is some(guess) and low <= guess < high {
      (probe, guesses) = (Size(guess), guesses - 1)
    }

    latest = first_row(file, probe, to, ward_calendar)
    if latest is some(row) and row.middle < day.end {
      low = row.end
    } else {
      (high, found) = (probe, latest)
    }
  }

  found
}

// Where the day would end, if every interval from here to there had a row of this size. Looking
// back, it aims for the day's last row, since that's what would settle the search. Many files have
// no daytime, so from within a night it aims no further than that night's edge.
fn Sample.guess_end_of(self, day: Day) -> i128 {
  end = if @middle < day.night.end() {
    day.night.end()
  } else if @middle < day.next_night {
    day.end
  } else {
    day.next_night
  }

  rows = (end - @middle).ceil_div(day.night.interval_ms) - Int(@middle >= day.end)
  i128(rows) * (@end - @start) + @start
}

// The first row that starts at `from` or later. There's always a header before that.
fn first_row(file: io.File, from: Size, to: Size, ward_calendar: Calendar) -> Sample? {
  var lines = file.reader(at: from - 1, max_bytes: to - from + 1)
  _ = lines.read_until('\n')
  loop {
    start: Size = lines.position()
    line = try lines.read_until('\n')
    if rows.stamp_of(line) is some(stamp) {
      middle = ward_calendar.instants(stamp).earlier + ward_calendar.interval_ms / 2
      return Sample { start, end: lines.position(), middle }
    }
  }
}
