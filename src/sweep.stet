// The fast way through a survey whose files are in order of time. Each core reads one job's night,
// analyzes it and forgets it, so only a few nights are ever in memory.
import cores
import io
import time
import ./analysis { MeterNight, Rules }
import ./calendar { Night }
import ./daytime { Daytime }
import ./decibels { Level, missing }
import ./diary { Diary }
import ./plan { Job, Part, Plan, ReadingsFile }
import ./sheet { Filler, LoadWhole, Sheet }

// Small enough that the text is still in the core's cache when it's parsed.
pub const usual_chunk_bytes = 1 << 17

// A file with more columns gets larger chunks, so that each holds a few blocks of rows.
const columns_per_chunk = 128

// The jobs are in order of how many meters they have.
type Waiting { jobs: Deque<Job> }
type End = widest | narrowest

fn Waiting.next(edit self, end: End) -> Job? {
  match end {
    :widest => @jobs.pop_back()
    :narrowest => @jobs.pop_front()
  }
}

locked port Jobs = Waiting { next }

// Gives what `analysis.analyze` would for the whole survey, or none if the files have to be loaded
// whole. That includes a level that's corrected to over 200 dB, since a file's mistake comes first.
pub fn analyze(
  layout: Plan,
  ward_diary: Diary,
  rules: Rules,
  chunk_bytes: Size = usual_chunk_bytes,
) -> List<MeterNight>? {
  require chunk_bytes > 0

  var jobs = Deque<Job>(), results = List<MeterNight>()
  for job in layout.jobs.reversed().sorted_by(job => job.meters.size) { jobs.push_back(job) }

  // The widest jobs go first, so that the cores finish together. But one core in four starts with
  // the narrowest, and so may never need a large sheet.
  ends = List.filled_by(min(cores.count(), jobs.size), core => if core % 4 == 3 {
    End.narrowest
  } else {
    :widest
  })

  sweep = Sweep {
    layout,
    diary: ward_diary,
    rules,
    chunk_bytes,
    has_idle_cores: 2 * jobs.size <= cores.count(),
  }

  with Jobs = Waiting { jobs } {
    found = cores.map(ends, end => sweep.work(end)) catch _ { return none }
    for each in take found { results.append(each) }
  }

  add_absent_meters(edit results, layout.ward.meters.size, ward_diary, rules)
  results.sort_by(each => (each.night.start, each.meter))
  results
}

type Sweep {
  layout: read Plan,
  diary: read Diary,
  rules: read Rules,
  chunk_bytes: Size,
  has_idle_cores: Bool,
}

// One core's share of the jobs.
fn Sweep.work(self, end: End) -> List<MeterNight> {
  var sheet = Sheet(), buffer = List.filled(@chunk_bytes, u8(0)), results = List<MeterNight>()
  while Jobs.next(end) is some(job) {
    night = job.day.night
    sheet.clear(job.meters.size, night)
    for part in job.parts { @fill(edit sheet, job, part, edit buffer) }
    if not sheet.has_rows { continue }

    sheet.finish(job.meters.size, night)
    for at, meter in job.meters {
      outside = sheet.daytimes.at_meter(at)
      edit levels = sheet.levels(at)
      results.push(
        analysis.correct_and_analyze(
          @layout.ward,
          night,
          meter,
          edit levels,
          outside,
          @diary,
          @rules,
        )
      )
    }
  }

  results
}

fn Sweep.fill(self, edit sheet: Sheet, job: Job, part: Part, edit buffer: List<u8>) {
  planned = @layout.files[part.file]
  columns: List<Size> =
    planned.meters.map(meter => job.meters.partition_point(each => each < meter))
  buffer.grow_to(@chunk_bytes * columns.size / columns_per_chunk, 0)
  var filler = Filler(@layout.ward.calendar, job.day, columns)
  read_part(planned, part, edit buffer, text => {
    // Loading a file whole shares even one night among the cores, which pays if it's slow to parse.
    if @has_idle_cores and filler.is_irregular() { fail LoadWhole {} }
    filler.add(edit sheet, text)
  })
}

// Passes the part to `add`, some whole lines at a time. It returns how many bytes it has taken.
fn read_part(
  planned: ReadingsFile,
  part: Part,
  edit buffer: List<u8>,
  add: fn([u8]) -> Size fails LoadWhole,
) {
  // There may be more files than a program can keep open, so each job opens its own.
  file = io.open(planned.path)
  if not file.stat().is_same_file(planned.stat) { fail LoadWhole {} }

  var at = part.start
  while at < part.end {
    size = min(buffer.size, part.end - at)
    if file.read_at(at, edit buffer[..size]) < size { fail LoadWhole {} }
    end = if at + size == part.end { size } else { (buffer[..size].find_last('\n') else -1) + 1 }
    if end == 0 { buffer.grow_by(buffer.size, 0) } else { at += add(buffer[..end]) }
  }
}

// A night is reported for every meter, if any file has a row in it.
fn add_absent_meters(
  edit results: List<MeterNight>,
  meters: Size,
  ward_diary: Diary,
  rules: Rules,
) {
  nights = Map<time.Date, Night>.of(results, each => (each.night.date, each.night))
  present = Set.of(results.map(each => (each.night.date, each.meter)))
  var silence = List<Level>()
  for date, night in nights {
    for meter in 0..meters {
      if present.has((date, meter)) { continue }
      silence.grow_to(night.slots, missing)
      results.push(
        analysis.analyze_night(night, meter, silence[..night.slots], Daytime {}, ward_diary, rules)
      )
    }
  }
}
