import system { FakeDisk }
import ./helpers { london, stamp }

with Fs, Disk, FileInfo, FileControl = FakeDisk.new()

// Each job's night and meters, and the text of its parts.
fn jobs_for(texts: [Str]) -> List<Text> {
  paths: List<Path> = List.filled_by(texts.size, file => "./{file}")
  for file, text in texts { io.save(paths[file], text) }
  make(paths, london()).jobs.map(job => {
    parts = job.parts.map(part => texts[part.file][part.start..part.end])
    "{job.day.night.date} {job.meters} {parts.join("|")}"
  })
}

test "a file is cut at the first row that each night needs" {
  first = "\n2027-01-04 22:00,31\r\n2027-01-05 21:49,32\n,\n"
  second = "2027-01-05 21:49:30,33\n"
  third = "\"2027-01-09 01:00\",34"
  expect jobs_for(["\u{feff}time,A\r\n{first}{second}{third}"])
    == ["2027-01-04 [0] {first}", "2027-01-05 [0] {second}", "2027-01-08 [0] {third}"]
}

test "files that are tied together by their meters share a job" {
  row = "2027-01-04 22:00,31"
  expect jobs_for(["time,A\n{row}", "time,B\n{row}", "time,C\n{row}", "time,c,a\n{row},", "time,D"])
    == ["2027-01-04 [0, 2] {row}|{row}|{row},", "2027-01-04 [1] {row}"]
}

test "lines with no time aren't passed over" {
  expect jobs_for(["time,A\nloud\n"]) fails LoadWhole {}
}

test "a long file is cut at the right rows, whatever its gaps" (
  gaps: [(u8, u8); 6],
  has_daytime: Bool,
) {
  var days: List<Text> = ["", "", ""], minute = 0
  for (size, gap) in gaps {
    for _ in 0..Int(size) * 2 {
      day = (minute + 10) / 1440
      if day < 3 and (has_daytime or minute % 1440 < 540) {
        clock = london().clock(stamp("2027-01-04 22:00").ms + minute * 60_000)
        days[day] += "{clock.date} {clock.time},{minute % 12}\n"
      }

      minute += 1
    }

    minute += Int(gap) * 3
  }

  expect jobs_for(["time,A\n{days.join("")}"]).map(job => copy job[15..])
    == days.filter(day => day != "")
}
