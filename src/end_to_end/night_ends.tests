// Noise that crosses the night's start or end, and the daytime readings that show it.
import sim
import server/scenarios { read_file, run_command, write_file }
import ../helpers { minute_text }
import ../main { one_hour, section, with_program }
import ./model
import ./ward_files { Meter, listed, reading_lines, write_lines, write_marked, write_readings }

test "a fan that crosses the night's start or end is background" with scenarios {
  with_program(() => {
    bay = Meter("Bay", [(33, 60), (44, 128), (33, 524), (44, 128), (33, 60)])
    write_readings("ward", [bay], "2027-01-04 19:00")
    write_file(
      "diary",
      """
        start,end,activity,steady
        2027-01-04 22:00,2027-01-04 22:05,Obs round,no
        2027-01-05 06:50,2027-01-05 06:55,Tea,no
        """,
    )
    expect section(listed, "Activities", "--interval 1m")[2..]
      == ["1 Obs round 1 0 0 0:00:00 0:00:00", "2 Tea 1 0 0 0:00:00 0:00:00"]
  })
}

test "a bang in a fan that runs on into the daytime restores nothing" with scenarios {
  with_program(() => {
    write_readings("ward", [Meter("Bay", [(33, 52), (44, 2), (60, 1), (44, 125), (33, 10)])])
    write_marked([("22:50", "22:55", "Tea,,no")])
    expect section(listed, "Activities", one_hour)[2..] == ["1 Tea 1 1 0 0:00:00 0:00:00"]
    expect section(listed, "Every disturbance", one_hour)[2..]
      == ["2027-01-04 Bay 22:54:00 Tea 0:01:00 60.0 44.0"]
  })
}

test "noise that crosses into the daytime still counts if it's brief or marked" with scenarios {
  with_program(() => {
    bay = Meter("Bay", [(33, 58), (55, 10), (33, 46), (65, 26), (33, 10)])
    desk = Meter("Desk", [(33, 57), (55, 11), (33, 82)])
    write_readings("ward", [bay, desk], "2027-01-04 21:00")
    write_marked([("21:58", "22:08", "Drug cart,,no"), ("22:54", "23:20", "Polisher,Bay,yes")])
    expect section(listed, "Activities", one_hour)[2..]
      == ["1 Drug cart 1 1 0 0:08:00 0:08:00", "2 Polisher 1 1 0 0:06:00 0:06:00"]
    expect section(listed, "Every disturbance", one_hour)[2..] == [
      "2027-01-04 Bay 22:00:00 Drug cart 0:08:00 55.0 33.0",
      "2027-01-04 Bay 22:54:00 Polisher 0:06:00 65.0 33.0",
    ]
  })
}

test "a fan that dips in the daytime stays background, as does one that's only marked there"
    with scenarios {
  with_program(() => {
    bay = Meter("Bay", [(46, 126), (38, 1), (46, 71), (38, 1), (43, 41), (38, 528)])
    desk = Meter("Desk", [(33, 492), (65, 276)])
    write_readings("ward", [bay, desk], "2027-01-04 21:48", 5s)
    write_marked([("22:00", "22:02", "Obs round,Bay,no"), ("22:40", "22:52", "Polisher,Desk,yes")])
    expect section(listed, "Totals", "--interval 5s --to 22:40")[5] == "Total 0 0:00:00"
  })
}

test "a corrected daytime reading can make a noise too long, with the newest rows first"
    with scenarios {
  with_program(() => {
    var entries = "start,end,activity,steady\n"
    for (date, before) in [("2027-01-04", 39), ("2027-01-05", 38)] {
      bay = Meter("Bay", [(33, 9), (before, 1), (44, 10), (33, 34)])
      lines = reading_lines([bay], "{date} 21:48")
      write_lines(date, lines[..1] + lines[1..].reversed() + ["{date} 21:57:00,30.0"])
      entries += "{date} 22:00,{date} 22:05,Obs round,no\n"
    }

    write_file("diary", entries)
    arguments = "2027-01-05 2027-01-04 --diary diary --correct Bay=2 --list"
    expect section(arguments, "Every disturbance", "--interval 1m --to 22:30")[2..]
      == ["2027-01-05 Bay 22:00:00 Obs round 0:08:00 46.0 35.0"]
  })
}

// A last row from an earlier day has the file loaded whole.
fn disorder_ward() {
  text = read_file("ward") else panic("the ward hasn't been written")
  write_file("ward", "{text}2027-01-01 12:00,33\n")
}

test "a noise at either end of the night is calmed only if it's brief or half marked, daytime and all" (
  is_in_order: Bool,
) with scenarios {
  // The minutes count from the start of a night of one hour.
  (inside, outside) = (1 + Sim.below(14), Sim.below(15))
  (start, end) = sim.one_of([(-outside, inside), (60 - inside, 60 + outside)])
  marked_start = start - 5 + Sim.below(25)
  marked_end = marked_start + 1 + Sim.below(12)
  is_background = [(0, 60), (-10, 70)].any(((first, last)) => {
    (from, to) = (max(start, first), min(end, last))
    to - from > max(10, 2 * (min(to, marked_end + 2) - max(from, marked_start - 2)))
  })

  error = sim.one_of([0, -9, 9])
  heard: List<(Int, Int)> = [(33, 60 + start), (44, end - start), (33, 120 - end)]
  with_program(() => {
    bay = Meter("Bay", heard.map(((level, size)) => (level + error, size)))
    write_readings("ward", [bay], "2027-01-04 21:00")
    if not is_in_order { disorder_ward() }
    (from, to) = (minute_text(marked_start), minute_text(marked_end))
    write_file("diary", "start,end,activity,steady\n{from},{to},Polisher,yes")
    expect section("{listed} --correct Bay={-error}", "Totals", one_hour)[5]
      == if is_background { "Total 0 0:00:00" } else { "Total 1 {model.minutes_text(inside)}" }
  })
}

test "a daytime reading is the louder of two, and never too loud to correct" with scenarios {
  with_program(() => {
    write_readings("night", [Meter("Bay", [(55, 10), (30, 50)])])
    for (first, second, restored) in [(30, 200, 0), (200, 30, 0), (38, 30, 10), (0, 39, 0)] {
      write_file("day", "time,Bay\n2027-01-04 21:59,{first}\n2027-01-04 21:59,{second}\n")
      expect section("night day --correct Bay=2", "Totals", one_hour)[5]
        .ends_with(model.minutes_text(restored))
    }
  })
}

fn any_hour() -> List<(Int, Int)> {
  List.filled_by(15, _ => (sim.one_of([0, 25, 33, 33, 44, 44, 70]), 4))
}

test "daytime readings change nothing that's measured, and nothing at all unless noise crosses" (
  is_in_order: Bool,
  has_quiet_ends: Bool,
) with scenarios {
  var night = any_hour()
  if has_quiet_ends { (night[0], night[14]) = ((38, 4), (38, 4)) }
  whole = any_hour() + night + any_hour()
  with_program(() => {
    var reports = List<List<Text>>()
    for (start, runs) in [("2027-01-04 22:00", night), ("2027-01-04 21:00", whole)] {
      write_readings("ward", [Meter("Bay", runs)], start)
      if not is_in_order { disorder_ward() }
      var figures = section("ward", "Noise each", one_hour)
      figures.extend(section("ward", "Quiet each", one_hour)[2].words().map(cell => copy cell)[3..])
      if has_quiet_ends { figures.push(run_command("ward --list {one_hour}").stdout) }
      reports.push(figures)
    }

    expect reports[0] == reports[1]
  })
}
