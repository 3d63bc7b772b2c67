// The report's opening, and its tables of nights.
import server/scenarios { run_command, write_file }
import ../main { one_hour, refusal, section, two_hours, with_program }
import ./ward_files {
  Meter, listed, reading_lines, write_lines, write_marked, write_monday_and_tuesday, write_readings,
}

test "each night's levels and quiet" with scenarios {
  with_program(() => {
    write_monday_and_tuesday()
    expect section("tuesday monday --above 50 --above 49.99", "Noise each night")[1..] == [
      "Night Meter Recorded Average Background Peak Peak at >50.0 >49.99",
      "2027-01-04 Bay 96.6% 50.2 30.0 70.0 22:05:00 3 4",
      "2027-01-05 Bay 100.0% 32.6 30.0 50.0 22:05:00 0 1",
    ]
    expect section("tuesday monday", "Quiet each night")[1..] == [
      "Night Meter Disturbances Stretches Quiet Longest Missing",
      "2027-01-04 Bay 3 3 1:41:00 0:39:00 0:04:00",
      "2027-01-05 Bay 1 1 1:54:00 1:54:00 0:00:00",
    ]
  })
}

test "a meter that was off all night has no level and no quiet" with scenarios {
  with_program(() => {
    write_monday_and_tuesday()
    write_file("off", "time,Desk\n2027-01-04 22:00,0\n")
    expect section("monday off", "Noise each night")[3] == "2027-01-04 Desk 0.0% - - - - 0 0 0"
    expect section("monday off", "Quiet each night")[3]
      == "2027-01-04 Desk - 0 0:00:00 0:00:00 2:00:00"
  })
}

test "the opening points out absent nights and a doubtful interval" with scenarios {
  with_program(() => {
    write_monday_and_tuesday()
    write_readings("friday", [Meter("Bay", [(30, 1)])], "2027-01-08 22:00")
    expect section("monday friday", "Quiet ward")[1..] == [
      "2 nights from 2027-01-04 to 2027-01-08, 22:00:00 to 00:00:00, at 1 meter. Lengths are h:mm:ss.",
      "Note: no readings for 3 nights in between.",
      "Note: at least half of the readings are missing. Is --interval 60s right?",
    ]
  })
}

test "times in UTC are shown on the ward's clock" with scenarios {
  with_program(() => {
    write_file("utc", "\u{feff}time,Bay\r\n2027-07-05T02:30:00Z,55.25\r\n")
    expect section("utc --zone America/New_York", "Noise each night")[2]
      .ends_with("55.25 22:30:00 1 1 0")
    expect run_command("utc")
      == refusal("utc:2: the time has an offset, so name the ward's time zone with --zone")
  })
}

test "nights that are out of order give the same report" with scenarios {
  with_program(() => {
    lines = ["2027-01-04 22:00,31\n", "2027-01-04 22:01,70\n", "2027-01-05 22:00,33\n"]
    write_file("forward", "time,Bay\n{lines[0]}{lines[1]}{lines[2]}")
    write_file("mixed", "time,Bay\n{lines[1]}{lines[2]}{lines[0]}")
    expect section("mixed", "Noise each night").size == 4
    expect run_command("{two_hours} mixed") == run_command("{two_hours} forward")
  })
}

test "each option moves its own threshold" with scenarios {
  with_program(() => {
    write_monday_and_tuesday()
    write_file("diary", "start,end,activity\n2027-01-04 22:40,2027-01-04 22:42,Polisher")
    for (options, figures) in [
      ("--stretch 28m", "3 3 1:41:00"),
      ("--stretch 1681s", "3 2 1:13:00"),
      ("--quiet 50", "2 2 1:42:00"),
      ("--rise 19.99", "3 3 1:41:00"),
      ("--rise 20", "2 3 1:41:00"),
      ("--brief 2m", "3 3 1:41:00"),
      ("--brief 119s", "2 3 1:41:00"),
      ("--brief 119s --diary diary", "3 3 1:41:00"),
    ] {
      expect section("monday {options}", "Quiet each night")[2]
        .starts_with("2027-01-04 Bay {figures} ")
    }
  })
}

test "files that overlap are one night, measured by the thresholds that are given" with scenarios {
  with_program(() => {
    both: List<(Int, Int)> = [(46, 3), (33, 4), (55, 3)]
    write_readings("early", [Meter("Bay", [(33, 5), (43, 1), (33, 6), (42, 1), (33, 7)] + both)])
    late = Meter("Bay", both + [(55, 1), (33, 9), (62, 1), (33, 9), (0, 2), (33, 8)])
    write_readings("late", [late], "2027-01-04 22:20")
    arguments = "late early --quiet 42 --stretch 5m --rise 10 --brief 3m --above 55 --above 42"
    expect section(arguments, "Noise each", one_hour)[2..]
      == ["2027-01-04 Bay 96.6% 47.3 33.0 62.0 22:40:00 1 9"]
    expect section(arguments, "Quiet each", one_hour)[2..]
      == ["2027-01-04 Bay 2 5 0:45:00 0:14:00 0:02:00"]
    expect section(arguments, "Totals", one_hour)[5] == "Total 2 0:08:00"
  })
}

test "both passes through the hour that the clocks repeat are reported" with scenarios {
  with_program(() => {
    summer = Meter("Bay", [(33, 10), (55, 3), (33, 47), (60, 1), (33, 29)])
    winter = Meter("Bay", [(33, 30), (65, 1), (33, 59)])
    first_pass = reading_lines([summer], "2027-10-31 00:30")
    write_lines("ward", first_pass + reading_lines([winter], "2027-10-31 01:00")[1..])
    write_file("diary", "start,end,activity\n2027-10-31 00:40,2027-10-31 00:43,Drug cart")
    night = "--interval 1m --from 00:30 --to 02:30 --zone Europe/London"
    expect section(listed, "Quiet each", night)[2..]
      == ["2027-10-31 Bay 3 4 2:55:00 0:59:00 0:00:00"]
    expect section(listed, "Every disturbance", night)[2..] == [
      "2027-10-31 Bay 00:40:00 Drug cart 0:03:00 55.0 33.0",
      "2027-10-31 Bay 01:30:00 (not in the diary) 0:01:00 60.0 33.0",
      "2027-10-31 Bay 01:30:00 (not in the diary) 0:01:00 65.0 33.0",
    ]
  })
}

test "the notes on the readings come before those on the diary" with scenarios {
  with_program(() => {
    write_readings("ward", [Meter("Bay", [(33, 12), (55, 2), (33, 14), (0, 12)])])
    write_readings("later", [Meter("Bay", [(33, 12), (0, 28)])], "2027-01-06 22:00")
    write_marked([("22:12", "22:14", "Drug cart,,no"), ("22:11", "22:15", "Bins,Sluice,no")])
    expect section("later {listed}", "Quiet ward", "--interval 1m --to 22:40")[2..] == [
      "Note: no readings for 1 night in between.",
      "Note: at least half of the readings are missing. Is --interval 60s right?",
      "Note: the diary's meter Sluice is in no file, so its entries are left out.",
    ]
  })
}
