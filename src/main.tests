// These tests run the real main on a simulated machine.
import sim
import server/scenarios { CommandResult, read_file, run_command, start_command, write_file }
import ./helpers { minute_text }
import ./end_to_end/model { model_length }
import ./end_to_end/ward_files {
  Meter, listed, write_marked, write_monday_and_tuesday, write_readings, write_routine,
}

// The machine begins with no files.
pub fn with_program(scene: fn()) { scenarios.run(main, autostart: false, scene) }

pub const one_hour = "--interval 1m --to 23:00"
pub const two_hours = "--interval 1m --to 00:00"

pub const beyond_title = "Activities, by the quiet that they cost beyond chance"
pub const lost_beyond_title = "Quiet lost to each activity beyond chance (% of the recorded time)"

// The lines of the report's section that has this title, with one space between columns.
pub fn section(arguments: Str, title: Str, night: Str = two_hours) -> List<Text> {
  result = run_command("{night} {arguments}")
  expect result.exit_code == 0 and result.stderr == ""
  found = result.stdout.split_text("\n\n").first_where(part => part.starts_with(title)) else ""
  found.lines().map(line => line.words().list().join(" "))
}

pub fn refusal(message: Str) -> CommandResult {
  CommandResult { exit_code: 1, stderr: "quietward: {message}\n" }
}

test "each night's levels and quiet" with scenarios {
  with_program(() => {
    write_monday_and_tuesday()
    expect section("tuesday monday --above 50 --above 49.99", "Noise each night")[1..] == [
      "Night Meter Recorded Average Background Peak Peak at >50.0 >49.99",
      "2027-01-04 Bay 96.6% 50.2 30.0 70.0 22:05:00 3 4",
      "2027-01-05 Bay 100.0% 32.6 30.0 50.0 22:05:00 0 1",
    ]
    expect section("tuesday monday", "Quiet each night")[1..] == [
      "Night Meter Disturbances Stretches Quiet Longest Missing",
      "2027-01-04 Bay 3 3 1:41:00 0:39:00 0:04:00",
      "2027-01-05 Bay 1 1 1:54:00 1:54:00 0:00:00",
    ]
  })
}

test "a meter that was off all night has no level and no quiet" with scenarios {
  with_program(() => {
    write_monday_and_tuesday()
    write_file("off", "time,Desk\n2027-01-04 22:00,0\n")
    expect section("monday off", "Noise each night")[3] == "2027-01-04 Desk 0.0% - - - - 0 0 0"
    expect section("monday off", "Quiet each night")[3]
      == "2027-01-04 Desk - 0 0:00:00 0:00:00 2:00:00"
  })
}

test "the opening points out absent nights and a doubtful interval" with scenarios {
  with_program(() => {
    write_monday_and_tuesday()
    write_readings("friday", [Meter("Bay", [(30, 1)])], "2027-01-08 22:00")
    expect section("monday friday", "Quiet ward")[1..] == [
      "2 nights from 2027-01-04 to 2027-01-08, 22:00:00 to 00:00:00, at 1 meter. Lengths are h:mm:ss.",
      "Note: no readings for 3 nights in between.",
      "Note: at least half of the readings are missing. Is --interval 60s right?",
    ]
  })
}

test "times in UTC are shown on the ward's clock" with scenarios {
  with_program(() => {
    write_file("utc", "\u{feff}time,Bay\r\n2027-07-05T02:30:00Z,55.25\r\n")
    expect section("utc --zone America/New_York", "Noise each night")[2]
      .ends_with("55.25 22:30:00 1 1 0")
    expect run_command("utc")
      == refusal("utc:2: the time has an offset, so name the ward's time zone with --zone")
  })
}

test "bad input is refused, with its file and line" with scenarios {
  with_program(() => {
    write_monday_and_tuesday()
    write_file("bad", "time,Bay\n2027-01-04 22:00,30\n\n2027-01-04 22:01,loud\n")
    expect run_command("bad") == refusal("bad:4: column 2 isn't a level of up to 200 dB")
    expect run_command("monday --from 01:00")
      == refusal("there are no readings between 01:00:00 and 07:00:00")
    expect run_command("x")
      == CommandResult { exit_code: 2, stderr: "quietward: \"x\": no such file or folder\n" }
  })
}

test "an option that's out of range is refused" with scenarios {
  with_program(() => {
    write_monday_and_tuesday()
    for option in [
      "--interval 0s", "--interval 7s", "--interval 1500us", "--interval 2h", "--quiet 201",
      "--above -1", "--above 45.001", "--stretch 25h", "--zone Mars",
    ] {
      expect run_command("monday {option}").exit_code == 2
    }
  })
}

test "a reader that goes away ends the tool with 141" with scenarios {
  with_program(() => {
    write_monday_and_tuesday()
    process = start_command("monday")
    process.close_output()
    expect process.wait_for_exit(1m) == 141
  })
}

// The cart makes both nights' first bangs, and shares Monday's second with the cleaning.
const cart_and_cleaning = """
  start,end,activity,meter
  2027-01-04 22:42,2027-01-04 22:50,Cleaning,Bay
  2027-01-04 22:00,2027-01-04 22:04,Cart,
  2027-01-04 22:35,2027-01-04 22:40,Cart,
  2027-01-05 22:00,2027-01-05 22:04,Cart,
  2027-01-04 23:05,2027-01-04 23:15,Bins,Sluice
  """

test "activities are ranked, and a shared disturbance is in the totals once" with scenarios {
  with_program(() => {
    write_monday_and_tuesday()
    write_file("diary", cart_and_cleaning)
    expect section("monday tuesday --diary diary", "Activities")[1..] == [
      "Rank Activity Nights Own Shared Quiet restored With shared",
      "1 Cart 2 2 1 0:12:00 0:14:00",
      "2 Cleaning 1 0 1 0:00:00 0:02:00",
    ]
    expect section("monday tuesday --diary diary", "Totals")[2..] == [
      "One activity 2 0:12:00",
      "Shared 1 0:02:00",
      "Not in the diary 1 0:01:00",
      "Total 4 0:15:00",
    ]
    expect section("monday tuesday --diary diary --margin 0s", "Totals")[4]
      == "Not in the diary 4 0:15:00"
  })
}

test "a diary's unknown meter is pointed out, and a bad diary is refused" with scenarios {
  with_program(() => {
    write_monday_and_tuesday()
    write_file("diary", cart_and_cleaning)
    expect section("monday --diary diary", "Quiet ward")[2]
      == "Note: the diary's meter Sluice is in no file, so its entries are left out."
    write_file("diary", "{cart_and_cleaning}\nsoon,later,Cart,")
    expect run_command("monday --diary diary")
      == refusal("diary:7: expected a time such as 2027-01-04 22:00")
    write_file("diary", "{cart_and_cleaning}\n\"")
    expect run_command("monday --diary diary").exit_code == 1
  })
}

test "a mistake in the readings is reported ahead of one in the diary" with scenarios {
  with_program(() => {
    write_file("diary", "start,end\n")
    write_file("bad", "time,Bay\n2027-01-04 22:00,loud\n")
    expect run_command("bad --diary diary")
      == refusal("bad:2: column 2 isn't a level of up to 200 dB")
  })
}

test "a diary that can't be read is reported, unless the readings have a mistake" with scenarios {
  with_program(() => {
    write_monday_and_tuesday()
    write_file("bad", "time,Bay\n2027-01-04 22:00,loud\n")
    expect run_command("{two_hours} monday --diary x")
      == CommandResult { exit_code: 2, stderr: "quietward: \"x\": no such file or folder\n" }
    expect run_command("bad --diary x") == refusal("bad:2: column 2 isn't a level of up to 200 dB")
  })
}

test "a second diary is refused before any file is read" with scenarios {
  with_program(() => {
    write_monday_and_tuesday()
    write_file("cleaning", cart_and_cleaning)
    write_file("nursing", "start,end,activity\n")
    for files in ["monday --diary cleaning --diary nursing", "x --diary x --diary x"] {
      refused = run_command(files)
      expect refused.exit_code == 2 and refused.stdout == ""
      expect refused.stderr.contains("--diary")
    }
  })
}

test "no report is printed that passes over a file on the command line" with scenarios {
  with_program(() => {
    write_monday_and_tuesday()
    write_file("diary", cart_and_cleaning)
    sound = ["", "tuesday", "--diary diary", "--diary=diary"]
    for absent in ["x", "--diary x", "--diary=x"] {
      for earlier in sound {
        for later in sound {
          refused = run_command("{two_hours} {earlier} {absent} monday {later}")
          expect refused.exit_code == 2 and refused.stdout == ""
        }
      }
    }
  })
}

test "a file that's named --diary isn't a second diary" with scenarios {
  with_program(() => {
    write_monday_and_tuesday()
    write_file("diary", cart_and_cleaning)
    write_readings("--diary", [Meter("Bay", [(30, 1)])])
    expect run_command("--diary diary -- --diary").exit_code == 0
    expect run_command("monday --diary --diary").stderr.contains("looks like an option")
  })
}

test "any other option that's repeated has its last value" with scenarios {
  with_program(() => {
    write_monday_and_tuesday()
    expect section("monday --quiet 20 --quiet 50", "Quiet each")
      == section("monday --quiet 50", "Quiet each")
  })
}

test "nights that are out of order give the same report" with scenarios {
  with_program(() => {
    lines = ["2027-01-04 22:00,31\n", "2027-01-04 22:01,70\n", "2027-01-05 22:00,33\n"]
    write_file("forward", "time,Bay\n{lines[0]}{lines[1]}{lines[2]}")
    write_file("mixed", "time,Bay\n{lines[1]}{lines[2]}{lines[0]}")
    expect section("mixed", "Noise each night").size == 4
    expect run_command("{two_hours} mixed") == run_command("{two_hours} forward")
  })
}

test "the list marks a shared disturbance, and has it once" with scenarios {
  with_program(() => {
    write_monday_and_tuesday()
    write_file("diary", cart_and_cleaning)
    expect section("monday --diary diary", "Every disturbance") == []
    expect section("monday --diary diary --list", "Every disturbance")[2..] == [
      "2027-01-04 Bay 22:05:00 Cart 0:01:00 70.0 30.0",
      "2027-01-04 Bay 22:40:00 shared: Cleaning + Cart 0:02:00 60.0 30.0",
      "2027-01-04 Bay 23:10:00 (not in the diary) 0:01:00 50.0 30.0",
    ]
  })
}

test "the nights before a change are compared with those from it on" with scenarios {
  with_program(() => {
    write_monday_and_tuesday()
    write_file("diary", cart_and_cleaning)
    arguments = "monday tuesday --diary diary --change 2027-01-05 --above 45"
    expect section(arguments, "The change") == [
      "The change on 2027-01-05 (1 night before, 1 after; rates are over the recorded time)",
      "Meter Measure Before After Change",
      "Bay Recorded (%) 96.7 100.0 +3.3",
      "Bay Average (dB) 50.2 32.6 -17.6",
      "Bay Background (dB) 30.0 30.0 0.0",
      "Bay Quiet (%) 87.1 95.0 +7.9",
      "Bay Disturbances an hour 1.6 0.5 -1.1",
      "Bay Above 45.0 dB (%) 3.4 0.8 -2.6",
    ]
    expect section(arguments, "Quiet lost")[2..] == ["Cart 5.2 5.0 -0.2", "Cleaning 0.0 0.0 0.0"]
  })
}

test "several nights are averaged as energy, weighted by their readings" with scenarios {
  with_program(() => {
    write_monday_and_tuesday()
    write_readings("soft", [Meter("Bay", [(30, 90)])], "2027-01-02 22:00")
    write_readings("loud", [Meter("Bay", [(70, 10)])], "2027-01-03 22:00")
    expect section("soft loud tuesday --change 2027-01-05", "The change")[3..5]
      == ["Bay Average (dB) 60.0 32.6 -27.4", "Bay Background (dB) 60.0 30.0 -30.0"]
  })
}

test "a meter that stops at the change doesn't make an activity look quieter" with scenarios {
  with_program(() => {
    write_monday_and_tuesday()
    write_file("diary", cart_and_cleaning)
    for day in ["04", "05"] {
      write_readings("desk{day}", [Meter("Desk", [(30, 120)])], "2027-01-{day} 22:00")
    }

    expect section("monday desk04 desk05 --diary diary --change 2027-01-05", "Quiet lost")[2]
      == "Cart 0.0 0.0 0.0"
  })
}

test "in comparing activities, a meter's weight is its shorter recorded time" with scenarios {
  with_program(() => {
    write_monday_and_tuesday()
    write_file("diary", cart_and_cleaning)
    write_readings("before", [Meter("Desk", [(30, 58)])])
    write_readings("after", [Meter("Desk", [(30, 120)])], "2027-01-05 22:00")
    options = "--diary diary --change 2027-01-05"

    // Bay's 116 minutes are two thirds of the weight, and it loses 5.2% and then 5.0%.
    expect section("monday tuesday before after {options}", "Quiet lost")[2] == "Cart 3.4 3.3 -0.1"
    expect section("monday after {options}", "Quiet lost")[2] == "Cart - - -"
  })
}

test "a change needs nights on both sides" with scenarios {
  with_program(() => {
    write_monday_and_tuesday()
    for change in ["2027-01-04", "2027-01-06"] {
      expect run_command("monday tuesday --change {change}")
        == refusal("--change needs a night before {change}, and one on or after it")
    }
  })
}

test "shared disturbances only break a tie in the ranking" with scenarios {
  with_program(() => {
    write_monday_and_tuesday()
    write_file(
      "diary",
      """
        start,end,activity
        2027-01-04 23:30,2027-01-04 23:31,Silent
        2027-01-04 22:40,2027-01-04 22:41,Cart
        2027-01-04 22:40,2027-01-04 22:41,Mop
        2027-01-04 23:10,2027-01-04 23:11,Door
        """,
    )
    expect section("monday --diary diary", "Activities")[2..] == [
      "1 Door 1 1 0 0:01:00 0:01:00",
      "2 Cart 1 0 1 0:00:00 0:02:00",
      "3 Mop 1 0 1 0:00:00 0:02:00",
      "4 Silent 1 0 0 0:00:00 0:00:00",
    ]
  })
}

test "a shared disturbance names only the activities that are near it" with scenarios {
  with_program(() => {
    write_monday_and_tuesday()
    write_file("diary", "{cart_and_cleaning}\n2027-01-04 23:30,2027-01-04 23:31,Linen,")
    expect section("monday --diary diary --list", "Every disturbance")[3]
      == "2027-01-04 Bay 22:40:00 shared: Cleaning + Cart 0:02:00 60.0 30.0"
  })
}

test "each option moves its own threshold" with scenarios {
  with_program(() => {
    write_monday_and_tuesday()
    write_file("diary", "start,end,activity\n2027-01-04 22:40,2027-01-04 22:42,Polisher")
    for (options, figures) in [
      ("--stretch 28m", "3 3 1:41:00"),
      ("--stretch 1681s", "3 2 1:13:00"),
      ("--quiet 50", "2 2 1:42:00"),
      ("--rise 19.99", "3 3 1:41:00"),
      ("--rise 20", "2 3 1:41:00"),
      ("--brief 2m", "3 3 1:41:00"),
      ("--brief 119s", "2 3 1:41:00"),
      ("--brief 119s --diary diary", "3 3 1:41:00"),
    ] {
      expect section("monday {options}", "Quiet each night")[2]
        .starts_with("2027-01-04 Bay {figures} ")
    }
  })
}

fn listed_by_second(runs: [(Int, Int)]) -> List<Text> {
  write_readings("seconds", [Meter("Bay", runs)], interval: 1s)
  result = run_command("seconds --to 22:10 --list")
  result.stdout.lines()
    .filter_map(line => line.cut_text("(not in the diary)").1)
    .map(figures => figures.words().list().join(" "))
}

test "bursts join across ten seconds, and their background is from the minutes around"
    with scenarios {
  with_program(() => {
    expect listed_by_second([(70, 1), (30, 10), (60, 1), (30, 11), (50, 1)])
      == ["0:00:12 70.0 30.0", "0:00:01 50.0 30.0"]
    expect listed_by_second([(25, 60), (30, 30), (35, 80), (70, 1), (35, 69), (25, 60)])
      == ["0:00:01 70.0 30.0"]
  })
}

test "a cart isn't blamed for an hour of beeps because it passed as they began" with scenarios {
  with_program(() => {
    beeps = [(50, 1), (30, 9)].repeat(360)
    write_readings("seconds", [Meter("Bay", beeps)], interval: 1s)
    write_file("diary", "start,end,activity\n2027-01-04 22:00,2027-01-04 22:01,Cart")
    result = run_command("seconds --to 23:00 --diary diary")
    ranked = result.stdout.lines().filter(line => line.contains("Cart"))
    expect ranked.map(line => line.words().list().join(" ")) == ["1 Cart 1 1 0 0:10:00 0:10:00"]
  })
}

// By the minute, a fan from 22:20 to 22:50.
const fan: List<(Int, Int)> = [(33, 20), (44, 30), (33, 40)]

test "a silent round isn't blamed for a fan" with scenarios {
  with_program(() => {
    write_readings("ward", [Meter("Bay", fan)])
    write_marked([("22:25", "22:37", "Obs round,,no")])
    expect section(listed, "Activities")[2..] == ["1 Obs round 1 0 0 0:00:00 0:00:00"]
    expect section(listed, "Totals")[5] == "Total 0 0:00:00"
    expect section(listed, "Every disturbance")[2..] == []
  })
}

test "a bang during a fan is still the round's, and restores nothing" with scenarios {
  with_program(() => {
    write_readings("ward", [
      Meter("Bay", [(33, 20), (44, 10), (62, 1), (44, 19), (33, 20), (62, 1), (33, 19)]),
    ])
    write_marked([("22:25", "22:37", "Obs round,,no"), ("23:10", "23:12", "Drug cart,,no")])
    expect section(listed, "Activities")[2..]
      == ["1 Drug cart 1 1 0 0:01:00 0:01:00", "2 Obs round 1 1 0 0:00:00 0:00:00"]
    expect section(listed, "Every disturbance")[2..] == [
      "2027-01-04 Bay 22:30:00 Obs round 0:01:00 62.0 44.0",
      "2027-01-04 Bay 23:10:00 Drug cart 0:01:00 62.0 33.0",
    ]
  })
}

test "only marked entries at its meter explain a long noise, but any can share it" with scenarios {
  with_program(() => {
    half_hour: List<(Int, Int)> = [(33, 20), (58, 30), (33, 40)]
    write_readings("ward", [
      Meter("Bay", half_hour),
      Meter("Desk", [(33, 20), (58, 31), (33, 39)]),
      Meter("Hall", half_hour),
    ])
    write_marked([
      ("22:22", "22:33", "Polisher,Bay,Yes"),
      ("22:22", "22:33", "Polisher,Desk,YES"),
      ("22:40", "22:48", "Drug cart,,"),
    ])
    expect section(listed, "Activities")[2..]
      == ["1 Polisher 1 0 1 0:00:00 0:30:00", "2 Drug cart 1 0 1 0:00:00 0:30:00"]
    expect section(listed, "Every disturbance")[2..]
      == ["2027-01-04 Bay 22:20:00 shared: Polisher + Drug cart 0:30:00 58.0 33.0"]
  })
}

test "bursts are only joined past --brief for an entry that's marked" with scenarios {
  with_program(() => {
    write_readings(
      "ward",
      [Meter("Bay", [(33, 90)] + [(52, 1), (33, 1)].repeat(75) + [(33, 90)])],
      interval: 10s,
    )
    night = "--interval 10s --to 22:55"
    write_marked([("22:15", "22:40", "Obs round,,no")])
    expect section(listed, "Activities", night)[2..] == ["1 Obs round 1 3 0 0:24:50 0:24:50"]
    expect section(listed, "Every disturbance", night)[2..] == [
      "2027-01-04 Bay 22:15:00 Obs round 0:09:50 52.0 33.0",
      "2027-01-04 Bay 22:25:00 Obs round 0:09:50 52.0 33.0",
      "2027-01-04 Bay 22:35:00 Obs round 0:04:50 52.0 33.0",
    ]

    write_marked([("22:15", "22:40", "Obs round,,yes")])
    expect section(listed, "Every disturbance", night)[2..]
      == ["2027-01-04 Bay 22:15:00 Obs round 0:24:50 52.0 33.0"]
  })
}

test "a steady cell that isn't yes or no is refused, with its file and line" with scenarios {
  with_program(() => {
    write_monday_and_tuesday()
    write_marked([("22:05", "22:06", "Drug cart,,no"), ("22:10", "22:20", "Polisher,,maybe")])
    expect run_command("{two_hours} monday --diary diary")
      == refusal("diary:3: steady has to be yes, no or empty")
  })
}

test "a no-break space beside a diary's heading doesn't drop that column" with scenarios {
  with_program(() => {
    write_readings("ward", [Meter("Bay", fan), Meter("Desk", [(33, 12), (70, 5), (33, 73)])])
    write_file(
      "diary",
      """
        start,end,activity,meter\u{a0},\u{a0}steady
        2027-01-04 22:12,2027-01-04 22:17,Drug cart,Bay,no
        2027-01-04 22:25,2027-01-04 22:37,Obs round,,no
        """,
    )
    expect section(listed, "Quiet ward")[2..] == []
    expect section(listed, "Activities")[2..]
      == ["1 Drug cart 1 0 0 0:00:00 0:00:00", "2 Obs round 1 0 0 0:00:00 0:00:00"]
  })
}

test "a polisher isn't credited with quiet that a fan would have spoiled" with scenarios {
  with_program(() => {
    night = "--interval 30s --to 23:55"
    for (start, end, earlier) in [("22:20", "22:40", 1), ("23:19", "23:39", 119)] {
      write_readings(
        "ward",
        [Meter("Bay", [(33, 40), (44, earlier), (60, 40), (44, 120 - earlier), (33, 30)])],
        interval: 30s,
      )
      write_marked([(start, end, "Polisher,,yes")])
      for arguments in [listed, "ward --diary diary"] {
        expect section(arguments, "Activities", night)[2..] == ["1 Polisher 1 1 0 0:00:00 0:00:00"]
      }

      expect section(listed, "Every disturbance", night)[2..]
        == ["2027-01-04 Bay {start}:30 Polisher 0:20:00 60.0 44.0"]
    }
  })
}

test "a bang as a fan starts restores no quiet" with scenarios {
  with_program(() => {
    write_readings("ward", [Meter("Bay", [(33, 20), (62, 1), (44, 29), (33, 40)])])
    write_file("diary", "start,end,activity,meter\n2027-01-04 22:20,2027-01-04 22:21,Drug cart,")
    expect section(listed, "Quiet ward")[2..] == []
    expect section(listed, "Activities")[2..] == ["1 Drug cart 1 1 0 0:00:00 0:00:00"]
    expect section(listed, "Every disturbance")[2..]
      == ["2027-01-04 Bay 22:20:00 Drug cart 0:01:00 62.0 44.0"]
  })
}

// By the second, this many minutes of noise from 23:00, apart from the seconds that are given.
fn write_noise_at_23(minutes: Int, level: Int, others: [(Int, Int)]) {
  var noise = List.filled(minutes * 60, (level, 1))
  for (second, other) in others { noise[second] = (other, 1) }
  write_readings(
    "ward",
    [Meter("Bay", [(33, 3600)] + noise + [(33, 3600 - noise.size)])],
    interval: 1s,
  )
}

test "a cart that clatters is one disturbance, and restores all of its time" with scenarios {
  with_program(() => {
    write_noise_at_23(8, 55, [(150, 33), (155, 70), (325, 70), (330, 33)])
    write_marked([("23:00", "23:08", "Cart,,no")])
    expect section(listed, "Activities", "")[2..] == ["1 Cart 1 1 0 0:08:00 0:08:00"]
    expect section(listed, "Every disturbance", "")[2..]
      == ["2027-01-04 Bay 23:00:00 Cart 0:08:00 70.0 33.0"]
  })
}

test "a cart that's made quieter doesn't seem to get worse" with scenarios {
  with_program(() => {
    var nights = ""
    for (date, level, middle) in [("2027-01-04", 55, 55), ("2027-01-05", 46, 33)] {
      half = [(33, 204), (level, 30), (33, 1), (level, 2), (level + 15, 1), (level, 12)]
      bay = Meter("Bay", half + [(middle, 4)] + half.reversed())
      write_readings(date, [bay], "{date} 22:00", 5s)
      nights += "{date} "
    }

    write_routine(2, [("22:17", "22:25", "Cart")])
    arguments = "{nights} --diary diary --change 2027-01-05 --beyond-chance"
    for title in ["Quiet lost", lost_beyond_title] {
      expect section(arguments, title, "--interval 5s")[2..] == ["Cart 19.0 19.0 0.0"]
    }
  })
}

test "a polisher that pauses is one disturbance, and restores all of its time" with scenarios {
  with_program(() => {
    write_noise_at_23(30, 65, [120, 121, 122, 1680, 1681, 1682].map(second => (second, 33)))
    write_marked([("23:00", "23:30", "Polisher,,yes")])
    expect section(listed, "Activities", "")[2..] == ["1 Polisher 1 1 0 0:30:00 0:30:00"]
  })
}

test "a fan stays background if it dips, or stops just before a polisher" with scenarios {
  with_program(() => {
    write_readings(
      "ward",
      [
        Meter("Bay", [(33, 144), (44, 222), (40, 1), (44, 59), (40, 1), (44, 317), (33, 156)]),
        Meter("Desk", [(33, 144), (44, 239), (33, 1), (65, 360), (33, 156)]),
      ],
      interval: 5s,
    )
    write_marked([("22:31", "22:35", "Obs round,Bay,no"), ("22:32", "23:02", "Polisher,Desk,yes")])
    expect section(listed, "Activities", "--interval 5s")[2..]
      == ["1 Polisher 1 1 0 0:30:05 0:30:05", "2 Obs round 1 0 0 0:00:00 0:00:00"]
  })
}

test "a fan that crosses the night's start or end is background" with scenarios {
  with_program(() => {
    write_readings(
      "ward",
      [Meter("Bay", [(33, 60), (44, 128), (33, 524), (44, 128), (33, 60)])],
      "2027-01-04 19:00",
    )
    write_file(
      "diary",
      """
        start,end,activity,steady
        2027-01-04 22:00,2027-01-04 22:05,Obs round,no
        2027-01-05 06:50,2027-01-05 06:55,Tea,no
        """,
    )
    expect section(listed, "Activities", "--interval 1m")[2..]
      == ["1 Obs round 1 0 0 0:00:00 0:00:00", "2 Tea 1 0 0 0:00:00 0:00:00"]
  })
}

test "a bang in a fan that runs on into the daytime restores nothing" with scenarios {
  with_program(() => {
    write_readings("ward", [Meter("Bay", [(33, 52), (44, 2), (60, 1), (44, 125), (33, 10)])])
    write_marked([("22:50", "22:55", "Tea,,no")])
    expect section(listed, "Activities", one_hour)[2..] == ["1 Tea 1 1 0 0:00:00 0:00:00"]
    expect section(listed, "Every disturbance", one_hour)[2..]
      == ["2027-01-04 Bay 22:54:00 Tea 0:01:00 60.0 44.0"]
  })
}

test "noise that crosses into the daytime still counts if it's brief or marked" with scenarios {
  with_program(() => {
    bay: List<(Int, Int)> = [(33, 58), (55, 10), (33, 46), (65, 26), (33, 10)]
    write_readings(
      "ward",
      [Meter("Bay", bay), Meter("Desk", [(33, 57), (55, 11), (33, 82)])],
      "2027-01-04 21:00",
    )
    write_marked([("21:58", "22:08", "Drug cart,,no"), ("22:54", "23:20", "Polisher,Bay,yes")])
    expect section(listed, "Activities", one_hour)[2..]
      == ["1 Drug cart 1 1 0 0:08:00 0:08:00", "2 Polisher 1 1 0 0:06:00 0:06:00"]
    expect section(listed, "Every disturbance", one_hour)[2..] == [
      "2027-01-04 Bay 22:00:00 Drug cart 0:08:00 55.0 33.0",
      "2027-01-04 Bay 22:54:00 Polisher 0:06:00 65.0 33.0",
    ]
  })
}

// A last row from an earlier day has the file loaded whole.
fn disorder_ward() {
  text = read_file("ward") else panic("the ward hasn't been written")
  write_file("ward", "{text}2027-01-01 12:00,33\n")
}

test "a noise at either end of the night is calmed only if it's brief or half marked, daytime and all" (
  is_in_order: Bool,
) with scenarios {
  // The minutes count from the start of a night of one hour.
  (inside, outside) = (1 + Sim.below(14), Sim.below(15))
  (start, end) = sim.one_of([(-outside, inside), (60 - inside, 60 + outside)])
  marked_start = start - 5 + Sim.below(25)
  marked_end = marked_start + 1 + Sim.below(12)
  is_steady = [(0, 60), (-10, 70)].any(((first, last)) => {
    (from, to) = (max(start, first), min(end, last))
    to - from > max(10, 2 * (min(to, marked_end + 2) - max(from, marked_start - 2)))
  })

  error = sim.one_of([0, -9, 9])
  heard: List<(Int, Int)> = [(33, 60 + start), (44, end - start), (33, 120 - end)]
  with_program(() => {
    write_readings(
      "ward",
      [Meter("Bay", heard.map(((level, size)) => (level + error, size)))],
      "2027-01-04 21:00",
    )
    if not is_in_order { disorder_ward() }
    (from, to) = (minute_text(marked_start), minute_text(marked_end))
    write_file("diary", "start,end,activity,steady\n{from},{to},Polisher,yes")
    expect section("{listed} --correct Bay={-error}", "Totals", one_hour)[5]
      == if is_steady { "Total 0 0:00:00" } else { "Total 1 {model_length(inside)}" }
  })
}

test "a daytime reading is the louder of two, and never too loud to correct" with scenarios {
  with_program(() => {
    write_readings("night", [Meter("Bay", [(55, 10), (30, 50)])])
    for (first, second, restored) in [(30, 200, 0), (200, 30, 0), (38, 30, 10), (0, 39, 0)] {
      write_file("day", "time,Bay\n2027-01-04 21:59,{first}\n2027-01-04 21:59,{second}\n")
      expect section("night day --correct Bay=2", "Totals", one_hour)[5]
        .ends_with(model_length(restored))
    }
  })
}

fn any_hour() -> List<(Int, Int)> {
  List.filled_by(15, _ => (sim.one_of([0, 25, 33, 33, 44, 44, 70]), 4))
}

test "daytime readings change nothing that's measured, and nothing at all unless noise crosses" (
  is_in_order: Bool,
  has_quiet_ends: Bool,
) with scenarios {
  var night = any_hour()
  if has_quiet_ends { (night[0], night[14]) = ((38, 4), (38, 4)) }
  whole = any_hour() + night + any_hour()
  with_program(() => {
    var reports = List<List<Text>>()
    for (start, runs) in [("2027-01-04 22:00", night), ("2027-01-04 21:00", whole)] {
      write_readings("ward", [Meter("Bay", runs)], start)
      if not is_in_order { disorder_ward() }
      var figures = section("ward", "Noise each", one_hour)
      figures.extend(section("ward", "Quiet each", one_hour)[2].words().map(cell => copy cell)[3..])
      if has_quiet_ends { figures.push(run_command("ward --list {one_hour}").stdout) }
      reports.push(figures)
    }

    expect reports[0] == reports[1]
  })
}

const advice = "may be background, such as a fan. Add a steady column to the diary."

test "with no steady column, the last note counts the long disturbances" with scenarios {
  with_program(() => {
    write_readings("ward", [
      Meter("Bay", [(33, 20), (44, 30), (33, 15), (50, 10), (33, 15)]),
      Meter("Desk", fan),
    ])
    round = "start,end,activity,meter\n2027-01-04 22:25,2027-01-04 22:37,Obs round,"
    write_file("diary", round)
    for arguments in [listed, "ward --diary diary"] {
      expect section(arguments, "Quiet ward")[2..] == ["Note: 2 long disturbances {advice}"]
      expect section(arguments, "Activities")[2..] == ["1 Obs round 1 2 0 1:00:00 1:00:00"]
    }

    expect section(listed, "Every disturbance")[2..] == [
      "2027-01-04 Bay 22:20:00 Obs round 0:30:00 44.0 33.0",
      "2027-01-04 Bay 23:05:00 (not in the diary) 0:10:00 50.0 33.0",
      "2027-01-04 Desk 22:20:00 Obs round 0:30:00 44.0 33.0",
    ]

    write_file("diary", "{round}Desk\n2027-01-04 23:05,2027-01-04 23:15,Bins,Sluice")
    expect section(listed, "Quiet ward")[2..] == [
      "Note: the diary's meter Sluice is in no file, so its entries are left out.",
      "Note: 1 long disturbance {advice}",
    ]
  })
}

test "the note counts every night, and needs a long disturbance and no column" with scenarios {
  with_program(() => {
    write_readings("ward", [Meter("Bay", fan)])
    write_readings("next", [Meter("Bay", fan)], "2027-01-05 22:00")
    rounds = ["04", "05"].map(day => "2027-01-{day} 22:25,2027-01-{day} 22:37,Obs round\n")
    write_file("diary", "start,end,activity\n{rounds.join("")}")
    expect section("next {listed}", "Quiet ward")[2..] == ["Note: 2 long disturbances {advice}"]
    expect section("next {listed} --brief 30m", "Quiet ward")[2..] == []
    expect section("next ward", "Quiet ward")[2..] == []

    write_marked([("22:25", "22:37", "Polisher,,yes")])
    expect section(listed, "Every disturbance").size == 3
    expect section(listed, "Quiet ward")[2..] == []
  })
}
