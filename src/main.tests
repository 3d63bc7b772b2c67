// These tests run the real main on a simulated machine.
import server/scenarios { CommandResult, run_command, start_command, write_file }
import ./end_to_end/ward_files { Meter, write_monday_and_tuesday, write_readings }

// The machine begins with no files.
pub fn with_program(scene: fn()) { scenarios.run(main, autostart: false, scene) }

pub const one_hour = "--interval 1m --to 23:00"
pub const two_hours = "--interval 1m --to 00:00"

pub const beyond_title = "Activities, by the quiet that they cost beyond chance"
pub const lost_beyond_title = "Quiet lost to each activity beyond chance (% of the recorded time)"

// The lines of the report's section that has this title, with one space between columns.
pub fn section(arguments: Str, title: Str, night: Str = two_hours) -> List<Text> {
  result = run_command("{night} {arguments}")
  expect result.exit_code == 0 and result.stderr == ""
  found = result.stdout.split_text("\n\n").first_where(part => part.starts_with(title)) else ""
  found.lines().map(line => line.words().list().join(" "))
}

pub fn refusal(message: Str) -> CommandResult {
  CommandResult { exit_code: 1, stderr: "quietward: {message}\n" }
}

test "each night's levels and quiet" with scenarios {
  with_program(() => {
    write_monday_and_tuesday()
    expect section("tuesday monday --above 50 --above 49.99", "Noise each night")[1..] == [
      "Night Meter Recorded Average Background Peak Peak at >50.0 >49.99",
      "2027-01-04 Bay 96.6% 50.2 30.0 70.0 22:05:00 3 4",
      "2027-01-05 Bay 100.0% 32.6 30.0 50.0 22:05:00 0 1",
    ]
    expect section("tuesday monday", "Quiet each night")[1..] == [
      "Night Meter Disturbances Stretches Quiet Longest Missing",
      "2027-01-04 Bay 3 3 1:41:00 0:39:00 0:04:00",
      "2027-01-05 Bay 1 1 1:54:00 1:54:00 0:00:00",
    ]
  })
}

test "a meter that was off all night has no level and no quiet" with scenarios {
  with_program(() => {
    write_monday_and_tuesday()
    write_file("off", "time,Desk\n2027-01-04 22:00,0\n")
    expect section("monday off", "Noise each night")[3] == "2027-01-04 Desk 0.0% - - - - 0 0 0"
    expect section("monday off", "Quiet each night")[3]
      == "2027-01-04 Desk - 0 0:00:00 0:00:00 2:00:00"
  })
}

test "the opening points out absent nights and a doubtful interval" with scenarios {
  with_program(() => {
    write_monday_and_tuesday()
    write_readings("friday", [Meter("Bay", [(30, 1)])], "2027-01-08 22:00")
    expect section("monday friday", "Quiet ward")[1..] == [
      "2 nights from 2027-01-04 to 2027-01-08, 22:00:00 to 00:00:00, at 1 meter. Lengths are h:mm:ss.",
      "Note: no readings for 3 nights in between.",
      "Note: at least half of the readings are missing. Is --interval 60s right?",
    ]
  })
}

test "times in UTC are shown on the ward's clock" with scenarios {
  with_program(() => {
    write_file("utc", "\u{feff}time,Bay\r\n2027-07-05T02:30:00Z,55.25\r\n")
    expect section("utc --zone America/New_York", "Noise each night")[2]
      .ends_with("55.25 22:30:00 1 1 0")
    expect run_command("utc")
      == refusal("utc:2: the time has an offset, so name the ward's time zone with --zone")
  })
}

test "bad input is refused, with its file and line" with scenarios {
  with_program(() => {
    write_monday_and_tuesday()
    write_file("bad", "time,Bay\n2027-01-04 22:00,30\n\n2027-01-04 22:01,loud\n")
    expect run_command("bad") == refusal("bad:4: column 2 isn't a level of up to 200 dB")
    expect run_command("monday --from 01:00")
      == refusal("there are no readings between 01:00:00 and 07:00:00")
    expect run_command("x")
      == CommandResult { exit_code: 2, stderr: "quietward: \"x\": no such file or folder\n" }
  })
}

test "an option that's out of range is refused" with scenarios {
  with_program(() => {
    write_monday_and_tuesday()
    for option in [
      "--interval 0s", "--interval 7s", "--interval 1500us", "--interval 2h", "--quiet 201",
      "--above -1", "--above 45.001", "--stretch 25h", "--zone Mars",
    ] {
      expect run_command("monday {option}").exit_code == 2
    }
  })
}

test "a reader that goes away ends the tool with 141" with scenarios {
  with_program(() => {
    write_monday_and_tuesday()
    process = start_command("monday")
    process.close_output()
    expect process.wait_for_exit(1m) == 141
  })
}

// The cart makes both nights' first bangs, and shares Monday's second with the cleaning.
const cart_and_cleaning = """
  start,end,activity,meter
  2027-01-04 22:42,2027-01-04 22:50,Cleaning,Bay
  2027-01-04 22:00,2027-01-04 22:04,Cart,
  2027-01-04 22:35,2027-01-04 22:40,Cart,
  2027-01-05 22:00,2027-01-05 22:04,Cart,
  2027-01-04 23:05,2027-01-04 23:15,Bins,Sluice
  """

test "activities are ranked, and a shared disturbance is in the totals once" with scenarios {
  with_program(() => {
    write_monday_and_tuesday()
    write_file("diary", cart_and_cleaning)
    expect section("monday tuesday --diary diary", "Activities")[1..] == [
      "Rank Activity Nights Own Shared Quiet restored With shared",
      "1 Cart 2 2 1 0:12:00 0:14:00",
      "2 Cleaning 1 0 1 0:00:00 0:02:00",
    ]
    expect section("monday tuesday --diary diary", "Totals")[2..] == [
      "One activity 2 0:12:00",
      "Shared 1 0:02:00",
      "Not in the diary 1 0:01:00",
      "Total 4 0:15:00",
    ]
    expect section("monday tuesday --diary diary --margin 0s", "Totals")[4]
      == "Not in the diary 4 0:15:00"
  })
}

test "a diary's unknown meter is pointed out, and a bad diary is refused" with scenarios {
  with_program(() => {
    write_monday_and_tuesday()
    write_file("diary", cart_and_cleaning)
    expect section("monday --diary diary", "Quiet ward")[2]
      == "Note: the diary's meter Sluice is in no file, so its entries are left out."
    write_file("diary", "{cart_and_cleaning}\nsoon,later,Cart,")
    expect run_command("monday --diary diary")
      == refusal("diary:7: expected a time such as 2027-01-04 22:00")
    write_file("diary", "{cart_and_cleaning}\n\"")
    expect run_command("monday --diary diary").exit_code == 1
  })
}

test "a mistake in the readings is reported ahead of one in the diary" with scenarios {
  with_program(() => {
    write_file("diary", "start,end\n")
    write_file("bad", "time,Bay\n2027-01-04 22:00,loud\n")
    expect run_command("bad --diary diary")
      == refusal("bad:2: column 2 isn't a level of up to 200 dB")
  })
}

test "a diary that can't be read is reported, unless the readings have a mistake" with scenarios {
  with_program(() => {
    write_monday_and_tuesday()
    write_file("bad", "time,Bay\n2027-01-04 22:00,loud\n")
    expect run_command("{two_hours} monday --diary x")
      == CommandResult { exit_code: 2, stderr: "quietward: \"x\": no such file or folder\n" }
    expect run_command("bad --diary x") == refusal("bad:2: column 2 isn't a level of up to 200 dB")
  })
}

test "a second diary is refused before any file is read" with scenarios {
  with_program(() => {
    write_monday_and_tuesday()
    write_file("cleaning", cart_and_cleaning)
    write_file("nursing", "start,end,activity\n")
    for files in ["monday --diary cleaning --diary nursing", "x --diary x --diary x"] {
      refused = run_command(files)
      expect refused.exit_code == 2 and refused.stdout == ""
      expect refused.stderr.contains("--diary")
    }
  })
}

test "no report is printed that passes over a file on the command line" with scenarios {
  with_program(() => {
    write_monday_and_tuesday()
    write_file("diary", cart_and_cleaning)
    sound = ["", "tuesday", "--diary diary", "--diary=diary"]
    for absent in ["x", "--diary x", "--diary=x"] {
      for earlier in sound {
        for later in sound {
          refused = run_command("{two_hours} {earlier} {absent} monday {later}")
          expect refused.exit_code == 2 and refused.stdout == ""
        }
      }
    }
  })
}

test "a file that's named --diary isn't a second diary" with scenarios {
  with_program(() => {
    write_monday_and_tuesday()
    write_file("diary", cart_and_cleaning)
    write_readings("--diary", [Meter("Bay", [(30, 1)])])
    expect run_command("--diary diary -- --diary").exit_code == 0
    expect run_command("monday --diary --diary").stderr.contains("looks like an option")
  })
}

test "any other option that's repeated has its last value" with scenarios {
  with_program(() => {
    write_monday_and_tuesday()
    expect section("monday --quiet 20 --quiet 50", "Quiet each")
      == section("monday --quiet 50", "Quiet each")
  })
}

test "nights that are out of order give the same report" with scenarios {
  with_program(() => {
    lines = ["2027-01-04 22:00,31\n", "2027-01-04 22:01,70\n", "2027-01-05 22:00,33\n"]
    write_file("forward", "time,Bay\n{lines[0]}{lines[1]}{lines[2]}")
    write_file("mixed", "time,Bay\n{lines[1]}{lines[2]}{lines[0]}")
    expect section("mixed", "Noise each night").size == 4
    expect run_command("{two_hours} mixed") == run_command("{two_hours} forward")
  })
}

test "the list marks a shared disturbance, and has it once" with scenarios {
  with_program(() => {
    write_monday_and_tuesday()
    write_file("diary", cart_and_cleaning)
    expect section("monday --diary diary", "Every disturbance") == []
    expect section("monday --diary diary --list", "Every disturbance")[2..] == [
      "2027-01-04 Bay 22:05:00 Cart 0:01:00 70.0 30.0",
      "2027-01-04 Bay 22:40:00 shared: Cleaning + Cart 0:02:00 60.0 30.0",
      "2027-01-04 Bay 23:10:00 (not in the diary) 0:01:00 50.0 30.0",
    ]
  })
}

test "the nights before a change are compared with those from it on" with scenarios {
  with_program(() => {
    write_monday_and_tuesday()
    write_file("diary", cart_and_cleaning)
    arguments = "monday tuesday --diary diary --change 2027-01-05 --above 45"
    expect section(arguments, "The change") == [
      "The change on 2027-01-05 (1 night before, 1 after; rates are over the recorded time)",
      "Meter Measure Before After Change",
      "Bay Recorded (%) 96.7 100.0 +3.3",
      "Bay Average (dB) 50.2 32.6 -17.6",
      "Bay Background (dB) 30.0 30.0 0.0",
      "Bay Quiet (%) 87.1 95.0 +7.9",
      "Bay Disturbances an hour 1.6 0.5 -1.1",
      "Bay Above 45.0 dB (%) 3.4 0.8 -2.6",
    ]
    expect section(arguments, "Quiet lost")[2..] == ["Cart 5.2 5.0 -0.2", "Cleaning 0.0 0.0 0.0"]
  })
}

test "several nights are averaged as energy, weighted by their readings" with scenarios {
  with_program(() => {
    write_monday_and_tuesday()
    write_readings("soft", [Meter("Bay", [(30, 90)])], "2027-01-02 22:00")
    write_readings("loud", [Meter("Bay", [(70, 10)])], "2027-01-03 22:00")
    expect section("soft loud tuesday --change 2027-01-05", "The change")[3..5]
      == ["Bay Average (dB) 60.0 32.6 -27.4", "Bay Background (dB) 60.0 30.0 -30.0"]
  })
}

test "a meter that stops at the change doesn't make an activity look quieter" with scenarios {
  with_program(() => {
    write_monday_and_tuesday()
    write_file("diary", cart_and_cleaning)
    for day in ["04", "05"] {
      write_readings("desk{day}", [Meter("Desk", [(30, 120)])], "2027-01-{day} 22:00")
    }

    expect section("monday desk04 desk05 --diary diary --change 2027-01-05", "Quiet lost")[2]
      == "Cart 0.0 0.0 0.0"
  })
}

test "in comparing activities, a meter's weight is its shorter recorded time" with scenarios {
  with_program(() => {
    write_monday_and_tuesday()
    write_file("diary", cart_and_cleaning)
    write_readings("before", [Meter("Desk", [(30, 58)])])
    write_readings("after", [Meter("Desk", [(30, 120)])], "2027-01-05 22:00")
    options = "--diary diary --change 2027-01-05"

    // Bay's 116 minutes are two thirds of the weight, and it loses 5.2% and then 5.0%.
    expect section("monday tuesday before after {options}", "Quiet lost")[2] == "Cart 3.4 3.3 -0.1"
    expect section("monday after {options}", "Quiet lost")[2] == "Cart - - -"
  })
}

test "a change needs nights on both sides" with scenarios {
  with_program(() => {
    write_monday_and_tuesday()
    for change in ["2027-01-04", "2027-01-06"] {
      expect run_command("monday tuesday --change {change}")
        == refusal("--change needs a night before {change}, and one on or after it")
    }
  })
}

test "shared disturbances only break a tie in the ranking" with scenarios {
  with_program(() => {
    write_monday_and_tuesday()
    write_file(
      "diary",
      """
        start,end,activity
        2027-01-04 23:30,2027-01-04 23:31,Silent
        2027-01-04 22:40,2027-01-04 22:41,Cart
        2027-01-04 22:40,2027-01-04 22:41,Mop
        2027-01-04 23:10,2027-01-04 23:11,Door
        """,
    )
    expect section("monday --diary diary", "Activities")[2..] == [
      "1 Door 1 1 0 0:01:00 0:01:00",
      "2 Cart 1 0 1 0:00:00 0:02:00",
      "3 Mop 1 0 1 0:00:00 0:02:00",
      "4 Silent 1 0 0 0:00:00 0:00:00",
    ]
  })
}

test "a shared disturbance names only the activities that are near it" with scenarios {
  with_program(() => {
    write_monday_and_tuesday()
    write_file("diary", "{cart_and_cleaning}\n2027-01-04 23:30,2027-01-04 23:31,Linen,")
    expect section("monday --diary diary --list", "Every disturbance")[3]
      == "2027-01-04 Bay 22:40:00 shared: Cleaning + Cart 0:02:00 60.0 30.0"
  })
}

test "each option moves its own threshold" with scenarios {
  with_program(() => {
    write_monday_and_tuesday()
    write_file("diary", "start,end,activity\n2027-01-04 22:40,2027-01-04 22:42,Polisher")
    for (options, figures) in [
      ("--stretch 28m", "3 3 1:41:00"),
      ("--stretch 1681s", "3 2 1:13:00"),
      ("--quiet 50", "2 2 1:42:00"),
      ("--rise 19.99", "3 3 1:41:00"),
      ("--rise 20", "2 3 1:41:00"),
      ("--brief 2m", "3 3 1:41:00"),
      ("--brief 119s", "2 3 1:41:00"),
      ("--brief 119s --diary diary", "3 3 1:41:00"),
    ] {
      expect section("monday {options}", "Quiet each night")[2]
        .starts_with("2027-01-04 Bay {figures} ")
    }
  })
}
