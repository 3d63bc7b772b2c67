// These tests run the real main on a simulated machine. Those of the command line and of refusals
// are here, with the helpers that run it. Those of the report are in end_to_end/.
import server/scenarios { CommandResult, run_command, start_command, write_file }
import ./end_to_end/ward_files {
  Meter, cart_and_cleaning, write_monday_and_tuesday, write_readings,
}

// The machine begins with no files.
pub fn with_program(scene: fn()) { scenarios.run(main, autostart: false, scene) }

pub const one_hour = "--interval 1m --to 23:00"
pub const two_hours = "--interval 1m --to 00:00"

pub const beyond_title = "Activities, by the quiet that they cost beyond chance"
pub const lost_beyond_title = "Quiet lost to each activity beyond chance (% of the recorded time)"

// The lines of the report's section that has this title, with one space between columns.
pub fn section(arguments: Str, title: Str, night: Str = two_hours) -> List<Text> {
  result = run_command("{night} {arguments}")
  expect result.exit_code == 0 and result.stderr == ""
  found = result.stdout.split_text("\n\n").first_where(part => part.starts_with(title)) else ""
  found.lines().map(line => line.words().list().join(" "))
}

pub fn refusal(message: Str) -> CommandResult {
  CommandResult { exit_code: 1, stderr: "quietward: {message}\n" }
}

test "bad input is refused, with its file and line" with scenarios {
  with_program(() => {
    write_monday_and_tuesday()
    write_file("bad", "time,Bay\n2027-01-04 22:00,30\n\n2027-01-04 22:01,loud\n")
    expect run_command("bad") == refusal("bad:4: column 2 isn't a level of up to 200 dB")
    expect run_command("monday --from 01:00")
      == refusal("there are no readings between 01:00:00 and 07:00:00")
    expect run_command("x")
      == CommandResult { exit_code: 2, stderr: "quietward: \"x\": no such file or folder\n" }
  })
}

test "an option that's out of range is refused" with scenarios {
  with_program(() => {
    write_monday_and_tuesday()
    for option in [
      "--interval 0s", "--interval 7s", "--interval 1500us", "--interval 2h", "--quiet 201",
      "--above -1", "--above 45.001", "--stretch 25h", "--zone Mars",
    ] {
      expect run_command("monday {option}").exit_code == 2
    }
  })
}

test "a reader that goes away ends the tool with 141" with scenarios {
  with_program(() => {
    write_monday_and_tuesday()
    process = start_command("monday")
    process.close_output()
    expect process.wait_for_exit(1m) == 141
  })
}

test "a diary's unknown meter is pointed out, and a bad diary is refused" with scenarios {
  with_program(() => {
    write_monday_and_tuesday()
    write_file("diary", cart_and_cleaning)
    expect section("monday --diary diary", "Quiet ward")[2]
      == "Note: the diary's meter Sluice is in no file, so its entries are left out."
    write_file("diary", "{cart_and_cleaning}\nsoon,later,Cart,")
    expect run_command("monday --diary diary")
      == refusal("diary:7: expected a time such as 2027-01-04 22:00")
    write_file("diary", "{cart_and_cleaning}\n\"")
    expect run_command("monday --diary diary").exit_code == 1
  })
}

test "a mistake in the readings is reported ahead of one in the diary" with scenarios {
  with_program(() => {
    write_file("diary", "start,end\n")
    write_file("bad", "time,Bay\n2027-01-04 22:00,loud\n")
    expect run_command("bad --diary diary")
      == refusal("bad:2: column 2 isn't a level of up to 200 dB")
  })
}

test "a contradiction between files is reported ahead of a mistake in the diary" with scenarios {
  with_program(() => {
    write_file("early", "time,Bay\n2027-01-04 22:00:00,33.0\n2027-01-04 22:00:01,34.0\n")
    write_file("late", "time,bay\n2027-01-04 22:00:00,33\n2027-01-04 22:00:01,34.1\n")
    write_file("diary", "start,end,activity\nsoon,later,Drug cart\n")
    refused = run_command("early late --diary diary")
    expect refused.exit_code == 1 and refused.stdout == ""
    expect refused.stderr.starts_with("quietward: late:3: Bay already has another reading")
  })
}

test "a diary that can't be read is reported, unless the readings have a mistake" with scenarios {
  with_program(() => {
    write_monday_and_tuesday()
    write_file("bad", "time,Bay\n2027-01-04 22:00,loud\n")
    expect run_command("{two_hours} monday --diary x")
      == CommandResult { exit_code: 2, stderr: "quietward: \"x\": no such file or folder\n" }
    expect run_command("bad --diary x") == refusal("bad:2: column 2 isn't a level of up to 200 dB")
  })
}

test "a second diary is refused before any file is read" with scenarios {
  with_program(() => {
    write_monday_and_tuesday()
    write_file("cleaning", cart_and_cleaning)
    write_file("nursing", "start,end,activity\n")
    for files in ["monday --diary cleaning --diary nursing", "x --diary x --diary x"] {
      refused = run_command(files)
      expect refused.exit_code == 2 and refused.stdout == ""
      expect refused.stderr.contains("--diary")
    }
  })
}

test "no report is printed that passes over a file on the command line" with scenarios {
  with_program(() => {
    write_monday_and_tuesday()
    write_file("diary", cart_and_cleaning)
    sound = ["", "tuesday", "--diary diary", "--diary=diary"]
    for absent in ["x", "--diary x", "--diary=x"] {
      for earlier in sound {
        for later in sound {
          refused = run_command("{two_hours} {earlier} {absent} monday {later}")
          expect refused.exit_code == 2 and refused.stdout == ""
        }
      }
    }
  })
}

test "a file that's named --diary isn't a second diary" with scenarios {
  with_program(() => {
    write_monday_and_tuesday()
    write_file("diary", cart_and_cleaning)
    write_readings("--diary", [Meter("Bay", [(30, 1)])])
    expect run_command("--diary diary -- --diary").exit_code == 0
    expect run_command("monday --diary --diary").stderr.contains("looks like an option")
  })
}

test "any other option that's repeated has its last value" with scenarios {
  with_program(() => {
    write_monday_and_tuesday()
    expect section("monday --quiet 20 --quiet 50", "Quiet each")
      == section("monday --quiet 50", "Quiet each")
  })
}
