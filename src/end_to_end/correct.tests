// The report with --correct.
import server/scenarios { run_command, write_file }
import ../main { beyond_title, lost_beyond_title, one_hour, refusal, section, with_program }
import ./ward_files {
  Meter, listed, write_marked, write_monday_and_tuesday, write_readings, write_routine,
}

test "a meter that reads high gets its quiet back" with scenarios {
  with_program(() => {
    write_readings("ward", [
      Meter.mostly("Bay", "33.0", 40, [(14, "55.0")]),
      Meter.mostly("Desk", "41.5", 40, [(14, "62.0"), (20, "62.0")]),
    ])
    write_marked([("22:14", "22:21", "Drug cart,,")])
    (arguments, night) = ("{listed} --correct Desk=-2.5", "--interval 1m --to 22:40")
    expect section(arguments, "Activities", night)[2..] == ["1 Drug cart 1 3 0 0:08:00 0:08:00"]
    expect section(arguments, "Noise each", night)[2..] == [
      "2027-01-04 Bay 100.0% 39.9 33.0 55.0 22:14:00 1 1 0",
      "2027-01-04 Desk 100.0% 47.2 39.0 59.5 22:14:00 2 2 0",
    ]
    expect section(arguments, "Quiet each", night)[2..] == [
      "2027-01-04 Bay 1 2 0:39:00 0:25:00 0:00:00",
      "2027-01-04 Desk 2 2 0:33:00 0:19:00 0:00:00",
    ]
    expect section(arguments, "Every disturbance", night)[2..] == [
      "2027-01-04 Bay 22:14:00 Drug cart 0:01:00 55.0 33.0",
      "2027-01-04 Desk 22:14:00 Drug cart 0:01:00 59.5 39.0",
      "2027-01-04 Desk 22:20:00 Drug cart 0:01:00 59.5 39.0",
    ]
  })
}

test "corrected levels are compared exactly with the limits as they were given" with scenarios {
  with_program(() => {
    write_readings("ward", [
      Meter.mostly("Bay A", "33.0", 40, [
        (5, "38.5"),
        (12, "38.51"),
        (20, "43.5"),
        (22, "43.51"),
        (26, "58.6"),
      ]),
    ])
    write_marked([("22:20", "22:27", "Drug cart,,")])
    (arguments, night) = ("{listed} --correct 'bay a=1.5'", "--interval 1m --to 22:40")
    expect section(arguments, "Activities", night)[2..] == ["1 Drug cart 1 3 0 0:14:00 0:14:00"]
    expect section(arguments, "Noise each", night)[2..]
      == ["2027-01-04 Bay A 100.0% 44.8 34.5 60.1 22:26:00 4 2 1"]
    expect section(arguments, "Quiet each", night)[2..]
      == ["2027-01-04 Bay A 3 2 0:25:00 0:13:00 0:00:00"]
    expect section(arguments, "Every disturbance", night)[2..] == [
      "2027-01-04 Bay A 22:20:00 Drug cart 0:01:00 45.0 34.5",
      "2027-01-04 Bay A 22:22:00 Drug cart 0:01:00 45.01 34.5",
      "2027-01-04 Bay A 22:26:00 Drug cart 0:01:00 60.1 34.5",
    ]
  })
}

test "each meter gets its own correction, in every file and every table" with scenarios {
  with_program(() => {
    write_readings("ward", [
      Meter.mostly("Bay", "33.0", 60, [(5, "39.5"), (23, "39.5"), (27, "39.5")]),
      Meter.mostly("Desk", "55.0", 60, [(24, "81.0"), (45, "81.0")]),
      Meter.mostly("Door", "33.0", 60, [(25, "55.0")]),
    ])
    write_readings(
      "next",
      [
        Meter.mostly("Door", "33.0", 60),
        Meter.mostly("Desk", "54.0", 60, [(24, "59.0")]),
        Meter.mostly("Bay", "33.0", 60, [(23, "44.0")]),
      ],
      "2027-01-05 22:00",
    )
    write_routine(2, [("22:22", "22:28", "Drug cart")])
    corrected = "--correct Door=0 --correct DESK=-20 --correct Bay=+1.23"
    arguments = "{listed} next --change 2027-01-05 --beyond-chance {corrected}"
    expect section(arguments, beyond_title, one_hour)[2..]
      == ["1 Drug cart 6 0 0:08:00 0:01:45 0:06:15 2 of 2"]
    expect section(arguments, "Totals", one_hour)[5] == "Total 7 0:15:00"
    expect section(arguments, "The change", one_hour).filter(line => line.contains("Average")) == [
      "Bay Average (dB) 34.9 35.0 +0.1",
      "Desk Average (dB) 46.5 34.2 -12.3",
      "Door Average (dB) 38.6 33.0 -5.6",
    ]
    expect section(arguments, "Quiet lost", one_hour)[2..] == ["Drug cart 3.9 0.6 -3.3"]
    expect section(arguments, lost_beyond_title, one_hour)[2..] == ["Drug cart 2.9 0.6 -2.3"]
    expect section(arguments, "Noise each", one_hour)[2..] == [
      "2027-01-04 Bay 100.0% 34.9 34.2 40.73 22:05:00 3 0 0",
      "2027-01-04 Desk 100.0% 46.5 35.0 61.0 22:24:00 2 2 2",
      "2027-01-04 Door 100.0% 38.6 33.0 55.0 22:25:00 1 1 0",
      "2027-01-05 Bay 100.0% 35.0 34.2 45.23 22:23:00 1 1 0",
      "2027-01-05 Desk 100.0% 34.2 34.0 39.0 22:24:00 0 0 0",
      "2027-01-05 Door 100.0% 33.0 33.0 33.0 22:00:00 0 0 0",
    ]
  })
}

test "the notes begin with the corrections, in the tables' order and spelling" with scenarios {
  with_program(() => {
    write_file("ward", "time,Door,Bay A,Desk,Bed=4\n2027-01-04 22:00,33,33,55,\n")
    corrected = "--correct bed=4=-0.5 --correct DESK=-20 --correct Door=0 --correct 'bay a=1.23'"
    expect section("ward {corrected}", "Quiet ward")[2..] == [
      "Note: Bay A is corrected by +1.23 dB.",
      "Note: Desk is corrected by -20.0 dB.",
      "Note: Bed=4 is corrected by -0.5 dB.",
      "Note: at least half of the readings are missing. Is --interval 60s right?",
    ]
  })
}

test "a correction for a meter that's in no file is refused" with scenarios {
  with_program(() => {
    write_monday_and_tuesday()
    for options in ["1", "0", "1 --from 01:00"] {
      expect run_command("monday --correct Bay=1 --correct Sluice={options}")
        == refusal("--correct names Sluice, which is in no readings file")
    }
  })
}

test "a bad correction is refused before any file is read" with scenarios {
  with_program(() => {
    for value in ["Desk=-20.01", "Desk", "=1", "Desk=1 --correct desk=1", "É=0 --correct ' é=0'"] {
      refused = run_command("absent --correct {value}")
      expect refused.exit_code == 2 and refused.stdout == ""
      expect refused.stderr.contains("--correct")
    }
  })
}

test "only a night's level is refused for being corrected to over 200 dB" with scenarios {
  with_program(() => {
    write_readings("ward", [
      Meter.mostly("Bay", "33.0", 2),
      Meter.mostly("Desk", "41.5", 2, [(1, "199.5")]),
    ])
    write_readings("next", [Meter.mostly("Desk", "200", 1)], "2027-01-05 22:00")
    expect run_command("next ward --correct desk=+0.51")
      == refusal("Desk is corrected to over 200 dB on the night of 2027-01-04")
    for options in ["Desk=0.5", "Bay=20", "Desk=20 --to 22:01"] {
      expect run_command("ward --correct {options}").exit_code == 0
    }
  })
}

test "a correction doesn't hide a mistake in a file" with scenarios {
  with_program(() => {
    for (first, second) in [("", "201"), ("1", "2"), ("1", "35"), ("35", "1")] {
      write_file("bad", "time,Bay\n2027-01-04 22:00,{first}\n2027-01-04 22:00,{second}\n")
      refused = run_command("bad")
      expect refused.exit_code == 1 and run_command("bad --correct Bay=-2.5") == refused
    }
  })
}

test "a correction never turns a gap into quiet" with scenarios {
  with_program(() => {
    for cell in ["", "NA", "0", "-1.5"] {
      write_readings("ward", [Meter.mostly("Bay", cell, 120)])
      expect section("ward --correct Bay=20", "Quiet each")[2..]
        == ["2027-01-04 Bay - 0 0:00:00 0:00:00 2:00:00"]
    }
  })
}
