// The report with --beyond-chance.
import server/scenarios { run_command, write_file }
import ../main { beyond_title, lost_beyond_title, section, two_hours, with_program }
import ./ward_files {
  Meter, listed, write_marked, write_monday_and_tuesday, write_readings, write_routine,
}

// A quiet night by the minute, with a bang of 55 dB at each of these minutes.
fn bangs_at(minutes: Int, bangs: [Int]) -> List<(Int, Int)> {
  List.filled_by(minutes, minute => (if bangs.has(minute) { 55 } else { 33 }, 1))
}

fn beyond_chance(options: Str) -> List<Text> {
  section("ward --diary diary --beyond-chance", beyond_title, options)[2..]
}

test "a silent round on a noisy ward falls below a loud delivery" with scenarios {
  with_program(() => {
    write_readings("ward", [
      Meter("Bay", bangs_at(120, [5, 13, 25, 33, 45, 53, 65, 73]) + [(68, 6), (33, 24)]),
    ])
    write_file(
      "diary",
      """
        start,end,activity,meter,steady
        2027-01-04 22:42,2027-01-04 22:58,Obs round,,
        2027-01-05 00:00,2027-01-05 00:06,Linen delivery,,
        """,
    )
    report = run_command("{listed} --interval 1m --to 00:30 --beyond-chance").stdout
    expect report.lines()[2..9] == [
      "",
      beyond_title,
      "Rank  Activity        Visits  Unchecked  Quiet restored  By chance  Beyond chance  Nights above",
      "1     Linen delivery       1          0         0:06:00    0:00:00        0:06:00        1 of 1",
      "2     Obs round            1          0         0:09:00    0:08:00        0:01:00        1 of 1",
      "",
      "Activities, by the quiet that removing their own disturbances would restore",
    ]
  })
}

test "trials pass over gaps and other entries, and stop at the night's ends" with scenarios {
  with_program(() => {
    before_gap = bangs_at(24, [14]) + [(62, 3)] + bangs_at(28, [16, 20])
    write_readings("ward", [Meter("Bay", before_gap + [(0, 1)] + bangs_at(64, [19, 38, 48]))])
    write_marked([("22:22", "22:28", "Drug cart,,"), ("23:04", "23:05", "Obs round,,")])
    expect beyond_chance(two_hours) == [
      "1 Drug cart 1 0 0:12:00 0:05:30 0:06:30 1 of 1",
      "2 Obs round 1 0 0:00:00 0:03:00 0:00:00 0 of 1",
    ]
  })
}

test "a visit is allowed its recorded share, and is ignored with no readings" with scenarios {
  with_program(() => {
    write_readings("ward", [
      Meter("Bay", bangs_at(38, [12, 31, 36]) + [(0, 3)] + bangs_at(49, [29])),
      Meter("Desk", bangs_at(25, [12]) + [(0, 20)] + bangs_at(45, [5])),
    ])
    write_marked([("22:32", "22:39", "Drug cart,,")])
    expect beyond_chance("--interval 1m --to 23:30")
      == ["1 Drug cart 1 0 0:07:00 0:00:10 0:06:50 1 of 1"]
  })
}

test "entries that touch are one visit, which another activity can cut in two" with scenarios {
  with_program(() => {
    heard = bangs_at(110, [12, 42, 55, 66, 90])
    write_readings("ward", [Meter("Bay", heard), Meter("Desk", heard)])
    write_marked([
      ("22:42", "22:53", "Obs round,,"),
      ("22:57", "23:08", "Obs round,,"),
      ("22:54", "22:56", "Drug cart,Desk,"),
    ])
    expect beyond_chance("--interval 1m --to 23:50") == [
      "1 Obs round 3 0 0:05:00 0:01:45 0:03:15 1 of 1",
      "2 Drug cart 0 0 0:00:00 0:00:00 0:00:00 0 of 0",
    ]
  })
}

test "a trial can't overlap an own disturbance, and gains nothing from a fan" with scenarios {
  with_program(() => {
    fan_with_bang = [(33, 10), (44, 20), (62, 1), (44, 5), (33, 24)]
    write_readings("ward", [Meter("Bay", fan_with_bang + [(58, 23), (33, 35), (50, 6), (33, 26)])])
    write_marked([("23:02", "23:18", "Polisher,,yes")])
    expect beyond_chance("--interval 1m --to 00:30")
      == ["1 Polisher 1 0 0:23:00 0:03:00 0:20:00 1 of 1"]
  })
}

test "an unchecked visit gets no allowance, and ties keep the other order" with scenarios {
  with_program(() => {
    write_readings("ward", [Meter("Bay", bangs_at(90, [4, 9, 22, 33, 38]) + [(60, 3), (33, 27)])])
    write_marked([
      ("22:12", "22:18", "Obs round,,"),
      ("22:22", "22:28", "Drug cart,,"),
      ("23:02", "23:58", "Stock check,,"),
    ])
    expect beyond_chance(two_hours) == [
      "1 Stock check 1 1 0:03:00 0:00:00 0:03:00 1 of 1",
      "2 Drug cart 1 0 0:01:00 0:05:20 0:00:00 0 of 1",
      "3 Obs round 1 0 0:00:00 0:05:20 0:00:00 0 of 1",
    ]
  })
}

test "the quiet beyond chance is compared before it's rounded" with scenarios {
  with_program(() => {
    // Cart loses 2 seconds and is allowed 1. Mop loses 1.5 and is allowed none.
    bay = Meter("Bay", [(33, 2), (70, 4), (33, 26), (70, 4), (33, 164), (70, 3), (33, 37)])
    write_readings("ward", [bay], interval: 500ms)
    write_marked([("22:00:00", "22:00:15", "Cart,,"), ("22:01:39", "22:01:44", "Mop,,")])
    expect beyond_chance("--interval 500ms --to 22:02 --margin 0s --stretch 0s")
      == ["1 Mop 1 0 0:00:01 0:00:00 0:00:01 1 of 1", "2 Cart 1 0 0:00:02 0:00:01 0:00:01 1 of 1"]
  })
}

test "--beyond-chance needs a diary, which may be empty" with scenarios {
  with_program(() => {
    write_monday_and_tuesday()
    refused = run_command("{each("monday", "absent")} --beyond-chance")
    expect refused.exit_code == 2 and refused.stdout == ""
    expect refused.stderr.contains("--beyond-chance needs --diary")

    write_marked([])
    expect section("monday --diary diary --beyond-chance", beyond_title).size == 2
  })
}

// Writes a file for each of Bay's and Desk's nights from 4 January, and returns their names.
fn write_nights(nights: [(List<(Int, Int)>, List<(Int, Int)>)]) -> Text {
  var names = ""
  for night, (bay, desk) in nights {
    start = "2027-01-0{4 + night} 22:00"
    write_readings("bay{night}", [Meter("Bay", bay)], start)
    write_readings("desk{night}", [Meter("Desk", desk)], start)
    names += "bay{night} desk{night} "
  }

  names
}

test "a change is compared beyond chance too" with scenarios {
  with_program(() => {
    files = write_nights([
      (
        bangs_at(73, [12, 17, 44, 48]) + [(68, 5), (33, 22)],
        bangs_at(73, [25]) + [(60, 3), (33, 24)],
      ),
      (bangs_at(73, [12, 31, 38]) + [(62, 2), (33, 25)], bangs_at(80, [34])),
      (bangs_at(100, [35, 55]), bangs_at(100, [55, 74])),
    ])
    write_routine(3, [("22:32", "22:38", "Obs round"), ("23:12", "23:18", "Linen delivery")])
    arguments = "{files} --diary diary --change 2027-01-05 --beyond-chance"
    night = "--interval 1m --to 23:40"
    expect section(arguments, beyond_title, night)[2..] == [
      "1 Linen delivery 6 0 0:11:00 0:00:30 0:10:30 3 of 3",
      "2 Obs round 6 0 0:10:00 0:03:45 0:06:15 2 of 3",
    ]
    expect section(arguments, "Quiet lost", night)[2..]
      == ["Linen delivery 4.0 0.8 -3.2", "Obs round 0.0 2.5 +2.5"]
    expect section(arguments, lost_beyond_title, night)[1..]
      == ["Activity Before After Change", "Linen delivery 4.0 0.6 -3.4", "Obs round 0.0 2.3 +2.3"]
  })
}

test "a round doesn't seem to improve because the ward got calmer" with scenarios {
  with_program(() => {
    (noisy, calm) = (bangs_at(100, [15, 30, 45, 60, 75]), bangs_at(100, []))
    files = write_nights([(noisy, noisy), (calm, calm)])
    write_routine(2, [("22:42", "22:53", "Obs round")])
    arguments = "{files} --diary diary --change 2027-01-05 --beyond-chance"
    expect section(arguments, "Quiet lost")[2..] == ["Obs round 1.0 0.0 -1.0"]
    expect section(arguments, lost_beyond_title)[2..] == ["Obs round 0.0 0.0 0.0"]
  })
}

test "a meter below chance counts against the others, and a side is never below 0" with scenarios {
  with_program(() => {
    (loud, beside) = ([(33, 45), (70, 3), (33, 52)], bangs_at(100, [15, 30, 60, 75]))
    files = write_nights([(loud, beside), (bangs_at(100, []), beside)])
    write_routine(2, [("22:42", "22:53", "Cart")])
    arguments = "{files} --diary diary --change 2027-01-05 --beyond-chance"
    expect section(arguments, beyond_title)[2..] == ["1 Cart 4 0 0:03:00 0:02:00 0:01:00 1 of 2"]
    expect section(arguments, lost_beyond_title)[2..] == ["Cart 1.0 0.0 -1.0"]

    write_marked([])
    expect section(arguments, "Quiet lost") == []
  })
}
