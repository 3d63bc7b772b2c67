// Telling a fan from an activity, and the diary's steady column.
import server/scenarios { run_command, write_file }
import ../main { refusal, section, two_hours, with_program }
import ./ward_files { Meter, listed, write_marked, write_monday_and_tuesday, write_readings }

// By the minute, a fan from 22:20 to 22:50.
const fan: List<(Int, Int)> = [(33, 20), (44, 30), (33, 40)]

test "a silent round isn't blamed for a fan" with scenarios {
  with_program(() => {
    write_readings("ward", [Meter("Bay", fan)])
    write_marked([("22:25", "22:37", "Obs round,,no")])
    expect section(listed, "Activities")[2..] == ["1 Obs round 1 0 0 0:00:00 0:00:00"]
    expect section(listed, "Totals")[5] == "Total 0 0:00:00"
    expect section(listed, "Every disturbance")[2..] == []
  })
}

test "a bang during a fan is still the round's, and restores nothing" with scenarios {
  with_program(() => {
    write_readings("ward", [
      Meter("Bay", [(33, 20), (44, 10), (62, 1), (44, 19), (33, 20), (62, 1), (33, 19)]),
    ])
    write_marked([("22:25", "22:37", "Obs round,,no"), ("23:10", "23:12", "Drug cart,,no")])
    expect section(listed, "Activities")[2..]
      == ["1 Drug cart 1 1 0 0:01:00 0:01:00", "2 Obs round 1 1 0 0:00:00 0:00:00"]
    expect section(listed, "Every disturbance")[2..] == [
      "2027-01-04 Bay 22:30:00 Obs round 0:01:00 62.0 44.0",
      "2027-01-04 Bay 23:10:00 Drug cart 0:01:00 62.0 33.0",
    ]
  })
}

test "only marked entries at its meter explain a long noise, but any can share it" with scenarios {
  with_program(() => {
    half_hour: List<(Int, Int)> = [(33, 20), (58, 30), (33, 40)]
    write_readings("ward", [
      Meter("Bay", half_hour),
      Meter("Desk", [(33, 20), (58, 31), (33, 39)]),
      Meter("Hall", half_hour),
    ])
    write_marked([
      ("22:22", "22:33", "Polisher,Bay,Yes"),
      ("22:22", "22:33", "Polisher,Desk,YES"),
      ("22:40", "22:48", "Drug cart,,"),
    ])
    expect section(listed, "Activities")[2..]
      == ["1 Polisher 1 0 1 0:00:00 0:30:00", "2 Drug cart 1 0 1 0:00:00 0:30:00"]
    expect section(listed, "Every disturbance")[2..]
      == ["2027-01-04 Bay 22:20:00 shared: Polisher + Drug cart 0:30:00 58.0 33.0"]
  })
}

test "a steady cell that isn't yes or no is refused, with its file and line" with scenarios {
  with_program(() => {
    write_monday_and_tuesday()
    write_marked([("22:05", "22:06", "Drug cart,,no"), ("22:10", "22:20", "Polisher,,maybe")])
    expect run_command("{two_hours} monday --diary diary")
      == refusal("diary:3: steady has to be yes, no or empty")
  })
}

test "a no-break space beside a diary's heading doesn't drop that column" with scenarios {
  with_program(() => {
    write_readings("ward", [Meter("Bay", fan), Meter("Desk", [(33, 12), (70, 5), (33, 73)])])
    write_file(
      "diary",
      """
        start,end,activity,meter\u{a0},\u{a0}steady
        2027-01-04 22:12,2027-01-04 22:17,Drug cart,Bay,no
        2027-01-04 22:25,2027-01-04 22:37,Obs round,,no
        """,
    )
    expect section(listed, "Quiet ward")[2..] == []
    expect section(listed, "Activities")[2..]
      == ["1 Drug cart 1 0 0 0:00:00 0:00:00", "2 Obs round 1 0 0 0:00:00 0:00:00"]
  })
}

test "a polisher isn't credited with quiet that a fan would have spoiled" with scenarios {
  with_program(() => {
    night = "--interval 30s --to 23:55"
    for (start, end, earlier) in [("22:20", "22:40", 1), ("23:19", "23:39", 119)] {
      write_readings(
        "ward",
        [Meter("Bay", [(33, 40), (44, earlier), (60, 40), (44, 120 - earlier), (33, 30)])],
        interval: 30s,
      )
      write_marked([(start, end, "Polisher,,yes")])
      for arguments in [listed, "ward --diary diary"] {
        expect section(arguments, "Activities", night)[2..] == ["1 Polisher 1 1 0 0:00:00 0:00:00"]
      }

      expect section(listed, "Every disturbance", night)[2..]
        == ["2027-01-04 Bay {start}:30 Polisher 0:20:00 60.0 44.0"]
    }
  })
}

test "a bang as a fan starts restores no quiet" with scenarios {
  with_program(() => {
    write_readings("ward", [Meter("Bay", [(33, 20), (62, 1), (44, 29), (33, 40)])])
    write_file("diary", "start,end,activity,meter\n2027-01-04 22:20,2027-01-04 22:21,Drug cart,")
    expect section(listed, "Quiet ward")[2..] == []
    expect section(listed, "Activities")[2..] == ["1 Drug cart 1 1 0 0:00:00 0:00:00"]
    expect section(listed, "Every disturbance")[2..]
      == ["2027-01-04 Bay 22:20:00 Drug cart 0:01:00 62.0 44.0"]
  })
}

const advice = "may be background, such as a fan. Add a steady column to the diary."

test "with no steady column, the last note counts the long disturbances" with scenarios {
  with_program(() => {
    write_readings("ward", [
      Meter("Bay", [(33, 20), (44, 30), (33, 15), (50, 10), (33, 15)]),
      Meter("Desk", fan),
    ])
    round = "start,end,activity,meter\n2027-01-04 22:25,2027-01-04 22:37,Obs round,"
    write_file("diary", round)
    for arguments in [listed, "ward --diary diary"] {
      expect section(arguments, "Quiet ward")[2..] == ["Note: 2 long disturbances {advice}"]
      expect section(arguments, "Activities")[2..] == ["1 Obs round 1 2 0 1:00:00 1:00:00"]
    }

    expect section(listed, "Every disturbance")[2..] == [
      "2027-01-04 Bay 22:20:00 Obs round 0:30:00 44.0 33.0",
      "2027-01-04 Bay 23:05:00 (not in the diary) 0:10:00 50.0 33.0",
      "2027-01-04 Desk 22:20:00 Obs round 0:30:00 44.0 33.0",
    ]

    write_file("diary", "{round}Desk\n2027-01-04 23:05,2027-01-04 23:15,Bins,Sluice")
    expect section(listed, "Quiet ward")[2..] == [
      "Note: the diary's meter Sluice is in no file, so its entries are left out.",
      "Note: 1 long disturbance {advice}",
    ]
  })
}

test "the note counts every night, and needs a long disturbance and no column" with scenarios {
  with_program(() => {
    write_readings("ward", [Meter("Bay", fan)])
    write_readings("next", [Meter("Bay", fan)], "2027-01-05 22:00")
    rounds = ["04", "05"].map(day => "2027-01-{day} 22:25,2027-01-{day} 22:37,Obs round\n")
    write_file("diary", "start,end,activity\n{rounds.join("")}")
    expect section("next {listed}", "Quiet ward")[2..] == ["Note: 2 long disturbances {advice}"]
    expect section("next {listed} --brief 30m", "Quiet ward")[2..] == []
    expect section("next ward", "Quiet ward")[2..] == []

    write_marked([("22:25", "22:37", "Polisher,,yes")])
    expect section(listed, "Every disturbance").size == 3
    expect section(listed, "Quiet ward")[2..] == []
  })
}
