// Noise that comes in bursts, such as a cart that clatters or a polisher that pauses.
import server/scenarios { run_command, write_file }
import ../main { lost_beyond_title, section, with_program }
import ./ward_files { Meter, listed, write_marked, write_readings, write_routine }

fn listed_by_second(runs: [(Int, Int)]) -> List<Text> {
  write_readings("seconds", [Meter("Bay", runs)], interval: 1s)
  result = run_command("seconds --to 22:10 --list")
  result.stdout.lines()
    .filter_map(line => line.cut_text("(not in the diary)").1)
    .map(figures => figures.words().list().join(" "))
}

test "bursts join across ten seconds, and their background is from the minutes around"
    with scenarios {
  with_program(() => {
    expect listed_by_second([(70, 1), (30, 10), (60, 1), (30, 11), (50, 1)])
      == ["0:00:12 70.0 30.0", "0:00:01 50.0 30.0"]
    expect listed_by_second([(25, 60), (30, 30), (35, 80), (70, 1), (35, 69), (25, 60)])
      == ["0:00:01 70.0 30.0"]
  })
}

test "a cart isn't blamed for an hour of beeps because it passed as they began" with scenarios {
  with_program(() => {
    beeps = [(50, 1), (30, 9)].repeat(360)
    write_readings("seconds", [Meter("Bay", beeps)], interval: 1s)
    write_file("diary", "start,end,activity\n2027-01-04 22:00,2027-01-04 22:01,Cart")
    result = run_command("seconds --to 23:00 --diary diary")
    ranked = result.stdout.lines().filter(line => line.contains("Cart"))
    expect ranked.map(line => line.words().list().join(" ")) == ["1 Cart 1 1 0 0:10:00 0:10:00"]
  })
}

test "bursts are only joined past --brief for an entry that's marked" with scenarios {
  with_program(() => {
    bay = Meter("Bay", [(33, 90)] + [(52, 1), (33, 1)].repeat(75) + [(33, 90)])
    write_readings("ward", [bay], interval: 10s)
    night = "--interval 10s --to 22:55"
    write_marked([("22:15", "22:40", "Obs round,,no")])
    expect section(listed, "Activities", night)[2..] == ["1 Obs round 1 3 0 0:24:50 0:24:50"]
    expect section(listed, "Every disturbance", night)[2..] == [
      "2027-01-04 Bay 22:15:00 Obs round 0:09:50 52.0 33.0",
      "2027-01-04 Bay 22:25:00 Obs round 0:09:50 52.0 33.0",
      "2027-01-04 Bay 22:35:00 Obs round 0:04:50 52.0 33.0",
    ]

    write_marked([("22:15", "22:40", "Obs round,,yes")])
    expect section(listed, "Every disturbance", night)[2..]
      == ["2027-01-04 Bay 22:15:00 Obs round 0:24:50 52.0 33.0"]
  })
}

// By the second, this many minutes of noise from 23:00, apart from the seconds that are given.
fn write_noise_at_23(minutes: Int, level: Int, others: [(Int, Int)]) {
  var noise = List.filled(minutes * 60, (level, 1))
  for (second, other) in others { noise[second] = (other, 1) }
  bay = Meter("Bay", [(33, 3600)] + noise + [(33, 3600 - noise.size)])
  write_readings("ward", [bay], interval: 1s)
}

test "a cart that clatters is one disturbance, and restores all of its time" with scenarios {
  with_program(() => {
    write_noise_at_23(8, 55, [(150, 33), (155, 70), (325, 70), (330, 33)])
    write_marked([("23:00", "23:08", "Cart,,no")])
    expect section(listed, "Activities", "")[2..] == ["1 Cart 1 1 0 0:08:00 0:08:00"]
    expect section(listed, "Every disturbance", "")[2..]
      == ["2027-01-04 Bay 23:00:00 Cart 0:08:00 70.0 33.0"]
  })
}

test "a cart that's made quieter doesn't seem to get worse" with scenarios {
  with_program(() => {
    var nights = ""
    for (date, level, middle) in [("2027-01-04", 55, 55), ("2027-01-05", 46, 33)] {
      half = [(33, 204), (level, 30), (33, 1), (level, 2), (level + 15, 1), (level, 12)]
      bay = Meter("Bay", half + [(middle, 4)] + half.reversed())
      write_readings(date, [bay], "{date} 22:00", 5s)
      nights += "{date} "
    }

    write_routine(2, [("22:17", "22:25", "Cart")])
    arguments = "{nights} --diary diary --change 2027-01-05 --beyond-chance"
    for title in ["Quiet lost", lost_beyond_title] {
      expect section(arguments, title, "--interval 5s")[2..] == ["Cart 19.0 19.0 0.0"]
    }
  })
}

test "a polisher that pauses is one disturbance, and restores all of its time" with scenarios {
  with_program(() => {
    write_noise_at_23(30, 65, [120, 121, 122, 1680, 1681, 1682].map(second => (second, 33)))
    write_marked([("23:00", "23:30", "Polisher,,yes")])
    expect section(listed, "Activities", "")[2..] == ["1 Polisher 1 1 0 0:30:00 0:30:00"]
  })
}

test "a fan stays background if it dips, or stops just before a polisher" with scenarios {
  with_program(() => {
    bay = Meter("Bay", [(33, 144), (44, 222), (40, 1), (44, 59), (40, 1), (44, 317), (33, 156)])
    desk = Meter("Desk", [(33, 144), (44, 239), (33, 1), (65, 360), (33, 156)])
    write_readings("ward", [bay, desk], interval: 5s)
    write_marked([("22:31", "22:35", "Obs round,Bay,no"), ("22:32", "23:02", "Polisher,Desk,yes")])
    expect section(listed, "Activities", "--interval 5s")[2..]
      == ["1 Polisher 1 1 0 0:30:05 0:30:05", "2 Obs round 1 0 0 0:00:00 0:00:00"]
  })
}

test "a dip that cuts off a long, unmarked noise leaves that as background" with scenarios {
  with_program(() => {
    bay = Meter("Bay", [(33, 144), (65, 120), (33, 1), (65, 239), (33, 156)])
    desk = Meter("Desk", [(33, 144), (65, 144), (33, 1), (65, 215), (33, 156)])
    write_readings("ward", [bay, desk], interval: 5s)
    write_marked([("22:27", "22:42", "Polisher,,yes")])
    night = "--interval 5s --to 22:55"
    expect section(listed, "Activities", night)[2..] == ["1 Polisher 1 2 0 0:48:00 0:48:00"]
    expect section(listed, "Every disturbance", night)[2..] == [
      "2027-01-04 Bay 22:12:00 Polisher 0:30:00 65.0 33.0",
      "2027-01-04 Desk 22:24:05 Polisher 0:17:55 65.0 33.0",
    ]
  })
}
