// The report with --change.
import server/scenarios { run_command, write_file }
import ../main { refusal, section, with_program }
import ./ward_files { Meter, cart_and_cleaning, write_monday_and_tuesday, write_readings }

test "the nights before a change are compared with those from it on" with scenarios {
  with_program(() => {
    write_monday_and_tuesday()
    write_file("diary", cart_and_cleaning)
    arguments = "monday tuesday --diary diary --change 2027-01-05 --above 45"
    expect section(arguments, "The change") == [
      "The change on 2027-01-05 (1 night before, 1 after; rates are over the recorded time)",
      "Meter Measure Before After Change",
      "Bay Recorded (%) 96.7 100.0 +3.3",
      "Bay Average (dB) 50.2 32.6 -17.6",
      "Bay Background (dB) 30.0 30.0 0.0",
      "Bay Quiet (%) 87.1 95.0 +7.9",
      "Bay Disturbances an hour 1.6 0.5 -1.1",
      "Bay Above 45.0 dB (%) 3.4 0.8 -2.6",
    ]
    expect section(arguments, "Quiet lost")[2..] == ["Cart 5.2 5.0 -0.2", "Cleaning 0.0 0.0 0.0"]
  })
}

test "several nights are averaged as energy, weighted by their readings" with scenarios {
  with_program(() => {
    write_monday_and_tuesday()
    write_readings("soft", [Meter("Bay", [(30, 90)])], "2027-01-02 22:00")
    write_readings("loud", [Meter("Bay", [(70, 10)])], "2027-01-03 22:00")
    expect section("soft loud tuesday --change 2027-01-05", "The change")[3..5]
      == ["Bay Average (dB) 60.0 32.6 -27.4", "Bay Background (dB) 60.0 30.0 -30.0"]
  })
}

test "a meter that stops at the change doesn't make an activity look quieter" with scenarios {
  with_program(() => {
    write_monday_and_tuesday()
    write_file("diary", cart_and_cleaning)
    for day in ["04", "05"] {
      write_readings("desk{day}", [Meter("Desk", [(30, 120)])], "2027-01-{day} 22:00")
    }

    expect section("monday desk04 desk05 --diary diary --change 2027-01-05", "Quiet lost")[2]
      == "Cart 0.0 0.0 0.0"
  })
}

test "in comparing activities, a meter's weight is its shorter recorded time" with scenarios {
  with_program(() => {
    write_monday_and_tuesday()
    write_file("diary", cart_and_cleaning)
    write_readings("before", [Meter("Desk", [(30, 58)])])
    write_readings("after", [Meter("Desk", [(30, 120)])], "2027-01-05 22:00")
    options = "--diary diary --change 2027-01-05"

    // Bay's 116 minutes are two thirds of the weight, and it loses 5.2% and then 5.0%.
    expect section("monday tuesday before after {options}", "Quiet lost")[2] == "Cart 3.4 3.3 -0.1"
    expect section("monday after {options}", "Quiet lost")[2] == "Cart - - -"
  })
}

test "a change needs nights on both sides" with scenarios {
  with_program(() => {
    write_monday_and_tuesday()
    for change in ["2027-01-04", "2027-01-06"] {
      expect run_command("monday tuesday --change {change}")
        == refusal("--change needs a night before {change}, and one on or after it")
    }
  })
}
