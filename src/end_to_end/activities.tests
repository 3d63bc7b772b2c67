// The ranking, the totals and the list of disturbances.
import server/scenarios { write_file }
import ../main { section, with_program }
import ./ward_files { cart_and_cleaning, write_monday_and_tuesday }

test "activities are ranked, and a shared disturbance is in the totals once" with scenarios {
  with_program(() => {
    write_monday_and_tuesday()
    write_file("diary", cart_and_cleaning)
    expect section("monday tuesday --diary diary", "Activities")[1..] == [
      "Rank Activity Nights Own Shared Quiet restored With shared",
      "1 Cart 2 2 1 0:12:00 0:14:00",
      "2 Cleaning 1 0 1 0:00:00 0:02:00",
    ]
    expect section("monday tuesday --diary diary", "Totals")[2..] == [
      "One activity 2 0:12:00",
      "Shared 1 0:02:00",
      "Not in the diary 1 0:01:00",
      "Total 4 0:15:00",
    ]
    expect section("monday tuesday --diary diary --margin 0s", "Totals")[4]
      == "Not in the diary 4 0:15:00"
  })
}

test "the list marks a shared disturbance, and has it once" with scenarios {
  with_program(() => {
    write_monday_and_tuesday()
    write_file("diary", cart_and_cleaning)
    expect section("monday --diary diary", "Every disturbance") == []
    expect section("monday --diary diary --list", "Every disturbance")[2..] == [
      "2027-01-04 Bay 22:05:00 Cart 0:01:00 70.0 30.0",
      "2027-01-04 Bay 22:40:00 shared: Cleaning + Cart 0:02:00 60.0 30.0",
      "2027-01-04 Bay 23:10:00 (not in the diary) 0:01:00 50.0 30.0",
    ]
  })
}

test "shared disturbances only break a tie in the ranking" with scenarios {
  with_program(() => {
    write_monday_and_tuesday()
    write_file(
      "diary",
      """
        start,end,activity
        2027-01-04 23:30,2027-01-04 23:31,Silent
        2027-01-04 22:40,2027-01-04 22:41,Cart
        2027-01-04 22:40,2027-01-04 22:41,Mop
        2027-01-04 23:10,2027-01-04 23:11,Door
        """,
    )
    expect section("monday --diary diary", "Activities")[2..] == [
      "1 Door 1 1 0 0:01:00 0:01:00",
      "2 Cart 1 0 1 0:00:00 0:02:00",
      "3 Mop 1 0 1 0:00:00 0:02:00",
      "4 Silent 1 0 0 0:00:00 0:00:00",
    ]
  })
}

test "a shared disturbance names only the activities that are near it" with scenarios {
  with_program(() => {
    write_monday_and_tuesday()
    write_file("diary", "{cart_and_cleaning}\n2027-01-04 23:30,2027-01-04 23:31,Linen,")
    expect section("monday --diary diary --list", "Every disturbance")[3]
      == "2027-01-04 Bay 22:40:00 shared: Cleaning + Cart 0:02:00 60.0 30.0"
  })
}
