// The whole report, on the surveys that the model draws.
import sim
import server/scenarios { run_command }
import ../main { beyond_title, lost_beyond_title, one_hour, section, two_hours, with_program }
import ./model { ModelEntry, ModelNight, any_entry, any_night, write_survey }

// The report rounds to a tenth, and its energies are within 0.00005 dB.
fn expect_average(line: Str, column: Int, nights: [ModelNight]) {
  printed = line.words().get(column)?.to_float() else panic("no average")
  expect (printed - model.average(nights)).abs() <= 0.05005
}

test "the report matches a plain model, swept or loaded whole" (is_in_order: Bool) with scenarios {
  entries = List.filled_by(8, at => any_entry(at % 3))
  nights = List.filled_by(6, at => any_night(at / 2, at % 2, entries))
  with_program(() => {
    write_survey(nights, entries, if is_in_order { [0, 1, 2] } else { [2, 0, 1] })
    arguments = "levels --diary diary --change 2027-01-06"
    expect section(arguments, "Activities")[2..] == model.ranking(nights, entries)
    expect section(arguments, "Totals")[2..] == model.totals(nights)

    (noise, calm) = (section(arguments, "Noise each")[2..], section(arguments, "Quiet each")[2..])
    for at, each in nights {
      counts = [40, 45, 60].map(limit => " {each.levels.count(level => level > limit)}")
      expect noise[at].ends_with(counts.join(""))
      expect_average(noise[at], 3, [each])
      expect calm[at].words().list()[4] == model.minutes_text(each.quiet_without([]))
    }

    averages = section(arguments, "The change").filter(line => line.contains("Average"))
    for meter in 0..2 {
      expect_average(averages[meter], 3, [nights[meter], nights[2 + meter]])
    }
  })
}

test "if every night is alike, no activity changes, whichever nights the meters miss"
    with scenarios {
  routine = List.filled_by(6, at => ModelEntry { ..any_entry(at % 3), night: 0 })
  entries = [0, 1, 2].flat_map(night => routine.map(entry => ModelEntry { ..entry, night }))
  usual = List.filled_by(2, meter => any_night(0, meter, routine))
  nights = List.filled_by(6, at => {
    is_on = at == 0 or at == 4 or Sim.below(2) == 0  // The first meter has a night on each side.
    heard = usual[at % 2]
    ModelNight {
      ..heard,
      night: at / 2,
      levels: if is_on { heard.levels } else { List.filled(60, 0) },
    }
  })

  with_program(() => {
    write_survey(nights, entries, [0, 1, 2])
    compared = section("levels --diary diary --change 2027-01-06", "Quiet lost")[2..]
    expect compared.map(line => line.words().list()[3]) == ["0.0", "0.0", "0.0"]
  })
}

test "the tables beyond chance match a plain model" (is_in_order: Bool) with scenarios {
  entries = List.filled_by(3 + Sim.below(7), at => any_entry(at % 3))
  nights = List.filled_by(6, at => any_night(at / 2, at % 2, entries))
  with_program(() => {
    write_survey(nights, entries, if is_in_order { [0, 1, 2] } else { [2, 0, 1] })
    arguments = "levels --diary diary --change 2027-01-06 --beyond-chance"
    ranked = model.chance_ranking(nights, entries)
    expect section(arguments, beyond_title, one_hour)[2..] == ranked.map(each => each.1)

    compared = section(arguments, lost_beyond_title, one_hour)[2..]
    expect compared.size == 3
    for place, (activity, _) in ranked {
      cells = compared[place].words().list()
      expect cells[0] == "job{activity}"
      for at, exact in model.chance_change(nights, activity, entries) {
        printed = cells[1 + at].to_float() else panic("no percentage")
        expect (printed - exact).abs() <= 0.050_000_001  // The report rounds to a tenth.
      }
    }
  })
}

test "--beyond-chance only adds its two tables" (is_listed: Bool) with scenarios {
  entries = List.filled_by(8, at => any_entry(at % 3))
  nights = List.filled_by(6, at => any_night(at / 2, at % 2, entries))
  with_program(() => {
    write_survey(nights, entries, [0, 1, 2])
    list = if is_listed { "--list" } else { "" }
    arguments = "{two_hours} levels --diary diary --change 2027-01-06 {list}"
    var parts = run_command("{arguments} --beyond-chance").stdout.split_text("\n\n").list()
    expect parts.remove(6).starts_with(lost_beyond_title)
    expect parts.remove(1).starts_with(beyond_title)
    expect parts.join("\n\n") == run_command(arguments).stdout
  })
}

fn rows_naming(meter: Str, report: Str) -> List<Text> {
  report.lines().filter(line => line.contains(meter)).map(line => line.words().list().join(" "))
}

test "correcting a meter is like rewriting its levels, and leaves the other's rows alone" (
  is_in_order: Bool,
) with scenarios {
  entries = List.filled_by(8, at => any_entry(at % 3))
  var nights = List.filled_by(6, at => any_night(at / 2, at % 2, entries))
  for edit each in nights { each.levels[Sim.below(60)] = Sim.below(25) - 4 }  // These are near 0.
  amount = Sim.below(41) - 20
  order = if is_in_order { [0, 1, 2] } else { [2, 0, 1] }
  with_program(() => {
    arguments = "{two_hours} levels --diary diary --change 2027-01-06 --beyond-chance --list"
    write_survey(nights, entries, order)
    corrected = run_command("{arguments} --correct bay0={amount}")
    expect corrected.exit_code == 0
    expect rows_naming("bay1", corrected.stdout)
      == rows_naming("bay1", run_command(arguments).stdout)

    write_survey(model.corrected(nights, amount), entries, order)
    expect corrected.stdout.lines().filter(line => not line.starts_with("Note: bay0 is corrected"))
      == run_command(arguments).stdout.lines()
  })
}
