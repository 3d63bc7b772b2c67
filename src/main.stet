// quietward READINGS... [options]
import cli
import csv
import io
import system
import ./analysis { MeterNight, Rules }
import ./comparison
import ./diary { Diary }
import ./inputs
import ./options { Options }
import ./plan { Plan }
import ./ranking
import ./report { Report }
import ./rows { BadLine }
import ./survey { Survey }
import ./sweep

// The ways that a run can fail. Each one holds the message for the user.
type Failure = bad_input(Text) | read_failed(Text) | write_failed(Text)

fn bad_line(file: cli.File, bad: BadLine) -> Failure {
  :bad_input("{file.text()}:{bad.line}: {bad.message}")
}

fn read_survey(options: Options) -> Survey {
  var ward = Survey(options.calendar())
  for file in options.readings {
    ward = inputs.add_readings(ward, file.path()) catch e {
      match e {
        BadLine(bad) => fail bad_line(file, bad)
        io.Error(reason) => fail Failure.read_failed("{reason}")
      }
    }
  }

  ward
}

fn read_diary(options: Options, ward: Survey) -> Diary {
  file = options.diary else return Diary.empty()
  text = io.read_text(file.path()) catch e { fail Failure.read_failed("{e}") }
  diary.parse(text, ward, options.margin.ms()) catch e {
    match e {
      BadLine(bad) => fail bad_line(file, bad)
      csv.ParseError(_) | csv.RecordError(_) => fail Failure.bad_input("{file.text()}: {e}")
    }
  }
}

fn plan_for(options: Options) -> Plan? {
  plan.make(options.readings.map(file => file.path()), options.calendar()) catch _ { none }
}

// Takes the survey a night at a time if it can. Otherwise it's loaded whole, which takes rows in
// any order, and says what's wrong with a file.
fn study(options: Options, rules: Rules) -> (Survey, Diary, List<MeterNight>) {
  layout = plan_for(options) else {
    ward = read_survey(options)
    schedule = read_diary(options, ward)
    results = analysis.analyze(ward, schedule, rules)
    return (ward, schedule, results)
  }

  schedule = read_diary(options, layout.ward) catch failure {
    // A mistake in the readings is reported ahead of one in the diary.
    if sweep.analyze(layout, Diary.empty(), rules) is none { _ = read_survey(options) }
    fail failure
  }

  results = sweep.analyze(layout, schedule, rules)
    else analysis.analyze(read_survey(options), schedule, rules)
  (layout.ward, schedule, results)
}

fn run(options: Options) {
  rules = options.rules()
  (ward, schedule, results) = study(options, rules)
  if results.is_empty() {
    fail Failure.bad_input("there are no readings between {options.from} and {options.to}")
  }

  if options.change is some(change) and not comparison.has_both_sides(results, change) {
    fail Failure.bad_input("--change needs a night before {change}, and one on or after it")
  }

  report = Report { ward, schedule, rules, results }
  var text = report.opening()
  if options.diary is not none { text += ranking.activities_section(report) }
  text += ranking.totals_section(report)
  if options.change is some(change) { text += comparison.sections(report, change) }
  text += report.nightly_levels() + report.nightly_quiet()
  if options.list { text += report.disturbance_list() }
  io.with_stdout(print => print(text)) catch e {
    fail Failure.write_failed("the report is incomplete: {e.text()}")
  }
}

// Prints the message on standard error, with any control characters escaped, and returns the code.
fn report_error(exit_code: u8, message: Str) -> u8 {
  io.report(exit_code, "quietward: {system.unquoted_line(message)}")
}

fn main() -> u8 {
  options = cli.read<Options>("quietward") catch e { return cli.report(e) }
  run(options) catch failure {
    return match failure {
      :bad_input(message) => report_error(1, message)
      :read_failed(message) => report_error(2, message)
      :write_failed(message) => report_error(3, message)
    }
  }

  0
}
