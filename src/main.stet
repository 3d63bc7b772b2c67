// quietward READINGS... [options]
import cli
import csv
import io
import system
import ./analysis { MeterNight, Rules }
import ./chance_ranking
import ./comparison
import ./diary { Diary }
import ./inputs
import ./options { Options }
import ./plan { Plan }
import ./ranking
import ./report { Report }
import ./rows { BadLine }
import ./survey { Survey }
import ./sweep

// The ways that a run can fail. Each one holds the message for the user.
type Failure = bad_input(Text) | read_failed(Text) | write_failed(Text)

fn bad_line(file: cli.File, bad: BadLine) -> Failure {
  :bad_input("{file.text()}:{bad.line}: {bad.message}")
}

fn read_survey(options: Options) -> Survey {
  var ward = Survey(options.calendar())
  for file in options.readings {
    ward = inputs.add_readings(ward, file.path()) catch e {
      match e {
        BadLine(bad) => fail bad_line(file, bad)
        io.Error(reason) => fail Failure.read_failed("{reason}")
      }
    }
  }

  ward
}

// The diary is only read once, since it may be a pipe. A failure waits until the readings have been
// checked.
type DiaryFile = absent | contents(cli.File, Text) | unreadable(Text)

fn read_diary(options: Options) -> DiaryFile {
  file = options.diary else return :absent
  text = io.read_text(file.path()) catch e { return :unreadable("{e}") }
  :contents(file, text)
}

fn parse_diary(source: DiaryFile, ward: Survey, margin_ms: Size) -> Diary {
  match source {
    :absent => Diary.empty()
    :unreadable(reason) => fail Failure.read_failed(reason)
    :contents(file, text) => diary.parse(text, ward, margin_ms) catch e {
      match e {
        BadLine(bad) => fail bad_line(file, bad)
        csv.ParseError(_) | csv.RecordError(_) => fail Failure.bad_input("{file.text()}: {e}")
      }
    }
  }
}

type Findings = (Survey, Diary, List<MeterNight>)

// Takes the survey a night at a time if it can. Otherwise it's loaded whole, which takes rows in
// any order, and says what's wrong with a file. That uses nothing from the plan, since a file may
// have changed.
fn study(options: Options, rules: Rules) -> Findings {
  var source: DiaryFile? = none
  if plan_for(options) is some(layout) {
    first_read = read_diary(options)
    if study_by_nights(layout, first_read, options, rules) is some(found) { return found }
    source = first_read
  }

  ward = read_survey(options)
  ward_diary = parse_diary(source else read_diary(options), ward, options.margin.ms())
  results = analysis.analyze(ward, ward_diary, rules) catch e {
    fail Failure.bad_input("{e.meter} is corrected to over 200 dB on the night of {e.night}")
  }

  (ward, ward_diary, results)
}

fn plan_for(options: Options) -> Plan? {
  plan.make(options.readings.map(file => file.path()), options.calendar()) catch _ { none }
}

fn study_by_nights(layout: Plan, source: DiaryFile, options: Options, rules: Rules) -> Findings? {
  ward_diary = parse_diary(source, layout.ward, options.margin.ms()) catch failure {
    // A mistake in the readings is reported ahead of one in the diary.
    _ = try sweep.analyze(layout, Diary.empty(), rules)
    fail failure
  }

  results = try sweep.analyze(layout, ward_diary, rules)
  (layout.ward, ward_diary, results)
}

fn run(options: Options) {
  rules = options.rules()
  (ward, ward_diary, results) = study(options, rules)
  if options.correct.first_where(each => ward.find_meter(each.meter) is none) is some(unknown) {
    fail Failure.bad_input("--correct names {unknown.meter}, which is in no readings file")
  }

  if results.is_empty() {
    fail Failure.bad_input("there are no readings between {options.from} and {options.to}")
  }

  if options.change is some(change) and not comparison.has_both_sides(results, change) {
    fail Failure.bad_input("--change needs a night before {change}, and one on or after it")
  }

  report = Report { ward, diary: ward_diary, rules, results }
  var text = report.opening()
  if options.beyond_chance { text += chance_ranking.activities_section(report) }
  if options.diary is not none { text += ranking.activities_section(report) }
  text += ranking.totals_section(report)
  if options.change is some(change) { text += comparison.sections(report, change) }
  text += report.nightly_levels() + report.nightly_quiet()
  if options.list { text += report.disturbance_list() }
  io.with_stdout(print => print(text)) catch e {
    fail Failure.write_failed("the report is incomplete: {e.text()}")
  }
}

// Prints the message on standard error, with any control characters escaped, and returns the code.
fn report_error(exit_code: u8, message: Str) -> u8 {
  io.report(exit_code, "quietward: {system.unquoted_line(message)}")
}

// std/cli keeps a repeated option's last value, and its help says that any List can be repeated. So
// the diaries are counted here. It has already refused a separate value that looks like an option.
fn count_diaries() -> Int {
  var count = 0
  for argument in Env.args() {
    if argument == "--" { break }
    if argument == "--diary" or argument.starts_with("--diary=") { count += 1 }
  }

  count
}

fn main() -> u8 {
  options = cli.read<Options>("quietward") catch e { return cli.report(e) }
  if count_diaries() > 1 {
    return cli.report(cli.invalid("quietward", "--diary can only be given once"))
  }

  run(options) catch failure {
    return match failure {
      :bad_input(message) => report_error(1, message)
      :read_failed(message) => report_error(2, message)
      :write_failed(message) => report_error(3, message)
    }
  }

  0
}
