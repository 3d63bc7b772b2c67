import ./helpers { date, london }

fn two_meters() -> Survey { survey.Loader(Survey(london()), ["Bay", "Desk"]).finish() }

// A meter's windows on the night of 4 January, as (activity, start, end).
fn windows_at(diary: Diary, meter: Size) -> List<(Int, Int, Int)> {
  diary.windows(london().night(date("2027-01-04")), meter)
    .map(each => (each.activity, each.span.start, each.span.end))
}

test "an entry covers its time and the margin, at its own meter or at all" {
  text = """
    Activity,Start,End,Meter,Notes
    Cart,2027-01-04 21:50,2027-01-04 22:10,,
    "Mop, wet",2027-01-04 23:55,2027-01-05 00:05,desk,late
    ,,,,
    cart ,2027-01-05 06:59,2027-01-05 08:00,Bay,
    Cart,2027-01-05 12:00,2027-01-05 13:00,,
    Bins,2027-01-05 02:00,2027-01-05 02:10,Sluice,
    """
  diary = parse(text, two_meters(), 120_000)
  expect diary.activities == ["Cart", "Mop, wet"]
  expect diary.unknown_meters == ["Sluice"]
  expect windows_at(diary, 0) == [(0, 0, 12), (0, 537, 540)]
  expect windows_at(diary, 1) == [(0, 0, 12), (1, 113, 127)]
}

test "an entry with no length covers one slot" {
  diary = parse("start,end,activity\n2027-01-04 22:05,2027-01-04 22:05,Door", two_meters(), 0)
  expect windows_at(diary, 0) == [(0, 5, 6)]
}

test "a bad entry is refused, with its line" {
  entry = each(
    "2027-01-04 23:55,2027-01-04 00:05,Ends before it starts",
    "2027-01-04 23:55,2027-01-05 00:05, ",
    "23:55,00:05,No date",
    "2027-10-31 01:30,2027-10-31 02:30,Repeated hour",
    "2027-03-28 01:30,2027-03-28 02:30,Skipped hour",
  )

  expect parse("start,end,activity\n{entry}", two_meters(), 0) fails BadLine { line: 2, .. }
}

test "a cell that holds only a no-break space is blank" {
  entry = "start,end,activity,meter\n2027-01-04 22:05,2027-01-04 22:06"
  expect windows_at(parse("{entry},Door,\u{a0}", two_meters(), 0), 1) == [(0, 5, 6)]
  expect parse("{entry},\u{a0},", two_meters(), 0) fails BadLine { line: 2, .. }
}

fn is_marked(cell: Str) -> Bool {
  text = "start,end,activity, Steady\n2027-01-04 22:05,2027-01-04 22:06,Polisher,{cell}"
  parse(text, two_meters(), 0).windows(london().night(date("2027-01-04")), 0)[0].is_marked
}

test "steady is yes, no or empty, whatever its case and the spaces around it" {
  for cell in ["yes", " YES ", "\u{a0}Yes"] { expect is_marked(cell) }
  for cell in ["no", "No\t", "", " ", "\u{a0}"] { expect not is_marked(cell) }
  for cell in ["maybe", "y", "true", "1", "-", "y es"] {
    expect is_marked(cell) fails BadLine { line: 2, .. }
  }
}

test "a bad steady cell is refused even in an entry that's left out" {
  text = "start,end,activity,meter,steady\n2027-01-04 22:05,2027-01-04 22:06,Bins,Sluice,maybe"
  expect parse(text, two_meters(), 0) fails BadLine { line: 2, .. }
}

test "whatever is ignored beside a meter's name is ignored beside any heading" {
  header = "start,end,activity,meter,steady"
  entry = "2027-01-04 22:05,2027-01-04 22:06,Cart,Desk,no"
  (ward, plain) = (two_meters(), parse("{header}\n{entry}", two_meters(), 0))
  for code in 0..=0x3000 {  // Unicode has no later space.
    space = Char.of(u32(code)) else panic("surrogates come later")
    if space is '\n' | '\r' or ward.find_meter("Bay{space}") is none { continue }
    for heading in header.split(',') {
      for padded in ["{space}{heading}", "{heading}{space}"] {
        expect parse("{header.replace(heading, padded)}\n{entry}", ward, 0) == plain
      }
    }

    // Nor does it make a row of readings pass for their header.
    expect rows.parse_header("2027-01-04 22:00{space},33") fails BadLine { line: 1, .. }
  }
}

test "a diary needs its header" {
  expect parse(each("", "start,activity"), two_meters(), 0) fails BadLine { line: 1, .. }
}
