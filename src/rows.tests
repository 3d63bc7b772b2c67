import ./helpers { stamp }

test "the header names the meters" {
  expect parse_header("time, Bay A ,\"Desk, north\"") == ["Bay A", "Desk, north"]
  expect parse_header(
    each("", "time", "time,", "time,\"a", "2027-01-04 22:00,35.0")
  ) fails BadLine { line: 1, .. }
}

test "levels are read in hundredths of a decibel" {
  expect parse_level(each("45", "45.0", "45.00", "45.0000")) == 4500
  expect parse_level("45.3") == 4530
  expect parse_level("7.25") == 725
  expect parse_level("200") == 20_000
}

test "a reading that's barely above a level stays above it, and one below stays at or below" {
  expect parse_level("45.0000001") == 4501
  expect parse_level("44.9999999") == 4500
}

test "the ways that loggers mark a gap are all missing" {
  expect parse_level(each("", "-", "NA", "NaN", "0", "0.0", "-999", "-1.5")) == missing
}

test "anything else is refused" {
  expect parse_level(
    each("200.001", "999", "4e1", "45.", ".5", "45.x", "--1", "-x", "45 dB", "99999999999999999999")
  ) is none
}

test "blank lines, quotes, spaces and CR LF are allowed" {
  expect parse("2027-01-04 22:00,35.5,\r\n\n,,\n\"2027-01-04 22:01\", 36 ,\"40.25\"", 2) == Batch {
    rows: [
      Row { stamp: stamp("2027-01-04 22:00"), line: 1 },
      Row { stamp: stamp("2027-01-04 22:01"), line: 4 },
    ],
    levels: [3550, missing, 3600, 4025],
    lines: 4,
  }
}

test "a bad row is reported with its line" {
  bad = each(
    "2027-01-04 22:00:01",
    "2027-01-04 22:00:01,35,5",
    "22:00:01,35",
    "2027-01-04 22:00:01,loud",
  )
  expect parse("2027-01-04 22:00:00,35\n{bad}\n", 1) fails BadLine { line: 2, .. }
}

fn plain_parse(text: [u8], meters: Size) -> Batch {
  var batch = Batch {}, at: Size = 0
  while at < text.size {
    end = at + text[at..].find_or_end('\n')
    batch.add_line(text[at..end], meters)
    at = end + 1
  }

  batch
}

fn expect_same_as_plain(text: [u8], meters: Size) {
  expected = plain_parse(text, meters) catch plain_failure {
    _ = parse(text, meters) catch failure {
      expect failure == plain_failure
      return
    }

    panic("only the plain version refused the text")
  }

  expect parse(text, meters) == expected
}

table Ending | text: Str {
  bare       | ""
  tenths     | ".5"
  millis     | ".125"
  micros     | ".123456"
  utc        | "Z"
  offset     | "-05:30"
  both       | ".25+01:00"
}

fn sample(endings: (Ending, Ending), newline: Str) -> Text {
  lines: List<Text> = [
    "2027-01-04 22:58:59{endings.0.text},35.0,40",
    "2027-01-04 22:59:00{endings.0.text},35.1,199.99",
    "2027-01-04 22:59:01{endings.1.text},,7.25",
    "2027-01-04 22:59:59{endings.0.text},200,",
    "2027-01-04 23:00:00{endings.0.text},00.0,45.001",
    "2027-01-04 23:00:01{endings.0.text},35.5,NA",
    "2027-01-04 23:00:02{endings.0.text},35.5,36.5",
  ]

  lines.join(newline)
}

test "the fast path matches the plain version on damaged text" (
  endings: (Ending, Ending),
  is_windows: Bool,
  damage: List<(u8, u8)>,
  cut: u8,
) {
  var text = sample(endings, if is_windows { "\r\n" } else { "\n" }).into_bytes()
  expect_same_as_plain(text.first_items(cut), 2)
  expect_same_as_plain(text, 2)
  for (at, byte) in damage {
    text[Int(at) % text.size] = byte
    expect_same_as_plain(text, 2)
  }
}

test "the fast path matches the plain version with any one character changed" {
  original = sample(each((:bare, :bare), (:both, :both)), "\n").into_bytes()
  for at in 0..original.size {
    for byte in "0369/:.,- \r\nZ".bytes {
      var text = copy original
      text[at] = byte
      expect_same_as_plain(text, 2)
    }
  }
}

test "the fast path takes ordinary rows itself" {
  ending = each(Ending.all).text
  line = "2027-01-04T22:00:01{ending},35.5,,100.25"
  pattern = Pattern.of(line, stamp("2027-01-04T22:00:01{ending}")) else panic("no pattern")
  var batch = Batch {}
  _ = batch.add_lines_like(pattern, "{line}\n{line}\r\n{line}", 0, 3)
  expect batch.levels == [3550, missing, 10_025, 3550, missing, 10_025]
}

test "the fast path matches the plain version at the ends of a day" {
  times = ["23:59:59", "23:59:60", "24:00:00", "24:00:01"]
  expect_same_as_plain("2016-12-31 {each(times)},35.0\n2016-12-31 {each(times)},35.0\n\n\n\n", 1)
}

// The stencil of the text's first line, and the lines after it.
fn stencil_for(text: [u8], meters: Size) -> (Stencil, [u8])? {
  line = text[..text.find_or_end('\n') + 1]
  (try Stencil.of(line, plain_parse(line, meters).rows[0].stamp), text[line.size..])
}

// Checks the rows that a stencil takes against the plain version, and returns how many there are.
fn rows_taken(text: [u8], meters: Size, step: StepMs) -> Size {
  (stencil, rest) = stencil_for(text, meters) else return 0
  first = stencil.stamp(text, 0).ms + step
  fitting = stencil.count_fitting(rest, stencil.rows_within(rest))
  rows = stencil.count_in_step(rest, fitting, i32(first - stencil.start.ms), step)

  expected = plain_parse(rest[..fitting * stencil.stride], meters)
  expect expected.rows.map(row => row.stamp)
    == List.filled_by(fitting, row => stencil.stamp(rest, row))
  for row in 0..min(rows + 1, fitting) {
    expect (0 <= expected.rows[row].stamp.ms - (first + row * step) < step) == (row < rows)
  }

  for column in 0..meters {
    var levels: List<Level> = [1]
    stencil.read_column(rest, fitting, column, edit levels)
    expect levels == [1] + List.filled_by(fitting, row => expected.levels[row * meters + column])
  }

  rows
}

// 40 rows a second apart, with a digit that varies in place of each #.
fn lines_like(ending: Str, cells: Str) -> List<u8> {
  var text = List<u8>()
  for second in 45..85 {
    text.extend("2027-01-04 22:4{second / 60}:{(second % 60).zero_pad(2)}{ending},{cells}\n")
  }

  for at, edit byte in text {
    if byte == '#' { byte = '0' + u8(at * at / 7 % 10) }
  }

  text
}

test "a stencil takes ordinary rows itself" {
  cells = each("##.#", "##.#,##.#\r", "#,##,#.#,#.##,##.##", ",NA,-,-999,", " ##.# ,\"##\"")
  expect rows_taken(lines_like(each(Ending.all).text, cells), cells.count(",") + 1, 1000) == 32
}

test "a stencil leaves long levels, and rows that are out of step" {
  expect rows_taken(lines_like("", each("1##.#", "##.###")), 1, 1000) == 0
  expect rows_taken(lines_like("", "##.#"), 1, 999) == 32
  expect rows_taken(lines_like("", "##.#"), 1, 900) == 8
  expect rows_taken(lines_like("", "##.#"), 1, 1001) == 0
}

test "a stencil matches the plain version with any one character changed" {
  original = lines_like(each("", ".25+01:00"), "##.#,,-1,#.##")
  stride = original.size / 40
  row = each(1, 32)
  for at in row * stride..(row + 1) * stride {
    for byte in "0569/:.,- \n".bytes {
      var text = copy original
      text[at] = byte
      expect rows_taken(text, 4, 1000) >= row - 1
    }
  }
}

test "a stencil matches the plain version on damaged text" (
  ending: Ending,
  damage: List<(u16, u8)>,
) {
  var text = lines_like(ending.text, "##.#,##.##,,#")
  stride = text.size / 40
  for (at, byte) in damage {
    text[stride + Int(at) % (text.size - stride)] = byte
    _ = rows_taken(text, 4, 1000)
  }
}

test "a stencil reads no further than it says, however wide its rows are" {
  meters = each(1, 20)
  text = lines_like("", List.filled(meters, "##.##").join(","))
  size = (1 + block_rows) * (text.size / 40) + vector_bytes
  expect rows_taken(text[..size], meters, 1000) == block_rows
  expect rows_taken(text[..size - 1], meters, 1000) == 0
}
