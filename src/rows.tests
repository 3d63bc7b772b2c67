import ./helpers { stamp }

test "the header names the meters" {
  expect parse_header("time, Bay A ,\"Desk, north\"") == ["Bay A", "Desk, north"]
  expect parse_header(
    each("", "time", "time,", "time,\"a", "2027-01-04 22:00,35.0")
  ) fails BadLine { line: 1, .. }
}

test "levels are read in hundredths of a decibel" {
  expect parse_level(each("45", "45.0", "45.00", "45.0000")) == 4500
  expect parse_level("45.3") == 4530
  expect parse_level("7.25") == 725
  expect parse_level("200") == 20_000
}

test "a reading that's barely above a level stays above it, and one below stays at or below" {
  expect parse_level("45.0000001") == 4501
  expect parse_level("44.9999999") == 4500
}

test "the ways that loggers mark a gap are all missing" {
  expect parse_level(each("", "-", "NA", "NaN", "0", "0.0", "-999", "-1.5")) == missing
}

test "anything else is refused" {
  expect parse_level(
    each("200.001", "999", "4e1", "45.", ".5", "45.x", "--1", "-x", "45 dB", "99999999999999999999")
  ) is none
}

test "blank lines, quotes, spaces and CR LF are allowed" {
  expect parse("2027-01-04 22:00,35.5,\r\n\n,,\n\"2027-01-04 22:01\", 36 ,\"40.25\"", 2) == Batch {
    rows: [
      Row { stamp: stamp("2027-01-04 22:00"), line: 1 },
      Row { stamp: stamp("2027-01-04 22:01"), line: 4 },
    ],
    levels: [3550, missing, 3600, 4025],
    lines: 4,
  }
}

test "a bad row is reported with its line" {
  bad = each(
    "2027-01-04 22:00:01",
    "2027-01-04 22:00:01,35,5",
    "22:00:01,35",
    "2027-01-04 22:00:01,loud",
  )
  expect parse("2027-01-04 22:00:00,35\n{bad}\n", 1) fails BadLine { line: 2, .. }
}
