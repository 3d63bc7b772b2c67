// Parses the lines of a readings file: a header that names the meters, and then rows that each have
// a time and a level for every meter.
part regular_rows, rows_lemmas, stencil, stencil_lemmas

import csv
import unicode
import ./calendar { Stamp }
import ./decibels { Level, max_level, missing }

// A mistake in an input file.
pub data BadLine { line: Int, message: Text }

pub data Row { stamp: Stamp, line: Int }

// Some whole lines of a file. They're numbered from 1, wherever in the file they came from.
pub data Batch {
  rows: List<Row> = [],
  levels: List<Level> = [],  // the first row's, then the second's, and so on
  lines: Int = 0,
}

// Returns the meters' names.
pub fn parse_header(line: [u8]) -> List<Text> {
  expected = BadLine { line: 1, message: "expected a header such as time,Bay A,Bay B" }
  text = line.utf8() else fail expected
  var reader = csv.reader(text, ',')
  has_row = reader.next() catch _ { fail expected }

  // Without this, a file with no header would have a meter named after its first reading.
  if not has_row
      or reader.row.size < 2
      or calendar.parse_stamp(unicode.trim(reader.row[0])) is not none {
    fail expected
  }

  names: List<Text> = reader.row[1..].map(name => copy unicode.trim(name))
  if names.any(name => name.is_empty()) { fail BadLine { line: 1, message: "a meter has no name" } }
  names
}

pub fn parse(text: [u8], meters: Size) -> Batch {
  var batch = Batch {}, at: Size = 0
  while at < text.size {
    line = text[at..at + text[at..].find_or_end('\n')]
    batch.add_line(line, meters)
    at += line.size + 1
    if batch.rows.last() is some(row) and Pattern.of(line, row.stamp) is some(pattern) {
      at = batch.add_lines_like(pattern, text, at, meters)
    }
  }

  batch
}

fn Batch.add_line(edit self, line: [u8], meters: Size) {
  // A level that can't be understood is a mistake, and only a blank line is passed over.
  claim if succeeds { parse_level never returned none }
  claim if succeeds and @rows.size == old @rows.size {
    every cell in line.split(',') { bare(cell).is_empty() }
  }

  claim if succeeds and @rows.size > old @rows.size {
    are_levels_of(line, @levels[old @levels.size..], meters)
  }

  @lines += 1
  cells = line.split(',').map(cell => bare(cell))
  if cells.all(cell => cell.is_empty()) { return }
  if cells.size != meters + 1 {
    fail BadLine {
      line: @lines,
      message: "expected a time and {meters.with_noun("level", "levels")}",
    }
  }

  stamp = calendar.parse_stamp(cells[0].utf8_lossy())
    else fail BadLine { line: @lines, message: "expected a time such as 2027-01-04 22:00:00" }
  @rows.push(Row { stamp, line: @lines })
  for column in 1..cells.size {
    invariant @levels.size == old @levels.size + column - 1
    invariant are_levels_of(line, @levels[old @levels.size..], column - 1)

    level = parse_level(cells[column]) else fail BadLine {
      line: @lines,
      message: "column {column + 1} isn't a level of up to 200 dB",
    }

    prove cells[column] == bare(line.parts(',')[column])
    @levels.push(level)
  }
}

// The time that a line begins with.
pub fn stamp_of(line: [u8]) -> Stamp? { calendar.parse_stamp(try bare(line.cut(',').0).utf8()) }

spec fn are_levels_of(line: [u8], levels: [Level], meters: Int) -> Bool {
  levels.size == meters and every column, level in levels { plain_level(line, column) == level }
}

// The plain way to read one of a line's levels.
pub spec fn plain_level(line: [u8], column: Int) -> Level? {
  opaque

  cell = try line.parts(',').get(column + 1)
  if cell.size <= 1 << 48 { parse_level(bare(cell)) } else { none }  // No real text is longer.
}

// A cell without the spaces and the quotes around it.
fn bare(cell: [u8]) -> [u8] { unquoted(cell.trim()) }

fn unquoted(cell: [u8]) -> [u8] { cell.strip_prefix("\"")?.strip_suffix("\"") else cell }

const missing_marks: [Str; 4] = ["", "-", "na", "nan"]

fn is_missing_mark(cell: [u8]) -> Bool {
  claim if result { not is_number(cell) }

  missing_marks.any(mark => cell.equals_no_case_ascii(mark))
}

spec fn are_digits(text: [u8]) -> Bool {
  text.size > 0 and every byte in text { byte.is_digit() }
}

spec fn is_number(text: [u8]) -> Bool {
  (whole, after_point) = text.cut('.')
  are_digits(whole) and are_digits(after_point else "0".bytes)
}

// Whether a number, exactly as it's written, is above this many hundredths.
spec fn is_above(number: [u8], hundredths: Int) -> Bool {
  (whole, after_point) = number.cut('.')
  fraction = after_point else "0".bytes
  value_of_digits(fraction, 10) * 100
    > (hundredths - value_of_digits(whole, 10) * 100) * pow10(fraction.size)
}

// No ward is at 0 dB or below, and loggers write 0 or -999 when they're off, so those are missing.
// Digits past the hundredths round up, which keeps a reading on its own side of any chosen level.
fn parse_level(cell: [u8]) -> Level? {
  claim if is_number(cell) { (result is none) == is_above(cell, max_level) }
  claim if is_number(cell) and result is some(level) {
    every limit in 0..=max_level { (level > limit) == is_above(cell, limit) }
  }

  // Nothing else is taken for a reading.
  claim if not is_number(cell) and result is some(level) {
    level == missing and (is_missing_mark(cell) or (cell.starts_with("-") and is_number(cell[1..])))
  }

  if is_missing_mark(cell) { return missing }
  (whole, after_point) = (cell.strip_prefix("-") else cell).cut('.')
  fraction = after_point else "0".bytes
  proof rounding_keeps_sides(fraction)
  decibels = try whole.parse_digits(10)
  if fraction.is_empty() or not fraction.all(byte => byte.is_digit()) { return none }
  if cell.starts_with("-") { return missing }
  if decibels > max_level / 100 { return none }

  Level.of(decibels * 100 + hundredths_in(fraction))
}

// Rounds up.
fn hundredths_in(fraction: [u8]) -> Int {
  proved require are_digits(fraction)
  claim result == rounded_up(fraction)

  tenths = Int(fraction[0] - '0')
  if fraction.size == 1 { return tenths * 10 }
  tenths * 10 + Int(fraction[1] - '0') + Int(fraction[2..].any(byte => byte != '0'))
}
