// The vector path. A logger's rows are nearly all the same length, with their digits in the same
// places. So one row that's been parsed in full is a stencil for those after it: every byte is
// compared with it, and then each column's digits are gathered from 32 rows at once.
part of rows

import masks
import cpu/simd
import cpu/simd512

// The tens of minutes are part of a stencil, so that the rest of a time is in one word: 0:00.000.
pub const stencil_ms = 600_000
const clock_at = minutes_at + 1

pub const block_rows = 32
const clock_rows = 16  // A time is twice the size of a level.
const vector_bytes = 64

// A longer row is left to the scalar code, which keeps a block's offsets within 32 bits.
const max_stride = 1 << 20

type Stride = Int where time_size < it <= max_stride

// A stencil is no use unless its ten minutes hold several readings.
pub type StepMs = i32 where 1 <= it <= 60_000

pub type Stencil {
  pub readonly stride: Stride,  // the size of a row, with its newline
  pub readonly start: Stamp,    // where its ten minutes begin

  // A byte fits if it's from `lowest` to `lowest + slack`. These cover two rows, which for one
  // meter nearly fill a vector, and are padded to whole vectors with bytes that anything fits.
  lowest: List<u8>,
  slack: List<u8>,
  clock_mask: u64,  // keeps the values of the digits that the times have
  cells: List<Cell>,
}
  claim @slack.size == @lowest.size >= 2 * @stride and @lowest.size % vector_bytes == 0
  claim are_cells(@cells, @lowest[..@stride - 1], @slack[..@stride - 1])
  claim @clock_mask & clock_digits == @clock_mask
  claim only_digits_vary(@lowest[..@stride], @slack[..@stride])
  claim every at in @stride..2 * @stride {
    @lowest[at] == @lowest[at - @stride] and @slack[at] == @slack[at - @stride]
  }

spec fn only_digits_vary(lowest: [u8], slack: [u8]) -> Bool {
  slack.size == lowest.size
    and every at in 0..slack.size { slack[at] == 0 or (lowest[at] == '0' and slack[at] <= 9) }
}

// The two differ only in which digits they have.
spec fn same_shape(a: [u8], b: [u8]) -> Bool {
  a.size == b.size
    and every at in 0..a.size { a[at] == b[at] or (a[at].is_digit() and b[at].is_digit()) }
}

// Whether `size` bytes of the text, from `start` on, fit the stencil's first `size`.
spec fn Stencil.fits_bytes(self, text: [u8], start: Int, size: Int) -> Bool {
  0 <= start
    and start + size <= text.size
    and size <= @lowest.size
    and every at in 0..size { text[start + at] -% @lowest[at] <= @slack[at] }
}

pub spec fn Stencil.fits_rows(self, text: [u8], rows: Int) -> Bool {
  every row in 0..rows { @fits_bytes(text, row * @stride, @stride) }
}

// A level is read from the four bytes at `at`, as in 35.5. The mask keeps the values of the digits
// that this column has, so a missing reading has none.
data Cell { at: Size, mask: u32, has_hundredths: Bool }

// The level in the row that begins at `start`, read without vectors.
spec fn Cell.level(self, text: [u8], start: Int) -> Int {
  level_of((text.le32(start + @at) else 0) & @mask)
    + if @has_hundredths { Int(((text.le32(start + @at + 1) else 0) >> 24) & 15) } else { 0 }
}

// `line` ends with its newline. It has been parsed in full, and `stamp` is its time.
pub fn Stencil.of(line: [u8], stamp: Stamp) -> Stencil? {
  claim if result is some(stencil) { same_shape(stencil.lowest[..stencil.stride], line) }

  stride = try Stride.of(line.size)
  _ = try Pattern.of(line, stamp)
  (ms, time_end) = try read_past_hour(line, 0)

  var lowest = copy line, slack = List.filled(stride, u8(0))
  for at in clock_at..time_end {
    if line[at].is_digit() {
      (lowest[at], slack[at]) = ('0', if at == seconds_at { 5 } else { 9 })
    }
  }

  // A negative level is a missing reading, so its digits aren't read, and have to stay as they are.
  var is_negative = false
  for at in line.find_or_end(',')..stride {
    if line[at] is '-' | ',' { is_negative = line[at] == '-' }
    if line[at].is_digit() and not is_negative { (lowest[at], slack[at]) = ('0', 9) }
  }

  cells = try find_cells(lowest[..stride - 1], slack[..stride - 1])
  padded = (2 * stride).round_up(vector_bytes)
  (lowest, slack) = (lowest.repeat(2), slack.repeat(2))
  lowest.grow_to(padded, 0)
  slack.grow_to(padded, 255)
  Stencil {
    stride,
    start: Stamp { ..stamp, ms: stamp.ms - ms % stencil_ms },
    lowest,
    slack,
    clock_mask: clock_masks[min(time_end - time_size, 4)],
    cells,
  }
}

fn find_cells(lowest: [u8], slack: [u8]) -> List<Cell>? {
  require slack.size == lowest.size <= max_stride
  claim if result is some(cells) { are_cells(cells, lowest, slack) }

  var cells = List<Cell>(), start: Size = lowest.find_or_end(',') + 1
  while start <= lowest.size {
    invariant start == field_start(lowest, cells.size + 1)

    end = start + lowest[start..].find_or_end(',')
    cells.push(try Cell.of(lowest[start..end], slack[start..end], start))
    start = end + 1
  }

  cells
}

spec fn are_cells(cells: [Cell], lowest: [u8], slack: [u8]) -> Bool {
  field_start(lowest, cells.size) <= lowest.size
    and field_start(lowest, cells.size + 1) > lowest.size
    and every column, cell in cells { cell.is_field(lowest, slack, column + 1) }
}

spec fn Cell.is_field(self, lowest: [u8], slack: [u8], field: Int) -> Bool {
  (start, end) = (field_start(lowest, field), field_start(lowest, field + 1) - 1)
  start <= end <= slack.size <= max_stride
    and Cell.of(lowest[start..end], slack[start..end], start) == self
}

// Where one of the line's fields starts, or one past the line's end if it has too few.
spec fn field_start(line: [u8], field: Int) -> Int {
  claim 0 <= result <= line.size + 1

  if field <= 0 { return 0 }
  start = field_start(line, field - 1)
  if start > line.size { start } else { start + line[start..].find_or_end(',') + 1 }
}

// Takes a missing reading, or a level with one or two digits before its point and up to two after
// it. Any digits in those places make a valid level. `start` is where the field is in its row.
fn Cell.of(lowest: [u8], slack: [u8], start: Size) -> Cell? {
  require start + lowest.size <= max_stride
  claim never panics
  claim terminates

  if slack.all(each => each == 0) {
    if parse_level(bare(lowest)) != missing { return none }
    return Cell { at: 0, mask: 0, has_hundredths: false }
  }

  first = start + try lowest.find_where(byte => byte.is_digit())
  match bare(lowest) {
    "00.0" => Cell { at: first, mask: 0x0f00_0f0f, has_hundredths: false }
    "00.00" => Cell { at: first, mask: 0x0f00_0f0f, has_hundredths: true }
    "00" => Cell { at: first, mask: 0x0f0f, has_hundredths: false }
    "0.0" => Cell { at: try Size.of(first - 1), mask: 0x0f00_0f00, has_hundredths: false }
    "0.00" => Cell { at: try Size.of(first - 1), mask: 0x0f00_0f00, has_hundredths: true }
    "0" => Cell { at: try Size.of(first - 1), mask: 0x0f00, has_hundredths: false }
    else => none
  }
}

// By the size of a time's fraction, with its point.
const clock_masks: [u64; 5] = [
  0x0f0f_000f, 0x0f0f_000f, 0x0f00_0f0f_000f, 0x0f_0f00_0f0f_000f, 0x0f0f_0f00_0f0f_000f,
]

// How many of the text's rows are far enough from its end for the vector code to read them.
pub fn Stencil.rows_within(self, text: [u8]) -> Size {
  max(text.size - vector_bytes, 0) / (block_rows * @stride) * block_rows
}

// What a gather spans, from a block's first row to a word in its last. It's the same for every
// block, so the offsets are only checked once.
inline fn Stencil.gathered_bytes(self, rows: Size) -> Size { (rows - 1) * @stride + 8 }

// How many of the first `rows` rows fit the stencil, before one that doesn't.
pub simd fn Stencil.count_fitting(self, text: [u8], rows: Size) -> Size {
  require rows <= @rows_within(text)
  claim result <= rows and @fits_rows(text, result)

  simd512.enable()
  for row in 0..rows by block_rows {
    block = text[row * @stride..]
    fitting = if @fits_block(block) { block_rows } else { @first_misfit(block) }
    proof block_adds_its_rows(self, text, row, fitting)
    if fitting < block_rows { return min(row + fitting, rows) }
  }

  rows
}

// Goes down the block a vector's width at a time, so that the stencil stays in registers.
inline fn Stencil.fits_block(self, block: [u8]) -> Bool {
  claim if result { @fits_rows(block, block_rows) }

  for vector in 0..@lowest.size / vector_bytes {
    invariant vector == 0 or every pair in 0..block_rows / 2 {
      @fits_bytes(block, 2 * pair * @stride, vector * vector_bytes)
    }

    at = vector * vector_bytes
    (lowest, slack) = (@lowest[at..at + vector_bytes], @slack[at..at + vector_bytes])
    var most = [u8(0); vector_bytes], start = at
    for pair in 0..block_rows / 2 {
      invariant start == 2 * pair * @stride + at
      invariant every done in 0..pair {
        2 * done * @stride + at + vector_bytes <= block.size and every k in 0..vector_bytes {
          block[2 * done * @stride + at + k] -% lowest[k] <= most[k]
        }
      }

      bytes = block[start..start + vector_bytes]
      for k in 0..vector_bytes { most[k] = max(most[k], bytes[k] -% lowest[k]) }
      start += 2 * @stride
    }

    if masks.bitmask_x64(k => most[k] > slack[k]) != 0 { return false }
  }

  prove every pairs in 0..=block_rows / 2 { @fits_rows(block, 2 * pairs) } by {
    if pairs > 0 {
      pair_adds_its_rows(self, block, 2 * (pairs - 1), @lowest.size)
    }
  }

  true
}

inline fn Stencil.first_misfit(self, block: [u8]) -> Size {
  claim @fits_rows(block, result)

  for row in 0..block_rows by 2 {
    invariant @fits_rows(block, row)

    for at in 0..@lowest.size by vector_bytes {
      invariant at == 0 or @fits_bytes(block, row * @stride, at)

      bytes = block[row * @stride + at..][..vector_bytes]
      (lowest, slack) = (@lowest[at..at + vector_bytes], @slack[at..at + vector_bytes])
      misfits = masks.bitmask_x64(k => bytes[k] -% lowest[k] > slack[k])
      if misfits != 0 {
        size = at + masks.first_set_bit(misfits)
        return row + Int(size >= @stride)
      }
    }
  }

  block_rows
}

// How many of the first `rows` rows, which fit, have a time in each step after `first_ms`. That's
// counted from the stencil's start.
pub simd fn Stencil.count_in_step(
  self,
  text: [u8],
  rows: Size,
  first_ms: i32,
  step: StepMs,
) -> Size {
  require rows <= @rows_within(text), -stencil_ms <= first_ms <= 2 * stencil_ms
  claim result <= rows
  claim every row in 0..result { 0 <= @clock_ms(text, row) - (first_ms + row * step) < step }

  simd512.enable()
  simd.enable_gathers()
  var offsets = [i32(0); clock_rows], earliest = [u32(0); clock_rows]
  for k in 0..clock_rows { offsets[k] = i32(k * @stride) }
  for k in 0..clock_rows { earliest[k] = u32.wrap(first_ms + i32(k) * step) }

  // Times before a step wrap around, so one comparison tests both of its ends.
  for row in 0..rows by clock_rows {
    invariant first_ms + row * step <= 3 * stencil_ms
    invariant every k in 0..clock_rows {
      earliest[k] == (first_ms + (row + k) * step).floor_mod(1 << 32)
    }

    block = text[row * @stride + clock_at..][..@gathered_bytes(clock_rows)]
    var words = [u64(0); clock_rows], late_by = [u32(0); clock_rows]
    for k in 0..clock_rows { words[k] = block.load_le64(Int(offsets[k])) }
    times = clock_times(words, @clock_mask)
    prove every k in 0..clock_rows { text.le64((row + k) * @stride + clock_at) == words[k] }
    prove every k in 0..clock_rows { times[k] == @clock_ms(text, row + k) }
    for k in 0..clock_rows { late_by[k] = times[k] -% earliest[k] }
    prove every k in 0..clock_rows {
      if late_by[k] < step {
        0 <= @clock_ms(text, row + k) - (first_ms + (row + k) * step) < step
      }
    }

    strays = masks.bitmask_x16(k => late_by[k] >= u32(step))
    if strays != 0 { return min(row + masks.first_set_bit(strays), rows) }
    for k in 0..clock_rows { earliest[k] = earliest[k] +% u32(step) * clock_rows }
  }

  rows
}

// The time that a row shows, counted from the stencil's start.
pub spec fn Stencil.clock_ms(self, text: [u8], row: Int) -> Int {
  plain_clock_ms((text.le64(row * @stride + clock_at) else 0) & @clock_mask)
}

// The milliseconds in a word of the form 9:59.999.
spec fn plain_clock_ms(word: u64) -> Int {
  claim 0 <= result < 2 * stencil_ms

  seconds = digit_in(word, 0) * 60 + digit_in(word, 2) * 10 + digit_in(word, 3)
  seconds * 1000 + digit_in(word, 5) * 100 + digit_in(word, 6) * 10 + digit_in(word, 7)
}

spec fn digit_in(word: u64, byte: Int) -> Int {
  require 0 <= byte < 8

  Int((word >> (8 * byte)) & 15)
}

const clock_digits: u64 = 0x0f0f_0f00_0f0f_000f

// Neighbors are joined three times over: digits into 9, 59, 9 and 99, those into 599 seconds and
// 999 milliseconds, and those into the time.
inline fn clock_times(words: [u64; clock_rows], mask: u64) -> [u32; clock_rows] {
  proved require mask & clock_digits == mask
  claim every k in 0..clock_rows { result[k] == plain_clock_ms(words[k] & mask) }

  // Multiplying by 0x0a01 leaves ten times the first digit plus the second in the high byte.
  joins: [u16; 4] = [0x0100, 0x0a01, 0x0001, 0x0a01]
  weights: [i16; 4] = [60, 1, 100, 1]
  var digits = [u64(0); clock_rows], numbers = [i16(0); 4 * clock_rows]
  var halves = [i32(0); 2 * clock_rows]
  var narrow = [i16(0); 2 * clock_rows]
  var times = [u32(0); clock_rows]
  for k in 0..clock_rows { digits[k] = words[k] & mask }
  for k in 0..4 * clock_rows {
    numbers[k] = i16((u16.wrap(digits[k / 4] >> (16 * (k % 4))) *% joins[k % 4]) >> 8)
  }

  prove every k in 0..clock_rows {
    digits[k] == words[k] & mask and digits[k] & clock_digits == digits[k]
  }

  prove every k in 0..clock_rows { numbers[4 * k] == digit_in(digits[k], 0) }
  prove every k in 0..clock_rows {
    numbers[4 * k + 1] == digit_in(digits[k], 2) * 10 + digit_in(digits[k], 3)
  }

  prove every k in 0..clock_rows { numbers[4 * k + 2] == digit_in(digits[k], 5) }
  prove every k in 0..clock_rows {
    numbers[4 * k + 3] == digit_in(digits[k], 6) * 10 + digit_in(digits[k], 7)
  }

  for k in 0..2 * clock_rows {
    halves[k] = i32(numbers[2 * k]) * i32(weights[2 * k % 4])
      + i32(numbers[2 * k + 1]) * i32(weights[(2 * k + 1) % 4])
  }

  for k in 0..2 * clock_rows { narrow[k] = i16(halves[k]) }
  for k in 0..clock_rows {
    times[k] = u32(i32(narrow[2 * k]) * 1000 + i32(narrow[2 * k + 1]))
  }

  times
}

// The time of a row that fits.
pub fn Stencil.stamp(self, text: [u8], row: Size) -> Stamp {
  (ms, _) = read_past_hour(text, row * @stride) else panic("the row fits")
  Stamp { ..@start, ms: @start.ms + ms % stencil_ms }
}

pub spec fn Stencil.plain_level(self, text: [u8], row: Int, column: Int) -> Level? {
  start = row * @stride
  if 0 <= start and start + @stride <= text.size {
    plain_level(text[start..start + @stride - 1], column)
  } else {
    none
  }
}

// Appends one column of the first `rows` rows, which fit.
pub simd fn Stencil.read_column(
  self,
  text: [u8],
  rows: Size,
  column: Size,
  edit levels: List<Level>,
) {
  require rows <= @rows_within(text)
  claim levels.size == old levels.size + rows and (old levels).is_prefix_of(levels)
  claim if @fits_rows(text, rows) {
    every row in 0..rows {
      @plain_level(text, row, column) == levels[old levels.size + row]
    }
  }

  simd512.enable()
  simd.enable_gathers()
  cell = @cells[column]
  size = levels.size + rows
  var offsets = [i32(0); block_rows]
  for k in 0..block_rows { offsets[k] = i32(k * @stride) }
  for row in 0..rows by block_rows {
    invariant levels.size == old levels.size + row and (old levels).is_prefix_of(levels)
    invariant every done in 0..row {
      levels[old levels.size + done] == cell.level(text, done * @stride)
    }

    block = text[row * @stride + cell.at..][..@gathered_bytes(block_rows)]
    var words = [u32(0); block_rows], found: [Level; block_rows] = [missing; block_rows]
    for k in 0..block_rows { words[k] = block.load_le32(Int(offsets[k])) & cell.mask }
    for k in 0..block_rows { found[k] = level_of(words[k]) }
    if cell.has_hundredths {
      rest = block[1..]
      for k in 0..block_rows { words[k] = rest.load_le32(Int(offsets[k])) }
      for k in 0..block_rows { found[k] += i16((words[k] >> 24) & 15) }
    }

    prove every k in 0..block_rows { found[k] == cell.level(text, (row + k) * @stride) }
    levels.extend(found)
  }

  levels.truncate(size)
  proof column_reads_plainly(self, text, rows, column)
}

inline fn level_of(word: u32) -> Level {
  (whole, fraction) = (u16.wrap(word), u16(word >> 16))
  i16((whole & 15) * 1000 + ((whole >> 8) & 15) * 100 + ((fraction >> 8) & 15) * 10)
}
