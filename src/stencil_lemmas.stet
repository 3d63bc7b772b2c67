// The lemmas behind the claims about the vector path.
part of rows

proof fn pair_adds_its_rows(stencil: Stencil, text: [u8], row: Int, size: Int) {
  require row >= 0,
    stencil.fits_rows(text, row),
    stencil.fits_bytes(text, row * stencil.stride, size)
  claim if size >= stencil.stride { stencil.fits_rows(text, row + 1) }
  claim if size >= 2 * stencil.stride { stencil.fits_rows(text, row + 2) }
}

proof fn block_adds_its_rows(stencil: Stencil, text: [u8], row: Int, more: Int) {
  require row >= 0, row * stencil.stride <= text.size
  require stencil.fits_rows(text, row), stencil.fits_rows(text[row * stencil.stride..], more)
  claim stencil.fits_rows(text, row + more)

  prove every later in row..row + more {
    stencil.fits_bytes(text, later * stencil.stride, stencil.stride)
  } by {
    prove stencil.fits_bytes(
      text[row * stencil.stride..],
      (later - row) * stencil.stride,
      stencil.stride,
    )
  }
}

proof fn fields_start_alike(a: [u8], b: [u8], field: Int) {
  require same_shape(a, b)
  claim field_start(a, field) == field_start(b, field)

  if field > 0 { fields_start_alike(a, b, field - 1) }
}

proof fn fields_are_parts(line: [u8], field: Int) {
  require field >= 0, field_start(line, field) <= line.size
  claim field < line.parts(',').size
  claim line.parts(',')[field..] == line[field_start(line, field)..].parts(',')
  claim line.parts(',')[field] == line[field_start(line, field)..field_start(line, field + 1) - 1]

  if field > 0 { fields_are_parts(line, field - 1) }
}

proof fn bare_alike(a: [u8], b: [u8]) {
  require same_shape(a, b), a.size <= max_stride
  claim same_shape(bare(a), bare(b))
}

proof fn number_is_at_first_digit(field: [u8], first: Int) {
  require field.size <= max_stride, bare(field).size > 0, bare(field)[0].is_digit()
  require field.find_where(byte => byte.is_digit()) == first
  claim appears_at(field, bare(field), first)
}

spec fn digit(text: [u8], at: Int) -> Int { Int(text.get(at) else '0') - Int('0') }

proof fn level_with_two_digits(number: [u8]) {
  require same_shape(number, "00") or same_shape(number, "00.0") or same_shape(number, "00.00")
  claim parse_level(number) is some(level)
    and level
      == digit(number, 0) * 1000 + digit(number, 1) * 100 + digit(number, 3) * 10 + digit(number, 4)

  prove value_of_digits(number[..2], 10) == digit(number, 0) * 10 + digit(number, 1)
}

proof fn level_with_one_digit(number: [u8]) {
  require same_shape(number, "0") or same_shape(number, "0.0") or same_shape(number, "0.00")
  claim parse_level(number) is some(level)
    and level == digit(number, 0) * 100 + digit(number, 2) * 10 + digit(number, 3)

  prove value_of_digits(number[..1], 10) == digit(number, 0)
}

spec fn low_bits(text: [u8], at: Int) -> Int { Int((text.get(at) else 0) & 15) }

proof fn masks_pick_digits(cell: Cell, text: [u8], row_start: Size) {
  spec at = row_start + cell.at

  require at + 5 <= text.size, cell.mask is 0x0f00 | 0x0f0f | 0x0f00_0f00 | 0x0f00_0f0f

  claim cell.level(text, row_start)
    == (if cell.mask is 0x0f0f | 0x0f00_0f0f { low_bits(text, at) * 1000 } else { 0 })
      + low_bits(text, at + 1) * 100
      + (if cell.mask > 0x0f0f { low_bits(text, at + 3) * 10 } else { 0 })
      + if cell.has_hundredths { low_bits(text, at + 4) } else { 0 }
}

proof fn cell_reads_its_field(
  cell: Cell,
  lowest: [u8],
  slack: [u8],
  start: Size,
  text: [u8],
  row_start: Size,
) {
  require lowest.size <= max_stride, only_digits_vary(lowest, slack)
  require Cell.of(lowest, slack, start) == cell, row_start + start + lowest.size + 5 <= text.size

  spec field = text[row_start + start..row_start + start + lowest.size]

  require every at in 0..lowest.size { field[at] -% lowest[at] <= slack[at] }

  claim parse_level(bare(field)) is some(level) and level == cell.level(text, row_start)

  if slack.all(each => each == 0) {
    prove field == lowest
  } else if lowest.find_where(byte => byte.is_digit()) is some(first) {
    bare_alike(field, lowest)
    number_is_at_first_digit(field, first)
    masks_pick_digits(cell, text, row_start)
    number = bare(field)
    prove every at in 0..number.size {
      if number[at].is_digit() {
        digit(number, at) == low_bits(text, row_start + start + first + at)
      }
    }

    if cell.at == start + first {
      level_with_two_digits(number)
    } else {
      level_with_one_digit(number)
    }
  }
}

proof fn row_reads_plainly(stencil: Stencil, text: [u8], row_start: Size, column: Size) {
  require stencil.fits_bytes(text, row_start, stencil.stride), column < stencil.cells.size
  require row_start + stencil.stride + 5 <= text.size
  claim plain_level(text[row_start..row_start + stencil.stride - 1], column) is some(level)
    and level == stencil.cells[column].level(text, row_start)

  (lowest, slack) = (stencil.lowest[..stencil.stride - 1], stencil.slack[..stencil.stride - 1])
  line = text[row_start..row_start + stencil.stride - 1]
  (start, end) = (field_start(lowest, column + 1), field_start(lowest, column + 2) - 1)
  fields_start_alike(lowest, line, column + 1)
  fields_are_parts(line, column + 1)
  cell_reads_its_field(
    stencil.cells[column],
    lowest[start..end],
    slack[start..end],
    start,
    text,
    row_start,
  )
}

proof fn column_reads_plainly(stencil: Stencil, text: [u8], rows: Size, column: Size) {
  require column < stencil.cells.size, text.size <= 1 << 48, rows <= stencil.rows_within(text)
  claim every row in 0..rows {
    if stencil.fits_rows(text, rows) {
      stencil.plain_level(text, row, column) is some(level)
        and level == stencil.cells[column].level(text, row * stencil.stride)
    }
  } by {
    row_reads_plainly(stencil, text, row * stencil.stride, column)
  }
}
