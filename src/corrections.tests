fn applied(take levels: List<Level>, offset: Offset) -> List<Level> {
  apply(edit levels, offset)
  levels
}

test "a missing reading stays missing" {
  expect applied([3300, missing, 1], 150) == [3450, missing, 151]
}

test "a level that's corrected to 0 dB or below is missing" {
  expect applied([249, 250, 251, missing], -250) == [missing, missing, 1, missing]
}

test "a level can be corrected to 200 dB and no higher, wherever it is" {
  var levels: List<Level> = List.filled(150, 3300)
  at = each(0..150)
  levels[at] = 19_950
  expect applied(levels, 50)[at] == 20_000
  expect applied(levels, 51) fails TooLoud {}
}

test "an amount has a sign if it likes, and up to two decimals" {
  expect parse_offset(each("1.5", "+1.5", "1.50", "01.5")) == 150
  expect parse_offset(each("0", "-0", "+0.00")) == 0
  expect parse_offset("-0.05") == -5
  expect parse_offset("20") == 2000 and parse_offset("-20") == -2000
}

test "every offset is read back from its text" {
  for offset in -2000..=2000 { expect parse_offset(offset_text(i16(offset))) == i16(offset) }
}

test "any other amount is refused" {
  expect parse_offset(each("20.01", "-20.01", "656", "9223372036854775807")) is none
  expect parse_offset(each("1.234", "1.500", "1.", ".5", "1.2.", "1.-5", "1.+5", "1,5")) is none
  expect parse_offset(each("", "-", "+", "+-1", "-+1", "--1", "++1", "1e1", " 1", "1dB")) is none
}

test "a meter's name is all before the last equals sign, and can't be empty" {
  expect Correction.read("Bed=4=-2.5") == Correction { meter: "Bed=4", offset: -250 }
  expect Correction.read(each("", "1", "Desk", "Desk=", "=1", " \u{a0}=1", "Desk=1=")) is none
}
