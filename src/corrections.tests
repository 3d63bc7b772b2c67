fn applied(take levels: List<Level>, offset: Offset) -> List<Level> {
  apply(edit levels, offset)
  levels
}

test "a missing reading stays missing" {
  expect applied([3300, missing, 1], 150) == [3450, missing, 151]
}

test "a level that's corrected to 0 dB or below is missing" {
  expect applied([249, 250, 251, missing], -250) == [missing, missing, 1, missing]
}

test "a level can be corrected to 200 dB and no higher, wherever it is" {
  var levels: List<Level> = List.filled(150, 3300)
  at = each(0..150)
  levels[at] = 19_950
  expect applied(levels, 50)[at] == 20_000
  expect applied(levels, 51) fails TooLoud {}
}
