// The series after the second meter's readings from three rows.
fn merged(take series: List<Level>, slots: [Size]) -> List<Level> {
  put_column(edit series, Column([1, 3100, 2, missing, 3, 3200], 1, 2, slots))
  series
}

test "a series grows to its latest reading" {
  expect merged([], [3, 0, 1]) == [missing, 3200, missing, 3100]
}

test "a repeat or a missing reading changes nothing" {
  expect merged([3100, 7000, 3200], [0, 1, 2]) == [3100, 7000, 3200]
}

test "a contradiction is refused with its row, however small it is" {
  expect merged([missing, missing, each(3199, 3201)], [0, 1, 2]) fails Contradiction { row: 2 }
  expect merged([], [4, 4, 4]) fails Contradiction { row: 2 }
}
