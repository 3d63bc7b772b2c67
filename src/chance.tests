test "an allowance is rounded down to a second, after the mean and the share are taken" {
  visit = Span { start: 0, end: 11 }
  expect allowance([1, 0, 0, 0], 8, visit, 60_000) == Chance { visits: 1, allowed_ms: 10_000 }
  expect allowance([8, 7], 11, visit, 125).allowed_ms == 0
  expect allowance([8, 8], 11, visit, 125).allowed_ms == 1000
  expect allowance([3, 4], 10, visit, 1000).allowed_ms == 3000
}

test "a visit with no trial is unchecked, and one whose trials gain nothing isn't" {
  visit = Span { start: 0, end: 10 }
  expect allowance([], 10, visit, 1000) == Chance { visits: 1, unchecked: 1 }
  expect allowance([0], 10, visit, 1000) == Chance { visits: 1 }
}

test "an allowance doesn't overflow on the longest night at the shortest interval" {
  slots = 25 * 3_600_000
  expect allowance([slots, slots], slots / 3, Span { start: 0, end: slots / 3 }, 1).allowed_ms
    == slots
}
