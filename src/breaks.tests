import ./helpers { series }

const clatter = Breaks { edge: 4000, gap: 3, dip: 1 }

fn first_end(between: [(Int, Int)]) -> Int? {
  clatter.next(series([(60, 1)]) + series(between) + series([(60, 1)]), 0)?.end
}

test "a noise goes on through a gap or a dip, but not through both together" {
  expect first_end([(0, 3)]) == 5 and first_end([(0, 4)]) == 1
  expect first_end([(40, 1)]) == 3 and first_end([(40, 2)]) == 1
  expect first_end([(0, 1), (40, 1)]) == 1
}

test "a gap across the night's end is measured whole" {
  outside = series([(0, 2), (60, 1), (33, 1), (60, 1), (33, 2), (60, 1)])
  expect clatter.reach(series([(0, 1)]), outside) == 6
  expect clatter.reach(series([each((0, 2), (33, 1))]), outside) == 0
}
