fn plain_count_above(levels: [Level], limit: Level) -> Int {
  var count = 0
  for level in levels {
    if level > limit { count += 1 }
  }

  count
}

fn plain_energy(levels: [Level]) -> F64 {
  var total = 0.0
  for level in levels {
    if level != 0 { total += F64(10).pow(F64(level) / 100.0 / 10.0) }
  }

  total
}

fn is_close(a: F64, b: F64) -> Bool { (a - b).abs() <= b * 0.00001 }

// Generated lists are short, so this repeats one until it fills several vectors and a remainder.
fn repeated(pattern: [Level], size: Size) -> List<Level> {
  if pattern.is_empty() { return [] }
  List.filled_by(size, at => pattern[at % pattern.size])
}

test "the kernels match their plain versions" (pattern: List<Level>, size: u8, limit: Level) {
  levels = repeated(pattern, size)
  expect count_above(levels, limit) == plain_count_above(levels, limit)
  expect peak(levels) == (levels.max() else missing)

  limits: [Level; tally_counts] = [missing, limit, pattern.first() else 1, 19_999]
  found = tally(levels, limits)
  expect found.above[..] == limits.map(each => plain_count_above(levels, each))
  expect found.peak == (levels.max() else missing)
  expect is_close(found.energy, plain_energy(levels))
}

test "a reading at the limit isn't above it" {
  expect count_above([4499, 4500, 4501, missing], 4500) == 1
}

test "a count is exact past the range of a 16-bit lane" {
  size = each(32_767, 32_768, 32_769, 65_536, 70_001)
  expect count_above(repeated([5000], size), 4500) == size
  expect tally(repeated([5000], size), [4500; tally_counts]).above[0] == size
}

test "every level has the right energy" {
  for level in 0..=decibels.max_level {
    levels: [Level; 1] = [i16(level)]
    expect is_close(tally(levels, [missing; tally_counts]).energy, plain_energy(levels))
  }
}
