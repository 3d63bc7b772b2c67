import sim

fn average_text(levels: [Level]) -> Text? {
  measure(levels, []).average().map(average => average.to_fixed(2))
}

test "decibels are averaged as energy" {
  expect average_text([3000, 7000]) == "66.99"  // As plain numbers they'd give 50.
  expect average_text([4500, 4500, 4500]) == "45.00"
}

test "missing readings don't lower the average or the background" {
  expect average_text([missing, 6000, missing]) == "60.00"
  expect background([missing, 6000, missing], 1) == 6000
  expect average_text([missing]) is none
}

test "each chosen level gets its own count" {
  expect measure([3000, 4500, missing, 7000], [2999, 4500, 7000]).above == [3, 1, 0]
  expect measure([3000, 4500, 7000], [7000, 6999, 0, 4499, 4500]).above == [0, 1, 3, 2, 1]
}

fn expect_plain_background(levels: [Level]) {
  sorted = levels.filter(level => level != missing).sorted()
  expected = if sorted.is_empty() { missing } else { sorted[sorted.size.ceil_div(10) - 1] }
  expect background(levels, sorted.size) == expected
}

test "the background is a tenth of the way up the sorted readings" (levels: List<Level>) {
  expect_plain_background(levels)
}

test "a long series has the right background, whatever its sample says" (
  base: Level,
  error: i8,
  spread: u8,
) {
  sampled_error = Int(error) * sim.one_of([0, 1, 10, 200])
  expect_plain_background(List.filled_by(8 * sample_spacing, at => {
    level = base
      + at * 7 % (Int(spread) + 1)
      + if at % sample_spacing < sample_size { sampled_error } else { 0 }
    i16(level.clamp(0, max_level))
  }))
}

test "pooling two series is the same as measuring them end to end" (
  a: List<Level>,
  b: List<Level>,
) {
  var pooled = measure(a, [4500])
  pooled.add(measure(b, [4500]))
  whole = measure(a + b, [4500])
  expect (pooled.recorded, pooled.peak, pooled.above) == (whole.recorded, whole.peak, whole.above)
  expect (pooled.energy - whole.energy).abs() <= whole.energy * 1e-12
}

test "a whole night's average is exact, even with one bang that outweighs the rest" {
  size = 9 * 3600 * 8
  var levels: List<Level> = List.filled(size, 3000)
  levels[each(0, 17, size - 1)] = 10_500
  exact = 10.0 * ((F64(size - 1) * 1e3 + F64(10).pow(10.5)) / F64(size)).log10()
  expect measure(levels, []).average() is some(average) and (average - exact).abs() < 0.00005
}
