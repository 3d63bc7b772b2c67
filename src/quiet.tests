const rule = QuietRule { limit: 4000, shortest: 3 }

fn stretches(levels: [Level], by: QuietRule) -> List<Span> { measure(levels, by).stretches }

fn total(levels: [Level], by: QuietRule) -> Int { measure(levels, by).total() }

test "a reading at the limit is quiet, and one above it breaks the stretch" {
  expect stretches([4000, 4000, 4000, 4001, 3000, 3000], rule) == [Span { start: 0, end: 3 }]
}

test "a missing reading is never quiet, and breaks the stretch" {
  expect total([missing; 100], rule) == 0
  expect total([3000, 3000, missing, 3000, 3000], rule) == 0
  expect total([3000, 3000, 3000, missing, 3000, 3000, 3000], rule) == 6
}

table Sound  | level: Level | is_quiet: Bool {
  gap        | 0            | false
  faintest   | 1            | true
  at_limit   | 4000         | true
  over_limit | 4001         | false
  loudest    | 20_000       | false
}

test "stretches match a walk of one reading at a time" (runs: List<(Sound, u8)>) {
  sounds = runs.flat_map(((sound, size)) => List.filled(size % 80, sound))
  var expected = List<Span>(), start: Size = 0
  for end in 0..=sounds.size {
    if end < sounds.size and sounds[end].is_quiet { continue }
    if end - start >= 3 { expected.push(Span { start, end }) }
    start = end + 1
  }

  expect stretches(sounds.map(sound => sound.level), rule) == expected
}
