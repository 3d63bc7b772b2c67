// What the quiet time of a night is, worked out one slot at a time. Claims compare the real code
// with this, and none of it is built. `is_quiet` has an item for each slot.

// The number of slots that are in a run of at least `shortest` quiet ones.
pub spec fn quiet_time(is_quiet: [Bool], shortest: Size) -> Int {
  time_before(is_quiet, shortest, is_quiet.size)
}

// A run counts in full as soon as it's long enough, and then for each slot that it goes on.
pub spec fn time_before(is_quiet: [Bool], shortest: Size, end: Int) -> Int {
  if end <= 0 { return 0 }
  run = run_before(is_quiet, end)
  time_before(is_quiet, shortest, end - 1) + if run == shortest { run } else { Int(run > shortest) }
}

// How many quiet slots in a row come just before `end`.
pub spec fn run_before(is_quiet: [Bool], end: Int) -> Int {
  claim result >= 0

  if is_set(is_quiet, end - 1) { run_before(is_quiet, end - 1) + 1 } else { 0 }
}

// A slot that's outside the night isn't quiet.
pub spec fn is_set(is_quiet: [Bool], slot: Int) -> Bool {
  0 <= slot < is_quiet.size and is_quiet[slot]
}

pub proof fn gap_adds_nothing(is_quiet: [Bool], shortest: Size, start: Int, end: Int) {
  require 0 <= start <= end
  require every slot in start..end { not is_set(is_quiet, slot) }
  claim time_before(is_quiet, shortest, end) == time_before(is_quiet, shortest, start)

  if start < end { gap_adds_nothing(is_quiet, shortest, start, end - 1) }
}

pub proof fn run_adds_its_size(is_quiet: [Bool], shortest: Size, start: Int, end: Int) {
  require 0 <= start <= end, not is_set(is_quiet, start - 1)
  require every slot in start..end { is_set(is_quiet, slot) }
  claim run_before(is_quiet, end) == end - start
  claim time_before(is_quiet, shortest, end)
    == time_before(is_quiet, shortest, start)
      + if end - start >= shortest { end - start } else { 0 }

  if start < end { run_adds_its_size(is_quiet, shortest, start, end - 1) }
}
