// What the quiet time of a night is, worked out one slot at a time. Claims compare the real code
// with this, and none of it is built. `is_quiet` has an item for each slot.

// The number of slots that are in a run of at least `shortest` quiet ones.
pub spec fn quiet_time(is_quiet: [Bool], shortest: Size) -> Int {
  time_before(is_quiet, shortest, is_quiet.size)
}

// A run counts in full as soon as it's long enough, and then for each slot that it goes on.
pub spec fn time_before(is_quiet: [Bool], shortest: Size, end: Int) -> Int {
  if end <= 0 { return 0 }
  run = run_before(is_quiet, end)
  time_before(is_quiet, shortest, end - 1) + if run == shortest { run } else { Int(run > shortest) }
}

// How many quiet slots in a row come just before `end`.
pub spec fn run_before(is_quiet: [Bool], end: Int) -> Int {
  claim result >= 0

  if is_set(is_quiet, end - 1) { run_before(is_quiet, end - 1) + 1 } else { 0 }
}

// A slot that's outside the night isn't quiet.
pub spec fn is_set(is_quiet: [Bool], slot: Int) -> Bool {
  0 <= slot < is_quiet.size and is_quiet[slot]
}

pub proof fn gap_adds_nothing(is_quiet: [Bool], shortest: Size, start: Int, end: Int) {
  require 0 <= start <= end
  require every slot in start..end { not is_set(is_quiet, slot) }
  claim time_before(is_quiet, shortest, end) == time_before(is_quiet, shortest, start)

  if start < end { gap_adds_nothing(is_quiet, shortest, start, end - 1) }
}

pub proof fn run_adds_its_size(is_quiet: [Bool], shortest: Size, start: Int, end: Int) {
  require 0 <= start <= end, not is_set(is_quiet, start - 1)
  require every slot in start..end { is_set(is_quiet, slot) }
  claim run_before(is_quiet, end) == end - start
  claim time_before(is_quiet, shortest, end)
    == time_before(is_quiet, shortest, start)
      + if end - start >= shortest { end - start } else { 0 }

  if start < end { run_adds_its_size(is_quiet, shortest, start, end - 1) }
}

pub proof fn time_is_at_most_the_count(is_quiet: [Bool], shortest: Size, end: Int) {
  require 0 <= end <= is_quiet.size
  claim time_before(is_quiet, shortest, end) + uncounted(is_quiet, shortest, end)
    <= is_quiet[..end].count(each => each)

  if end > 0 { time_is_at_most_the_count(is_quiet, shortest, end - 1) }
}

// The run that ends here, if it's still too short to count.
spec fn uncounted(is_quiet: [Bool], shortest: Size, end: Int) -> Int {
  if run_before(is_quiet, end) < shortest { run_before(is_quiet, end) } else { 0 }
}

pub spec fn is_within(fewer: [Bool], more: [Bool]) -> Bool {
  fewer.size == more.size and every slot in 0..fewer.size {
    if is_set(fewer, slot) { is_set(more, slot) }
  }
}

pub proof fn more_slots_lose_no_time(fewer: [Bool], more: [Bool], shortest: Size, end: Int) {
  require is_within(fewer, more), 0 <= end
  claim run_before(fewer, end) <= run_before(more, end)
  claim time_before(fewer, shortest, end) <= time_before(more, shortest, end)
  claim time_before(fewer, shortest, end) + uncounted(fewer, shortest, end)
    <= time_before(more, shortest, end) + uncounted(more, shortest, end)

  if end > 0 { more_slots_lose_no_time(fewer, more, shortest, end - 1) }
}

// `kept` has some of the runs of `calmed`, each one whole. The others were in `actual` too, where
// they were too short to count.
pub spec fn lacks_only_short_runs(
  kept: [Bool],
  calmed: [Bool],
  actual: [Bool],
  shortest: Size,
) -> Bool {
  is_within(kept, calmed)
    and (every slot in 0..calmed.size {
      if is_set(calmed, slot - 1) and is_set(calmed, slot) {
        is_set(kept, slot - 1) == is_set(kept, slot)
      }
    })
    and every slot in 0..calmed.size {
      if is_set(calmed, slot) and not is_set(kept, slot) {
        is_set(actual, slot) and run_before(actual, slot + 1) < shortest
      }
    }
}

pub proof fn short_runs_add_nothing(
  kept: [Bool],
  calmed: [Bool],
  actual: [Bool],
  shortest: Size,
  end: Int,
) {
  require lacks_only_short_runs(kept, calmed, actual, shortest), 0 <= end
  claim if is_set(kept, end - 1) {
    run_before(calmed, end) == run_before(kept, end)
  } else {
    run_before(calmed, end) <= run_before(actual, end)
  }

  claim time_before(kept, shortest, end) == time_before(calmed, shortest, end)

  if end > 0 {
    short_runs_add_nothing(kept, calmed, actual, shortest, end - 1)
  }
}

// `both` has the runs of `first` and those of `second`, and no two of them touch.
pub proof fn separate_runs_add_up(
  both: [Bool],
  first: [Bool],
  second: [Bool],
  shortest: Size,
  end: Int,
) {
  require 0 <= end
  require every slot in 0..end {
    is_set(both, slot) == (is_set(first, slot) or is_set(second, slot))
  }

  require every slot in 0..end {
    if is_set(first, slot) {
      not is_set(second, slot - 1) and not is_set(second, slot) and not is_set(second, slot + 1)
    }
  }

  claim run_before(both, end) == run_before(first, end) + run_before(second, end)
  claim time_before(both, shortest, end)
    == time_before(first, shortest, end) + time_before(second, shortest, end)

  if end > 0 { separate_runs_add_up(both, first, second, shortest, end - 1) }
}
