// A night is cut into slots, one for each reading that a meter should have taken.

// The slots from `start` up to, but not including, `end`.
pub data Span { start: Size, end: Size } where start <= end

pub fn Span.size(self) -> Size { @end - @start }

pub fn Span.overlaps(self, other: Span) -> Bool { max(@start, other.start) < min(@end, other.end) }

pub spec fn Span.has(self, slot: Int) -> Bool { @start <= slot < @end }

pub spec fn covers(spans: [Span], slot: Int) -> Bool {
  any span in spans { span.has(slot) }
}

// For each of a night's slots, whether it's in one of the spans.
pub spec fn covered_slots(spans: [Span], slots: Int) -> [Bool] {
  range_list(0, slots).map(slot => covers(spans, slot))
}

pub spec fn start_in_order(spans: [Span]) -> Bool {
  every j in 0..spans.size {
    every i in 0..j { spans[i].start <= spans[j].start }
  }
}

// The spans are in order, with at least one slot between any two.
pub spec fn are_apart(spans: [Span]) -> Bool {
  every j in 0..spans.size {
    every i in 0..j { spans[i].end < spans[j].start }
  }
}

// How many of this span's slots are in at least one of the others.
pub spec fn Span.slots_in(self, others: [Span]) -> Int {
  covered_slots(others, @end)[@start..].count(each => each)
}

// If `later` is `others` moved on by `shift`, it covers as much of the span, once that's moved too.
pub proof fn shift_keeps_count(others: [Span], later: [Span], shift: Size, span: Span) {
  spec moved = covered_slots(later, shift + span.end)[shift + span.start..]

  require every slot in span.start..span.end { covers(later, shift + slot) == covers(others, slot) }

  claim moved.count(each => each) == span.slots_in(others)
}

pub fn Span.covered_by(self, others: [Span]) -> Int {
  claim result == @slots_in(others)

  spec slots = covered_slots(others, @end)
  sorted = others.sorted_by(each => each.start)
  var covered = 0, at = @start
  for done, other in sorted {
    invariant @start <= at <= @end and covered == slots[@start..at].count(each => each)
    invariant every each in sorted[..done] {
      every slot in at..@end { not each.has(slot) }
    }

    start = max(other.start, at)
    end = min(other.end, @end)
    if start < end {
      prove every slot in start..end { slots[slot] }
      prove slots[at..start].count(each => each) == 0
      covered += end - start
      at = end
    }
  }

  prove every slot in at..@end { not slots[slot] }
  covered
}
