// A night is cut into slots, one for each reading that a meter should have taken.

// The slots from `start` up to, but not including, `end`.
pub data Span { start: Size, end: Size } where start <= end

pub fn Span.size(self) -> Size { @end - @start }

pub fn Span.overlaps(self, other: Span) -> Bool { max(@start, other.start) < min(@end, other.end) }

pub spec fn Span.has(self, slot: Int) -> Bool { @start <= slot < @end }

pub spec fn covers(spans: [Span], slot: Int) -> Bool {
  any span in spans { span.has(slot) }
}

// For each of a night's slots, whether it's in one of the spans.
pub spec fn covered_slots(spans: [Span], slots: Int) -> [Bool] {
  range_list(0, slots).map(slot => covers(spans, slot))
}

pub spec fn start_in_order(spans: [Span]) -> Bool {
  every j in 0..spans.size {
    every i in 0..j { spans[i].start <= spans[j].start }
  }
}

// The spans are in order, with at least one slot between any two.
pub spec fn are_apart(spans: [Span]) -> Bool {
  every j in 0..spans.size {
    every i in 0..j { spans[i].end < spans[j].start }
  }
}

// How many of this span's slots are in at least one of the others.
pub fn Span.covered_by(self, others: [Span]) -> Int {
  var covered = 0, at = @start
  for other in others.sorted_by(each => each.start) {
    start = max(other.start, at)
    end = min(other.end, @end)
    if start < end {
      covered += end - start
      at = end
    }
  }

  covered
}
