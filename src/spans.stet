// A night is cut into slots, one for each reading that a meter should have taken.

// The slots from `start` up to, but not including, `end`.
pub data Span { start: Size, end: Size } where start <= end

pub fn Span.size(self) -> Size { @end - @start }

pub fn Span.overlaps(self, other: Span) -> Bool { max(@start, other.start) < min(@end, other.end) }

// How many of this span's slots are in at least one of the others.
pub fn Span.covered_by(self, others: [Span]) -> Int {
  var covered = 0, at = @start
  for other in others.sorted_by(each => each.start) {
    start = max(other.start, at)
    end = min(other.end, @end)
    if start < end {
      covered += end - start
      at = end
    }
  }

  covered
}
