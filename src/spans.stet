// A night is cut into slots, one for each reading that a meter should have taken.

// The slots from `start` up to, but not including, `end`.
pub data Span { start: Size, end: Size } where start <= end

pub fn Span.size(self) -> Size { @end - @start }
