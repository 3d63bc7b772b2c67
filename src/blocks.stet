// Measures the background around a part of a night, from the L90s of blocks of equal length.
import ./decibels { Level, max_level, missing }
import ./kernels
import ./loudness { Bounds }
import ./spans { Span }

pub type SlotCount = Size where it >= 1

pub type Blocks {
  levels: [Level],
  length: SlotCount,
  known: List<Bounds?>,  // Each is none until its block is first asked about.
}

pub fn Blocks.new(levels: [Level], length: SlotCount) -> Blocks {
  Blocks { levels, length, known: List.filled(levels.size.ceil_div(length), none) }
}

// The background around a span is the lowest of the blocks that it touches, and of the block on
// each side.
fn Blocks.around(self, span: Span) -> Span {
  Span {
    start: max(span.start / @length - 1, 0),
    end: min(span.end.ceil_div(@length) + 1, @known.size),
  }
}

pub fn Blocks.is_background_at_most(edit self, span: Span, limit: Int) -> Bool {
  around = @around(span)
  for number in around.start..around.end {
    block = @levels.chunk_up_to(number, @length)
    if @known[number] is none { @known[number] = Bounds(kernels.count_above(block, missing)) }

    if edit @known[number] is some(bounds)
        and bounds.recorded > 0
        and bounds.is_at_most(block, limit) {
      return true
    }
  }

  false
}

// It's never below `floor`, even if there's a quiet block nearby.
pub fn Blocks.background_around(edit self, span: Span, floor: Level) -> Level {
  claim result >= floor

  var low = floor, high: Level = max_level
  while low < high {
    middle = low + (high - low) / 2
    if @is_background_at_most(span, middle) { high = middle } else { low = middle + 1 }
  }

  low
}
