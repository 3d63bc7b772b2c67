// Finds where a noise begins and ends, in the night and beyond it.
import ./decibels { Level, max_level, missing }
import ./kernels { Band }
import ./spans { Span }

// A noise is above `edge`. It goes on through as many as `gap` missing readings in a row, or `dip`
// readings of any kind. Anything more breaks it.
pub data Breaks { edge: Level, gap: Size, dip: Size = 0 }

pub spec fn is_noise(span: Span, levels: [Level], edge: Level) -> Bool {
  span.start < span.end <= levels.size and levels[span.start] > edge and levels[span.end - 1] > edge
}

// The first noise that starts at `from` or later.
pub fn Breaks.next(self, levels: [Level], from: Size) -> Span? {
  claim if result is some(noise) { from <= noise.start and is_noise(noise, levels, @edge) }
  claim if result is some(noise) {
    (noise.start == from or levels[noise.start - 1] <= @edge)
      and (noise.end == levels.size or levels[noise.end] <= @edge)
  }

  claim if result is some(noise) and @dip == 0 {
    every slot in noise.start..noise.end { levels[slot] == missing or levels[slot] > @edge }
  }

  loud = Band { above: @edge, up_to: max_level }
  var noise = try kernels.next_run(levels, from, loud)
  while (@dip > 0 or levels.get(noise.end) == missing)
      and kernels.next_run(levels, noise.end, loud) is some(more) {
    if not @goes_on_through(levels[noise.end..more.start]) { break }
    noise = Span { start: noise.start, end: more.end }
  }

  noise
}

fn Breaks.goes_on_through(self, between: [Level]) -> Bool {
  between.size <= @dip or (between.size <= @gap and kernels.peak(between) == missing)
}

// How many slots longer a noise is if it goes on into the daytime on one side, or else 0. `between`
// is the rest of the night on that side, and `outside` goes away from the night.
pub fn Breaks.reach(self, between: [Level], outside: [Level]) -> Size {
  claim result == 0 or (outside.get(result - between.size - 1) else missing) > @edge

  if outside.is_empty() or not @goes_on_through(between) { return 0 }
  if kernels.peak(between) > @edge { return 0 }  // Another noise is nearer to the daytime.

  more = @next(outside, 0) else return 0
  if @goes_on_through(between + outside[..more.start]) { between.size + more.end } else { 0 }
}
