// Separates brief disturbances from the steady background.
import ./decibels { Level, max_level, missing }
import ./kernels { Band }
import ./loudness
import ./spans { Span }

pub type SlotCount = Size where it >= 1

// The lengths are in slots.
pub data DisturbanceRule {
  quiet_limit: Level,
  rise: Level,       // A disturbance peaks more than this above the background around it.
  longest: Size,     // Unbroken noise that lasts longer is steady, unless the diary explains it.
  pause: Size,       // Bursts that are no further apart are one disturbance.
  block: SlotCount,  // The background around a burst is measured in blocks of this length.
}

pub data Disturbance { span: Span, peak: Level, background: Level }

// One meter's night, as the search sees it.
type Search {
  levels: [Level],
  rule: DisturbanceRule,
  scheduled: [Span],
  block_backgrounds: List<Level>,
}

// Lists a night's disturbances in order. `scheduled` is when the diary has something going on.
pub fn find(levels: [Level], rule: DisturbanceRule, scheduled: [Span]) -> List<Disturbance> {
  block_backgrounds = levels.chunks(rule.block).map(block => loudness.background(block))
  search = Search { levels, rule, scheduled, block_backgrounds }
  var found = List<Disturbance>()
  search.add_bursts(Span { start: 0, end: levels.size }, edit found)
  found
}

// A spell of steady noise, such as a fan, is searched again with itself as the background. Each
// such spell leaves out the quietest tenth of the one around it, so the recursion is shallow.
fn Search.add_bursts(self, spell: Span, edit found: List<Disturbance>) {
  edge = @rule.edge(loudness.background(@levels[spell.start..spell.end]))
  var at = spell.start
  while kernels.next_run(@levels[..spell.end], at, Band { above: edge, up_to: max_level })
      is some(run) {
    at = run.end
    background = @background_around(run)
    peak = kernels.peak(@levels[run.start..run.end])

    // The first test finds a piece of a steady spell that missing readings have cut short.
    if background > edge or @is_too_long(run) {
      @add_bursts(run, edit found)
    } else if peak - background > @rule.rise {
      add_or_join(edit found, Disturbance { span: run, peak, background }, @rule.pause)
    }
  }
}

// A burst lasts while the level is above this. Over a quiet background it takes in all the noise
// that breaks the quiet, so that removing the burst leaves none behind.
fn DisturbanceRule.edge(self, background: Level) -> Level {
  if background <= @quiet_limit { return @quiet_limit }
  background + min(@rise, max_level - background)
}

// A floor polisher is as steady as a fan, but the committee can reschedule it. So a long noise is
// still a disturbance if the diary covers at least half of it.
fn Search.is_too_long(self, run: Span) -> Bool {
  run.size() > @rule.longest and run.covered_by(@scheduled) * 2 < run.size()
}

// The lowest background of the blocks that a run touches, and of the block on each side.
fn Search.background_around(self, run: Span) -> Level {
  first = max(run.start / @rule.block - 1, 0)
  end = min(run.end.ceil_div(@rule.block) + 1, @block_backgrounds.size)
  var lowest: Level = max_level
  for background in @block_backgrounds[first..end] {
    if background != missing { lowest = min(lowest, background) }
  }

  lowest
}

fn add_or_join(edit found: List<Disturbance>, burst: Disturbance, pause: Size) {
  if found.last() is some(last) and burst.span.start - last.span.end <= pause {
    found[found.size - 1] = Disturbance {
      span: Span { start: last.span.start, end: burst.span.end },
      peak: max(last.peak, burst.peak),
      background: max(last.background, burst.background),
    }
  } else {
    found.push(burst)
  }
}
