// Separates brief disturbances from the steady background.
import ./blocks { Blocks, SlotCount }
import ./breaks { Breaks, is_noise }
import ./daytime { Daytime }
import ./decibels { Level, max_level, missing }
import ./kernels
import ./loudness
import ./spans { Span, are_apart, covered_slots }

// The lengths are in slots.
pub data DisturbanceRule {
  quiet_limit: Level,
  rise: Level,       // A disturbance peaks more than this above the background around it.
  longest: Size,     // Unbroken noise that lasts longer is steady, unless the diary explains it.
  pause: Size,       // Bursts that are no further apart are one disturbance.
  block: SlotCount,  // The background around a burst is measured in blocks of this length.

  // Only the list needs the level of each background. Comparing with it costs far less.
  is_listed: Bool,
}

pub data Disturbance {
  span: Span,
  peak: Level,
  has_quiet_background: Bool,
  background: Level?,  // if it's to be listed
}

// What's known about a night besides its readings.
pub data Surroundings {
  daytime: read Daytime,

  // The time around the entries that are marked `yes`. A span can't be negative, so these are in
  // widened slots, which count from the evening's farthest reading (see `Daytime.widened`).
  marked: List<Span>,
}

// A span of the night, in widened slots.
fn Surroundings.widened(self, span: Span) -> Span {
  Span { start: @daytime.evening.size + span.start, end: @daytime.evening.size + span.end }
}

// How many of the slots in a span of the night are marked.
pub spec fn Surroundings.marked_in(self, span: Span) -> Int {
  evening = @daytime.evening.size
  covered_slots(@marked, evening + span.end)[evening + span.start..].count(each => each)
}

// One meter's night, as the search sees it.
type Search {
  levels: [Level],
  rule: DisturbanceRule,
  surroundings: read Surroundings,
  blocks: Blocks,
  found: List<Disturbance> = [],
}

// Each disturbance begins and ends with a reading that breaks the quiet. They're in order, and no
// noise is in two of them. Two that are only a pause apart wouldn't be brief together.
pub spec fn are_distinct(found: [Disturbance], levels: [Level], rule: DisturbanceRule) -> Bool {
  (every each in found { is_noise(each.span, levels, rule.quiet_limit) })
    and every j in 0..found.size {
      every i in 0..j { are_separate(found[i].span, found[j].span, rule) }
    }
}

spec fn are_separate(first: Span, second: Span, rule: DisturbanceRule) -> Bool {
  first.end <= second.start
    and (second.start - first.end > rule.pause or second.end - first.start > rule.longest)
}

// What isn't brief is mostly in the diary, so an activity can't be blamed for hours that it only
// touched.
pub spec fn are_brief(
  found: [Disturbance],
  rule: DisturbanceRule,
  surroundings: Surroundings,
) -> Bool {
  every each in found {
    each.span.size() <= max(rule.longest, 2 * surroundings.marked_in(each.span))
  }
}

// Only a whole noise can be calmed. If one went on beside a disturbance, it would have gone on
// without it too.
pub spec fn calm_whole_noises(found: [Disturbance], levels: [Level], quiet_limit: Level) -> Bool {
  every each in found {
    if each.has_quiet_background { is_whole(each.span, levels, quiet_limit) }
  }
}

spec fn is_whole(span: Span, levels: [Level], quiet_limit: Level) -> Bool {
  (levels.get(span.start - 1) else missing) <= quiet_limit
    and (levels.get(span.end) else missing) <= quiet_limit
}

// Lists a night's disturbances.
pub fn find(
  levels: [Level],
  lulls: [Span],
  rule: DisturbanceRule,
  surroundings: Surroundings,
) -> List<Disturbance> {
  proved require are_apart(lulls)
  proved require every lull in lulls {
    lull.start < lull.end <= levels.size
      and every slot in lull.start..lull.end { levels[slot] <= rule.quiet_limit }
  }

  claim are_distinct(result, levels, rule)
  claim are_brief(result, rule, surroundings)
  claim calm_whole_noises(result, levels, rule.quiet_limit)

  // The lulls between runs are skipped, but every reading that breaks the quiet is searched.
  claim has_searched(levels, rule.quiet_limit, levels.size)

  var search = Search { levels, rule, surroundings, blocks: Blocks(levels, rule.block) }

  var start: Size = 0
  for lull in lulls {
    invariant search.has_reached(start) and has_searched(levels, rule.quiet_limit, start)

    if lull.size() <= rule.pause { continue }
    search.add_runs(Span { start, end: lull.start })
    start = lull.end
  }

  search.add_runs(Span { start, end: levels.size })
  search.found
}

spec fn has_searched(levels: [Level], quiet_limit: Level, end: Int) -> Bool {
  every slot, level in levels {
    if slot < end and level > quiet_limit {
      any Search.add_runs(_, spell) returned _ { spell.has(slot) }
    }
  }
}

spec fn Search.has_reached(self, slot: Size) -> Bool {
  are_distinct(@found, @levels, @rule)
    and are_brief(@found, @rule, @surroundings)
    and calm_whole_noises(@found, @levels, @rule.quiet_limit)
    and every each in @found { each.span.end <= slot }
}

// The search only looks at part of a noise when there's a loud background under it.
spec fn Search.is_whole_or_steady(self, span: Span, steady: Level) -> Bool {
  steady > @rule.quiet_limit or is_whole(span, @levels, @rule.quiet_limit)
}

// A cart that clatters has nothing but itself around its middle. So a run of noises is judged as
// one if it can be. Otherwise it may be snoring or a fan that dips, and each noise is judged by
// itself.
fn Search.add_runs(edit self, spell: Span) {
  proved require @has_reached(spell.start), is_whole(spell, @levels, @rule.quiet_limit)
  claim @has_reached(spell.end)
  claim @levels == old @levels
    and @rule == old @rule
    and identical(@surroundings, old @surroundings)

  levels = @levels
  var at = spell.start
  while @rule.run_breaks().next(levels[..spell.end], at) is some(run) {
    // All that's been found is before `at`, which isn't partway through a noise.
    invariant at <= spell.end and @has_reached(at)
    invariant at == spell.start or at == spell.end or levels[at] <= @rule.quiet_limit

    at = run.end
    if @is_one_noise(run) {
      first = @found.size
      @add_brief(run, missing)
      @join_from(first)
    } else {
      @add_bursts(run, missing)
    }
  }
}

// Neither the run nor any unbroken part of it is too long.
fn Search.is_one_noise(self, run: Span) -> Bool {
  if @with_daytime(run, @rule.run_breaks()).size() <= @rule.longest { return true }
  if @is_background(run, @rule.run_breaks()) { return false }

  for breaks in [@rule.noise_breaks(missing), @rule.burst_breaks(missing)] {
    var at = run.start
    while breaks.next(@levels[..run.end], at) is some(noise) {
      if @is_background(noise, breaks) { return false }
      at = noise.end
    }
  }

  true
}

// A spell of steady noise, such as a fan, is searched again with itself as the background. The
// edge rises each time, past a tenth of the spell or past a block's background, so this ends.
// `steady` is the level of the innermost such spell, or `missing` outside them all.
fn Search.add_bursts(edit self, spell: Span, steady: Level) {
  proved require @has_reached(spell.start), @is_whole_or_steady(spell, steady)
  claim @has_reached(spell.end)
  claim @levels == old @levels
    and @rule == old @rule
    and identical(@surroundings, old @surroundings)

  levels = @levels
  breaks = @rule.noise_breaks(steady)
  var at = spell.start
  while breaks.next(levels[..spell.end], at) is some(noise) {
    invariant at <= spell.end and @has_reached(at)
    invariant at == spell.start or at == spell.end or levels[at] <= breaks.edge

    at = noise.end
    if @is_background(noise, breaks) {
      @add_bursts(noise, @level_of(noise))
    } else {
      @add_brief(noise, steady)
    }
  }
}

// Searches a noise that isn't too long to be a disturbance.
fn Search.add_brief(edit self, noise: Span, steady: Level) {
  proved require @has_reached(noise.start), @is_whole_or_steady(noise, steady)
  claim @has_reached(noise.end)
  claim @levels == old @levels
    and @rule == old @rule
    and identical(@surroundings, old @surroundings)

  if @blocks.is_background_at_most(noise, @rule.edge(steady)) {
    @add_pieces(noise, steady)
  } else {
    // This is a piece of steady noise that dips have cut short. It may be mostly a bang.
    @add_bursts(noise, @blocks.background_around(noise, steady))
  }
}

// A dip, or a gap that's longer than a pause, cuts a noise into pieces. Each has the background of
// the whole, since there may be nothing but the noise itself beside it.
fn Search.add_pieces(edit self, noise: Span, steady: Level) {
  proved require @has_reached(noise.start), @is_whole_or_steady(noise, steady)
  claim @has_reached(noise.end)
  claim @levels == old @levels
    and @rule == old @rule
    and identical(@surroundings, old @surroundings)

  levels = @levels
  breaks = @rule.burst_breaks(steady)
  var at = noise.start
  while breaks.next(levels[..noise.end], at) is some(piece) {
    invariant at <= noise.end and @has_reached(at)
    invariant at == noise.start or at == noise.end or levels[at] <= breaks.edge

    at = piece.end
    peak = kernels.peak(levels[piece.start..piece.end])
    if @is_background(piece, breaks) {
      @add_bursts(piece, @level_of(piece))
    } else if @blocks.is_background_at_most(noise, peak - @rule.rise - 1) {
      burst = Disturbance {
        span: piece,
        peak,
        has_quiet_background: steady <= @rule.quiet_limit
          and @blocks.is_background_at_most(noise, @rule.quiet_limit),
        background: if @rule.is_listed { @blocks.background_around(noise, steady) } else { none },
      }

      @add_or_join(burst)
    }
  }
}

fn DisturbanceRule.run_breaks(self) -> Breaks {
  Breaks { edge: @quiet_limit, gap: @longest, dip: @pause }
}

fn DisturbanceRule.noise_breaks(self, steady: Level) -> Breaks {
  Breaks { edge: @edge(steady), gap: @longest }
}

fn DisturbanceRule.burst_breaks(self, steady: Level) -> Breaks {
  Breaks { edge: @edge(steady), gap: min(@pause, @longest) }
}

// A steady noise's level is its L90.
fn Search.level_of(self, noise: Span) -> Level {
  proved require is_noise(noise, @levels, @rule.quiet_limit)
  proved require every slot in noise.start..noise.end {
    @levels[slot] == missing or @levels[slot] > @rule.quiet_limit
  }

  claim result > @rule.quiet_limit

  levels = @levels[noise.start..noise.end]
  loudness.background(levels, kernels.count_above(levels, missing))
}

// A burst lasts while the level is above this. Over a quiet background it takes in all the noise
// that breaks the quiet, so that removing the burst leaves none behind.
fn DisturbanceRule.edge(self, background: Level) -> Level {
  if background <= @quiet_limit { return @quiet_limit }
  background + min(@rise, max_level - background)
}

// A floor polisher is as steady as a fan, but the committee can reschedule it. So a long noise is
// still a disturbance if the diary's steady entries cover at least half of it.
fn DisturbanceRule.is_too_long(self, run: Span, marked: [Span]) -> Bool {
  run.size() > @longest and run.covered_by(marked) * 2 < run.size()
}

fn Search.is_too_long(self, run: Span) -> Bool {
  @rule.is_too_long(@surroundings.widened(run), @surroundings.marked)
}

// Whether a noise is too long, either within the night or with its part in the daytime.
fn Search.is_background(self, noise: Span, breaks: Breaks) -> Bool {
  claim if @is_too_long(noise) { result }
  claim if @surroundings.daytime == Daytime {} { result == @is_too_long(noise) }

  if @is_too_long(noise) { return true }

  whole = @with_daytime(noise, breaks)
  whole.size() > noise.size() and @rule.is_too_long(whole, @surroundings.marked)
}

// The whole of a noise, in widened slots.
fn Search.with_daytime(self, noise: Span, breaks: Breaks) -> Span {
  Daytime { evening, morning } = @surroundings.daytime
  inside = @surroundings.widened(noise)
  Span {
    start: inside.start - breaks.reach(@levels[..noise.start], evening),
    end: inside.end + breaks.reach(@levels[noise.end..], morning),
  }
}

// Bursts that go on and on, as snoring does, make one brief disturbance after another.
fn Search.add_or_join(edit self, burst: Disturbance) {
  if @found.last() is some(last) and burst.span.start - last.span.end <= @rule.pause {
    var joined = last.joined_with(burst)
    if not @is_too_long(joined.span) {
      if joined.has_quiet_background and @steady_between(last.span, burst.span) is some(steady) {
        joined.has_quiet_background = false
        if @rule.is_listed { joined.background = steady }
      }

      @found[@found.size - 1] = joined
      return
    }
  }

  @found.push(burst)
}

// A run may be half in the diary although its first minutes aren't, and then it's been cut up. This
// joins the disturbances from `first` on, if they're only pauses apart and aren't too long
// together.
fn Search.join_from(edit self, first: Size) {
  spec end = (old @found).last()?.span.end else 0
  proved require @has_reached(@levels.size)
  claim @has_reached(end)
  claim @levels == old @levels
    and @rule == old @rule
    and identical(@surroundings, old @surroundings)

  if @found.size - first < 2 { return }

  var whole = @found[first]
  for at in first + 1..@found.size {
    invariant whole.span.start == @found[first].span.start
    invariant whole.span.end == @found[at - 1].span.end

    later = @found[at]
    if later.span.start - whole.span.end > @rule.pause { return }
    whole = whole.joined_with(later)
  }

  if @is_too_long(whole.span) { return }
  @found.truncate(first)
  @found.push(whole)
}

// If `longest` is shorter than a pause, steady noise can fit between two bursts that are joined.
// Removing them mustn't turn it into quiet. This is the level of the loudest such noise.
fn Search.steady_between(self, first: Span, second: Span) -> Level? {
  var at = first.end, loudest: Level? = none
  while @rule.noise_breaks(missing).next(@levels[..second.start], at) is some(noise) {
    at = noise.end
    if @is_too_long(noise) { loudest = max(loudest else missing, @level_of(noise)) }
  }

  loudest
}

fn Disturbance.joined_with(self, later: Disturbance) -> Disturbance {
  Disturbance {
    span: Span { start: @span.start, end: later.span.end },
    peak: max(@peak, later.peak),
    has_quiet_background: @has_quiet_background and later.has_quiet_background,
    background: @background.map(level => max(level, later.background else level)),
  }
}
