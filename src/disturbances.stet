// Separates disturbances from the background. These words each mean one thing here:
//
// - The *floor* is the level of the background that the search is inside, or `missing` outside any.
// - A reading is *loud* if it's above the *edge*, which is the quiet limit or rises with the floor.
// - A *noise* is a series of loud readings. A dip ends it, but a gap of up to `longest` doesn't.
// - A *burst* is a noise, or a part of one, with no gap that's longer than a pause.
// - A *run* is a series of noises above the quiet limit, each within a pause of the next.
// - Any of these is *too long* if it's over `longest`, and less than half of it is marked `yes`.
// - A noise or a burst that's too long, with or without its daytime part, is *background*.
//
// The search takes one run at a time. It first finds the bursts that stand out from their
// background, and then joins them into *disturbances*.
import ./blocks { Blocks, SlotCount }
import ./breaks { Breaks, is_noise }
import ./daytime { Daytime }
import ./decibels { Level, max_level, missing }
import ./kernels
import ./loudness
import ./spans { Span, are_apart, covered_slots }

// The lengths are in slots.
pub data DisturbanceRule {
  quiet_limit: Level,
  rise: Level,       // A disturbance peaks more than this above the background around it.
  longest: Size,     // A noise that lasts longer is background, unless half of it is marked.
  pause: Size,       // Bursts that are no further apart are one disturbance.
  block: SlotCount,  // The background around a burst is measured in blocks of this length.

  // Only the list needs the level of each background. Comparing with it costs far less.
  is_listed: Bool,
}

fn DisturbanceRule.run_breaks(self) -> Breaks {
  Breaks { edge: @quiet_limit, gap: @longest, dip: @pause }
}

fn DisturbanceRule.noise_breaks(self, floor: Level) -> Breaks {
  Breaks { edge: @edge(floor), gap: @longest }
}

fn DisturbanceRule.burst_breaks(self, floor: Level) -> Breaks {
  Breaks { edge: @edge(floor), gap: min(@pause, @longest) }
}

// A burst lasts while the level is above this. Over a quiet background it takes in all the noise
// that breaks the quiet, so that removing the burst leaves none behind.
fn DisturbanceRule.edge(self, floor: Level) -> Level {
  if floor <= @quiet_limit { return @quiet_limit }
  floor + min(@rise, max_level - floor)
}

// A floor polisher is as steady as a fan, but the committee can reschedule it. So a long noise is
// still a disturbance if the diary's marked entries cover at least half of it.
fn DisturbanceRule.is_too_long(self, span: Span, marked: [Span]) -> Bool {
  span.size() > @longest and span.covered_by(marked) * 2 < span.size()
}

// One burst, or several that have been joined.
pub data Disturbance {
  span: Span,
  peak: Level,
  has_quiet_background: Bool,
  background: Level?,  // if it's to be listed
}

// What's known about a night besides its readings.
pub data Surroundings {
  daytime: read Daytime,

  // The time around the entries that are marked `yes`. A span can't be negative, so these are in
  // widened slots, which count from the evening's farthest reading (see `Daytime.widened`).
  marked: List<Span>,
}

// A span of the night, in widened slots.
fn Surroundings.widened(self, span: Span) -> Span {
  Span { start: @daytime.evening.size + span.start, end: @daytime.evening.size + span.end }
}

// How many of the slots in a span of the night are marked.
pub spec fn Surroundings.marked_in(self, span: Span) -> Int {
  evening = @daytime.evening.size
  covered_slots(@marked, evening + span.end)[evening + span.start..].count(each => each)
}

// One meter's night, as the search sees it.
type Search {
  levels: [Level],
  rule: DisturbanceRule,
  surroundings: read Surroundings,
  blocks: Blocks,
}

// Each disturbance begins and ends with a reading that breaks the quiet. They're in order, and no
// noise is in two of them. Two that are only a pause apart wouldn't be brief together.
pub spec fn are_distinct(found: [Disturbance], levels: [Level], rule: DisturbanceRule) -> Bool {
  (every each in found { is_noise(each.span, levels, rule.quiet_limit) })
    and every j in 0..found.size {
      every i in 0..j { are_separate(found[i].span, found[j].span, rule) }
    }
}

spec fn are_separate(first: Span, second: Span, rule: DisturbanceRule) -> Bool {
  first.end <= second.start
    and (second.start - first.end > rule.pause or second.end - first.start > rule.longest)
}

// What isn't brief is mostly in the diary, so an activity can't be blamed for hours that it only
// touched.
pub spec fn are_brief(
  found: [Disturbance],
  rule: DisturbanceRule,
  surroundings: Surroundings,
) -> Bool {
  every each in found {
    each.span.size() <= max(rule.longest, 2 * surroundings.marked_in(each.span))
  }
}

// Only a whole noise can be calmed. If one went on beside a disturbance, it would have gone on
// without it too.
pub spec fn calm_whole_noises(found: [Disturbance], levels: [Level], quiet_limit: Level) -> Bool {
  every each in found {
    if each.has_quiet_background { is_whole(each.span, levels, quiet_limit) }
  }
}

spec fn is_whole(span: Span, levels: [Level], quiet_limit: Level) -> Bool {
  (levels.get(span.start - 1) else missing) <= quiet_limit
    and (levels.get(span.end) else missing) <= quiet_limit
}

// Lists a night's disturbances.
pub fn find(
  levels: [Level],
  lulls: [Span],
  rule: DisturbanceRule,
  surroundings: Surroundings,
) -> List<Disturbance> {
  proved require are_apart(lulls)
  proved require every lull in lulls {
    lull.start < lull.end <= levels.size
      and every slot in lull.start..lull.end { levels[slot] <= rule.quiet_limit }
  }

  claim are_distinct(result, levels, rule)
  claim are_brief(result, rule, surroundings)
  claim calm_whole_noises(result, levels, rule.quiet_limit)

  // The lulls between runs are skipped, but every reading that breaks the quiet is searched.
  claim has_searched(levels, rule.quiet_limit, levels.size)

  var search = Search { levels, rule, surroundings, blocks: Blocks(levels, rule.block) }
  var found = List<Disturbance>(), bursts = List<Disturbance>(), start: Size = 0
  for lull in lulls {
    invariant search.has_reached(found, start) and has_searched(levels, rule.quiet_limit, start)

    if lull.size() <= rule.pause { continue }
    search.add_runs(Span { start, end: lull.start }, edit bursts, edit found)
    start = lull.end
  }

  search.add_runs(Span { start, end: levels.size }, edit bursts, edit found)
  found
}

spec fn has_searched(levels: [Level], quiet_limit: Level, end: Int) -> Bool {
  every slot, level in levels {
    if slot < end and level > quiet_limit {
      any Search.add_runs(_, within, _, _) returned _ { within.has(slot) }
    }
  }
}

// All that `find` claims is true of these disturbances, and they end by this slot.
spec fn Search.has_reached(self, found: [Disturbance], slot: Size) -> Bool {
  are_distinct(found, @levels, @rule)
    and every each in found { @could_keep(each) and each.span.end <= slot }
}

// What `find` claims of each disturbance by itself.
spec fn Search.could_keep(self, each: Disturbance) -> Bool {
  is_noise(each.span, @levels, @rule.quiet_limit)
    and each.span.size() <= max(@rule.longest, 2 * @surroundings.marked_in(each.span))
    and (not each.has_quiet_background or is_whole(each.span, @levels, @rule.quiet_limit))
}

// A search changes nothing but what it knows of the blocks.
spec fn Search.has_night_of(self, was: Search) -> Bool {
  @levels == was.levels and @rule == was.rule and identical(@surroundings, was.surroundings)
}

// Adds the disturbances of every run in this part of the night. `bursts` holds one run's at a time,
// and is only passed in so that a night allocates it once.
fn Search.add_runs(
  edit self,
  within: Span,
  edit bursts: List<Disturbance>,
  edit found: List<Disturbance>,
) {
  proved require @has_reached(found, within.start), is_whole(within, @levels, @rule.quiet_limit)
  claim @has_reached(found, within.end)
  claim @has_night_of(old self)

  levels = @levels[..within.end]
  var at = within.start
  while @rule.run_breaks().next(levels, at) is some(run) {
    // All that's been found is before `at`, which isn't partway through a noise.
    invariant at <= within.end and @has_reached(found, at)
    invariant at == within.start or at == within.end or levels[at] <= @rule.quiet_limit

    at = run.end
    bursts.clear()
    is_one_noise = @is_one_noise(run)
    if is_one_noise {
      @find_bursts(run, missing, edit bursts)
    } else {
      @find_bursts_by_noise(run, missing, edit bursts)
    }

    if is_one_noise and @joined_whole(bursts) is some(whole) {
      @add_or_join(whole, edit found)
    } else {
      for next, burst in bursts {
        invariant @has_reached(found, bursts.get(next)?.span.start else run.end)

        @add_or_join(burst, edit found)
      }
    }
  }
}

// A cart that clatters has nothing but itself around its middle. So a run is judged as one noise,
// unless it's too long or has background in it. Then it may be snoring, or a fan that dips.
fn Search.is_one_noise(self, run: Span) -> Bool {
  if @with_daytime(run, @rule.run_breaks()).size() <= @rule.longest { return true }
  if @is_background(run, @rule.run_breaks()) { return false }

  for breaks in [@rule.noise_breaks(missing), @rule.burst_breaks(missing)] {
    var at = run.start
    while breaks.next(@levels[..run.end], at) is some(span) {
      if @is_background(span, breaks) { return false }
      at = span.end
    }
  }

  true
}

// The bursts from `first` on are in order and within the span, and each could be a disturbance.
spec fn Search.are_bursts(self, bursts: [Disturbance], first: Int, within: Span) -> Bool {
  every at, each in bursts {
    at < first
      or (@could_keep(each)
        and within.start <= each.span.start
        and each.span.end <= within.end
        and (at <= max(first, 0) or bursts[at - 1].span.end <= each.span.start))
  }
}

// The search only looks at part of a noise when there's a loud background under it.
spec fn Search.is_whole_or_on_floor(self, span: Span, floor: Level) -> Bool {
  floor > @rule.quiet_limit or is_whole(span, @levels, @rule.quiet_limit)
}

// Judges each noise in the span by itself. One that's background, such as a fan, is searched again
// with its own level as the floor. The edge rises each time, past a tenth of that noise or past a
// block's background, so this ends.
fn Search.find_bursts_by_noise(
  edit self,
  within: Span,
  floor: Level,
  edit bursts: List<Disturbance>,
) {
  proved require @is_whole_or_on_floor(within, floor)
  claim (old bursts).is_prefix_of(bursts) and @are_bursts(bursts, old bursts.size, within)
  claim @has_night_of(old self)

  levels = @levels[..within.end]
  breaks = @rule.noise_breaks(floor)
  var at = within.start
  while breaks.next(levels, at) is some(noise) {
    invariant @are_bursts(bursts, old bursts.size, Span { start: within.start, end: at })
    invariant at == within.start or at == within.end or levels[at] <= breaks.edge

    at = noise.end
    if @is_background(noise, breaks) {
      @find_bursts_by_noise(noise, @level_of(noise), edit bursts)
    } else {
      @find_bursts(noise, floor, edit bursts)
    }
  }
}

// Finds the bursts that stand out in a noise that isn't background, or a run that's judged as one.
// Each has the background around the whole, since there may be nothing but that noise beside it.
fn Search.find_bursts(edit self, noise: Span, floor: Level, edit bursts: List<Disturbance>) {
  proved require @is_whole_or_on_floor(noise, floor)
  claim (old bursts).is_prefix_of(bursts) and @are_bursts(bursts, old bursts.size, noise)
  claim @has_night_of(old self)

  breaks = @rule.burst_breaks(floor)
  if not @blocks.is_background_at_most(noise, breaks.edge) {
    // It's loud all around, as between two dips in a fan. So that's the floor for any bang here.
    @find_bursts_by_noise(noise, @blocks.background_around(noise, floor), edit bursts)
    return
  }

  levels = @levels[..noise.end]
  var at = noise.start
  while breaks.next(levels, at) is some(burst) {
    invariant @are_bursts(bursts, old bursts.size, Span { start: noise.start, end: at })
    invariant at == noise.start or at == noise.end or levels[at] <= breaks.edge

    at = burst.end
    peak = kernels.peak(levels[burst.start..burst.end])
    if @is_background(burst, breaks) {
      @find_bursts_by_noise(burst, @level_of(burst), edit bursts)
    } else if @blocks.is_background_at_most(noise, peak - @rule.rise - 1) {
      bursts.push(Disturbance {
        span: burst,
        peak,
        has_quiet_background: floor <= @rule.quiet_limit
          and @blocks.is_background_at_most(noise, @rule.quiet_limit),
        background: if @rule.is_listed { @blocks.background_around(noise, floor) } else { none },
      })
    }
  }
}

// A background noise's level is its L90.
fn Search.level_of(self, noise: Span) -> Level {
  proved require is_noise(noise, @levels, @rule.quiet_limit)
  proved require every slot in noise.start..noise.end {
    @levels[slot] == missing or @levels[slot] > @rule.quiet_limit
  }

  claim result > @rule.quiet_limit

  levels = @levels[noise.start..noise.end]
  loudness.background(levels, kernels.count_above(levels, missing))
}

// This only looks at the night.
fn Search.is_too_long(self, span: Span) -> Bool {
  @rule.is_too_long(@surroundings.widened(span), @surroundings.marked)
}

// Whether a noise is too long, either within the night or with its part in the daytime.
fn Search.is_background(self, noise: Span, breaks: Breaks) -> Bool {
  claim if @is_too_long(noise) { result }
  claim if @surroundings.daytime == Daytime {} { result == @is_too_long(noise) }

  if @is_too_long(noise) { return true }

  whole = @with_daytime(noise, breaks)
  whole.size() > noise.size() and @rule.is_too_long(whole, @surroundings.marked)
}

// The whole of a noise, in widened slots.
fn Search.with_daytime(self, noise: Span, breaks: Breaks) -> Span {
  Daytime { evening, morning } = @surroundings.daytime
  inside = @surroundings.widened(noise)
  Span {
    start: inside.start - breaks.reach(@levels[..noise.start], evening),
    end: inside.end + breaks.reach(@levels[noise.end..], morning),
  }
}

// All the bursts as one, if they're only pauses apart and aren't too long together. Joining them in
// order wouldn't do, since a run may be half marked although its first minutes aren't.
fn Search.joined_whole(self, bursts: [Disturbance]) -> Disturbance? {
  proved require @are_bursts(bursts, 0, Span { start: 0, end: @levels.size })
  claim if result is some(joined) {
    bursts.size > 0
      and @could_keep(joined)
      and joined.span.start == bursts[0].span.start
      and joined.span.end == bursts[bursts.size - 1].span.end
  }

  var whole = try bursts.first()
  for at, later in bursts[1..] {
    invariant whole.span.start == bursts[0].span.start and whole.span.end == bursts[at].span.end

    if later.span.start - whole.span.end > @rule.pause { return none }
    whole = whole.joined_with(later)
  }

  if @is_too_long(whole.span) { none } else { whole }
}

// Bursts that go on and on, as snoring does, make one brief disturbance after another.
fn Search.add_or_join(self, burst: Disturbance, edit found: List<Disturbance>) {
  proved require @has_reached(found, burst.span.start), @could_keep(burst)
  claim @has_reached(found, burst.span.end)

  if found.last() is some(last) and burst.span.start - last.span.end <= @rule.pause {
    var joined = last.joined_with(burst)
    if not @is_too_long(joined.span) {
      if joined.has_quiet_background and @background_between(last.span, burst.span) is some(level) {
        joined.has_quiet_background = false
        if @rule.is_listed { joined.background = level }
      }

      found[found.size - 1] = joined
      return
    }
  }

  found.push(burst)
}

// If `longest` is shorter than a pause, a background noise can fit between two bursts that are
// joined. Removing them mustn't turn it into quiet. This is the level of the loudest such noise.
fn Search.background_between(self, first: Span, second: Span) -> Level? {
  var at = first.end, loudest: Level? = none
  while @rule.noise_breaks(missing).next(@levels[..second.start], at) is some(noise) {
    at = noise.end
    if @is_too_long(noise) { loudest = max(loudest else missing, @level_of(noise)) }
  }

  loudest
}

fn Disturbance.joined_with(self, later: Disturbance) -> Disturbance {
  Disturbance {
    span: Span { start: @span.start, end: later.span.end },
    peak: max(@peak, later.peak),
    has_quiet_background: @has_quiet_background and later.has_quiet_background,
    background: @background.map(level => max(level, later.background else level)),
  }
}
