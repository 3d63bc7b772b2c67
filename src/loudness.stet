// How loud a series of readings is: its average, its background, its peak and its counts.
import ./decibels { Level, max_level, missing }
import ./kernels { tally_counts }

// Totals that can be pooled over several nights.
pub data Loudness {
  recorded: Int = 0,  // readings that aren't missing
  energy: F64 = 0.0,
  background_energy: F64 = 0.0,  // as if every reading had been at its night's background
  peak: Level = missing,
  above: List<Int>,  // a count for each of the chosen levels
}

pub fn measure(levels: [Level], limits: [Level]) -> Loudness {
  claim result.recorded == levels.count(level => level != missing)
  claim result.above == limits.map(limit => levels.count(level => level > limit))
  claim every level in levels { level <= result.peak }

  // One pass counts what's recorded, and has room for the first few limits too.
  var chosen: [Level; tally_counts] = [missing; tally_counts]
  for at, limit in limits.first_items(tally_counts - 1) { chosen[at + 1] = limit }
  found = kernels.tally(levels, chosen)

  recorded = found.above[0]
  steady = background(levels, recorded)
  Loudness {
    recorded,
    energy: found.energy,
    background_energy: decibels.energy(steady) * F64(recorded),
    peak: found.peak,
    above: List.filled_by(
      limits.size,
      at => found.above.get(at + 1) else kernels.count_above(levels, limits[at]),
    ),
  }
}

// Pools another series with this one. Their energies are added, and never their averages.
pub fn Loudness.add(edit self, other: Loudness) {
  require @above.size == other.above.size
  claim @recorded == old @recorded + other.recorded
    and identical(@energy, old @energy + other.energy)
  claim every at, count in other.above { @above[at] == (old @above)[at] + count }

  @recorded += other.recorded
  @energy += other.energy
  @background_energy += other.background_energy
  @peak = max(@peak, other.peak)
  for at, count in other.above { @above[at] += count }
}

pub fn Loudness.average(self) -> F64? { decibels.average(@energy, @recorded) }

pub fn Loudness.background(self) -> F64? { decibels.average(@background_energy, @recorded) }

// Whether at most nine readings in ten are above this level.
spec fn is_past_a_tenth(levels: [Level], limit: Int) -> Bool {
  levels.count(level => level > limit) * 10 <= levels.count(level => level != missing) * 9
}

// The L90 of acoustics: the lowest level that at most nine readings in ten are above.
pub spec fn is_background(levels: [Level], steady: Level) -> Bool {
  is_past_a_tenth(levels, steady) and (steady == missing or not is_past_a_tenth(levels, steady - 1))
}

// Brief noises don't move the background. A few vector counts find it, with no sort.
pub fn background(levels: [Level], recorded: Size) -> Level {
  proved require recorded == levels.count(level => level != missing)
  claim is_background(levels, result)

  var bounds = Bounds(recorded)
  if levels.size >= 8 * sample_spacing {
    var sample = List<Level>()
    for at in 0..=levels.size - sample_size by sample_spacing {
      sample.extend(levels[at..at + sample_size])
    }

    // Most meters give tenths of a decibel, so a sample's background is usually right or one off.
    var guess: Int = background(sample, kernels.count_above(sample, missing))
    for step in [10, 10, 20, 40, 80] {
      if not bounds.is_at_most(levels, guess) {
        guess += step
      } else if bounds.is_at_most(levels, guess - 1) {
        guess -= step
      } else {
        break
      }
    }
  }

  while bounds.low < bounds.high {
    _ = bounds.is_at_most(levels, bounds.low + (bounds.high - bounds.low) / 2)
  }

  bounds.low
}

const sample_size = 16
const sample_spacing = 500

// What's known so far about the background of some readings. It's from `low` to `high`.
pub type Bounds { pub readonly recorded: Size, low: Level, high: Level }

pub fn Bounds.new(recorded: Size) -> Bounds {
  Bounds { recorded, low: missing, high: if recorded == 0 { missing } else { max_level } }
}

// Takes one count at most, and none if an earlier answer implies this one.
pub fn Bounds.is_at_most(edit self, levels: [Level], limit: Int) -> Bool {
  if limit < @low { return false }
  if limit >= @high { return true }

  is_at_most = kernels.count_above(levels, i16(limit)) * 10 <= @recorded * 9
  if is_at_most { @high = i16(limit) } else { @low = i16(limit + 1) }
  is_at_most
}
