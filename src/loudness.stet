// How loud a series of readings is: its average, its background, its peak and its counts.
import ./decibels { Level, max_level, missing }
import ./kernels

// Totals that can be pooled over several nights.
pub data Loudness {
  recorded: Int = 0,  // readings that aren't missing
  energy: F64 = 0.0,
  background_energy: F64 = 0.0,  // as if every reading had been at its night's background
  peak: Level = missing,
  above: List<Int>,  // a count for each of the chosen levels
}

pub fn measure(levels: [Level], limits: [Level]) -> Loudness {
  claim result.above == limits.map(limit => levels.count(level => level > limit))

  recorded = kernels.count_above(levels, missing)
  Loudness {
    recorded,
    energy: kernels.total_energy(levels),
    background_energy: decibels.energy(background(levels)) * F64(recorded),
    peak: kernels.peak(levels),
    above: limits.map(limit => kernels.count_above(levels, limit)),
  }
}

// Pools another series with this one. Their energies are added, and never their averages.
pub fn Loudness.add(edit self, other: Loudness) {
  require @above.size == other.above.size

  @recorded += other.recorded
  @energy += other.energy
  @background_energy += other.background_energy
  @peak = max(@peak, other.peak)
  for at, count in other.above { @above[at] += count }
}

pub fn Loudness.average(self) -> F64? { decibels.average(@energy, @recorded) }

pub fn Loudness.background(self) -> F64? { decibels.average(@background_energy, @recorded) }

// The L90 of acoustics: the lowest level that at most nine readings in ten are above. Brief noises
// don't move it. Fifteen vector counts find it, with no sort.
pub fn background(levels: [Level]) -> Level {
  recorded = kernels.count_above(levels, missing)
  var low = missing, high: Level = max_level
  while low < high {
    middle = low + (high - low) / 2
    if kernels.count_above(levels, middle) * 10 <= recorded * 9 {
      high = middle
    } else {
      low = middle + 1
    }
  }

  low
}
