// Sound levels, and their conversion to and from energy.

// 200 dB. Air can't carry a sound that loud, so anything above it is a mistake in the input.
pub const max_level = 20_000

// Hundredths of a decibel. Sixteen of them fit in a 32-byte vector.
pub type Level = i16 where 0 <= it <= max_level

// Stands where a meter gave no reading. It's above no level, so counts and peaks pass over it.
pub const missing: Level = 0

// The energy of a sound, as a multiple of the energy at 0 dB.
pub fn energy(level: Level) -> F64 { F64(10).pow(F64(level) / 1000.0) }

// The steady level, in decibels, that has the same energy as `count` readings with this total.
pub fn average(total_energy: F64, count: Int) -> F64? {
  if count == 0 { return none }
  10.0 * (total_energy / F64(count)).log10()
}

expect energy(2000) == 100.0
expect average(2000.0, 2) == 30.0
expect average(0.0, 0) is none
