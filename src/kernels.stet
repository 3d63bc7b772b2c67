// The vector loops over a meter's readings. Their plain versions are in kernels.tests.
import masks
import cpu/simd
import cpu/simd512
import ./decibels { Level, max_level, missing }
import ./spans { Span }

// A count in a 16-bit lane can't overflow within this many readings.
const count_block = 32_768

pub simd fn count_above(levels: [Level], limit: Level) -> Size {
  claim result == levels.count(level => level > limit)

  simd512.enable()
  var total = 0, at: Size = 0
  while at < levels.size {
    end = min(at + count_block, levels.size)
    total += count_in_block(levels[at..end], limit)
    at = end
  }

  total
}

inline fn count_in_block(block: [Level], limit: Level) -> u16 {
  require block.size <= count_block
  claim result == block.count(level => level > limit)

  var count: u16 = 0
  for level in block {
    count = count +% if level > limit { 1 } else { 0 }
  }

  count
}

// The highest reading, or `missing` if there are none.
pub simd fn peak(levels: [Level]) -> Level {
  claim every level in levels { level <= result }
  claim result == missing or levels.has(result)

  simd512.enable()
  var highest = missing
  for level in levels { highest = max(highest, level) }
  highest
}

// How many counts one pass makes. They cost little there, since it's waiting for its gathers.
pub const tally_counts = 4

pub data Tally {
  energy: F64,  // of the readings that aren't missing, to within a part in 100,000 (0.00005 dB)
  peak: Level,
  above: [Size; tally_counts],
}

// The first pass over a night, which brings it into the cache.
pub simd fn tally(levels: [Level], limits: [Level; tally_counts]) -> Tally {
  claim every j in 0..tally_counts { result.above[j] == levels.count(level => level > limits[j]) }

  claim every level in levels { level <= result.peak }
  claim result.peak == missing or levels.has(result.peak)

  simd512.enable()
  simd.enable_gathers()
  by_level = energies[..=max_level]
  var sums = [0.0; 16]
  var peaks: [Level; 32] = [missing; 32]
  var above: [Size; tally_counts] = [0; tally_counts]
  var at: Size = 0
  while at + 32 <= levels.size {
    invariant at <= levels.size
    invariant every j in 0..tally_counts {
      above[j] == levels[..at].count(level => level > limits[j])
    }

    invariant every i in 0..at { levels[i] <= peaks[i % 32] }
    invariant at % 32 == 0
    invariant every k in 0..32 { peaks[k] == missing or levels.has(peaks[k]) }

    var counts = [[u16(0); 32]; tally_counts]
    spec start = at
    end = min(at + count_block, levels.size)
    while at + 32 <= end {
      invariant start <= at <= end and at % 32 == 0
      invariant every j in 0..tally_counts { counts[j].sum() <= at - start }
      invariant every j in 0..tally_counts {
        above[j] + counts[j].sum() == levels[..at].count(level => level > limits[j])
      }

      invariant every i in 0..at { levels[i] <= peaks[i % 32] }
      invariant every k in 0..32 { peaks[k] == missing or levels.has(peaks[k]) }

      levels.prefetch(at + 1024)
      row = levels[at..at + 32]
      for half in 0..2 {
        var found = [F32(0); 16]
        for k in 0..16 { found[k] = by_level[row[16 * half + k]] }
        for k in 0..16 { sums[k] += F64(found[k]) }
      }

      raise_lanes(edit peaks, row)
      count_lanes(edit counts[0], row, limits[0])
      count_lanes(edit counts[1], row, limits[1])
      count_lanes(edit counts[2], row, limits[2])
      count_lanes(edit counts[3], row, limits[3])
      at += 32
    }

    for j in 0..tally_counts { above[j] += lanes_total(counts[j]) }
  }

  var energy = 0.0
  rest = levels[at..]
  for sum in sums { energy += sum }
  for level in rest { energy += F64(by_level[level]) }
  for j in 0..tally_counts { above[j] += count_in_block(rest, limits[j]) }
  Tally { energy, peak: max(peak(peaks), peak(rest)), above }
}

inline fn raise_lanes(edit peaks: [Level; 32], row: [Level]) {
  require row.size == 32
  claim every k in 0..32 { peaks[k] == max((old peaks)[k], row[k]) }

  for k in 0..32 { peaks[k] = max(peaks[k], row[k]) }
}

inline fn count_lanes(edit counts: [u16; 32], row: [Level], limit: Level) {
  require row.size == 32
  proved require counts.sum() <= count_block
  claim counts.sum() == (old counts).sum() + row.count(level => level > limit)

  for k in 0..32 {
    counts[k] = if row[k] > limit { counts[k] +% 1 } else { counts[k] }
  }
}

inline fn lanes_total(counts: [u16; 32]) -> u16 {
  proved require counts.sum() <= count_block
  claim result == counts.sum()

  var total: u16 = 0
  for k in 0..32 {
    invariant total == counts[..k].sum()

    total = total +% counts[k]
  }

  total
}

// Each level's energy. Gathering from this table is twice as fast as working it out in the loop.
const energies: List<F32> = List.filled_by(max_level + 1, level => approximate_energy(i16(level)))

// log2(10) / 1000, which turns a level into a power of two, with 24 bits after the point. It's
// 55,732.705…, and the fraction is kept in 65,536ths so that both products fit in 32 bits.
const doublings_per_level = 55_732
const doublings_per_level_fraction = 46_215

// An entry of `energies`, which is 10^(level / 1000) worked out as 2^whole * 2^fraction. The first
// factor goes straight into a float's exponent, and the second is a polynomial fitted on 0 to 1.
fn approximate_energy(level: Level) -> F32 {
  doublings = i32(level) * doublings_per_level + ((i32(level) * doublings_per_level_fraction) >> 16)
  whole = F32.from_bits(u32((doublings >> 24) + 127) << 23)
  x = F32(doublings & 0xff_ffff) * (1.0 / 16_777_216.0)
  fraction =
    1.0 + x * (0.69315308 + x * (0.24015361 + x * (0.05582631 + x * (0.00898934 + x * 0.00187758))))
  if level == missing { 0.0 } else { whole * fraction }
}

// The levels that are above `above` and at most `up_to`. A missing reading is in no band.
pub data Band { above: Level, up_to: Level }

// A level that's too low wraps to a large number, so one comparison tests both ends.
pub inline fn Band.has(self, level: Level) -> Bool {
  claim result == (@above < level <= @up_to)

  u16.wrap(level - (@above + 1)) < u16(max(@up_to - @above, 0))
}

// The first unbroken run of readings in the band that starts at `from` or later.
pub fn next_run(levels: [Level], from: Size, band: Band) -> Span? {
  require from <= levels.size
  claim if result is some(run) {
    from <= run.start < run.end <= levels.size
      and (every at in from..run.start { not band.has(levels[at]) })
      and (every at in run.start..run.end { band.has(levels[at]) })
      and (run.end == levels.size or not band.has(levels[run.end]))
  }

  claim if result is none {
    every at in from..levels.size { not band.has(levels[at]) }
  }

  start = skip(levels, from, band, inside: false)
  if start == levels.size { return none }
  Span { start, end: skip(levels, start, band, inside: true) }
}

// Passes over the readings that are inside the band, or else those outside it, 64 at a time.
simd fn skip(levels: [Level], from: Size, band: Band, inside: Bool) -> Size {
  require from <= levels.size
  claim from <= result <= levels.size
  claim every at in from..result { band.has(levels[at]) == inside }
  claim result == levels.size or band.has(levels[result]) != inside

  simd512.enable()
  var at = from
  while at + 64 <= levels.size {
    stops = masks.bitmask_x64(k => band.has(levels[at + k]) != inside)
    if stops != 0 { return at + masks.first_set_bit(stops) }
    at += 64
  }

  while at + 16 <= levels.size {
    stops = masks.bitmask_x16(k => band.has(levels[at + k]) != inside)
    if stops != 0 { return at + masks.first_set_bit(stops) }
    at += 16
  }

  while at < levels.size and band.has(levels[at]) == inside { at += 1 }
  at
}
