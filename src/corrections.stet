// Corrects the meters that read high or low.
import cpu/simd512
import ./decibels { Level, max_level, missing }
import ./kernels

// What's added to a meter's levels, in hundredths of a decibel.
pub type Offset = i16 where -2000 <= it <= 2000

// A level would be corrected to over 200 dB.
pub data TooLoud {}

// Adds the offset to each of a night's readings.
pub simd fn apply(edit levels: [Level], offset: Offset) {
  simd512.enable()
  if offset == 0 { return }
  if offset > 0 and kernels.peak(levels) + offset > max_level { fail TooLoud {} }

  // A level of 0 dB or below is a missing reading, as it is in a file.
  for edit level in levels {
    level = if level == missing { missing } else { max(level + offset, missing) }
  }
}
