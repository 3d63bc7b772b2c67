// Corrects the meters that read high or low.
import unicode
import cpu/simd512
import ./decibels { Level, max_level, missing }
import ./kernels
import ./layout { level_text }

// What's added to a meter's levels, in hundredths of a decibel.
pub type Offset = i16 where -2000 <= it <= 2000

// As in +1.5 or -0.25.
pub fn offset_text(offset: Offset) -> Text {
  if offset < 0 { "-{level_text(-offset)}" } else { "+{level_text(offset)}" }
}

// A Decimal's own reader would also take forms such as 1e1 and 1.500.
fn parse_offset(text: Str) -> Offset? {
  (whole, after_point) = (text.strip_prefix("-") else text.trim_prefix("+")).cut('.')
  fraction = after_point else "0"
  if fraction.size > 2 { return none }

  hundredths = i128(try whole.parse_digits(10)) * 100
    + i128(try fraction.parse_digits(10)) * if fraction.size == 1 { 10 } else { 1 }
  Offset.of(if text.starts_with("-") { -hundredths } else { hundredths })
}

// One use of --correct. The meter's name is as it was given.
pub data Correction { meter: Text, offset: Offset }

pub Correction is Shown {
  fn text(self) -> Text { "{@meter}={offset_text(@offset)}" }
}

pub Correction is FromText {
  misfit = "has to be METER=DB, with DB from -20 to 20 and at most two decimals"

  fn read(text: Str) -> Correction? {
    (meter, amount) = text.cut_last('=')
    if unicode.trim(meter).is_empty() { return none }
    Correction { meter, offset: try parse_offset(try amount) }
  }
}

pub type Offsets { by_name_key: Map<Text, Offset> }

pub fn Offsets.new(given: [Correction]) -> Offsets {
  // Every meter that's named has an offset, and it's one that was given for that meter.
  claim every each in given { result.by_name_key.has(unicode.name_key(each.meter)) }
  claim every key, offset in result.by_name_key {
    any each in given {
      unicode.name_key(each.meter) == key and each.offset == offset
    }
  }

  Offsets { by_name_key: Map.of(given, each => (unicode.name_key(each.meter), each.offset)) }
}

pub fn Offsets.for_meter(self, name: Str) -> Offset {
  claim if @by_name_key.get(unicode.name_key(name)) is some(offset) {
    result == offset
  } else {
    result == 0
  }

  @by_name_key.get(unicode.name_key(name)) else 0
}

pub fn names_each_once(given: [Correction]) -> Bool {
  Offsets(given).by_name_key.size == given.size
}

// A level would be corrected to over 200 dB.
pub data TooLoud {}

pub spec fn is_too_loud(levels: [Level], offset: Int) -> Bool {
  any level in levels { level != missing and level + offset > max_level }
}

pub spec fn are_corrected(written: [Level], offset: Int, levels: [Level]) -> Bool {
  levels.size == written.size and every at, level in written {
    levels[at] == if level != missing and level + offset > 0 { level + offset } else { missing }
  }
}

// Adds the offset to each of a night's readings.
pub fn apply(edit levels: [Level], offset: Offset) {
  claim fails == is_too_loud(old levels, offset)
  claim if succeeds { are_corrected(old levels, offset, levels) }

  // No reading is made up, and a meter with no correction keeps its levels.
  claim every at, level in old levels { level != missing or levels[at] == missing }
  claim if offset == 0 { succeeds and levels == old levels }

  if offset == 0 { return }
  if offset > 0 and kernels.peak(levels) + offset > max_level { fail TooLoud {} }
  apply_capped(edit levels, offset)
}

// Adds the offset to each reading, going no higher than 200 dB. A night never needs that cap, since
// `apply` refuses it first, but its daytime may.
pub simd fn apply_capped(edit levels: [Level], offset: Offset) {
  claim every at, level in old levels {
    levels[at] == if level == missing { missing } else { max(min(level + offset, max_level), 0) }
  }

  simd512.enable()

  // A level of 0 dB or below is a missing reading, as it is in a file.
  for edit level in levels {
    level = if level == missing { missing } else { (level + offset).clamp(missing, max_level) }
  }
}
