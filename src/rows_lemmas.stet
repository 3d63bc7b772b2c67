// The lemmas behind the claims about reading a level.
part of rows

spec fn rounded_up(fraction: [u8]) -> Int {
  digit(fraction, 0) * 10
    + digit(fraction, 1)
    + Int(any at in 2..fraction.size { fraction[at] != '0' })
}

proof fn rounding_is_tight(fraction: [u8]) {
  require are_digits(fraction)

  spec exact = value_of_digits(fraction, 10) * 100
  spec floor = (digit(fraction, 0) * 10 + digit(fraction, 1)) * pow10(fraction.size)
  claim if any at in 2..fraction.size { fraction[at] != '0' } {
    floor < exact <= floor + pow10(fraction.size) - 100
  } else {
    exact == floor
  }

  if fraction.size > 1 { rounding_is_tight(fraction[..fraction.size - 1]) }
}

proof fn rounding_keeps_sides(fraction: [u8]) {
  spec exact = value_of_digits(fraction, 10) * 100
  claim if are_digits(fraction) {
    (rounded_up(fraction) - 1) * pow10(fraction.size)
      < exact
      <= rounded_up(fraction) * pow10(fraction.size)
  }

  if are_digits(fraction) { rounding_is_tight(fraction) }
}

// A level with up to three digits before its point, and up to two after it.
proof fn short_level(number: [u8], point: Int) {
  require 0 <= point <= 3,
    every at, byte in number {
      if at == point { byte == '.' } else { byte.is_digit() }
    }

  require number.size == point or (point > 0 and point + 2 <= number.size <= point + 3)

  spec hundredths = value_of_digits(number[..point], 10) * 100
    + digit(number, point + 1) * 10
    + digit(number, point + 2)
  claim if hundredths <= max_level { parse_level(number) is some(level) and level == hundredths }

  prove number.cut('.').0 == number[..point]
}
