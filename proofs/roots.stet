// The proof that a square root is the nearest number.

part of tapered

proof fn root_is_rounded(format: Format, x: Number, root: Int, units: Int) {
  require x.word > 0

  spec square = x.magnitude()
  spec radicand = square.significand << (31 + (square.binade & 1))
  spec exponent = (square.binade >> 1) - 31

  require root >= 0, root * root <= radicand < (root + 1) * (root + 1)
  require units == 2 * root + Int(root * root != radicand)

  claim 1 << 31 <= units < 1 << 32 and exponent.abs() <= max_normal_binade
  claim format.round(false, Unrounded.of(units, exponent)).is_root_of(x.value())

  unit = two_to(exponent)
  is_inexact = root * root != radicand
  low = units - Int(is_inexact)
  high = units + Int(is_inexact)
  rounded = format.round(false, Unrounded.of(units, exponent))
  operand_is_decoded(x)
  radicand_is_square(square)
  if units == (1 << 31) + 1 {
    // This root is too close to a power of two for its sticky bit alone, so take two more bits.
    prove radicand == (1 << 60) + (1 << 31)
    fine = two_to(exponent - 2)
    two_to_shifts(exponent - 2, 2)
    nearly_a_power_is_taken(rounded, exponent + 31)
    taken_root_is_rounded(rounded, ((1 << 33) + 6) * fine, ((1 << 33) + 8) * fine, x.value())
  } else {
    units_are_taken(format, false, units, exponent, is_inexact)

    // The root is between the units on either side, and all of those round alike.
    taken_root_is_rounded(rounded, low * unit, high * unit, x.value())
  }
}

// No midpoint is from 2^-31 up to 2^-30 above a power of two, so all of that rounds alike.
proof fn nearly_a_power_is_taken(x: Number, binade: Binade) {
  require x.word > 0
  require x.format.is_between_midpoints(x.word, Unrounded { binade, fraction: 1 << 28 }.place())

  spec fine = two_to(binade - 33)
  claim x.takes(((1 << 33) + 6) * fine, ((1 << 33) + 8) * fine)

  format = x.format
  word = Int(x.word)
  exact = Unrounded { binade, fraction: 7 << 26 }
  if format.has_next(word) { midpoint_is_short(format, word) }
  odd_units_are_clear(format, exact, (1 << 33) + 7, 26)
  rounding_takes(x, exact, 1 << 26)
  two_to_shifts(binade - wide_point, 26)
}

proof fn radicand_is_square(square: Magnitude) {
  require square.binade.abs() <= max_normal_binade

  spec radicand = square.significand << (31 + (square.binade & 1))
  spec unit = two_to((square.binade >> 1) - 31)
  claim square.value() * two_to(0) == 4 * radicand * (unit * unit)

  exponent = (square.binade >> 1) - 31
  two_to_multiplies(exponent, exponent)
  two_to_shifts(2 * exponent, 33 + (square.binade & 1))
  prove square.binade - point == 2 * exponent + 33 + (square.binade & 1)
}

proof fn taken_root_is_rounded(x: Number, low: Int, high: Int, square: Int) {
  require x.takes(low, high), x.word > 0, square > 0, low > 0, high > 0
  require is_within(low * low, square * two_to(0), high * high)
  claim x.is_root_of(square)

  prove every other: Number {
    if other.format == x.format and other != x and other.value() > 0 {
      sum = x.value() + other.value()
      if x.value() < other.value() {
        x.beats(4 * square * two_to(0), sum * sum)
      } else {
        x.beats(sum * sum, 4 * square * two_to(0))
      }
    }
  } by {
    beats_every_magnitude(x, other, low, high)
    squaring_keeps_order(2 * high, x.value() + other.value())
    squaring_keeps_order(x.value() + other.value(), 2 * low)
  }
}

proof fn squaring_keeps_order(a: Int, b: Int) {
  require a > 0, b > 0
  claim (a < b) == (a * a < b * b) and (a == b) == (a * a == b * b)
}
