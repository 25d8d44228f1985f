// The proof that a square root is the nearest number.

part of tapered

proof fn root_is_rounded(format: Format, x: Number, root: Int, units: Int) {
  require x.word > 0

  spec square = x.magnitude()
  spec radicand = square.significand << (31 + (square.scale & 1))
  spec exponent = (square.scale >> 1) - 31

  require root >= 0, root * root <= radicand < (root + 1) * (root + 1)
  require units == 2 * root + Int(root * root != radicand)

  claim 1 << 31 <= units < 1 << 32 and exponent.abs() <= 960
  claim format.round(false, Unrounded.of(units, exponent)).is_root_of(x.value())

  unit = two_to(exponent)
  is_inexact = root * root != radicand
  low = units - Int(is_inexact)
  high = units + Int(is_inexact)
  operand_is_decoded(x)
  root_has_room(format, square.scale, units)
  units_are_taken(format, false, units, exponent, is_inexact)
  radicand_is_square(square)
  squares_scale(low, 4 * radicand, high, unit)
  taken_root_is_rounded(
    format.round(false, Unrounded.of(units, exponent)),
    low * unit,
    high * unit,
    x.value(),
  )
}

// A root has half the scale of its square, so its run is never one of the longest.
proof fn root_has_room(format: Format, scale: Scale, units: Int) {
  require scale.abs() <= format.max_scale(), 1 << 31 <= units < 1 << 32

  spec exact = Unrounded.of(units, (scale >> 1) - 31)
  claim format.room(exact.scale >> Int(format.exponent_bits)) > 0
}

proof fn radicand_is_square(square: Magnitude) {
  require square.scale.abs() <= 960

  spec radicand = square.significand << (31 + (square.scale & 1))
  spec unit = two_to((square.scale >> 1) - 31)
  claim square.value() * two_to(0) == 4 * radicand * (unit * unit)

  exponent = (square.scale >> 1) - 31
  two_to_multiplies(exponent, exponent)
  two_to_shifts(2 * exponent, 33 + (square.scale & 1))
  prove square.scale - point == 2 * exponent + 33 + (square.scale & 1)
}

proof fn squares_scale(low: Int, square: Int, high: Int, unit: Int) {
  require is_within(low * low, square, high * high), unit > 0
  claim is_within(
    (low * unit) * (low * unit),
    square * (unit * unit),
    (high * unit) * (high * unit),
  )
}

proof fn taken_root_is_rounded(x: Number, low: Int, high: Int, square: Int) {
  require x.takes(low, high), x.word > 0, square > 0, low > 0, high > 0
  require is_within(low * low, square * two_to(0), high * high)
  claim x.is_root_of(square)

  prove every other: Number {
    if other.format == x.format and other != x and other.value() > 0 {
      sum = x.value() + other.value()
      if x.value() < other.value() {
        x.beats(4 * square * two_to(0), sum * sum)
      } else {
        x.beats(sum * sum, 4 * square * two_to(0))
      }
    }
  } by {
    beats_every_magnitude(x, other, low, high)
    squaring_keeps_order(2 * high, x.value() + other.value())
    squaring_keeps_order(x.value() + other.value(), 2 * low)
  }
}

proof fn squaring_keeps_order(a: Int, b: Int) {
  require a > 0, b > 0
  claim (a < b) == (a * a < b * b) and (a == b) == (a * a == b * b)
}
