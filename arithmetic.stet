// Each operation rounds its exact answer once. Its operands must have the same format, and if
// either is the error value, so is the result.

part of tapered

pub fn Number.neg(self) -> Number {
  claim never panics
  claim result.format == @format and result.bits() == if @is_error() { @bits() } else { -@bits() }
  claim result.is_error() == @is_error() and result.value() == -@value()

  if @is_error() { self } else { Number { format: @format, word: -@word } }
}

pub fn Number.abs(self) -> Number {
  claim never panics
  claim result.format == @format and result.is_error() == @is_error()
  claim result.value() == @value().abs()

  if @word < 0 { @neg() } else { self }
}

pub fn Number.add(self, other: Number) -> Number {
  require @format == other.format
  claim never panics
  claim result.format == @format
  claim result.is_error() == (@is_error() or other.is_error())
  claim result.is_error() or result.sign() == (@bits() + other.bits()).sign()
  claim result.is_error() or result.is_rounding_of(@value() + other.value(), 1)

  if @is_error() or other.is_error() { return @format.error() }

  proof {
    tests_follow_values(self)
    tests_follow_values(other)
    number_rounds_to_itself(self, 1)
    number_rounds_to_itself(other, 1)
  }

  if @is_zero() { return other }
  if other.is_zero() { return self }

  proof operands_compare(self, other)
  if @word == -other.word { return @format.zero() }

  // Patterns sort as their values do, so they show which operand is larger, and the sum's sign.
  large = @format.magnitude_of(max(@word.abs(), other.word.abs()))
  small = @format.magnitude_of(min(@word.abs(), other.word.abs()))
  is_negative = Int(@word) + Int(other.word) < 0

  // A shift of 62 already leaves nothing but the sticky bit.
  guard_bits = wide_point - point - 1
  aligned = shift_sticky(small.significand << guard_bits, min(large.scale - small.scale, 62))
  units = (large.significand << guard_bits)
    + if (@word ^ other.word) < 0 { -aligned } else { aligned }
  proof sum_stands(large, small, (@word ^ other.word) < 0, units)
  proof units_are_rounded(
    @format,
    is_negative,
    units,
    large.scale - point - guard_bits,
    @value() + other.value(),
    1,
  )
  @format.round(is_negative, Unrounded.of(units, large.scale - point - guard_bits))
}

// Shifts right, and sets the lowest bit if any ones were lost.
inline fn shift_sticky(n: Int, count: Int) -> Int {
  require n >= 0, 0 <= count <= 62

  (n >> count) | Int((n & ((1 << count) - 1)) != 0)
}

pub fn Number.sub(self, other: Number) -> Number {
  require @format == other.format
  claim never panics
  claim result.format == @format
  claim result.is_error() == (@is_error() or other.is_error())
  claim result.is_error() or result.sign() == (@bits() - other.bits()).sign()
  claim result.is_error() or result.is_rounding_of(@value() - other.value(), 1)

  @add(other.neg())
}

pub fn Number.mul(self, other: Number) -> Number {
  require @format == other.format
  claim never panics
  claim result.format == @format
  claim result.is_error() == (@is_error() or other.is_error())
  claim result.is_error() or result.sign() == @sign() * other.sign()
  claim result.is_error() or result.is_rounding_of(@value() * other.value(), two_to(0))

  if @is_error() or other.is_error() { return @format.error() }

  proof tests_follow_values(self)
  if @is_zero() or other.is_zero() { return @format.zero() }

  a = @magnitude()
  b = other.magnitude()
  is_negative = (@word ^ other.word) < 0
  units = a.significand * b.significand
  exponent = a.scale + b.scale - 2 * point
  proof magnitudes_multiply(self, other)
  proof units_are_rounded(
    @format,
    is_negative,
    units,
    exponent,
    @value() * other.value(),
    two_to(0),
  )
  @format.round(is_negative, Unrounded.of(units, exponent))
}

// Dividing by zero gives the error value.
pub fn Number.div(self, divisor: Number) -> Number {
  require @format == divisor.format
  claim never panics
  claim result.format == @format
  claim result.is_error() == (@is_error() or divisor.is_error() or divisor.is_zero())
  claim result.is_error() or result.sign() == @sign() * divisor.sign()

  // The divisor's sign moves to the numerator, since a denominator has to be positive.
  spec numerator = @value() * two_to(0) * divisor.sign()
  claim result.is_error() or result.is_rounding_of(numerator, divisor.value().abs())

  if @is_error() or divisor.is_error() or divisor.is_zero() { return @format.error() }

  proof {
    tests_follow_values(self)
    tests_follow_values(divisor)
  }

  if @is_zero() { return self }

  // The quotient has at least 32 fraction bits, and then a sticky bit.
  a = @magnitude()
  b = divisor.magnitude()
  dividend = a.significand << 33
  units = 2 * (dividend / b.significand) + Int(dividend % b.significand != 0)
  is_negative = (@word ^ divisor.word) < 0
  exponent = a.scale - b.scale - 34
  proof {
    quotient_has_sign(self, divisor)
    quotient_stands(a, b, units)
    units_are_rounded(@format, is_negative, units, exponent, numerator, b.value())
  }

  @format.round(is_negative, Unrounded.of(units, exponent))
}

// The root of a negative number is the error value.
pub fn Number.sqrt(self) -> Number {
  claim never panics
  claim result.format == @format
  claim result.is_error() == (@is_error() or @is_negative())
  claim result.is_error() or result.sign() == @sign()
  claim result.is_error() or result.is_root_of(@value())

  if @word < 0 { return @format.error() }
  if @is_zero() { return self }

  // The root has 30 fraction bits, and then a sticky bit. The only midpoints with more are 2^-32
  // above a power of two. An inexact root is about 2^-30 above one or further, and so it's on the
  // same side of them as its sticky bit, at 2^-31.
  square = @magnitude()
  radicand = square.significand << (31 + (square.scale & 1))
  root = radicand.isqrt()
  units = 2 * root + Int(root * root != radicand)
  proof root_is_rounded(self, root, units)
  @format.round(false, Unrounded.of(units, (square.scale >> 1) - 31))
}
