// Each operation rounds its exact answer once, and if an operand is the error value, so is the
// result. A format's operations take operands of any formats, and round into their own. A number's
// operations are the same, but take only operands of its format.

part of tapered

pub fn Number.neg(self) -> Number {
  claim never panics
  claim result.format == @format and result.bits() == if @is_error() { @bits() } else { -@bits() }
  claim result.is_error() == @is_error() and result.value() == -@value()

  if @is_error() { self } else { Number { format: @format, word: -@word } }
}

pub fn Number.abs(self) -> Number {
  claim never panics
  claim result.format == @format and result.is_error() == @is_error()
  claim result.value() == @value().abs()

  if @word < 0 { @neg() } else { self }
}

pub fn Number.add(self, other: Number) -> Number {
  require @format == other.format
  claim never panics
  claim result.format == @format
  claim result.is_error() == (@is_error() or other.is_error())
  claim result.is_error() or result.sign() == (@value() + other.value()).sign()
  claim result.is_error() or result.is_rounding_of(@value() + other.value(), 1)

  @format.add(self, other)
}

pub fn Number.sub(self, other: Number) -> Number {
  require @format == other.format
  claim never panics
  claim result.format == @format
  claim result.is_error() == (@is_error() or other.is_error())
  claim result.is_error() or result.sign() == (@value() - other.value()).sign()
  claim result.is_error() or result.is_rounding_of(@value() - other.value(), 1)

  @add(other.neg())
}

pub fn Number.mul(self, other: Number) -> Number {
  require @format == other.format
  claim never panics
  claim result.format == @format
  claim result.is_error() == (@is_error() or other.is_error())
  claim result.is_error() or result.sign() == @sign() * other.sign()
  claim result.is_error() or result.is_rounding_of(@value() * other.value(), two_to(0))

  @format.mul(self, other)
}

// Dividing by zero gives the error value.
pub fn Number.div(self, divisor: Number) -> Number {
  require @format == divisor.format
  claim never panics
  claim result.format == @format
  claim result.is_error() == (@is_error() or divisor.is_error() or divisor.is_zero())
  claim result.is_error() or result.sign() == @sign() * divisor.sign()

  // The divisor's sign moves to the numerator, since a denominator has to be positive.
  spec numerator = @value() * two_to(0) * divisor.sign()
  claim result.is_error() or result.is_rounding_of(numerator, divisor.value().abs())

  @format.div(self, divisor)
}

// The root of a negative number is the error value.
pub fn Number.sqrt(self) -> Number {
  claim never panics
  claim result.format == @format
  claim result.is_error() == (@is_error() or @is_negative())
  claim result.is_error() or result.sign() == @sign()
  claim result.is_error() or result.is_root_of(@value())

  @format.sqrt(self)
}

// Returns the number of this format that's nearest to x + y.
pub inline fn Format.add(self, x: Number, y: Number) -> Number {
  claim never panics
  claim result.format == self
  claim result.is_error() == (x.is_error() or y.is_error())
  claim result.is_error() or result.sign() == (x.value() + y.value()).sign()
  claim result.is_error() or result.is_rounding_of(x.value() + y.value(), 1)

  if x.is_error() or y.is_error() { return @error() }

  if x.is_zero() { return @convert(y) }
  if y.is_zero() { return @convert(x) }

  a = x.rank()
  b = y.rank()
  is_difference = (x.word ^ y.word) < 0
  proof operands_compare(x, y)
  if a == b and is_difference { return @zero() }

  large = Magnitude.at_rank(max(a, b))
  small = Magnitude.at_rank(min(a, b))
  is_negative = (if a < b { y.word } else { x.word }) < 0

  // A shift of 62 already leaves nothing but the sticky bit.
  guard_bits = wide_point - point - 1
  aligned = shift_sticky(small.significand << guard_bits, min(large.binade - small.binade, 62))
  units = (large.significand << guard_bits) + if is_difference { -aligned } else { aligned }
  exponent = large.binade - point - guard_bits
  proof sum_stands(large, small, is_difference, units)
  proof units_are_rounded(self, is_negative, units, exponent, x.value() + y.value(), 1)
  @round(is_negative, Unrounded.of(units, exponent))
}

// Returns the number of this format that's nearest to x.
fn Format.convert(self, x: Number) -> Number {
  proved require not x.is_error()
  claim never panics
  claim result.format == self and not result.is_error() and result.sign() == x.sign()
  claim result.is_rounding_of(x.value(), 1)

  proof number_rounds_to_itself(x, 1)
  if x.format == self { x } else { @from_float(x.to_float()) }
}

// Shifts right, and sets the lowest bit if any ones were lost.
inline fn shift_sticky(n: Int, count: Int) -> Int {
  require n >= 0, 0 <= count <= 62

  (n >> count) | Int((n & ((1 << count) - 1)) != 0)
}

// Returns the number of this format that's nearest to x - y.
pub fn Format.sub(self, x: Number, y: Number) -> Number {
  claim never panics
  claim result.format == self
  claim result.is_error() == (x.is_error() or y.is_error())
  claim result.is_error() or result.sign() == (x.value() - y.value()).sign()
  claim result.is_error() or result.is_rounding_of(x.value() - y.value(), 1)

  @add(x, y.neg())
}

// Returns the number of this format that's nearest to x * y.
pub inline fn Format.mul(self, x: Number, y: Number) -> Number {
  claim never panics
  claim result.format == self
  claim result.is_error() == (x.is_error() or y.is_error())
  claim result.is_error() or result.sign() == x.sign() * y.sign()
  claim result.is_error() or result.is_rounding_of(x.value() * y.value(), two_to(0))

  if x.is_error() or y.is_error() { return @error() }

  proof tests_follow_values(x)
  if x.is_zero() or y.is_zero() { return @zero() }

  a = x.magnitude()
  b = y.magnitude()
  is_negative = (x.word ^ y.word) < 0
  units = a.significand * b.significand
  exponent = a.binade + b.binade - 2 * point
  proof magnitudes_multiply(x, y)
  proof units_are_rounded(self, is_negative, units, exponent, x.value() * y.value(), two_to(0))
  @round(is_negative, Unrounded.of(units, exponent))
}

// Returns the number of this format that's nearest to x / divisor, or the error value if the
// divisor is zero.
pub inline fn Format.div(self, x: Number, divisor: Number) -> Number {
  claim never panics
  claim result.format == self
  claim result.is_error() == (x.is_error() or divisor.is_error() or divisor.is_zero())
  claim result.is_error() or result.sign() == x.sign() * divisor.sign()

  spec numerator = x.value() * two_to(0) * divisor.sign()
  claim result.is_error() or result.is_rounding_of(numerator, divisor.value().abs())

  if x.is_error() or divisor.is_error() or divisor.is_zero() { return @error() }

  proof {
    tests_follow_values(x)
    tests_follow_values(divisor)
  }

  if x.is_zero() { return @zero() }

  // The quotient has at least 32 fraction bits, and then a sticky bit.
  a = x.magnitude()
  b = divisor.magnitude()
  dividend = a.significand << 33
  units = 2 * (dividend / b.significand) + Int(dividend % b.significand != 0)
  is_negative = (x.word ^ divisor.word) < 0
  exponent = a.binade - b.binade - 34
  proof {
    quotient_has_sign(x, divisor)
    quotient_stands(a, b, units)
    units_are_rounded(self, is_negative, units, exponent, numerator, b.value())
  }

  @round(is_negative, Unrounded.of(units, exponent))
}

// Returns the number of this format that's nearest to the root of x, or the error value if x is
// negative.
pub inline fn Format.sqrt(self, x: Number) -> Number {
  claim never panics
  claim result.format == self
  claim result.is_error() == (x.is_error() or x.is_negative())
  claim result.is_error() or result.sign() == x.sign()
  claim result.is_error() or result.is_root_of(x.value())

  if x.word < 0 { return @error() }
  if x.is_zero() { return @zero() }

  // The root has 30 fraction bits, and then a sticky bit. The only midpoints with more are 2^-32
  // above a power of two. An inexact root is about 2^-30 above one or further, and so it's on the
  // same side of them as its sticky bit, at 2^-31.
  square = x.magnitude()
  radicand = square.significand << (31 + (square.binade & 1))
  root = radicand.isqrt()
  units = 2 * root + Int(root * root != radicand)
  proof root_is_rounded(self, x, root, units)
  @round(false, Unrounded.of(units, (square.binade >> 1) - 31))
}
