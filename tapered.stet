// Tapered numbers of 6 to 32 bits, which are most precise near a chosen power of two.
//
// A positive number's pattern is a 0, a run of equal bits, the opposite bit, the exponent and the
// fraction. A run of n ones stands for n - 1, and a run of n zeros for -n. The value is
//
//   2^(scale + run * 2^exponent_bits + exponent) * 1.fraction
//
// A longer run leaves less room, and the bits that don't fit count as zeros. A negative number's
// pattern is the two's complement of the positive one's. The most negative pattern is the error
// value.

pub module

must only panic explicitly

import big { Integer, Nat }

part accumulator, arithmetic, dot, encoding, meaning, measuring, reading, recommendation
part register, scale_search
part proofs/arithmetic, proofs/choice, proofs/decimals, proofs/decoding, proofs/errors
part proofs/floats, proofs/midpoints, proofs/numerals, proofs/order, proofs/powers
part proofs/register, proofs/roots, proofs/rounding, proofs/scales, proofs/sticky

pub const max_exponent_bits = 5

pub type Width = u8 where 6 <= it <= 32

// With any more, the widest formats would have numbers that an F64 can't hold.
pub type ExponentBits = u8 where it <= max_exponent_bits

// A format allows fewer scales than this, by its width and its exponent bits.
pub type FormatScale = i16 where -max_normal_binade <= it <= max_normal_binade

// A format is most precise near 2^scale. Its scale has to leave every number exactly an F64.
pub data Format { width: Width, exponent_bits: ExponentBits, scale: FormatScale = 0 }
  where -scale_limit(width, exponent_bits) <= scale <= scale_limit(width, exponent_bits)

Format is Ordered

// A number carries its format, so that its bits can't be read as another format's. Its pattern is
// at the top of `word`.
pub type Number { pub readonly format: Format, word: i32 }
  claim @format.holds(@word)

// Numbers of one format are ordered by their bits, which is by value, with the error value first.
Number is Ordered

Number is Shown {
  fn text(self) -> Text {
    claim never panics

    if @is_error() { "error" } else { "{@to_float()}" }
  }
}

// Returns none unless the width is from 6 to 32, there are from 0 to 5 exponent bits, and
// |scale| + (width - 2) * 2^exponent_bits is at most 1022.
pub fn Format.of(width: Int, exponent_bits: Int, scale: Int = 0) -> Format? {
  claim never panics
  claim (result is not none)
    == (6 <= width <= 32
      and 0 <= exponent_bits <= 5
      and max(scale, -scale) + (width - 2) * (1 << exponent_bits) <= 1022)
  claim if result is some(format) {
    format.width == width and format.exponent_bits == exponent_bits and format.scale == scale
  }

  unscaled = Format {
    width: try Width.of(width),
    exponent_bits: try ExponentBits.of(exponent_bits),
  }

  limit = scale_limit(unscaled.width, unscaled.exponent_bits)
  if scale < -limit or scale > limit { return none }

  Format { ..unscaled, scale: i16(scale) }
}

// The largest scale that's allowed. The smallest is its negative.
fn scale_limit(width: Width, exponent_bits: ExponentBits) -> Int {
  max_normal_binade - ((Int(width) - 2) << Int(exponent_bits))
}

fn Format.unused_bits(self) -> Int { 32 - Int(@width) }

// Whether a word has only zeros below the pattern.
spec fn Format.holds(self, word: i32) -> Bool { (Int(word) & ((1 << @unused_bits()) - 1)) == 0 }

fn Format.largest_bits(self) -> Int { Int(i32.max_value()) >> @unused_bits() }

inline fn Format.word_of(self, bits: Int) -> i32 {
  proved require -@largest_bits() - 1 <= bits <= @largest_bits()
  claim never panics
  claim @holds(result) and Int(result) >> @unused_bits() == bits

  i32(bits << @unused_bits())
}

pub fn Format.zero(self) -> Number {
  claim never panics

  Number { format: self, word: 0 }
}

// The number nearest to 1, which a scaled format may not have exactly.
pub fn Format.one(self) -> Number {
  claim never panics

  @from_float(1.0)
}

// The result of an operation that has no real answer.
pub fn Format.error(self) -> Number {
  claim never panics

  Number { format: self, word: i32.min_value() }
}

// The smallest positive number, which is as many times below 2^scale as the largest is above it.
pub fn Format.smallest(self) -> Number {
  claim never panics

  Number { format: self, word: @word_of(1) }
}

pub fn Format.largest(self) -> Number {
  claim never panics

  Number { format: self, word: @word_of(@largest_bits()) }
}

// The patterns and values of those five numbers.
pub proof fn special_numbers(format: Format) {
  spec each_side = (format.width - 2) * (1 << Int(format.exponent_bits))
  spec all = [format.zero(), format.one(), format.smallest(), format.largest(), format.error()]
  claim every x in all { x.format == format }
  claim format.error().is_error() and format.zero().is_zero()
  claim format.one().is_rounding_of(two_to(0), 1)
  claim if format.scale == 0 { format.one().value() == two_to(0) }
  claim format.smallest().bits() == 1
    and format.smallest().value() == two_to(format.scale - each_side)
  claim format.largest().bits() == (1 << (format.width - 1)) - 1
    and format.largest().value() == two_to(format.scale + each_side)

  extremes_decode(format)
  one_is_exact(format)
  power_has_value(format.smallest(), format.lowest_binade())
  power_has_value(format.largest(), format.highest_binade())
}

// Takes a pattern as a signed integer, and returns none if it doesn't fit in the format's width.
pub fn Format.from_bits(self, bits: Int) -> Number? {
  claim never panics
  claim (result is not none) == (-(1 << (@width - 1)) <= bits < 1 << (@width - 1))
  claim if result is some(x) { x.format == self and x.bits() == bits }

  if bits < -@largest_bits() - 1 or bits > @largest_bits() { return none }

  Number { format: self, word: @word_of(bits) }
}

// Returns the pattern as a signed integer of the format's width.
pub fn Number.bits(self) -> Int {
  claim never panics

  Int(@word) >> @format.unused_bits()
}

pub fn Number.is_zero(self) -> Bool {
  claim never panics

  @word == 0
}

pub fn Number.is_error(self) -> Bool {
  claim never panics

  @word == i32.min_value()
}

pub fn Number.is_negative(self) -> Bool {
  claim never panics

  @word < 0 and not @is_error()
}

// It's -1, 0 or 1 for any number but the error value.
pub spec fn Number.sign(self) -> Int { Int(@word).sign() }

// The tests on a number agree with its pattern and its value.
pub proof fn tests_follow_values(x: Number) {
  claim x.is_error() == (x.bits() == -(1 << (x.format.width - 1)))
  claim x.is_zero() == (not x.is_error() and x.value() == 0)
  claim x.is_negative() == (not x.is_error() and x.value() < 0)
  claim x.is_error() or x.sign() == x.value().sign()
}

// Within one format, patterns sort as signed integers in the same order as their values.
pub proof fn patterns_sort_as_values(a: Number, b: Number) {
  require a.format == b.format, not a.is_error(), not b.is_error()
  claim (a.bits() < b.bits()) == (a.value() < b.value())
  claim (a.bits() == b.bits()) == (a.value() == b.value())
  claim (a < b) == (a.value() < b.value())
  claim (a == b) == (a.value() == b.value())

  prove (a.bits() < b.bits()) == (a.word < b.word) and (a.bits() == b.bits()) == (a.word == b.word)

  value_is_decoded(a)
  value_is_decoded(b)
  x = a.word.abs()
  y = b.word.abs()
  if 0 < x < y { larger_word_is_larger(a.format, x, y) }
  if 0 < y < x { larger_word_is_larger(a.format, y, x) }
}

pub proof fn error_sorts_first(x: Number) {
  require not x.is_error()
  claim x.format.error().bits() < x.bits() and x.format.error() < x
}

// Returns the exact value, or NaN for the error value.
pub fn Number.to_float(self) -> F64 {
  claim never panics
  claim if @is_error() {
    result.is_nan()
  } else {
    result.is_finite() and float_value(result) == @value()
  }

  // -0.0 has the same value, but dividing by it would give the other infinity.
  claim if @is_zero() { result.bits() == 0 }

  proof value_is_decoded(self)
  if @is_zero() { return 0.0 }
  if @is_error() { return F64.nan() }

  proof decoded_binade_fits(@format, @word.abs())
  size = @magnitude().to_float()
  proof sign_is_copied(size, @word)
  size.copysign(F64(@word))
}

// Returns the nearest number, or the error value for a NaN or an infinity.
pub fn Format.from_float(self, x: F64) -> Number {
  claim never panics
  claim result.format == self
  claim result.is_error() == not x.is_finite()
  claim result.is_error() or result.sign() == if x < 0.0 { -1 } else if x > 0.0 { 1 } else { 0 }
  claim result.is_error() or result.is_rounding_of(float_value(x), 1)

  if not x.is_finite() { return @error() }
  if x == 0.0 { return @zero() }

  proof exact_magnitude_is_rounded(self, x < 0.0, float_magnitude(x))
  @round(x < 0.0, float_magnitude(x))
}
