// Tapered numbers of 6 to 32 bits, which are most precise near one.
//
// A positive number's pattern is a 0, a run of equal bits, the opposite bit, the exponent and the
// fraction. A run of n ones stands for n - 1, and a run of n zeros for -n. The value is
//
//   2^(run * 2^exponent_bits + exponent) * 1.fraction
//
// A longer run leaves less room, and the bits that don't fit count as zeros. A negative number's
// pattern is the two's complement of the positive one's. The most negative pattern is the error
// value.

pub module

import big { Nat }

part accumulator, arithmetic, encoding, recommendation

pub const max_exponent_bits = 5

pub type Width = u8 where 6 <= it <= 32

// With any more, the widest formats would have numbers that an F64 can't hold.
pub type ExponentBits = u8 where it <= max_exponent_bits

pub data Format { width: Width, exponent_bits: ExponentBits }

Format is Ordered

// A number carries its format, so that its bits can't be read as another format's.
pub type Number { pub readonly format: Format, pub readonly bits: i32 }
  claim @format.error_bits() <= @bits <= @format.largest_bits()

// Numbers of one format are ordered by their bits, which is by value, with the error value first.
Number is Ordered

Number is Shown {
  fn text(self) -> Text {
    if @is_error() { "error" } else { "{@to_float()}" }
  }
}

// Returns none unless the width is from 6 to 32 and there are from 0 to 5 exponent bits.
pub fn Format.of(width: Int, exponent_bits: Int) -> Format? {
  Format { width: try Width.of(width), exponent_bits: try ExponentBits.of(exponent_bits) }
}

fn Format.largest_bits(self) -> Int { (1 << (Int(@width) - 1)) - 1 }

fn Format.error_bits(self) -> Int { -@largest_bits() - 1 }

pub fn Format.zero(self) -> Number { Number { format: self, bits: 0 } }

pub fn Format.one(self) -> Number { Number { format: self, bits: i32(1 << (Int(@width) - 2)) } }

// The result of an operation that has no real answer.
pub fn Format.error(self) -> Number { Number { format: self, bits: i32(@error_bits()) } }

// The smallest positive number, which is the reciprocal of the largest.
pub fn Format.smallest(self) -> Number { Number { format: self, bits: 1 } }

pub fn Format.largest(self) -> Number { Number { format: self, bits: i32(@largest_bits()) } }

// Takes a pattern as a signed integer, and returns none if it doesn't fit in the format's width.
pub fn Format.from_bits(self, bits: Int) -> Number? {
  if @error_bits() <= bits <= @largest_bits() {
    Number { format: self, bits: i32(bits) }
  } else {
    none
  }
}

pub fn Number.is_zero(self) -> Bool { @bits == 0 }

pub fn Number.is_error(self) -> Bool { @bits == @format.error_bits() }

pub fn Number.is_negative(self) -> Bool { @bits < 0 and not @is_error() }

// Returns the exact value, or NaN for the error value.
pub fn Number.to_float(self) -> F64 {
  if @is_zero() { return 0.0 }
  if @is_error() { return F64.nan() }

  magnitude = @magnitude()
  sign = u64(Int(@bits < 0)) << 63
  fraction = u64(magnitude.significand - (1 << point)) << (float_point - point)
  F64.from_bits(sign | (u64(magnitude.scale + float_bias) << float_point) | fraction)
}

// Returns the nearest number, or the error value for a NaN or an infinity.
pub fn Format.from_float(self, x: F64) -> Number {
  if not x.is_finite() { return @error() }
  if x == 0.0 { return @zero() }

  @round(x < 0.0, float_magnitude(x))
}
