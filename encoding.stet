// Converts between bit patterns and magnitudes.

part of tapered

// The most fraction bits that a pattern can have: 32, less the sign and the shortest run with its
// closing bit.
const point = 29

// The layout of an F64.
const float_point = 52
const float_bias = 1023

// The absolute value of a nonzero number, which is significand * 2^(scale - point).
type Magnitude { scale: Scale, significand: Significand }
type Scale = Int where -960 <= it <= 960
type Significand = Int where 1 << point <= it < 2 << point

inline fn Number.magnitude(self) -> Magnitude {
  require not @is_zero(), not @is_error()

  @format.decode(Int(@bits).abs())
}

inline fn Format.decode(self, bits: Int) -> Magnitude {
  require 0 < bits <= @largest_bits()

  // The bits after the sign move to the top of a word, where flipping a run of ones lets one
  // instruction measure either kind of run.
  body = bits <<% (65 - Int(@width))
  flip = body >> 63
  run_length = (body ^ flip).leading_zeros()
  run = -run_length ^ flip

  // With the remaining bits as its fraction, the run only has to shift to take in the exponent.
  tail = Int(u64.wrap(body <<% (run_length + 1)) >> (64 - point))
  fixed = ((run << point) + tail) << Int(@exponent_bits)
  Magnitude { scale: fixed >> point, significand: (1 << point) + (fixed & ((1 << point) - 1)) }
}
