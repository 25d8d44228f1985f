// Converts between bit patterns and magnitudes.

part of tapered

// The most fraction bits that a pattern can have: 32, less the sign and the shortest run with its
// closing bit.
const point = 29

// The layout of an F64.
const float_point = 52
const float_bias = 1023

// The absolute value of a nonzero number, which is significand * 2^(scale - point).
type Magnitude { scale: Scale, significand: Significand }
type Scale = Int where -960 <= it <= 960
type Significand = Int where 1 << point <= it < 2 << point

inline fn Number.magnitude(self) -> Magnitude {
  require not @is_zero(), not @is_error()

  @format.decode(Int(@bits).abs())
}

inline fn Format.decode(self, bits: Int) -> Magnitude {
  require 0 < bits <= @largest_bits()

  // The bits after the sign move to the top of a word, where flipping a run of ones lets one
  // instruction measure either kind of run.
  body = bits <<% (65 - Int(@width))
  flip = body >> 63
  run_length = (body ^ flip).leading_zeros()
  run = -run_length ^ flip

  // With the remaining bits as its fraction, the run only has to shift to take in the exponent.
  tail = Int(u64.wrap(body <<% (run_length + 1)) >> (64 - point))
  fixed = ((run << point) + tail) << Int(@exponent_bits)
  Magnitude { scale: fixed >> point, significand: (1 << point) + (fixed & ((1 << point) - 1)) }
}

// A magnitude that hasn't been rounded, which is significand * 2^(scale - float_point). One that
// isn't exact has its lowest bit set in place of the bits that were lost. Every midpoint between
// two numbers has at most 32 fraction bits, so with that many intact, it rounds as the exact one
// would.
type Unrounded { scale: UnroundedScale, significand: FloatSignificand }
type UnroundedScale = Int where -4096 <= it <= 4096
type FloatSignificand = Int where 1 << float_point <= it < 2 << float_point

// Normalizes units * 2^exponent.
inline fn Unrounded.of(units: Int, exponent: Int) -> Unrounded {
  require units > 0, -4000 <= exponent <= 4000

  zeros = units.leading_zeros()
  significand = shift_sticky(units << (zeros - 1), 62 - float_point)
  Unrounded { scale: exponent + 63 - zeros, significand }
}

// Shifts right, and sets the lowest bit if any ones were lost.
inline fn shift_sticky(n: Int, count: Int) -> Int {
  require n >= 0, 0 <= count <= 62

  (n >> count) | Int((n & ((1 << count) - 1)) != 0)
}

inline fn float_magnitude(x: F64) -> Unrounded {
  require x.is_finite(), x != 0.0

  biased_scale = Int((x.bits() >> float_point) & 0x7ff)
  fraction = Int(x.bits() & ((1 << float_point) - 1))

  // A subnormal
  if biased_scale == 0 { return Unrounded.of(fraction, 1 - float_bias - float_point) }
  Unrounded { scale: biased_scale - float_bias, significand: (1 << float_point) + fraction }
}

// The largest number is 2^max_scale, and the smallest is 2^-max_scale.
inline fn Format.max_scale(self) -> Int { (Int(@width) - 2) << Int(@exponent_bits) }

// All rounding happens here.
inline fn Format.round(self, is_negative: Bool, exact: Unrounded) -> Number {
  bits = @encode(exact)
  Number { format: self, bits: i32(if is_negative { -bits } else { bits }) }
}

// Returns the pattern of the nearest positive number, or the even pattern if two are as near.
inline fn Format.encode(self, exact: Unrounded) -> Int {
  if exact.scale >= @max_scale() { return @largest_bits() }
  if exact.scale < -@max_scale() { return 1 }

  exponent_bits = Int(@exponent_bits)
  run = exact.scale >> exponent_bits
  flip = run >> 63
  extra_run = run ^ flip  // The length of the run, less 1
  room = Int(@width) - 3 - extra_run

  // The tail is the exponent and then the fraction, at the top of a word.
  fixed = (exact.scale <<% float_point) +% (exact.significand - (1 << float_point))
  tail = u64.wrap(fixed) <<% (64 - float_point - exponent_bits)

  // The word starts with 10 or 01, and a signed shift repeats its first bit to make the run.
  start = Int.min_value() ^ (flip & (3 <<% 62))
  body = (start | Int(tail >> 2)) >> extra_run
  below = Int(u64.wrap(body) >> (65 - Int(@width)))

  lost = tail <<% room
  midpoint = midpoints[max(exponent_bits - room, 0)]
  below + Int(lost > midpoint - u64(below & 1))
}

// What the lost bits of a tail are when its value is halfway between two numbers, for each count of
// exponent bits among them. With none, that's a single 1. With n, the numbers are powers of two
// that are 2^n scales apart, so the midpoint is in the last of those scales, with a fraction of
// 2^-(2^n).
const midpoints: [u64; max_exponent_bits + 1] = [
  midpoint_for(0),
  midpoint_for(1),
  midpoint_for(2),
  midpoint_for(3),
  midpoint_for(4),
  midpoint_for(5),
]

fn midpoint_for(lost_exponent_bits: ExponentBits) -> u64 {
  n = Int(lost_exponent_bits)
  ~(u64.max_value() >> n) | (u64(1) << (64 - n - (1 << n)))
}
