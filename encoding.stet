// Converts between bit patterns and magnitudes. A word is a pattern at the top of an i32, with
// zeros below it, so reading one takes the same steps at every width.
//
// A value's binade is floor(log2 |x|), so binade n holds the sizes from 2^n up to 2^(n + 1). A
// scale always belongs to a format, and is the binade at the middle of its range.

part of tapered

// The most fraction bits that a pattern can have: 32, less the sign and the shortest run with its
// closing bit.
const point = 29

// The fraction bits of an answer before it's rounded, which fill 64 bits with the widest exponent.
const wide_point = 64 - max_exponent_bits

// The layout of an F64.
const float_point = 52
const float_bias = 1023

// The smallest normal F64 is 2^-max_normal_binade, and its reciprocal is an F64 too.
const max_normal_binade = float_bias - 1

// The absolute value of a nonzero number, which is significand * 2^(binade - point).
type Magnitude { binade: Binade, significand: Significand }
type Significand = Int where 1 << point <= it < 2 << point

// This is more than any product needs, and spares sums of binades their overflow checks.
type Binade = Int where -4096 <= it <= 4096

inline fn Number.magnitude(self) -> Magnitude {
  require not @is_zero(), not @is_error()

  @format.magnitude_of(@word.abs())
}

inline fn Format.magnitude_of(self, word: u32) -> Magnitude {
  require 0 < word < 1 << 31

  unscaled = decode(word, @exponent_bits)
  Magnitude { ..unscaled, binade: unscaled.binade + @scale }
}

// The magnitude's binade and fraction as one fixed-point number. Ranks sort as magnitudes do,
// whatever their formats.
inline fn Number.rank(self) -> Int {
  require not @is_zero(), not @is_error()

  (level(@word.abs()) << Int(@format.exponent_bits)) + (Int(@format.scale) << point)
}

inline fn Magnitude.at_rank(rank: Int) -> Magnitude {
  Magnitude { binade: rank >> point, significand: (1 << point) + (rank & ((1 << point) - 1)) }
}

// Reads a word as if its format's scale were 0.
inline fn decode(word: u32, exponent_bits: ExponentBits) -> Magnitude {
  require 0 < word < 1 << 31

  // The shift moves the exponent out of the level's fraction, and joins it to the run.
  Magnitude.at_rank(level(word) << Int(exponent_bits))
}

// Returns a fixed-point number, whose whole part is what the run stands for, and whose fraction is
// the bits that follow the run's closing bit.
inline fn level(word: u32) -> Int {
  require 0 < word < 1 << 31

  // Flipping a run of ones lets one instruction measure either kind of run.
  body = i32.wrap(word << 1)
  flip = body >> 31
  run_length = (body ^ flip).leading_zeros()
  run = if flip < 0 { run_length - 1 } else { -run_length }
  tail = ((Int(word) <<% run_length) >> 1) & ((1 << point) - 1)
  (run << point) + tail
}

inline fn Magnitude.to_float(self) -> F64 {
  proved require @binade.abs() < float_bias
  claim result.is_finite() and result > 0.0 and float_value(result) == @value()

  fraction = (@significand - (1 << point)) << (float_point - point)
  bits = u64(((@binade + float_bias) << float_point) + fraction)
  proof float_has_fields(bits, @binade + float_bias, fraction)
  proof two_to_shifts(@binade - float_point, float_point - point)
  F64.from_bits(bits)
}

// A magnitude that hasn't been rounded, which is (1 + fraction / 2^wide_point) * 2^binade. One that
// isn't exact ends with a sticky bit, which is a 1 in place of the bits that were lost. It rounds
// as the exact one would if it has as many intact bits as the nearest midpoints, which is at
// most 32.
type Unrounded { binade: Binade, fraction: WideFraction }
type WideFraction = Int where 0 <= it < 1 << wide_point

// Normalizing adds up to `wide_point` to an exponent, so this round limit keeps it a `Binade`.
const max_units_exponent = 4000

// Normalizes units * 2^exponent.
inline fn Unrounded.of(units: Int, exponent: Int) -> Unrounded {
  require 0 < units < 2 << wide_point

  zeros = units.leading_zeros()
  fraction = ((units <<% zeros) >> (63 - wide_point)) & ((1 << wide_point) - 1)
  Unrounded { binade: exponent + 63 - zeros, fraction }
}

inline fn Unrounded.significand(self) -> Int { (1 << wide_point) + @fraction }

inline fn float_magnitude(x: F64) -> Unrounded {
  proved require x.is_finite(), x != 0.0
  claim result.value() == float_value(x).abs()

  proof float_has_sign(x)
  biased_exponent = Int((x.bits() >> float_point) & 0x7ff)
  fraction = Int(x.bits() & ((1 << float_point) - 1))
  is_subnormal = biased_exponent == 0
  if is_subnormal {
    proof units_keep_their_value(fraction, 1 - float_bias - float_point)
    return Unrounded.of(fraction, 1 - float_bias - float_point)
  }

  proof two_to_shifts(biased_exponent - float_bias - wide_point, wide_point - float_point)
  Unrounded {
    binade: biased_exponent - float_bias,
    fraction: fraction << (wide_point - float_point),
  }
}

// How far the range goes on either side of the format's scale.
inline fn Format.binades_each_side(self) -> Int { (Int(@width) - 2) << Int(@exponent_bits) }

// The smallest number is 2^lowest_binade, and the largest is 2^highest_binade.
inline fn Format.lowest_binade(self) -> Int { @scale - @binades_each_side() }

inline fn Format.highest_binade(self) -> Int { @scale + @binades_each_side() }

// All rounding happens here.
inline fn Format.round(self, is_negative: Bool, exact: Unrounded) -> Number {
  claim result.format == self and not result.is_error()
  claim result.sign() == if is_negative { -1 } else { 1 }
  claim @is_between_midpoints(Int(result.word).abs(), exact.place())

  word = @encode(exact)
  Number { format: self, word: if is_negative { -word } else { word } }
}

// Returns the word of the nearest positive number, or of the even pattern if two are as near.
inline fn Format.encode(self, exact: Unrounded) -> i32 {
  claim result > 0 and @holds(result)
  claim @is_between_midpoints(result, exact.place())

  exponent_bits = Int(@exponent_bits)
  run = @run_of(exact.binade)
  extra_run = max(run, -run - 1)      // The length of the run, less 1
  room = Int(@width) - 3 - extra_run  // The bits that are left after the run and its closing bit
  if room < 0 {
    proof ends_are_nearest(self, exact)
    return if run < 0 { @smallest().word } else { @largest().word }
  }

  tail = Unrounded { ..exact, binade: exact.binade - @scale }.tail(exponent_bits)
  below = @truncate(run, extra_run, tail)
  lost = tail <<% room
  midpoint = midpoints[max(exponent_bits - room, 0)]
  goes_up = lost > midpoint - u64(below & 1)
  proof rounding_up_is_right(self, exact, below, goes_up)
  @word_of(below + Int(goes_up))
}

// What the run stands for in the numbers of this binade.
inline fn Format.run_of(self, binade: Binade) -> Int { (binade - @scale) >> Int(@exponent_bits) }

// Returns what follows the run, which is the exponent and then the fraction, at the top of a u64.
inline fn Unrounded.tail(self, exponent_bits: Int) -> u64 {
  require 0 <= exponent_bits <= max_exponent_bits

  u64.wrap((@binade <<% wide_point) | @fraction) <<% (max_exponent_bits - exponent_bits)
}

// Returns the pattern that has this run, and as much of the tail as fits.
inline fn Format.truncate(self, run: Int, extra_run: Int, tail: u64) -> Int {
  proved require extra_run == max(run, -run - 1), extra_run <= Int(@width) - 3
  claim 0 < result < @largest_bits() and @has_next(result * @step())
  claim level(u32(result * @step())) == kept_level(run, tail, @room(run))

  // The body starts with 10 or 01, and a signed shift repeats its first bit to make the run.
  start = Int.min_value() ^ ((run >> 63) & (3 <<% 62))
  body = (start | Int(tail >> 2)) >> extra_run
  prove Int(u64.wrap(body) >> 33) == first_word(run) + (Int(tail >> 35) >> extra_run)

  pattern = Int(u64.wrap(body) >> (65 - Int(@width)))
  proof truncating_keeps_level(self, run, tail, body, pattern)
  pattern
}

// What the lost bits of a tail are when its value is halfway between two numbers, for each count of
// exponent bits among them. With none, that's a single 1. With n, the numbers are powers of two
// that are 2^n binades apart, so the midpoint is in the last of those binades, with a fraction of
// 2^-(2^n).
const midpoints: [u64; max_exponent_bits + 1] = [
  0b1 << 63,
  0b1_01 << 61,
  0b11_0001 << 58,
  0b111_00000001 << 53,
  0b1111_00000000_00000001 << 44,
  0b11111_00000000_00000000_00000000_00000001 << 27,
]
