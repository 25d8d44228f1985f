// A slow, plain statement of the format in exact arithmetic. It shares no code with the package,
// and only takes a number's format and bits from it, and what a sample's values round to.
import big { Integer }
import random { Rng }
import tapered { Format, Number }

// The value units * 2^exponent.
pub data Exact { units: Integer, exponent: Int }

pub fn Exact.of(units: Int, exponent: Int = 0) -> Exact {
  Exact { units: Integer.from_int(units), exponent }
}

pub fn Exact.of_float(x: F64) -> Exact {
  (fraction, exponent) = x.frexp()
  Exact.of(fraction.ldexp(53).to_int() else panic("the float isn't finite"), exponent - 53)
}

pub fn Exact.neg(self) -> Exact { Exact { units: @units.neg(), exponent: @exponent } }

pub fn Exact.abs(self) -> Exact { Exact { units: @units.abs(), exponent: @exponent } }

pub fn Exact.add(self, other: Exact) -> Exact {
  exponent = min(@exponent, other.exponent)
  units = @units.shl(@exponent - exponent).add(other.units.shl(other.exponent - exponent))
  Exact { units, exponent }
}

pub fn Exact.mul(self, other: Exact) -> Exact {
  Exact { units: @units.mul(other.units), exponent: @exponent + other.exponent }
}

pub fn Exact.sign(self) -> Int { @units.sign() }

// Returns -1, 0 or 1.
pub fn Exact.compare(self, other: Exact) -> Int { @add(other.neg()).sign() }

pub fn largest_pattern(format: Format) -> Int { 2.pow(Int(format.width) - 1) - 1 }

pub fn is_error(number: Number) -> Bool { number.bits() < -largest_pattern(number.format) }

pub fn value(number: Number) -> Exact { pattern_value(number.format, number.bits()) }

// Reads a pattern one bit at a time.
fn pattern_value(format: Format, pattern: Int) -> Exact {
  require pattern.abs() <= largest_pattern(format)

  if pattern == 0 { return Exact.of(0) }
  if pattern < 0 { return pattern_value(format, -pattern).neg() }

  digits = pattern.to_radix(2, Int(format.width) - 1)
  run_length = digits.bytes.find_where(digit => digit != digits[0]) else digits.size
  var exponent = if digits[0] == '1' { run_length - 1 } else { -run_length }
  var at = run_length + 1, significand = 1
  for _ in 0..Int(format.exponent_bits) {
    exponent = 2 * exponent + Int(digits.get(at) == '1')
    at += 1
  }

  while at < digits.size {
    significand = 2 * significand + Int(digits[at] == '1')
    exponent -= 1
    at += 1
  }

  Exact.of(significand, exponent + format.scale)
}

// Whether a number is the right rounding of an answer. The answer is given by how it compares with
// any other value, so that it can be a quotient or a root.
pub fn is_rounding_by(number: Number, compare_answer: fn(Exact) -> Int) -> Bool {
  if is_error(number) { return false }

  sign = compare_answer(Exact.of(0))
  if sign != number.bits().sign() { return false }
  if sign == 0 { return true }

  // No neighbor may be nearer, or as near with an even pattern. Zero and the error value don't
  // count.
  for step in [-1, 1] {
    neighbor = number.bits() + step
    if neighbor == 0 or neighbor.abs() > largest_pattern(number.format) { continue }

    sum = value(number).add(pattern_value(number.format, neighbor))
    side = compare_answer(Exact { ..sum, exponent: sum.exponent - 1 })
    if side == step or (side == 0 and neighbor % 2 == 0) { return false }
  }

  true
}

pub fn is_rounding_of(number: Number, answer: Exact) -> Bool {
  is_rounding_by(number, other => answer.compare(other))
}

pub fn format_of(width: Int, exponent_bits: Int, scale: Int = 0) -> Format {
  Format.of(width, exponent_bits, scale) else panic("there's no such format")
}

pub fn number_of(format: Format, bits: Int) -> Number {
  format.from_bits(bits) else panic("the pattern doesn't fit")
}

pub fn formats_up_to(max_width: Int) -> List<Format> {
  var formats = List<Format>()
  for width in 6..=max_width {
    for exponent_bits in 0..=5 { formats.push(format_of(width, exponent_bits)) }
  }

  formats
}

pub fn largest_scale(width: Int, exponent_bits: Int) -> Int {
  1022 - (width - 2) * 2.pow(exponent_bits)
}

// Each width and setting with no scale, with an odd one, and with the two that are furthest out.
pub fn scaled_formats_up_to(max_width: Int) -> List<Format> {
  formats_up_to(max_width).flat_map(format => {
    limit = largest_scale(format.width, format.exponent_bits)
    [0, 3, -limit, limit].map(scale => format_of(format.width, format.exponent_bits, scale))
  })
}

// Each width and setting with no scale, and with a random one.
pub fn random_formats(edit rng: Rng) -> List<Format> {
  var formats = formats_up_to(32)
  for format in formats_up_to(32) { formats.push(at_random_scale(format, edit rng)) }
  formats
}

pub fn random_format(edit rng: Rng) -> Format {
  at_random_scale(format_of(rng.between(6, 32), rng.between(0, 5)), edit rng)
}

// It favors the scales that are furthest out, and those that leave 1 in or near the range.
pub fn at_random_scale(format: Format, edit rng: Rng) -> Format {
  limit = largest_scale(format.width, format.exponent_bits)
  size = match rng.below(4) {
    0 => limit
    1 => rng.between(0, limit)
    else => rng.between(0, min(limit, 2 * (1022 - limit)))
  }

  format_of(format.width, format.exponent_bits, if rng.chance(0.5) { -size } else { size })
}

// Any width and setting, at the allowed scale that's nearest to this one.
pub fn random_format_near(scale: Int, edit rng: Rng) -> Format {
  (width, exponent_bits) = (rng.between(6, 32), rng.between(0, 5))
  limit = largest_scale(width, exponent_bits)
  format_of(width, exponent_bits, scale.clamp(-limit, limit))
}

// Every number but the error value, in the order of their patterns.
pub fn real_numbers(format: Format) -> List<Number> {
  largest = largest_pattern(format)
  List.filled_by(2 * largest + 1, i => number_of(format, i - largest))
}

// Any number but the error value. Uniform patterns would almost never have a long run or a short
// fraction, and those are where the edge cases and ties are.
pub fn random_number(format: Format, edit rng: Rng) -> Number {
  largest = largest_pattern(format)
  body_bits = Int(format.width) - 1
  var bits = rng.below(largest + 1)
  if rng.chance(0.5) { bits >>= rng.below(body_bits) }
  if rng.chance(0.5) { bits = largest - bits }
  if rng.chance(0.3) { bits = bits.round_down(1 << rng.below(body_bits)) }
  number_of(format, if rng.chance(0.5) { -bits } else { bits })
}

// The relative error difference / original.
pub data Error { difference: Exact, original: Exact }

pub fn Error.compare(self, other: Error) -> Int {
  @difference.mul(other.original).compare(other.difference.mul(@original))
}

pub fn error_of(format: Format, x: F64) -> Error {
  if x == 0.0 {
    return Error { difference: Exact.of(0), original: Exact.of(1) }
  }

  original = Exact.of_float(x)
  Error {
    difference: value(format.from_float(x)).add(original.neg()).abs(),
    original: original.abs(),
  }
}

// Whether no other float is nearer to an error. Infinity stands where 2^1024 would be.
pub fn Error.is_nearest(self, reported: F64) -> Bool {
  for step in [-1, 1] {
    neighbor = reported.nextafter(F64(step) * F64.infinity())
    if neighbor == reported { continue }

    ends = [reported, neighbor].map(x => if x.is_finite() {
      Exact.of_float(x)
    } else {
      Exact.of(1, 1024)
    })

    midpoint = Error { difference: ends[0].add(ends[1]), original: Exact.of(2) }
    if @compare(midpoint) == step { return false }
  }

  true
}

// What a text says. A decimal is units * 10^exponent.
pub type Reading = refused | error | decimal(Integer, Integer)

// Reads a text one byte at a time.
pub fn reading_of(text: Str) -> Reading {
  var at = 0
  sign = read_sign(text, edit at)
  if text == "error" or text[at..].lower_ascii() is "nan" | "inf" | "infinity" { return :error }

  var units = Integer.from_int(0), exponent = Integer.from_int(0), places = 0
  whole_digits = read_digits(text, edit at, edit units)
  if text.get(at) == '.' {
    at += 1
    places = read_digits(text, edit at, edit units)
  }

  if whole_digits + places == 0 { return :refused }

  if text.get(at) is some('e' | 'E') {
    at += 1
    exponent_sign = read_sign(text, edit at)
    if read_digits(text, edit at, edit exponent) == 0 { return :refused }
    exponent = exponent.mul_int(exponent_sign)
  }

  if at < text.size { :refused } else { :decimal(units.mul_int(sign), exponent.sub_int(places)) }
}

fn read_sign(text: Str, edit at: Int) -> Int {
  if text.get(at) is not some('+' | '-') { return 1 }

  at += 1
  if text[at - 1] == '-' { -1 } else { 1 }
}

// Appends a run of digits to a number, and returns how many there were.
fn read_digits(text: Str, edit at: Int, edit number: Integer) -> Int {
  start = at
  while text.get(at) is some(c) and '0' <= c <= '9' {
    number = number.mul_int(10).add_int(c - '0')
    at += 1
  }

  at - start
}

// Whether a reader gave the right answer for a text.
pub fn is_reading_of(answer: Number?, text: Str) -> Bool {
  reading = reading_of(text)
  number = answer else return reading is :refused
  :decimal(units, exponent) = reading else return reading is :error and is_error(number)

  // A power beyond this is too large to work out, and the value is out of range either way.
  limit = text.size + 400
  power = (exponent.to_int() else exponent.sign() * limit).clamp(-limit, limit)
  ten = Integer.from_int(10)
  numerator = Exact { units: units.mul(ten.pow(max(power, 0))), exponent: 0 }
  denominator = Exact { units: ten.pow(max(-power, 0)), exponent: 0 }
  is_rounding_by(number, other => numerator.compare(other.mul(denominator)))
}
