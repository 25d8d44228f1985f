// A slow, plain statement of the format in exact arithmetic. It shares no code with the package,
// and only takes a number's format and bits from it, and what a sample's values round to.
import big { Integer }
import tapered { Format, Number }

// The value units * 2^exponent.
pub data Exact { units: Integer, exponent: Int }

pub fn Exact.of(units: Int, exponent: Int = 0) -> Exact {
  Exact { units: Integer.from_int(units), exponent }
}

pub fn Exact.of_float(x: F64) -> Exact {
  (fraction, exponent) = x.frexp()
  Exact.of(fraction.ldexp(53).to_int() else panic("the float isn't finite"), exponent - 53)
}

pub fn Exact.neg(self) -> Exact { Exact { units: @units.neg(), exponent: @exponent } }

pub fn Exact.abs(self) -> Exact { Exact { units: @units.abs(), exponent: @exponent } }

pub fn Exact.add(self, other: Exact) -> Exact {
  exponent = min(@exponent, other.exponent)
  units = @units.shl(@exponent - exponent).add(other.units.shl(other.exponent - exponent))
  Exact { units, exponent }
}

pub fn Exact.mul(self, other: Exact) -> Exact {
  Exact { units: @units.mul(other.units), exponent: @exponent + other.exponent }
}

pub fn Exact.sign(self) -> Int { @units.sign() }

// Returns -1, 0 or 1.
pub fn Exact.compare(self, other: Exact) -> Int { @add(other.neg()).sign() }

pub fn largest_pattern(format: Format) -> Int { 2.pow(Int(format.width) - 1) - 1 }

pub fn largest_scale(width: Int, exponent_bits: Int) -> Int {
  1022 - (width - 2) * 2.pow(exponent_bits)
}

pub fn is_error_value(number: Number) -> Bool { number.bits() < -largest_pattern(number.format) }

pub fn value(number: Number) -> Exact { pattern_value(number.format, number.bits()) }

// Reads a pattern one bit at a time.
fn pattern_value(format: Format, pattern: Int) -> Exact {
  require pattern.abs() <= largest_pattern(format)

  if pattern == 0 { return Exact.of(0) }
  if pattern < 0 { return pattern_value(format, -pattern).neg() }

  digits = pattern.to_radix(2, Int(format.width) - 1)
  run_length = digits.bytes.find_where(digit => digit != digits[0]) else digits.size
  var exponent = if digits[0] == '1' { run_length - 1 } else { -run_length }
  var at = run_length + 1, significand = 1
  for _ in 0..Int(format.exponent_bits) {
    exponent = 2 * exponent + Int(digits.get(at) == '1')
    at += 1
  }

  while at < digits.size {
    significand = 2 * significand + Int(digits[at] == '1')
    exponent -= 1
    at += 1
  }

  Exact.of(significand, exponent + format.scale)
}

// Whether a number is the right rounding of an answer. The answer is given by how it compares with
// any other value, so that it can be a quotient or a root.
pub fn is_rounding_by(number: Number, compare_answer: fn(Exact) -> Int) -> Bool {
  if is_error_value(number) { return false }

  sign = compare_answer(Exact.of(0))
  if sign != number.bits().sign() { return false }
  if sign == 0 { return true }

  // No neighbor may be nearer, or as near with an even pattern. Zero and the error value don't
  // count.
  for step in [-1, 1] {
    neighbor = number.bits() + step
    if neighbor == 0 or neighbor.abs() > largest_pattern(number.format) { continue }

    sum = value(number).add(pattern_value(number.format, neighbor))
    side = compare_answer(Exact { ..sum, exponent: sum.exponent - 1 })
    if side == step or (side == 0 and neighbor % 2 == 0) { return false }
  }

  true
}

pub fn is_rounding_of(number: Number, answer: Exact) -> Bool {
  is_rounding_by(number, other => answer.compare(other))
}

// The relative error difference / original.
pub data RelativeError { difference: Exact, original: Exact }

pub fn RelativeError.compare(self, other: RelativeError) -> Int {
  @difference.mul(other.original).compare(other.difference.mul(@original))
}

pub fn error_of(format: Format, x: F64) -> RelativeError {
  if x == 0.0 {
    return RelativeError { difference: Exact.of(0), original: Exact.of(1) }
  }

  original = Exact.of_float(x)
  RelativeError {
    difference: value(format.from_float(x)).add(original.neg()).abs(),
    original: original.abs(),
  }
}

// Whether no other float is nearer to an error. Infinity stands where 2^1024 would be.
pub fn RelativeError.is_nearest(self, reported: F64) -> Bool {
  for step in [-1, 1] {
    neighbor = reported.nextafter(F64(step) * F64.infinity())
    if neighbor == reported { continue }

    ends = [reported, neighbor].map(x => if x.is_finite() {
      Exact.of_float(x)
    } else {
      Exact.of(1, 1024)
    })

    midpoint = RelativeError { difference: ends[0].add(ends[1]), original: Exact.of(2) }
    if @compare(midpoint) == step { return false }
  }

  true
}

pub fn worst_error(format: Format, sample: [F64]) -> RelativeError {
  var worst = error_of(format, 0.0)
  for x in sample {
    error = error_of(format, x)
    if error.compare(worst) > 0 { worst = error }
  }

  worst
}

// The formats that have the smallest worst error, in the order that they were given.
pub fn least_worst(formats: [Format], sample: [F64]) -> List<Format> {
  var least = worst_error(formats[0], sample), best = List<Format>()
  for format in formats {
    error = worst_error(format, sample)
    order = error.compare(least)
    if order < 0 { (least, best) = (error, []) }
    if order <= 0 { best.push(format) }
  }

  best
}

// Measures every scale on every value, with the scales in the order that breaks ties.
pub fn at_best_scale(width: Int, exponent_bits: Int, sample: [F64]) -> Format {
  logs = sample.filter(x => x != 0.0).map(x => x.frexp().1 - 1).sorted()
  doubled_middle = if logs.is_empty() { 0 } else { logs[0] + logs[logs.size - 1] }
  limit = largest_scale(width, exponent_bits)
  formats = List
    .filled_by(2 * limit + 1, i => i - limit)
    .sorted_by(scale => ((2 * scale - doubled_middle).abs(), -scale))
    .map(scale => Format { width: u8(width), exponent_bits: u8(exponent_bits), scale: i16(scale) })

  least_worst(formats, sample)[0]
}

// Of the formats that `recommend_scaled` reports, the first that has the smallest worst error on
// the whole sample, and then on its reachable values.
pub fn best_reported(formats: [Format], sample: [F64]) -> Format {
  reachable = sample.filter(x => (1.0).ldexp(-1022) <= x.abs() <= (1.0).ldexp(1022))
  least_worst(least_worst(formats, sample), reachable)[0]
}

// What a text says. A decimal is units * 10^exponent.
pub type Reading = refused | error | decimal(Integer, Integer)

// Reads a text one byte at a time.
pub fn reading_of(text: Str) -> Reading {
  var at = 0
  sign = read_sign(text, edit at)
  if text == "error" or text[at..].lower_ascii() is "nan" | "inf" | "infinity" { return :error }

  var units = Integer.from_int(0), exponent = Integer.from_int(0), places = 0
  whole_digits = read_digits(text, edit at, edit units)
  if text.get(at) == '.' {
    at += 1
    places = read_digits(text, edit at, edit units)
  }

  if whole_digits + places == 0 { return :refused }

  if text.get(at) is some('e' | 'E') {
    at += 1
    exponent_sign = read_sign(text, edit at)
    if read_digits(text, edit at, edit exponent) == 0 { return :refused }
    exponent = exponent.mul_int(exponent_sign)
  }

  if at < text.size { :refused } else { :decimal(units.mul_int(sign), exponent.sub_int(places)) }
}

fn read_sign(text: Str, edit at: Int) -> Int {
  if text.get(at) is not some('+' | '-') { return 1 }

  at += 1
  if text[at - 1] == '-' { -1 } else { 1 }
}

// Appends a run of digits to a number, and returns how many there were.
fn read_digits(text: Str, edit at: Int, edit number: Integer) -> Int {
  start = at
  while text.get(at) is some(c) and '0' <= c <= '9' {
    number = number.mul_int(10).add_int(c - '0')
    at += 1
  }

  at - start
}

// Whether a reader gave the right answer for a text.
pub fn is_reading_of(answer: Number?, text: Str) -> Bool {
  reading = reading_of(text)
  number = answer else return reading is :refused
  :decimal(units, exponent) = reading else return reading is :error and is_error_value(number)

  // A power beyond this is too large to work out, and the value is out of range either way.
  limit = text.size + 400
  power = (exponent.to_int() else exponent.sign() * limit).clamp(-limit, limit)
  ten = Integer.from_int(10)
  numerator = Exact { units: units.mul(ten.pow(max(power, 0))), exponent: 0 }
  denominator = Exact { units: ten.pow(max(-power, 0)), exponent: 0 }
  is_rounding_by(number, other => numerator.compare(other.mul(denominator)))
}
