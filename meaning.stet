// What the claims mean by a value. It follows README.md, and uses none of the code that it judges,
// apart from `Number.bits`, and `from_float` to say what a sample's values round to. None of this
// is compiled.

part of tapered

// A claim has only whole numbers, so it counts each value in units of 2^-8192. That's far less than
// any number, product or float needs.
const lowest_exponent = -8192

// The value 2^exponent.
pub spec fn two_to(exponent: Int) -> Int {
  opaque

  claim result > 0

  Int(2).power(exponent - lowest_exponent)
}

// The exact value of a number. The error value has none, and counts as 0.
pub spec fn Number.value(self) -> Int {
  opaque

  if @bits() == 0 or @bits() == -(1 << (@format.width - 1)) {
    0
  } else if @bits() < 0 {
    -@format.fields(-@bits()).value(@format)
  } else {
    @format.fields(@bits()).value(@format)
  }
}

// Whether a number is the right rounding of the exact answer numerator / denominator. It has the
// answer's sign, so it's only zero if the answer is. No other nonzero number is nearer, and if one
// is as near, this one has the even pattern.
pub spec fn Number.is_rounding_of(self, numerator: Int, denominator: Int) -> Bool {
  opaque

  denominator > 0
    and not @is_error()
    and @value().sign() == numerator.sign()
    and every other: Number {
      if other.format == @format and other != self and other.value() != 0 {
        @beats(
          (@value() * denominator - numerator).abs(),
          (other.value() * denominator - numerator).abs(),
        )
      }
    }
}

// The same for the square root of a value that isn't negative. A root may not be a fraction, so
// this compares squares: the root is on this number's side of the midpoint to any other.
pub spec fn Number.is_root_of(self, square: Int) -> Bool {
  opaque

  twice_root_squared = 4 * square * two_to(0)
  not @is_error() and @value().sign() == square.sign() and every other: Number {
    if other.format == @format and other != self and other.value() > 0 {
      twice_midpoint = @value() + other.value()
      if @value() < other.value() {
        @beats(twice_root_squared, twice_midpoint * twice_midpoint)
      } else {
        @beats(twice_midpoint * twice_midpoint, twice_root_squared)
      }
    }
  }
}

// Whether a number's amount is less than another's, or as much with an even pattern.
spec fn Number.beats(self, own: Int, other: Int) -> Bool {
  own < other or (own == other and @bits() % 2 == 0)
}

// The sum of the first `count` products.
pub spec fn exact_dot(xs: [Number], ys: [Number], count: Int) -> Int {
  require count <= xs.size, count <= ys.size
  decreases count

  if count <= 0 { return 0 }
  exact_dot(xs, ys, count - 1) + xs[count - 1].value() * ys[count - 1].value()
}

// What a positive pattern has after its sign.
spec data Fields { run: Int, exponent: Int, fraction: Int, fraction_bits: Int }
  where fraction_bits >= 0

// 2^(scale + run * 2^exponent_bits + exponent) * 1.fraction
spec fn Fields.value(self, format: Format) -> Int {
  binade = format.scale + @run * (1 << Int(format.exponent_bits)) + @exponent
  ((1 << @fraction_bits) + @fraction) * two_to(binade - @fraction_bits)
}

spec fn Format.fields(self, pattern: Int) -> Fields {
  body_bits = Int(@width) - 1
  first = bit_at(pattern, body_bits - 1)
  length = run_length(pattern, body_bits, first)

  // The rest comes after the run's closing bit. Exponent bits that don't fit count as zeros.
  rest_bits = max(body_bits - length - 1, 0)
  rest = low_bits(pattern, rest_bits) << max(Int(@exponent_bits) - rest_bits, 0)
  fraction_bits = max(rest_bits - Int(@exponent_bits), 0)
  Fields {
    run: if first == 1 { length - 1 } else { -length },
    exponent: rest >> fraction_bits,
    fraction: low_bits(rest, fraction_bits),
    fraction_bits,
  }
}

// How many times a bit is repeated at the top of a pattern's lowest `count` bits.
spec fn run_length(pattern: Int, count: Int, bit: Int) -> Int {
  decreases count
  claim 0 <= result <= max(count, 0)

  if count <= 0 or bit_at(pattern, count - 1) != bit { return 0 }
  1 + run_length(pattern, count - 1, bit)
}

spec fn bit_at(n: Int, at: Int) -> Int {
  require at >= 0

  (n >> at) & 1
}

spec fn low_bits(n: Int, count: Int) -> Int {
  require count >= 0

  n & ((1 << count) - 1)
}

// The example in README.md.
pub proof fn example_is_ten(x: Number) {
  require x.format == Format { width: 8, exponent_bits: 1 }, x.bits() == 0b0_110_1_010
  claim x.value() == 10 * two_to(0)
}

// The same pattern at a scale of 10.
pub proof fn scaled_example(x: Number) {
  require x.format == Format { width: 8, exponent_bits: 1, scale: 10 }, x.bits() == 0b0_110_1_010
  claim x.value() == 10240 * two_to(0)

  two_to_shifts(0, 10)
}

// The exact value of a finite float, as IEEE 754 lays it out.
pub spec fn float_value(x: F64) -> Int {
  opaque

  biased_exponent = low_bits(Int(x.bits() >> 52), 11)
  fraction = Int(x.bits() % (1 << 52))
  size = if biased_exponent == 0 {
    fraction * two_to(-1074)
  } else {
    ((1 << 52) + fraction) * two_to(biased_exponent - 1075)
  }

  if x < 0.0 { -size } else { size }
}

// A check on that definition.
pub proof fn float_example() {
  claim float_value(-10.0) == -10 * two_to(0)

  two_to_shifts(-49, 49)
}

// An exact relative error.
pub spec data Fraction { numerator: Int, denominator: Int } where numerator >= 0 and denominator > 0

pub spec fn Fraction.is_at_most(self, other: Fraction) -> Bool {
  opaque

  @numerator * other.denominator <= other.numerator * @denominator
}

pub spec fn Fraction.equals(self, other: Fraction) -> Bool {
  @is_at_most(other) and other.is_at_most(self)
}

// Whether a float is what `divide_to_float` makes of this fraction, or infinity if that overflows.
pub spec fn Fraction.is_reported_as(self, reported: F64) -> Bool {
  opaque

  any top: Integer {
    any bottom: Integer {
      top.value() >= 0
        and bottom.value() > 0
        and @equals(Fraction { numerator: top.value(), denominator: bottom.value() })
        and identical(reported, top.divide_to_float(bottom) else F64.infinity())
    }
  }
}

// The relative error |rounded - value| / |value|. A zero has none.
pub spec fn Format.error_on(self, x: F64) -> Fraction {
  opaque

  value = float_value(x)
  if value == 0 { return Fraction { numerator: 0, denominator: 1 } }
  Fraction { numerator: (@from_float(x).value() - value).abs(), denominator: value.abs() }
}

// Whether no value in a sample has a larger error than the one at this position.
pub spec fn Format.is_worst_at(self, sample: [F64], at: Int) -> Bool {
  0 <= at < sample.size and every x in sample { @error_on(x).is_at_most(@error_on(sample[at])) }
}

// Whether a finite float's size is from 2^-1022 to 2^1022, where the numbers of every format are.
pub spec fn is_reachable(x: F64) -> Bool {
  opaque

  two_to(-1022) <= float_value(x).abs() <= two_to(1022)
}

// A check on that definition.
pub proof fn numbers_are_reachable(x: Number) {
  require not x.is_zero(), not x.is_error()
  claim is_reachable(x.to_float())

  special_numbers(x.format)
  patterns_sort_as_values(x.format.smallest(), x.abs())
  patterns_sort_as_values(x.abs(), x.format.largest())
  two_to_rises(-1022, x.format.lowest_binade())
  two_to_rises(x.format.highest_binade(), 1022)
}

// Whether a format's worst error on a sample's reachable values is at most another's. It is if
// there are none.
pub spec fn Format.is_as_good_on_reachable(self, other: Format, sample: [F64]) -> Bool {
  opaque

  every x in sample {
    if is_reachable(x) {
      any bad in sample {
        is_reachable(bad) and @error_on(x).is_at_most(other.error_on(bad))
      }
    }
  }
}

// floor(log2 |x|), for a finite float that isn't zero.
pub spec fn floor_log2(x: F64) -> Int {
  opaque

  biased_exponent = low_bits(Int(x.bits() >> 52), 11)
  fraction = Int(x.bits() % (1 << 52))
  if biased_exponent == 0 { fraction.bit_width() - 1075 } else { biased_exponent - 1023 }
}

// A check on that definition.
pub proof fn floor_log2_is_right(x: F64) {
  require x.is_finite(), x != 0.0
  claim two_to(floor_log2(x)) <= float_value(x).abs() < two_to(floor_log2(x) + 1)

  binade_is_floor_log2(x)
  two_to_shifts(floor_log2(x) - wide_point, wide_point)
  two_to_shifts(floor_log2(x), 1)
}

// Twice a sample's middle, which is the mean of the least and the greatest floor(log2 |x|) over its
// nonzero values, or 0 if there are none.
pub spec fn doubled_middle(sample: [F64]) -> Int {
  opaque

  logs = sample.filter(x => x != 0.0).map(x => floor_log2(x))
  (logs.min() else 0) + (logs.max() else 0)
}

// Whether a scale is nearer to the middle than another, or as near and no lower.
// Here and below, `twice_middle` is a sample's `doubled_middle`. Callers can use that label, so it
// keeps its name.
pub spec fn is_preferred(scale: Int, other: Int, twice_middle: Int) -> Bool {
  distance = (2 * scale - twice_middle).abs()
  other_distance = (2 * other - twice_middle).abs()
  distance < other_distance or (distance == other_distance and scale >= other)
}

// Whether a format whose worst error is `worst` is at least as good as one of another scale. The
// other has a value with more error, or has one with as much and loses the tie.
pub spec fn Format.outdoes(
  self,
  worst: Fraction,
  other: Format,
  sample: [F64],
  twice_middle: Int,
) -> Bool {
  opaque

  any x in sample {
    if is_preferred(@scale, other.scale, twice_middle) {
      worst.is_at_most(other.error_on(x))
    } else {
      not other.error_on(x).is_at_most(worst)
    }
  }
}

// Whether that holds against every scale of its width and setting.
pub spec fn Format.has_best_scale(self, worst: Fraction, sample: [F64], twice_middle: Int) -> Bool {
  opaque

  every other: Format {
    if other.width == @width and other.exponent_bits == @exponent_bits {
      @outdoes(worst, other, sample, twice_middle)
    }
  }
}

// Whether a text is one of the words for the error value.
pub spec fn is_error_word(text: [u8]) -> Bool {
  word = after_sign(text)
  text == "error"
    or word.equals_no_case_ascii("nan")
    or word.equals_no_case_ascii("inf")
    or word.equals_no_case_ascii("infinity")
}

// The value units * 10^exponent.
pub spec data Written { units: Int, exponent: Int }

// That value is numerator / denominator. `power` gives 1 for a negative exponent.
pub spec fn Written.numerator(self) -> Int { @units * Int(10).power(@exponent) }

pub spec fn Written.denominator(self) -> Int { Int(10).power(-@exponent) }

// Whether it's within one part in 2^32 of a value.
pub spec fn Written.is_near(self, value: Int) -> Bool {
  target = value * @denominator()
  (@numerator() * two_to(0) - target).abs() * (1 << 32) <= target.abs()
}

// What a decimal text says, or none for any other text. `parsed_int` takes an optional sign and one
// or more digits.
pub spec fn written_in(text: [u8]) -> Written? {
  opaque

  body = after_sign(text)
  mark = body.find_in(ascii_set("eE")) else body.size
  (whole, after_point) = body[..mark].cut('.')
  fraction = after_point else []
  digits = whole + fraction
  if digits.size == 0 or not are_digits(digits) { return none }

  size = value_of_digits(digits, 10)
  exponent = if mark == body.size { 0 } else { try parsed_int(body[mark + 1..]) }
  Written { units: if text[0] == '-' { -size } else { size }, exponent: exponent - fraction.size }
}

spec fn after_sign(text: [u8]) -> [u8] {
  if text.size > 0 and (text[0] == '+' or text[0] == '-') { text[1..] } else { text }
}

spec fn are_digits(text: [u8]) -> Bool {
  every c in text { '0' <= c <= '9' }
}

// A check on that definition.
pub proof fn written_example() {
  claim written_in("-01.5E+3") is some(written) and written.units == -15 and written.exponent == 2
}
