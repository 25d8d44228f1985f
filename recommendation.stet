// Measures each exponent setting on a sample, and picks the best.
//
// Errors are compared exactly. As floats, those of values far above a format's range would all be
// 1, and those far below it infinite, so that a worse setting could tie with a better one.

part of tapered

// `worst_error` is the largest |rounded - value| / |value| in the sample, to the nearest F64, and
// `worst_at` is the position of a value that has it. A zero has no error.
pub data Measurement { format: Format, worst_error: F64, worst_at: Size }

// There's a measurement for each setting, in order from 0 exponent bits.
pub data Recommendation { format: Format, measurements: List<Measurement> }

pub type SampleError = empty | not_finite(Size)

SampleError is Shown {
  fn text(self) -> Text {
    match self {
      :empty => "the sample is empty"
      :not_finite(at) => "the sample's value at position {at} isn't finite"
    }
  }
}

// Recommends the format of this width that has the smallest worst relative error on the sample. Of
// several that tie, it's the one with the fewest exponent bits.
pub fn recommend(width: Width, sample: [F64]) -> Recommendation fails SampleError {
  claim fails == (sample.is_empty() or sample.any(x => not x.is_finite()))
  claim if succeeds {
    result.format.width == width and every other: Format {
      if other.width == width {
        result.format.worst_error(sample).0.is_at_most(other.worst_error(sample).0)
      }
    }
  }

  if sample.is_empty() { fail :empty }
  if sample.find_where(x => not x.is_finite()) is some(at) { fail :not_finite(at) }

  var measurements = List<Measurement>(), errors = List<RelativeError>()
  for exponent_bits in 0..max_exponent_bits + 1 {
    // Each setting so far has its measurement and its exact error, at its own position.
    invariant measurements.size == exponent_bits and errors.size == exponent_bits
    invariant every bits in 0..exponent_bits {
      measurements[bits].format == Format { width, exponent_bits: u8(bits) }
        and errors[bits] == measurements[bits].format.worst_error(sample).0
    }

    format = Format { width, exponent_bits: u8(exponent_bits) }
    (error, worst_at) = format.worst_error(sample)
    measurements.push(Measurement { format, worst_error: error.to_float(), worst_at })
    errors.push(error)
  }

  // So every format of this width has been measured.
  prove every other: Format {
    if other.width == width { errors[other.exponent_bits] == other.worst_error(sample).0 }
  }

  Recommendation { format: measurements[find_smallest(errors)].format, measurements }
}

fn find_smallest(errors: [RelativeError]) -> Size {
  require not errors.is_empty()
  claim result < errors.size and every error in errors { errors[result].is_at_most(error) }

  var best = 0
  for at, error in errors {
    // No error so far is below the best one.
    invariant every i in 0..at { errors[best].is_at_most(errors[i]) }

    if error.is_below(errors[best]) { best = at }
  }

  best
}

// The worst error belongs to the highest or the lowest ratio of a rounded value to the original.
// Ratios are cheap to compare, so only those two need big numbers.
simd fn Format.worst_error(self, sample: [F64]) -> (RelativeError, Size) {
  proved require every x in sample { x.is_finite() }

  var highest = no_change, highest_at = 0, lowest = no_change, lowest_at = 0

  // An estimate is a ratio that's been rounded once, so if two differ, they're in the right order.
  var high_estimate = 1.0, low_estimate = 1.0
  for at, x in sample {
    if x == 0.0 { continue }

    original = float_magnitude(x)
    ratio = Ratio { rounded: decode(u32(@encode(original)), @exponent_bits), original }
    proof decoded_scale_fits(self, u32(@encode(original)))
    estimate = ratio.rounded.to_float() / x.abs()
    if low_estimate < estimate < high_estimate { continue }

    if ratio.is_above(highest) { (highest, highest_at, high_estimate) = (ratio, at, estimate) }
    if lowest.is_above(ratio) { (lowest, lowest_at, low_estimate) = (ratio, at, estimate) }
  }

  over = highest.error()
  under = lowest.error()
  if over.is_below(under) { (under, lowest_at) } else { (over, highest_at) }
}

// The exact quotient rounded / original.
type Ratio { rounded: Magnitude, original: Unrounded }

const no_change = Ratio {
  rounded: Magnitude { scale: 0, significand: 1 << point },
  original: Unrounded { scale: 0, fraction: 0 },
}

inline fn Ratio.is_above(self, other: Ratio) -> Bool {
  left = i128(@rounded.significand) * other.original.significand()
  right = i128(other.rounded.significand) * @original.significand()

  // Neither product can be four times the other, so a larger gap decides as a gap of 2 does.
  gap = (@rounded.scale - @original.scale) - (other.rounded.scale - other.original.scale)
  left << (2 + gap.clamp(-2, 2)) > right << 2
}

fn Ratio.error(self) -> RelativeError {
  gap = (@rounded.scale - point) - (@original.scale - wide_point)
  rounded = Nat.from_u64(u64(@rounded.significand)).shl(max(gap, 0))
  original = Nat.from_u64(u64(@original.significand())).shl(max(-gap, 0))
  RelativeError { difference: rounded.to_integer().sub(original.to_integer()).magnitude, original }
}

// The exact quotient difference / original.
type RelativeError { difference: Nat, original: Nat } where not original.is_zero()

spec fn RelativeError.is_at_most(self, other: RelativeError) -> Bool {
  opaque

  @difference.value() * other.original.value() <= other.difference.value() * @original.value()
}

fn RelativeError.is_below(self, other: RelativeError) -> Bool {
  claim result == not other.is_at_most(self)

  @difference.mul(other.original).compare(other.difference.mul(@original)) < 0
}

// The error of a value that's far below the smallest number can be too large for an F64.
fn RelativeError.to_float(self) -> F64 {
  @difference.to_integer().divide_to_float(@original.to_integer()) else F64.infinity()
}
