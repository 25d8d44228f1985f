// Measures a format's worst relative error on a sample.
//
// Errors are kept as exact fractions. As floats, those of values far above a format's range would
// all be 1, and those far below it infinite, so that a worse format could tie with a better one.

part of tapered

// A `Measurement` whose error hasn't been rounded, so that it can be compared with another's.
type ExactMeasurement { format: Format, worst_error: RelativeError, worst_at: Size }

spec fn ExactMeasurement.error(self) -> Fraction { @worst_error.value() }

// Whether this is a true measurement of its format on a sample.
spec fn ExactMeasurement.is_of(self, sample: [F64]) -> Bool {
  @format.is_worst_at(sample, @worst_at) and @error().equals(@format.error_on(sample[@worst_at]))
}

// Finds the largest error in the sample, and the position of a value that has it.
//
// That belongs to the highest or the lowest ratio of a rounded value to the original. Ratios are
// cheap to compare, so only those two need big numbers.
simd fn Format.measure(self, sample: [F64]) -> ExactMeasurement {
  proved require not sample.is_empty(), every x in sample { x.is_finite() }
  claim result.format == self and result.is_of(sample)

  var highest = no_change, highest_at = 0, lowest = no_change, lowest_at = 0

  // This is the worst of the ratios that are near 1.
  var worst_near = no_change
  proof no_change_is_least(@error_on(sample[0]))
  for at, x in sample {
    invariant highest.is_at_least(no_change) and no_change.is_at_least(lowest)
    invariant highest.exact_error().is_at_most(@error_on(sample[highest_at]))
    invariant lowest.exact_error().is_at_most(@error_on(sample[lowest_at]))
    invariant worst_near.is_near() and is_covered(worst_near.exact_error(), lowest, highest)

    // No value so far has more error than both of the two ratios.
    invariant every i in 0..at { is_covered(@error_on(sample[i]), lowest, highest) }

    if x == 0.0 {
      proof zero_has_no_error(self, x, highest.exact_error())
      continue
    }

    original = float_magnitude(x)
    ratio = Ratio { rounded: @magnitude_of(u32(@encode(original))), original }
    proof ratio_has_error(self, x, ratio)

    // Two cheap tests rule out nearly every value.
    if lowest.gap() + 1 < ratio.gap() < highest.gap() - 1 {
      proof gaps_decide(lowest, ratio, highest)
      continue
    }

    if ratio.is_near() {
      if ratio.is_closer(worst_near) {
        proof less_is_covered(ratio.exact_error(), worst_near.exact_error(), lowest, highest)
        continue
      }
    }

    spec (old_lowest, old_highest) = (lowest, highest)
    if ratio.is_above(highest) { (highest, highest_at) = (ratio, at) }
    if lowest.is_above(ratio) { (lowest, lowest_at) = (ratio, at) }
    proof widening_covers(old_lowest, old_highest, ratio, lowest, highest)
    proof cover_widens(worst_near.exact_error(), old_lowest, old_highest, lowest, highest)
    if ratio.is_near() { worst_near = ratio }
  }

  over = highest.error()
  under = lowest.error()
  if over.compare(under) < 0 {
    proof cover_is_worst(self, sample, lowest, highest, under.value(), over.value(), lowest_at)
    ExactMeasurement { format: self, worst_error: under, worst_at: lowest_at }
  } else {
    proof cover_is_worst(self, sample, highest, lowest, over.value(), under.value(), highest_at)
    ExactMeasurement { format: self, worst_error: over, worst_at: highest_at }
  }
}

// The exact quotient rounded / original.
type Ratio { rounded: Magnitude, original: Unrounded }

const no_change = Ratio {
  rounded: Magnitude { binade: 0, significand: 1 << point },
  original: Unrounded { binade: 0, fraction: 0 },
}

// A ratio is within a factor of 2 of 2^gap.
inline fn Ratio.gap(self) -> Int { @rounded.binade - @original.binade }

inline fn Ratio.is_above(self, other: Ratio) -> Bool {
  claim result == not other.is_at_least(self)

  // Neither product can be four times the other, so a larger gap decides as a gap of 2 does.
  shift = 2 + (@gap() - other.gap()).clamp(-2, 2)
  left = i128(@rounded.significand) * other.original.significand()
  right = i128(other.rounded.significand) * @original.significand()
  proof cross_products_compare(self, other, shift)
  left << shift > right << 2
}

// Whether rounding stayed in the original's binade, or went up to the next.
inline fn Ratio.is_near(self) -> Bool { 0 <= @gap() <= 1 }

// How far a near ratio's rounded value is from the original, in the original's last bit.
inline fn Ratio.miss(self) -> Int {
  require @is_near()

  ((@rounded.significand << (wide_point - point + @gap())) - @original.significand()).abs()
}

// Whether one near ratio has a smaller error than another.
inline fn Ratio.is_closer(self, other: Ratio) -> Bool {
  require @is_near(), other.is_near()
  claim if result { @exact_error().is_at_most(other.exact_error()) }

  proof misses_compare(self, other)
  i128(@miss()) * other.original.significand() < i128(other.miss()) * @original.significand()
}

fn Ratio.error(self) -> RelativeError {
  claim result.value().equals(@exact_error())

  gap = @gap() + wide_point - point
  rounded = Nat.from_u64(u64(@rounded.significand)).shl(max(gap, 0))
  original = Nat.from_u64(u64(@original.significand())).shl(max(-gap, 0))
  proof aligning_keeps_error(self, rounded.value(), original.value())
  RelativeError { difference: rounded.to_integer().sub(original.to_integer()).magnitude, original }
}

// The exact quotient difference / original.
type RelativeError { difference: Nat, original: Nat } where not original.is_zero()

spec fn RelativeError.value(self) -> Fraction {
  Fraction { numerator: @difference.value(), denominator: @original.value() }
}

// Returns -1, 0 or 1 if this error is less than the other, equal to it or greater.
fn RelativeError.compare(self, other: RelativeError) -> Int {
  claim (result <= 0) == @value().is_at_most(other.value())
  claim (result >= 0) == other.value().is_at_most(@value())

  @difference.mul(other.original).compare(other.difference.mul(@original))
}

// The error of a value that's far below the smallest number can be too large for an F64.
fn RelativeError.to_float(self) -> F64 {
  claim @value().is_reported_as(result)

  @difference.to_integer().divide_to_float(@original.to_integer()) else F64.infinity()
}
