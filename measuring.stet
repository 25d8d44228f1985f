// Measures a format's worst relative error on a sample.
//
// Errors are kept as exact fractions. As floats, those of values far above a format's range would
// all be 1, and those far below it infinite, so that a worse format could tie with a better one.

part of tapered

// A `Measurement` whose error hasn't been rounded, so that it can be compared with another's.
type ExactMeasurement { format: Format, worst_error: RelativeError, worst_at: Size }

spec fn ExactMeasurement.error(self) -> Fraction { @worst_error.value() }

// Whether this is a true measurement of its format on a sample.
spec fn ExactMeasurement.is_of(self, sample: [F64]) -> Bool {
  @format.is_worst_at(sample, @worst_at) and @error().equals(@format.error_on(sample[@worst_at]))
}

// Finds the largest error in the sample, and the position of a value that has it.
//
// An error is how far the ratio of a rounded value to the original is from 1, so the largest
// belongs to the highest or the lowest ratio. Ratios are cheap to compare, so only those two need
// big numbers. Two cheaper tests skip nearly every value, by showing that one of the two has at
// least its error. That stays true, since they only ever move further from 1.
simd fn Format.measure(self, sample: [F64]) -> ExactMeasurement {
  proved require not sample.is_empty(), every x in sample { x.is_finite() }
  claim result.format == self and result.is_of(sample)

  var highest = no_change, highest_at = 0, lowest = no_change, lowest_at = 0

  // Of the ratios with a small gap that weren't skipped, this has the most error. It has been
  // compared with the highest and the lowest, so one of those has at least as much.
  var worst_small_gap = no_change
  proof no_change_is_least(@error_on(sample[0]))
  for at, x in sample {
    invariant highest.is_at_least(no_change) and no_change.is_at_least(lowest)
    invariant highest.exact_error().is_at_most(@error_on(sample[highest_at]))
    invariant lowest.exact_error().is_at_most(@error_on(sample[lowest_at]))
    invariant worst_small_gap.has_small_gap()
      and is_covered(worst_small_gap.exact_error(), lowest, highest)

    // No value so far has more error than both of the two ratios.
    invariant every i in 0..at { is_covered(@error_on(sample[i]), lowest, highest) }

    if x == 0.0 {
      proof zero_has_no_error(self, x, highest.exact_error())
      continue
    }

    original = float_magnitude(x)
    ratio = Ratio { rounded: @magnitude_of(u32(@encode(original))), original }
    proof ratio_has_error(self, x, ratio)

    // Gaps that are 2 or more apart put their ratios in order, so this one is between the two. That
    // skips most values if some are far out of range.
    if lowest.gap() + 1 < ratio.gap() < highest.gap() - 1 {
      proof gaps_decide(lowest, ratio, highest)
      continue
    }

    // With less error than `worst_small_gap`, it has less than one of the two. That skips most
    // values that are in range.
    if ratio.has_small_gap() {
      if ratio.is_closer(worst_small_gap) {
        proof less_is_covered(ratio.exact_error(), worst_small_gap.exact_error(), lowest, highest)
        continue
      }
    }

    spec (old_lowest, old_highest) = (lowest, highest)
    if ratio.is_above(highest) { (highest, highest_at) = (ratio, at) }
    if lowest.is_above(ratio) { (lowest, lowest_at) = (ratio, at) }
    proof widening_covers(old_lowest, old_highest, ratio, lowest, highest)
    proof cover_widens(worst_small_gap.exact_error(), old_lowest, old_highest, lowest, highest)
    if ratio.has_small_gap() { worst_small_gap = ratio }
  }

  over = highest.error()
  under = lowest.error()
  if over.compare(under) < 0 {
    proof cover_is_worst(self, sample, lowest, highest, under.value(), over.value(), lowest_at)
    ExactMeasurement { format: self, worst_error: under, worst_at: lowest_at }
  } else {
    proof cover_is_worst(self, sample, highest, lowest, over.value(), under.value(), highest_at)
    ExactMeasurement { format: self, worst_error: over, worst_at: highest_at }
  }
}

// The exact quotient rounded / original.
type Ratio { rounded: Magnitude, original: Unrounded }

const no_change = Ratio {
  rounded: Magnitude { binade: 0, significand: 1 << point },
  original: Unrounded { binade: 0, fraction: 0 },
}

// A ratio is within a factor of 2 of 2^gap.
inline fn Ratio.gap(self) -> Int { @rounded.binade - @original.binade }

inline fn Ratio.is_above(self, other: Ratio) -> Bool {
  claim result == not other.is_at_least(self)

  // Neither product can be four times the other, so a larger gap decides as a gap of 2 does.
  shift = 2 + (@gap() - other.gap()).clamp(-2, 2)
  left = i128(@rounded.significand) * other.original.significand()
  right = i128(other.rounded.significand) * @original.significand()
  proof cross_products_compare(self, other, shift)
  left << shift > right << 2
}

// Whether rounding stayed in the original's binade, or went up to the next. The ratio may still be
// nearly 4, but its miss fits in an Int.
inline fn Ratio.has_small_gap(self) -> Bool { 0 <= @gap() <= 1 }

// How far the rounded value is from the original, in the original's last bit.
inline fn Ratio.miss(self) -> Int {
  require @has_small_gap()

  ((@rounded.significand << (wide_point - point + @gap())) - @original.significand()).abs()
}

// Whether one ratio with a small gap has a smaller error than another.
inline fn Ratio.is_closer(self, other: Ratio) -> Bool {
  require @has_small_gap(), other.has_small_gap()
  claim if result { @exact_error().is_at_most(other.exact_error()) }

  proof misses_compare(self, other)
  i128(@miss()) * other.original.significand() < i128(other.miss()) * @original.significand()
}

fn Ratio.error(self) -> RelativeError {
  claim result.value().equals(@exact_error())

  gap = @gap() + wide_point - point
  rounded = Nat.from_u64(u64(@rounded.significand)).shl(max(gap, 0))
  original = Nat.from_u64(u64(@original.significand())).shl(max(-gap, 0))
  proof aligning_keeps_error(self, rounded.value(), original.value())
  RelativeError { difference: rounded.to_integer().sub(original.to_integer()).magnitude, original }
}

// The exact quotient difference / original.
type RelativeError { difference: Nat, original: Nat } where not original.is_zero()

spec fn RelativeError.value(self) -> Fraction {
  Fraction { numerator: @difference.value(), denominator: @original.value() }
}

// Returns -1, 0 or 1 if this error is less than the other, equal to it or greater.
fn RelativeError.compare(self, other: RelativeError) -> Int {
  claim (result <= 0) == @value().is_at_most(other.value())
  claim (result >= 0) == other.value().is_at_most(@value())

  @difference.mul(other.original).compare(other.difference.mul(@original))
}

// The error of a value that's far below the smallest number can be too large for an F64.
fn RelativeError.to_float(self) -> F64 {
  claim @value().is_reported_as(result)

  @difference.to_integer().divide_to_float(@original.to_integer()) else F64.infinity()
}
