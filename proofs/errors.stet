// The proof that a format's measured error is its worst relative error on the sample.

part of tapered

proof fn fractions_are_ordered(a: Fraction, b: Fraction) {
  about a.is_at_most(b)
  claim a.is_at_most(b) or b.is_at_most(a)
}

proof fn order_is_transitive(a: Fraction, b: Fraction, c: Fraction) {
  about a.is_at_most(b), b.is_at_most(c)
  claim if a.is_at_most(b) and b.is_at_most(c) { a.is_at_most(c) }
}

spec fn Ratio.exact_error(self) -> Fraction {
  opaque

  Fraction {
    numerator: (@rounded.value() - @original.value()).abs(),
    denominator: @original.value(),
  }
}

spec fn Ratio.is_at_least(self, other: Ratio) -> Bool {
  opaque

  @rounded.value() * other.original.value() >= other.rounded.value() * @original.value()
}

// Whether an error is no more than one of two ratios has.
spec fn is_covered(error: Fraction, lowest: Ratio, highest: Ratio) -> Bool {
  error.is_at_most(lowest.exact_error()) or error.is_at_most(highest.exact_error())
}

proof fn no_change_is_one() {
  claim no_change.rounded.value() == no_change.original.value()

  two_to_shifts(-wide_point, wide_point - point)
}

proof fn no_change_is_least(error: Fraction) {
  claim no_change.exact_error().is_at_most(error) and no_change.is_at_least(no_change)

  no_change_is_one()
}

proof fn zero_has_no_error(format: Format, x: F64, error: Fraction) {
  require x == 0.0
  claim format.error_on(x).is_at_most(error)
}

proof fn ratio_has_error(format: Format, x: F64, ratio: Ratio) {
  require x.is_finite(), x != 0.0, ratio.original == float_magnitude(x)
  require ratio.rounded == format.magnitude_of(u32(format.encode(ratio.original)))
  claim format.error_on(x) == ratio.exact_error()

  rounded = format.from_float(x)
  prove rounded.word.abs() == format.encode(ratio.original) and (rounded.word < 0) == (x < 0.0)
  value_is_decoded(rounded)
}

// One side of a comparison of two ratios, without its binades. The lemmas below only apply if it's
// opaque.
spec fn cross(a: Ratio, b: Ratio) -> Int {
  opaque

  claim 1 << 88 <= result < 1 << 90

  a.rounded.significand * b.original.significand()
}

proof fn cross_products_compare(a: Ratio, b: Ratio, shift: Int) {
  require shift == 2 + (a.gap() - b.gap()).clamp(-2, 2)
  claim (cross(a, b) * (1 << shift) > 4 * cross(b, a)) == not b.is_at_least(a)

  left = cross(a, b)
  right = cross(b, a)
  rounded_base = min(a.rounded.binade, b.rounded.binade)
  original_base = min(a.original.binade, b.original.binade)
  up = (a.rounded.binade - rounded_base) + (b.original.binade - original_base)
  down = (b.rounded.binade - rounded_base) + (a.original.binade - original_base)
  powers_compare(up, down, shift)
  wide_gap_decides(left, right, 1 << up, 1 << down, 1 << shift)
  cross_product(a, b, rounded_base, original_base, up)
  cross_product(b, a, rounded_base, original_base, down)
}

proof fn cross_product(a: Ratio, b: Ratio, rounded_base: Int, original_base: Int, shift: Int) {
  spec rounded_shift = a.rounded.binade - rounded_base
  spec original_shift = b.original.binade - original_base

  require rounded_base >= -4096, original_base >= -4096, rounded_shift >= 0, original_shift >= 0
  require shift == rounded_shift + original_shift

  spec unit = two_to(rounded_base - point) * two_to(original_base - wide_point)
  claim unit > 0 and a.rounded.value() * b.original.value() == cross(a, b) * (1 << shift) * unit

  two_to_shifts(rounded_base - point, rounded_shift)
  two_to_shifts(original_base - wide_point, original_shift)
  shift_of_sum(rounded_shift, original_shift)
}

// Whether factor / 4 is up / down, or the nearer of 1/4 and 4 if that's outside them.
spec fn is_clamped(factor: Int, up: Int, down: Int) -> Bool {
  factor * down == 4 * up or (factor == 16 and up >= 4 * down) or (factor == 1 and down >= 4 * up)
}

proof fn powers_compare(up: Int, down: Int, shift: Int) {
  require 0 <= up <= 16384, 0 <= down <= 16384, shift == 2 + (up - down).clamp(-2, 2)
  claim is_clamped(1 << shift, 1 << up, 1 << down)

  shift_of_sum(min(up, down), (up - down).abs())
}

proof fn wide_gap_decides(left: Int, right: Int, up: Int, down: Int, factor: Int) {
  require up > 0, down > 0, is_clamped(factor, up, down)
  claim if 0 < left and left < 4 * right and right < 4 * left {
    (left * factor > 4 * right) == (left * up > right * down)
  }
}

// A ratio between two others has no more error than one of them.
proof fn between_is_covered(lowest: Ratio, ratio: Ratio, highest: Ratio) {
  require ratio.is_at_least(lowest), highest.is_at_least(ratio)
  claim is_covered(ratio.exact_error(), lowest, highest)

  if ratio.is_at_least(no_change) {
    further_is_worse(ratio, highest)
  } else {
    further_is_worse(ratio, lowest)
  }
}

proof fn further_is_worse(near: Ratio, far: Ratio) {
  claim if (near.is_at_least(no_change) and far.is_at_least(near))
      or (no_change.is_at_least(near) and near.is_at_least(far)) {
    near.exact_error().is_at_most(far.exact_error())
  }

  no_change_is_one()
  scaling_keeps_order(near.rounded.value(), near.original.value(), no_change.rounded.value())
  further_misses_more(
    near.rounded.value(),
    near.original.value(),
    far.rounded.value(),
    far.original.value(),
  )
}

proof fn further_misses_more(a: Int, p: Int, b: Int, q: Int) {
  require p > 0, q > 0
  claim if (a >= p and b * p >= a * q) or (a <= p and b * p <= a * q) {
    max(a - p, p - a) * q <= max(b - q, q - b) * p
  }
}

proof fn gaps_decide(lowest: Ratio, ratio: Ratio, highest: Ratio) {
  require lowest.gap() + 1 < ratio.gap() < highest.gap() - 1
  claim is_covered(ratio.exact_error(), lowest, highest)

  wider_gap_is_higher(ratio, lowest)
  wider_gap_is_higher(highest, ratio)  // So the ratio is between the two.
  between_is_covered(lowest, ratio, highest)
}

proof fn wider_gap_is_higher(high: Ratio, low: Ratio) {
  require high.gap() >= low.gap() + 2
  claim high.is_at_least(low)

  cross_products_compare(low, high, 0)
}

proof fn widening_covers(
  old_lowest: Ratio,
  old_highest: Ratio,
  ratio: Ratio,
  lowest: Ratio,
  highest: Ratio,
) {
  require old_highest.is_at_least(no_change), no_change.is_at_least(old_lowest)
  require highest == if old_highest.is_at_least(ratio) { old_highest } else { ratio }
  require lowest == if ratio.is_at_least(old_lowest) { old_lowest } else { ratio }
  claim highest.is_at_least(no_change) and no_change.is_at_least(lowest)
  claim old_highest.exact_error().is_at_most(highest.exact_error())
  claim old_lowest.exact_error().is_at_most(lowest.exact_error())
  claim is_covered(ratio.exact_error(), lowest, highest)

  further_is_worse(old_highest, highest)
  further_is_worse(old_lowest, lowest)
  between_is_covered(lowest, ratio, highest)
}

proof fn cover_widens(
  error: Fraction,
  old_lowest: Ratio,
  old_highest: Ratio,
  lowest: Ratio,
  highest: Ratio,
) {
  require is_covered(error, old_lowest, old_highest)
  require old_highest.exact_error().is_at_most(highest.exact_error())
  require old_lowest.exact_error().is_at_most(lowest.exact_error())
  claim is_covered(error, lowest, highest)
}

proof fn less_is_covered(less: Fraction, error: Fraction, lowest: Ratio, highest: Ratio) {
  require less.is_at_most(error), is_covered(error, lowest, highest)
  claim is_covered(less, lowest, highest)
}

proof fn cover_is_worst(
  format: Format,
  sample: [F64],
  worse: Ratio,
  better: Ratio,
  worse_error: Fraction,
  better_error: Fraction,
  at: Int,
) {
  require 0 <= at < sample.size, worse.exact_error().is_at_most(format.error_on(sample[at]))
  require every i in 0..sample.size { is_covered(format.error_on(sample[i]), worse, better) }
  require worse_error.equals(worse.exact_error()), better_error.equals(better.exact_error())
  require better_error.is_at_most(worse_error)
  claim format.is_worst_at(sample, at) and worse_error.equals(format.error_on(sample[at]))
}

// A ratio has the same error in any unit.
proof fn error_in_units(ratio: Ratio, rounded: Int, original: Int, unit: Int) {
  require unit > 0,
    original > 0,
    ratio.rounded.value() == rounded * unit,
    ratio.original.value() == original * unit

  spec error = Fraction {
    numerator: max(rounded - original, original - rounded),
    denominator: original,
  }

  claim error.equals(ratio.exact_error())
}

proof fn aligning_keeps_error(ratio: Ratio, rounded: Int, original: Int) {
  spec gap = ratio.gap() + wide_point - point

  require rounded == ratio.rounded.significand * big.power(2, max(gap, 0))
  require original == ratio.original.significand() * big.power(2, max(-gap, 0))

  claim original > 0
  claim Fraction {
    numerator: max(rounded - original, original - rounded),
    denominator: original,
  }.equals(ratio.exact_error())

  base = min(ratio.rounded.binade - point, ratio.original.binade - wide_point)
  big_power_is_shift(max(gap, 0))
  two_to_shifts(base, max(gap, 0))
  two_to_shifts(base, max(-gap, 0))
  error_in_units(ratio, rounded, original, two_to(base))
}

spec fn Ratio.miss_error(self) -> Fraction {
  require @has_small_gap()

  Fraction { numerator: @miss(), denominator: @original.significand() }
}

proof fn miss_is_error(ratio: Ratio) {
  require ratio.has_small_gap()
  claim ratio.miss_error().equals(ratio.exact_error())

  shift = wide_point - point + ratio.gap()
  two_to_shifts(ratio.original.binade - wide_point, shift)
}

proof fn misses_compare(a: Ratio, b: Ratio) {
  require a.has_small_gap(), b.has_small_gap()
  claim if a.miss() * b.original.significand() <= b.miss() * a.original.significand() {
    a.exact_error().is_at_most(b.exact_error())
  }

  miss_is_error(a)
  miss_is_error(b)
}
