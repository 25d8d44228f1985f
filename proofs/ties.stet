// The proof that a tie between settings goes to the one that's best on the reachable values.

part of tapered

proof fn reachable_by_size(x: F64) {
  require x.is_finite()
  claim is_reachable(x) == (F64.smallest_normal() <= x.abs() <= 1.0 / F64.smallest_normal())

  // The float comparisons only depend on the exponent, except just above 2^1022.
  if x != 0.0 {
    log = floor_log2(x)
    floor_log2_is_right(x)
    prove (x.abs() < F64.smallest_normal()) == (log < -1022)
    prove (x.abs() > 1.0 / F64.smallest_normal())
      == (log > 1022 or (log == 1022 and x.bits() % (1 << 52) != 0))
    if log < -1022 { two_to_rises(log + 1, -1022) } else { two_to_rises(-1022, log) }
    if log < 1022 { two_to_rises(log + 1, 1022) }
    if log > 1022 {
      two_to_rises(1023, log)
      two_to_shifts(1022, 1)
    }

    two_to_shifts(1022 - 52, 52)
  }
}

// Whether a format is as good as another on the reachable values, or better if it has to be.
spec fn Format.wins_tie(self, other: Format, must_be_better: Bool, sample: [F64]) -> Bool {
  @is_as_good_on_reachable(other, sample)
    and not (must_be_better and other.is_as_good_on_reachable(self, sample))
}

spec fn Format.has_worst_error(self, worst: Fraction, values: [F64]) -> Bool {
  @stays_within(worst, values) and any x in values { worst.is_at_most(@error_on(x)) }
}

// Whether the values are a sample's, with a zero in place of each one that isn't reachable.
spec fn is_reachable_part(values: [F64], sample: [F64]) -> Bool {
  values.size == sample.size and every i, x in sample {
    if is_reachable(x) { identical(values[i], x) } else { values[i] == 0.0 }
  }
}

proof fn reachable_errors_compare(
  a: Format,
  a_error: Fraction,
  b: Format,
  b_error: Fraction,
  values: [F64],
  sample: [F64],
) {
  require is_reachable_part(values, sample)
  require a.has_worst_error(a_error, values), b.has_worst_error(b_error, values)
  claim a.is_as_good_on_reachable(b, sample) == a_error.is_at_most(b_error)
  claim b.is_as_good_on_reachable(a, sample) == b_error.is_at_most(a_error)

  as_good_means_at_most(a, a_error, b, b_error, values, sample)
  as_good_means_at_most(b, b_error, a, a_error, values, sample)
}

proof fn as_good_means_at_most(
  a: Format,
  a_error: Fraction,
  b: Format,
  b_error: Fraction,
  values: [F64],
  sample: [F64],
) {
  require is_reachable_part(values, sample)
  require a.has_worst_error(a_error, values), b.has_worst_error(b_error, values)
  claim if a.is_as_good_on_reachable(b, sample) { a_error.is_at_most(b_error) }
  claim if a_error.is_at_most(b_error) { a.is_as_good_on_reachable(b, sample) }

  if a.is_as_good_on_reachable(b, sample) {
    prove every i, x in values { a.error_on(x).is_at_most(b_error) } by {
      if x == 0.0 { zero_has_no_error(a, x, b_error) } else { prove is_reachable(sample[i]) }
    }
  }
}

proof fn least_worst_is_as_good(best: Measurement, other: Measurement, sample: [F64]) {
  require every x in sample { x == 0.0 or is_reachable(x) }
  require best.format.is_worst_at(sample, best.worst_at), other.worst_at < sample.size
  require best.error(sample).is_at_most(other.error(sample))
  claim best.format.is_as_good_on_reachable(other.format, sample)

  bad = sample[other.worst_at]
  prove every x in sample {
    if bad == 0.0 {
      other.format.error_on(bad).is_at_most(other.format.error_on(x))
    }
  } by {
    zero_has_no_error(other.format, bad, other.format.error_on(x))
  }
}

proof fn as_good_is_reflexive(a: Format, sample: [F64]) {
  about a.is_as_good_on_reachable(a, sample)
  claim a.is_as_good_on_reachable(a, sample)
}

proof fn as_good_is_transitive(a: Format, b: Format, c: Format, sample: [F64]) {
  about a.is_as_good_on_reachable(b, sample), b.is_as_good_on_reachable(c, sample)
  claim if a.is_as_good_on_reachable(b, sample) and b.is_as_good_on_reachable(c, sample) {
    a.is_as_good_on_reachable(c, sample)
  }
}
