// The proof that the chosen format is the best, and that a tie between settings goes to the one
// that's best on the reachable values.

part of tapered

// Whether another format rounds some value at least as badly as this one rounds any.
spec fn Format.is_as_good(self, other: Format, sample: [F64]) -> Bool {
  any bad in sample {
    every x in sample { @error_on(x).is_at_most(other.error_on(bad)) }
  }
}

// `rival` is what was measured for the other format's setting, and is no worse than that format.
proof fn least_worst_is_best(
  best: ExactMeasurement,
  rival: ExactMeasurement,
  other: Format,
  sample: [F64],
) {
  require best.is_of(sample), best.error().is_at_most(rival.error())
  require any bad in sample { rival.error().is_at_most(other.error_on(bad)) }
  claim best.format.is_as_good(other, sample)
}

proof fn reachable_by_size(x: F64) {
  require x.is_finite()
  claim is_reachable(x) == (F64.smallest_normal() <= x.abs() <= 1.0 / F64.smallest_normal())

  // The float comparisons only depend on the exponent, except just above 2^1022.
  if x != 0.0 {
    log = floor_log2(x)
    floor_log2_is_right(x)
    prove (x.abs() < F64.smallest_normal()) == (log < -1022)
    prove (x.abs() > 1.0 / F64.smallest_normal())
      == (log > 1022 or (log == 1022 and x.bits() % (1 << 52) != 0))
    if log < -1022 { two_to_rises(log + 1, -1022) } else { two_to_rises(-1022, log) }
    if log < 1022 { two_to_rises(log + 1, 1022) }
    if log > 1022 {
      two_to_rises(1023, log)
      two_to_shifts(1022, 1)
    }

    two_to_shifts(1022 - 52, 52)
  }
}

// Whether a format is better than another on the reachable values, or as good with no more exponent
// bits.
spec fn Format.wins_setting_tie(self, other: Format, sample: [F64]) -> Bool {
  @is_as_good_on_reachable(other, sample)
    and (@exponent_bits <= other.exponent_bits or not other.is_as_good_on_reachable(self, sample))
}

// Whether the values are a sample's, with a zero in place of each one that isn't reachable.
spec fn is_reachable_part(values: [F64], sample: [F64]) -> Bool {
  values.size == sample.size and every i, x in sample {
    if is_reachable(x) { identical(values[i], x) } else { values[i] == 0.0 }
  }
}

proof fn reachable_errors_compare(
  a: ExactMeasurement,
  b: ExactMeasurement,
  values: [F64],
  sample: [F64],
) {
  require is_reachable_part(values, sample), a.is_of(values), b.is_of(values), a.ranks_first(b)
  claim a.format.wins_setting_tie(b.format, sample)

  as_good_means_at_most(a, b, values, sample)
  as_good_means_at_most(b, a, values, sample)
}

proof fn as_good_means_at_most(
  a: ExactMeasurement,
  b: ExactMeasurement,
  values: [F64],
  sample: [F64],
) {
  require is_reachable_part(values, sample), a.is_of(values), b.is_of(values)

  spec is_as_good = a.format.is_as_good_on_reachable(b.format, sample)
  claim if is_as_good { a.error().is_at_most(b.error()) }
  claim if a.error().is_at_most(b.error()) { is_as_good }

  if is_as_good {
    prove every i, x in values { a.format.error_on(x).is_at_most(b.error()) } by {
      if x == 0.0 {
        zero_has_no_error(a.format, x, b.error())
      } else {
        prove is_reachable(sample[i])
      }
    }
  }
}

proof fn least_worst_is_as_good(best: ExactMeasurement, other: ExactMeasurement, sample: [F64]) {
  require every x in sample { x == 0.0 or is_reachable(x) }
  require best.is_of(sample), other.is_of(sample), best.error().is_at_most(other.error())
  claim best.format.is_as_good_on_reachable(other.format, sample)

  bad = sample[other.worst_at]
  prove every x in sample {
    if bad == 0.0 {
      other.format.error_on(bad).is_at_most(other.format.error_on(x))
    }
  } by {
    zero_has_no_error(other.format, bad, other.format.error_on(x))
  }
}
