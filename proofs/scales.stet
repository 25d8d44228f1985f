// The proof that the search finds each setting's best scale.

part of tapered

proof fn scale_is_floor_log2(x: F64) {
  require x.is_finite(), x != 0.0
  claim float_magnitude(x).scale == floor_log2(x)
}

spec fn is_from(values: [F64], sample: [F64]) -> Bool {
  every x in values {
    any y in sample { identical(x, y) }
  }
}

spec fn Format.stays_within(self, worst: Fraction, values: [F64]) -> Bool {
  opaque

  every x in values { @error_on(x).is_at_most(worst) }
}

// Whether a format outdoes those of its width and setting whose scales are below `end`.
spec fn Format.is_best_below(
  self,
  end: Int,
  worst: Fraction,
  values: [F64],
  twice_middle: Int,
) -> Bool {
  opaque

  every other: Format {
    if other.width == @width and other.exponent_bits == @exponent_bits and other.scale < end {
      @outdoes(worst, other, values, twice_middle)
    }
  }
}

proof fn search_starts(first: Format, worst: Fraction, at: Int, values: [F64], twice_middle: Int) {
  require first.scale == -scale_limit(first.width, first.exponent_bits)
  require first.is_worst_at(values, at), worst.equals(first.error_on(values[at]))
  claim first.stays_within(worst, values)
  claim first.is_best_below(first.scale + 1, worst, values, twice_middle)
}

proof fn search_goes_on(
  best: Format,
  best_error: Fraction,
  next: Format,
  error: Fraction,
  at: Int,
  values: [F64],
  twice_middle: Int,
  is_better: Bool,
) {
  require next.width == best.width,
    next.exponent_bits == best.exponent_bits,
    best.scale < next.scale
  require best.is_best_below(next.scale, best_error, values, twice_middle)
  require next.is_worst_at(values, at), error.equals(next.error_on(values[at]))
  require is_better
    == if is_preferred(next.scale, best.scale, twice_middle) {
      error.is_at_most(best_error)
    } else {
      not best_error.is_at_most(error)
    }

  claim next.stays_within(error, values)
  claim if is_better {
    next.is_best_below(next.scale + 1, error, values, twice_middle)
  }

  claim if not is_better {
    best.is_best_below(next.scale + 1, best_error, values, twice_middle)
  }

  if is_better {
    prove every other: Format {
      if best.outdoes(best_error, other, values, twice_middle) {
        next.outdoes(error, other, values, twice_middle)
      }
    }
  } else {
    prove best.outdoes(best_error, next, values, twice_middle)
  }
}

proof fn best_scale_is_best(
  best: Measurement,
  rival: Measurement,
  other: Format,
  sample: [F64],
  twice_middle: Int,
) {
  require best.format.is_worst_at(sample, best.worst_at)
  require best.error(sample).is_at_most(rival.error(sample))
  require rival.format.has_best_scale(rival.error(sample), sample, twice_middle)
  require other.width == rival.format.width, other.exponent_bits == rival.format.exponent_bits
  claim any bad in sample {
    every x in sample { best.format.error_on(x).is_at_most(other.error_on(bad)) }
  }

  prove rival.format.outdoes(rival.error(sample), other, sample, twice_middle)
}
