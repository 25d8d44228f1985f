// The proof that the search finds each setting's best scale.

part of tapered

proof fn binade_is_floor_log2(x: F64) {
  require x.is_finite(), x != 0.0
  claim float_magnitude(x).binade == floor_log2(x)
}

spec fn is_from(values: [F64], sample: [F64]) -> Bool {
  every x in values {
    any y in sample { identical(x, y) }
  }
}

spec fn ExactMeasurement.has_best_scale(self, values: [F64], doubled_middle: Int) -> Bool {
  @format.has_best_scale(@format.error_on(values.get(@worst_at) else 0.0), values, doubled_middle)
}

// Whether its format outdoes those of its width and setting whose scales are below `end`.
spec fn ExactMeasurement.is_best_below(self, end: Int, values: [F64], doubled_middle: Int) -> Bool {
  opaque

  every other: Format {
    if other.width == @format.width
        and other.exponent_bits == @format.exponent_bits
        and other.scale < end {
      @format.outdoes(@error(), other, values, doubled_middle)
    }
  }
}

proof fn search_starts(first: ExactMeasurement, values: [F64], doubled_middle: Int) {
  require first.format.scale == -scale_limit(first.format.width, first.format.exponent_bits)
  require first.is_of(values)
  claim first.is_best_below(first.format.scale + 1, values, doubled_middle)
}

proof fn search_goes_on(
  best: ExactMeasurement,
  next: ExactMeasurement,
  values: [F64],
  doubled_middle: Int,
  is_better: Bool,
) {
  spec scale = next.format.scale

  require next.format.width == best.format.width, best.format.scale < scale
  require next.format.exponent_bits == best.format.exponent_bits
  require best.is_best_below(scale, values, doubled_middle), next.is_of(values)
  require is_better
    == if is_preferred(scale, best.format.scale, doubled_middle) {
      next.error().is_at_most(best.error())
    } else {
      not best.error().is_at_most(next.error())
    }

  claim if is_better { next.is_best_below(scale + 1, values, doubled_middle) }
  claim if not is_better { best.is_best_below(scale + 1, values, doubled_middle) }
}
