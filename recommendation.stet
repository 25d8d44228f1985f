// Recommends a format for a sample. Both calls measure each exponent setting, and then choose.

part of tapered

// `worst_error` is the largest |rounded - value| / |value| in the sample, to the nearest F64, and
// `worst_at` is the position of a value that has it. A zero has no error.
pub data Measurement { format: Format, worst_error: F64, worst_at: Size }

// Whether this is a true measurement of one setting on a sample.
pub spec fn Measurement.is_of(self, width: Int, exponent_bits: Int, sample: [F64]) -> Bool {
  @format.width == width
    and @format.exponent_bits == exponent_bits
    and @format.is_worst_at(sample, @worst_at)
    and @error(sample).is_reported_as(@worst_error)
}

// The exact error of the value that it names.
pub spec fn Measurement.error(self, sample: [F64]) -> Fraction {
  @format.error_on(sample.get(@worst_at) else 0.0)
}

// There's a measurement for each setting, in order from 0 exponent bits.
pub data Recommendation { format: Format, measurements: List<Measurement> }

pub type SampleError = empty | not_finite(Size)

SampleError is Shown {
  fn text(self) -> Text {
    claim never panics

    match self {
      :empty => "the sample is empty"
      :not_finite(at) => "the sample's value at position {at} isn't finite"
    }
  }
}

// Recommends the format of this width and scale 0 that has the smallest worst relative error on the
// sample. Of several that tie, it's the one with the fewest exponent bits.
pub fn recommend(width: Width, sample: [F64]) -> Recommendation fails SampleError {
  claim never panics except ["deep recursion"]
  claim fails == (sample.is_empty() or sample.any(x => not x.is_finite()))
  claim if fails :empty { sample.is_empty() }
  claim if fails :not_finite(at) { at < sample.size and not sample[at].is_finite() }

  // Each setting's measurement has a value that it rounds worst, and reports that value's error.
  claim if succeeds {
    result.measurements.size == max_exponent_bits + 1
      and every bits, measured in result.measurements {
        measured.is_of(width, bits, sample) and measured.format.scale == 0
      }
  }

  // No setting's worst error is smaller, and with fewer exponent bits it's larger.
  claim if succeeds {
    chosen = Int(result.format.exponent_bits)
    result.format.width == width
      and result.format.scale == 0
      and every bits, measured in result.measurements {
        best = result.measurements[chosen].error(sample)
        best.is_at_most(measured.error(sample))
          and (bits >= chosen or not measured.error(sample).is_at_most(best))
      }
  }

  // Whatever was measured, any format of this width and scale rounds some value at least as badly
  // as the recommended one rounds any.
  claim if succeeds {
    every other: Format {
      if other.width == width and other.scale == 0 {
        any bad in sample {
          every x in sample { result.format.error_on(x).is_at_most(other.error_on(bad)) }
        }
      }
    }
  }

  check_sample(sample)
  settings = List.filled_by(max_exponent_bits + 1, bits => {
    Format { width, exponent_bits: u8(bits) }.measure(sample)
  })

  best = best_of(settings)
  prove every other: Format {
    if other.width == width and other.scale == 0 { best.format.is_as_good(other, sample) }
  } by {
    least_worst_is_best(best, settings[other.exponent_bits], other, sample)
  }

  Recommendation { format: best.format, measurements: report(settings) }
}

// Recommends the format of this width that has the smallest worst relative error on the sample,
// of every setting and every scale. Each measurement is of a setting's best scale. A tie between
// settings goes to the smallest worst error on the reachable values, whose sizes are from 2^-1022
// to 2^1022, and then to the fewest exponent bits.
pub fn recommend_scaled(width: Width, sample: [F64]) -> Recommendation fails SampleError {
  claim never panics except ["deep recursion"]
  claim fails == (sample.is_empty() or sample.any(x => not x.is_finite()))
  claim if fails :empty { sample.is_empty() }
  claim if fails :not_finite(at) { at < sample.size and not sample[at].is_finite() }

  // Each setting's measurement is a true one, of its best scale.
  claim if succeeds {
    result.measurements.size == max_exponent_bits + 1
      and every bits, measured in result.measurements {
        measured.is_of(width, bits, sample)
          and measured.format.has_best_scale(measured.error(sample), sample, doubled_middle(sample))
      }
  }

  // It's one of the measured formats, and none has a smaller worst error. None that ties with it
  // does better on the reachable values, and one with fewer exponent bits does worse.
  claim if succeeds {
    chosen = Int(result.format.exponent_bits)
    result.format == result.measurements[chosen].format
      and every bits, measured in result.measurements {
        best = result.measurements[chosen].error(sample)
        best.is_at_most(measured.error(sample))
          and if measured.error(sample).is_at_most(best) {
            result.format.is_as_good_on_reachable(measured.format, sample)
              and (bits >= chosen
                or not measured.format.is_as_good_on_reachable(result.format, sample))
          }
      }
  }

  // If every value is reachable or zero, a tie just goes to the fewest exponent bits.
  claim if succeeds and every x in sample { x == 0.0 or is_reachable(x) } {
    chosen = Int(result.format.exponent_bits)
    every bits in 0..chosen {
      not result.measurements[bits].error(sample)
        .is_at_most(result.measurements[chosen].error(sample))
    }
  }

  // Whatever was measured, any format of this width rounds some value at least as badly as the
  // recommended one rounds any.
  claim if succeeds {
    every other: Format {
      if other.width == width {
        any bad in sample {
          every x in sample { result.format.error_on(x).is_at_most(other.error_on(bad)) }
        }
      }
    }
  }

  check_sample(sample)
  doubled_middle = find_doubled_middle(sample)
  settings = List.filled_by(max_exponent_bits + 1, bits => {
    find_best_scale(width, u8(bits), sample, doubled_middle)
  })

  format = choose_setting(settings, sample)
  prove every other: Format {
    if other.width == width { format.is_as_good(other, sample) }
  } by {
    rival = settings[other.exponent_bits]
    prove rival.format.outdoes(
      rival.format.error_on(sample[rival.worst_at]),
      other,
      sample,
      doubled_middle,
    )
    least_worst_is_best(settings[format.exponent_bits], rival, other, sample)
  }

  Recommendation { format, measurements: report(settings) }
}

fn check_sample(sample: [F64]) fails SampleError {
  if sample.is_empty() { fail :empty }
  if sample.find_where(x => not x.is_finite()) is some(at) { fail :not_finite(at) }
}

// Returns the one with the smallest worst error, and then with the fewest exponent bits.
fn best_of(candidates: [ExactMeasurement]) -> read ExactMeasurement {
  proved require not candidates.is_empty()
  claim any each in candidates { identical(each, result) }
  claim every other in candidates { result.ranks_first(other) }

  var best = 0
  for at in 1..candidates.size {
    // The ranking doesn't use positions, so the candidates can come in any order.
    invariant best < at and every i in 0..at { candidates[best].ranks_first(candidates[i]) }

    order = candidates[at].worst_error.compare(candidates[best].worst_error)
    has_fewer_bits = candidates[at].format.exponent_bits < candidates[best].format.exponent_bits
    if order < 0 or (order == 0 and has_fewer_bits) { best = at }
  }

  candidates[best]
}

// Whether it has less error than another, or as much with no more exponent bits.
spec fn ExactMeasurement.ranks_first(self, other: ExactMeasurement) -> Bool {
  @error().is_at_most(other.error())
    and (@format.exponent_bits <= other.format.exponent_bits
      or not other.error().is_at_most(@error()))
}

// Returns the format to recommend, given each setting's measurement.
//
// A value beyond every format's range can give several settings the same worst error, however they
// treat the other values. So those settings are measured again without it.
fn choose_setting(settings: [ExactMeasurement], sample: [F64]) -> Format {
  proved require not sample.is_empty(), every x in sample { x.is_finite() }
  proved require settings.size == max_exponent_bits + 1
  proved require every bits, each in settings {
    each.format.exponent_bits == bits and each.is_of(sample)
  }

  spec chosen = settings[result.exponent_bits]
  claim result == chosen.format
  claim every other in settings {
    chosen.error().is_at_most(other.error())
      and if other.error().is_at_most(chosen.error()) {
        result.wins_setting_tie(other.format, sample)
      }
  }

  claim if every x in sample { x == 0.0 or is_reachable(x) } {
    every other in settings { chosen.ranks_first(other) }
  }

  best = best_of(settings)
  if not sample.any(is_beyond_every_range) {
    prove every other in settings { best.format.is_as_good_on_reachable(other.format, sample) } by {
      least_worst_is_as_good(best, other, sample)
    }

    return best.format
  }

  // A zero has no error, so it stands in for a value that's left out.
  reachable = sample.map(x => if is_beyond_every_range(x) { 0.0 } else { x })
  tied = settings.filter(each => each.worst_error.compare(best.worst_error) == 0)
  remeasured = tied.map(each => each.format.measure(reachable))
  winner = best_of(remeasured)
  prove any each in settings {
    each.format == winner.format and each.error().equals(best.error())
  }

  prove every i, other in tied { winner.format.wins_setting_tie(other.format, sample) } by {
    reachable_errors_compare(winner, remeasured[i], reachable, sample)
  }

  winner.format
}

// Whether a value is outside the range of every format. A zero isn't.
fn is_beyond_every_range(x: F64) -> Bool {
  proved require x.is_finite()
  claim result == (x != 0.0 and not is_reachable(x))

  proof reachable_by_size(x)
  x != 0.0 and (x.abs() < F64.smallest_normal() or x.abs() > 1.0 / F64.smallest_normal())
}

// Rounds each error to an F64.
fn report(settings: [ExactMeasurement]) -> List<Measurement> {
  claim result.size == settings.size
  claim every i, each in settings {
    result[i].format == each.format
      and result[i].worst_at == each.worst_at
      and each.error().is_reported_as(result[i].worst_error)
  }

  settings.map(each => Measurement {
    format: each.format,
    worst_error: each.worst_error.to_float(),
    worst_at: each.worst_at,
  })
}
