// Finds each exponent setting's best scale for a sample, and picks the best of those formats.

part of tapered

// Recommends the format of this width that has the smallest worst relative error on the sample,
// of every setting and every scale. Each measurement is of a setting's best scale. A tie between
// settings goes to the smallest worst error on the reachable values, whose sizes are from 2^-1022
// to 2^1022, and then to the fewest exponent bits.
pub fn recommend_scaled(width: Width, sample: [F64]) -> Recommendation fails SampleError {
  claim never panics except ["deep recursion"]
  claim fails == (sample.is_empty() or sample.any(x => not x.is_finite()))
  claim if fails :empty { sample.is_empty() }
  claim if fails :not_finite(at) { at < sample.size and not sample[at].is_finite() }

  // Each setting's measurement is a true one, of its best scale.
  claim if succeeds {
    result.measurements.size == max_exponent_bits + 1
      and every bits, measured in result.measurements {
        measured.is_of(width, bits, sample)
          and measured.format.has_best_scale(measured.error(sample), sample, doubled_middle(sample))
      }
  }

  // It's one of the measured formats, and none has a smaller worst error. None that ties with it
  // does better on the reachable values, and one with fewer exponent bits does worse.
  claim if succeeds {
    chosen = Int(result.format.exponent_bits)
    result.format == result.measurements[chosen].format
      and every bits, measured in result.measurements {
        best = result.measurements[chosen].error(sample)
        best.is_at_most(measured.error(sample))
          and if measured.error(sample).is_at_most(best) {
            result.format.is_as_good_on_reachable(measured.format, sample)
              and (bits >= chosen
                or not measured.format.is_as_good_on_reachable(result.format, sample))
          }
      }
  }

  // If every value is reachable or zero, a tie just goes to the fewest exponent bits.
  claim if succeeds and every x in sample { x == 0.0 or is_reachable(x) } {
    chosen = Int(result.format.exponent_bits)
    every bits in 0..chosen {
      not result.measurements[bits].error(sample)
        .is_at_most(result.measurements[chosen].error(sample))
    }
  }

  // Whatever was measured, any format of this width rounds some value at least as badly as the
  // recommended one rounds any.
  claim if succeeds {
    every other: Format {
      if other.width == width {
        any bad in sample {
          every x in sample { result.format.error_on(x).is_at_most(other.error_on(bad)) }
        }
      }
    }
  }

  check_sample(sample)
  twice_middle = twice_middle_of(sample)
  var measurements = List<Measurement>(), errors = List<RelativeError>()
  for exponent_bits in 0..max_exponent_bits + 1 {
    // Each setting so far has its measurement and its exact error, at its own position.
    invariant measurements.size == exponent_bits and errors.size == exponent_bits
    invariant every bits in 0..exponent_bits {
      measurements[bits].is_of(width, bits, sample)
        and measurements[bits].format.has_best_scale(
          measurements[bits].error(sample),
          sample,
          twice_middle,
        )
        and errors[bits].value().equals(measurements[bits].error(sample))
    }

    (format, error, worst_at) = find_best_scale(width, u8(exponent_bits), sample, twice_middle)
    measurements.push(Measurement { format, worst_error: error.to_float(), worst_at })
    errors.push(error)
  }

  best = choose_setting(measurements, errors, sample)
  prove every other: Format {
    if other.width == width {
      any bad in sample {
        every x in sample {
          measurements[best].format.error_on(x).is_at_most(other.error_on(bad))
        }
      }
    }
  } by {
    best_scale_is_best(
      measurements[best],
      measurements[other.exponent_bits],
      other,
      sample,
      twice_middle,
    )
  }

  Recommendation { format: measurements[best].format, measurements }
}

// Returns the position of the measurement to recommend, given each one's exact worst error.
//
// A value beyond every format's range can give several settings the same worst error, however they
// treat the other values. So those settings are measured again without it.
fn choose_setting(measurements: [Measurement], errors: [RelativeError], sample: [F64]) -> Size {
  proved require not sample.is_empty(), every x in sample { x.is_finite() }
  proved require not errors.is_empty(), errors.size == measurements.size
  proved require every i, measured in measurements {
    measured.format.is_worst_at(sample, measured.worst_at)
      and errors[i].value().equals(measured.error(sample))
  }

  // These are the claims of `recommend_scaled` on which setting it picks.
  claim result < errors.size
  claim every error in errors { errors[result].value().is_at_most(error.value()) }
  claim every i, measured in measurements {
    if errors[i].value().is_at_most(errors[result].value()) {
      measurements[result].format.wins_tie(measured.format, i < result, sample)
    }
  }

  claim if every x in sample { x == 0.0 or is_reachable(x) } {
    every i in 0..result { not errors[i].value().is_at_most(errors[result].value()) }
  }

  first = find_smallest(errors)
  if not sample.any(is_beyond_reach) {
    prove every measured in measurements {
      measurements[first].format.is_as_good_on_reachable(measured.format, sample)
    } by {
      least_worst_is_as_good(measurements[first], measured, sample)
    }

    return first
  }

  // A zero has no error, so it stands in for a value that's left out.
  reachable = sample.map(x => if is_beyond_reach(x) { 0.0 } else { x })
  prove is_reachable_part(reachable, sample)
  var best = first, best_error = measurements[first].format.worst_error(reachable).0
  for at in first + 1..errors.size {
    invariant first <= best < at and errors[best].value().is_at_most(errors[first].value())

    // Unlike `errors`, this error is of the reachable values alone.
    invariant measurements[best].format.has_worst_error(best_error.value(), reachable)

    // The best so far wins against each tied setting before `at`.
    invariant every i in first..at {
      if errors[i].value().is_at_most(errors[first].value()) {
        measurements[best].format.wins_tie(measurements[i].format, i < best, sample)
      }
    }

    if errors[first].is_below(errors[at]) { continue }

    format = measurements[at].format
    (error, _) = format.worst_error(reachable)
    proof reachable_errors_compare(
      measurements[best].format,
      best_error.value(),
      format,
      error.value(),
      reachable,
      sample,
    )
    if error.is_below(best_error) { (best, best_error) = (at, error) }
  }

  best
}

// Whether a value is outside the range of every format. A zero isn't.
fn is_beyond_reach(x: F64) -> Bool {
  proved require x.is_finite()
  claim result == (x != 0.0 and not is_reachable(x))

  proof reachable_by_size(x)
  x != 0.0 and (x.abs() < F64.smallest_normal() or x.abs() > 1.0 / F64.smallest_normal())
}

// Returns the sum of the least and the greatest scale of the nonzero values. The middle itself may
// not be a whole number.
fn twice_middle_of(sample: [F64]) -> Int {
  proved require every x in sample { x.is_finite() }
  claim result == doubled_middle(sample) and result.abs() <= 8192

  prove every x in sample { x == 0.0 or float_magnitude(x).scale == floor_log2(x) } by {
    if x != 0.0 { scale_is_floor_log2(x) }
  }

  scales = sample.filter(x => x != 0.0).map(x => float_magnitude(x).scale)
  (scales.min() else 0) + (scales.max() else 0)
}

// Returns a setting's best format, its worst error, and the position of a value that has it.
//
// A setting has up to 2,037 scales, which is too many to measure on a large sample. So they're only
// compared on a few hard values, and just the winner is measured on them all. If it does no worse
// there, it's the best, since more values can't lower another scale's worst error. Otherwise its
// worst value joins the hard ones. No scale can be caught out twice, and most samples take a few
// rounds.
fn find_best_scale(
  width: Width,
  exponent_bits: ExponentBits,
  sample: [F64],
  twice_middle: Int,
) -> (Format, RelativeError, Size) {
  proved require not sample.is_empty(), every x in sample { x.is_finite() }
  proved require twice_middle.abs() <= 8192
  claim result.0.width == width and result.0.exponent_bits == exponent_bits
  claim terminates
  claim result.0.is_worst_at(sample, result.2)
  claim result.1.value().equals(result.0.error_on(sample[result.2]))
  claim result.0.has_best_scale(result.0.error_on(sample[result.2]), sample, twice_middle)

  var hard: List<F64> = [sample[0]]
  spec var has_joined = List.filled(sample.size, false)
  loop {
    invariant not hard.is_empty() and every x in hard { x.is_finite() } and is_from(hard, sample)

    // No value joins twice, so the search ends.
    invariant has_joined.size == sample.size
    invariant every i in 0..sample.size {
      if has_joined[i] {
        any x in hard { identical(x, sample[i]) }
      }
    }

    decreases has_joined.count(has => not has)

    (format, hard_error) = try_every_scale(width, exponent_bits, hard, twice_middle)
    (error, worst_at) = format.worst_error(sample)
    if not hard_error.is_below(error) { return (format, error, worst_at) }

    spec has_joined = has_joined.with_item_at(worst_at, true)
    hard.push(sample[worst_at])
  }
}

// Returns the format whose worst error on a few values is the smallest, and that error.
fn try_every_scale(
  width: Width,
  exponent_bits: ExponentBits,
  values: [F64],
  twice_middle: Int,
) -> (Format, RelativeError) {
  proved require not values.is_empty(), every x in values { x.is_finite() }
  proved require twice_middle.abs() <= 8192
  claim result.0.width == width and result.0.exponent_bits == exponent_bits
  claim result.0.stays_within(result.1.value(), values)
  claim result.0.has_best_scale(result.1.value(), values, twice_middle)

  limit = scale_limit(width, exponent_bits)
  var best = Format { width, exponent_bits, scale: i16(-limit) }
  (first_error, first_at) = best.worst_error(values)
  var best_error = first_error
  proof search_starts(best, best_error.value(), first_at, values, twice_middle)
  for scale in 1 - limit..limit + 1 {
    // The best so far outdoes every lower scale.
    invariant best.width == width
      and best.exponent_bits == exponent_bits
      and best.scale < scale
      and best.stays_within(best_error.value(), values)
      and best.is_best_below(scale, best_error.value(), values, twice_middle)

    format = Format { width, exponent_bits, scale: i16(scale) }
    (error, worst_at) = format.worst_error(values)

    // Scales come in rising order, so the higher of two that are as near wins a tie.
    wins_tie = (2 * scale - twice_middle).abs() <= (2 * Int(best.scale) - twice_middle).abs()
    is_better = if wins_tie { not best_error.is_below(error) } else { error.is_below(best_error) }
    proof search_goes_on(
      best,
      best_error.value(),
      format,
      error.value(),
      worst_at,
      values,
      twice_middle,
      is_better,
    )
    if is_better { (best, best_error) = (format, error) }
  }

  (best, best_error)
}
