// Finds each exponent setting's best scale for a sample, and picks the best of those formats.

part of tapered

// Recommends the format of this width that has the smallest worst relative error on the sample,
// of every setting and every scale. Each measurement is of a setting's best scale. A tie between
// settings goes to the smallest worst error on the reachable values, whose sizes are from 2^-1022
// to 2^1022, and then to the fewest exponent bits.
pub fn recommend_scaled(width: Width, sample: [F64]) -> Recommendation fails SampleError {
  claim never panics except ["deep recursion"]
  claim fails == (sample.is_empty() or sample.any(x => not x.is_finite()))
  claim if fails :empty { sample.is_empty() }
  claim if fails :not_finite(at) { at < sample.size and not sample[at].is_finite() }

  // Each setting's measurement is a true one, of its best scale.
  claim if succeeds {
    result.measurements.size == max_exponent_bits + 1
      and every bits, measured in result.measurements {
        measured.is_of(width, bits, sample)
          and measured.format.has_best_scale(measured.error(sample), sample, doubled_middle(sample))
      }
  }

  // It's one of the measured formats, and none has a smaller worst error. None that ties with it
  // does better on the reachable values, and one with fewer exponent bits does worse.
  claim if succeeds {
    chosen = Int(result.format.exponent_bits)
    result.format == result.measurements[chosen].format
      and every bits, measured in result.measurements {
        best = result.measurements[chosen].error(sample)
        best.is_at_most(measured.error(sample))
          and if measured.error(sample).is_at_most(best) {
            result.format.is_as_good_on_reachable(measured.format, sample)
              and (bits >= chosen
                or not measured.format.is_as_good_on_reachable(result.format, sample))
          }
      }
  }

  // If every value is reachable or zero, a tie just goes to the fewest exponent bits.
  claim if succeeds and every x in sample { x == 0.0 or is_reachable(x) } {
    chosen = Int(result.format.exponent_bits)
    every bits in 0..chosen {
      not result.measurements[bits].error(sample)
        .is_at_most(result.measurements[chosen].error(sample))
    }
  }

  // Whatever was measured, any format of this width rounds some value at least as badly as the
  // recommended one rounds any.
  claim if succeeds {
    every other: Format {
      if other.width == width {
        any bad in sample {
          every x in sample { result.format.error_on(x).is_at_most(other.error_on(bad)) }
        }
      }
    }
  }

  check_sample(sample)
  doubled_middle = find_doubled_middle(sample)
  settings = List.filled_by(max_exponent_bits + 1, bits => {
    find_best_scale(width, u8(bits), sample, doubled_middle)
  })

  format = choose_setting(settings, sample)
  prove every other: Format {
    if other.width == width { format.is_as_good(other, sample) }
  } by {
    rival = settings[other.exponent_bits]
    prove rival.format.outdoes(
      rival.format.error_on(sample[rival.worst_at]),
      other,
      sample,
      doubled_middle,
    )
    least_worst_is_best(settings[format.exponent_bits], rival, other, sample)
  }

  Recommendation { format, measurements: report(settings) }
}

// Returns the format to recommend, given each setting's measurement.
//
// A value beyond every format's range can give several settings the same worst error, however they
// treat the other values. So those settings are measured again without it.
fn choose_setting(settings: [ExactMeasurement], sample: [F64]) -> Format {
  proved require not sample.is_empty(), every x in sample { x.is_finite() }
  proved require settings.size == max_exponent_bits + 1
  proved require every bits, each in settings {
    each.format.exponent_bits == bits and each.is_of(sample)
  }

  spec chosen = settings[result.exponent_bits]
  claim result == chosen.format
  claim every other in settings {
    chosen.error().is_at_most(other.error())
      and if other.error().is_at_most(chosen.error()) {
        result.wins_setting_tie(other.format, sample)
      }
  }

  claim if every x in sample { x == 0.0 or is_reachable(x) } {
    every other in settings { chosen.ranks_first(other) }
  }

  best = best_of(settings)
  if not sample.any(is_beyond_every_range) {
    prove every other in settings { best.format.is_as_good_on_reachable(other.format, sample) } by {
      least_worst_is_as_good(best, other, sample)
    }

    return best.format
  }

  // A zero has no error, so it stands in for a value that's left out.
  reachable = sample.map(x => if is_beyond_every_range(x) { 0.0 } else { x })
  tied = settings.filter(each => each.worst_error.compare(best.worst_error) == 0)
  remeasured = tied.map(each => each.format.measure(reachable))
  winner = best_of(remeasured)
  prove any each in settings {
    each.format == winner.format and each.error().equals(best.error())
  }

  prove every i, other in tied { winner.format.wins_setting_tie(other.format, sample) } by {
    reachable_errors_compare(winner, remeasured[i], reachable, sample)
  }

  winner.format
}

// Whether a value is outside the range of every format. A zero isn't.
fn is_beyond_every_range(x: F64) -> Bool {
  proved require x.is_finite()
  claim result == (x != 0.0 and not is_reachable(x))

  proof reachable_by_size(x)
  x != 0.0 and (x.abs() < F64.smallest_normal() or x.abs() > 1.0 / F64.smallest_normal())
}

// Returns the sum of the least and the greatest binade of the nonzero values. The middle itself may
// not be a whole number.
fn find_doubled_middle(sample: [F64]) -> Int {
  proved require every x in sample { x.is_finite() }
  claim result == doubled_middle(sample) and result.abs() <= 8192

  prove every x in sample { x == 0.0 or float_magnitude(x).binade == floor_log2(x) } by {
    if x != 0.0 { binade_is_floor_log2(x) }
  }

  binades = sample.filter(x => x != 0.0).map(x => float_magnitude(x).binade)
  (binades.min() else 0) + (binades.max() else 0)
}

// Returns the measurement of a setting at its best scale.
//
// A setting has up to 2,037 scales, which is too many to measure on a large sample. So they're only
// compared on a few hard values, and just the winner is measured on them all. If it does no worse
// there, it's the best, since more values can't lower another scale's worst error. Otherwise its
// worst value joins the hard ones. No scale can be caught out twice, and most samples take a few
// rounds.
fn find_best_scale(
  width: Width,
  exponent_bits: ExponentBits,
  sample: [F64],
  doubled_middle: Int,
) -> ExactMeasurement {
  proved require not sample.is_empty(), every x in sample { x.is_finite() }
  proved require doubled_middle.abs() <= 8192
  claim terminates
  claim result.format.width == width and result.format.exponent_bits == exponent_bits
  claim result.is_of(sample) and result.has_best_scale(sample, doubled_middle)

  var hard: List<F64> = [sample[0]]
  spec var has_joined = List.filled(sample.size, false)
  loop {
    invariant not hard.is_empty() and every x in hard { x.is_finite() } and is_from(hard, sample)

    // No value joins twice, so the search ends.
    invariant has_joined.size == sample.size
    invariant every i in 0..sample.size {
      if has_joined[i] {
        any x in hard { identical(x, sample[i]) }
      }
    }

    decreases has_joined.count(has => not has)

    on_hard = try_every_scale(width, exponent_bits, hard, doubled_middle)
    on_all = on_hard.format.measure(sample)
    if on_all.worst_error.compare(on_hard.worst_error) <= 0 { return on_all }

    spec has_joined = has_joined.with_item_at(on_all.worst_at, true)
    hard.push(sample[on_all.worst_at])
  }
}

// Returns the same as `find_best_scale`, by measuring every scale. It only suits a few values.
fn try_every_scale(
  width: Width,
  exponent_bits: ExponentBits,
  values: [F64],
  doubled_middle: Int,
) -> ExactMeasurement {
  proved require not values.is_empty(), every x in values { x.is_finite() }
  proved require doubled_middle.abs() <= 8192
  claim result.format.width == width and result.format.exponent_bits == exponent_bits
  claim result.is_of(values) and result.has_best_scale(values, doubled_middle)

  limit = scale_limit(width, exponent_bits)
  var best = Format { width, exponent_bits, scale: i16(-limit) }.measure(values)
  proof search_starts(best, values, doubled_middle)
  for scale in 1 - limit..limit + 1 {
    // The best so far outdoes every lower scale.
    invariant best.format.width == width
      and best.format.exponent_bits == exponent_bits
      and best.format.scale < scale
      and best.is_of(values)
      and best.is_best_below(scale, values, doubled_middle)

    next = Format { width, exponent_bits, scale: i16(scale) }.measure(values)
    order = next.worst_error.compare(best.worst_error)

    // Scales come in rising order, so the higher of two that are as near wins a tie.
    is_as_near =
      (2 * scale - doubled_middle).abs() <= (2 * Int(best.format.scale) - doubled_middle).abs()
    is_better = order < 0 or (order == 0 and is_as_near)
    proof search_goes_on(best, next, values, doubled_middle, is_better)
    if is_better { best = next }
  }

  best
}
