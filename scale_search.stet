// Finds an exponent setting's best scale for a sample.

part of tapered

// Returns the sum of the least and the greatest binade of the nonzero values. The middle itself may
// not be a whole number.
fn find_doubled_middle(sample: [F64]) -> Int {
  proved require every x in sample { x.is_finite() }
  claim result == doubled_middle(sample) and result.abs() <= 8192

  prove every x in sample { x == 0.0 or float_magnitude(x).binade == floor_log2(x) } by {
    if x != 0.0 { binade_is_floor_log2(x) }
  }

  binades = sample.filter(x => x != 0.0).map(x => float_magnitude(x).binade)
  (binades.min() else 0) + (binades.max() else 0)
}

// Returns the measurement of a setting at its best scale.
//
// A setting has up to 2,037 scales, which is too many to measure on a large sample. So they're only
// compared on a few hard values, and just the winner is measured on them all. If it does no worse
// there, it's the best, since more values can't lower another scale's worst error. Otherwise its
// worst value joins the hard ones. No scale can be caught out twice, and most samples take a few
// rounds.
fn find_best_scale(
  width: Width,
  exponent_bits: ExponentBits,
  sample: [F64],
  doubled_middle: Int,
) -> ExactMeasurement {
  proved require not sample.is_empty(), every x in sample { x.is_finite() }
  proved require doubled_middle.abs() <= 8192
  claim terminates
  claim result.format.width == width and result.format.exponent_bits == exponent_bits
  claim result.is_of(sample) and result.has_best_scale(sample, doubled_middle)

  var hard: List<F64> = [sample[0]]
  spec var has_joined = List.filled(sample.size, false)
  loop {
    invariant not hard.is_empty() and every x in hard { x.is_finite() } and is_from(hard, sample)

    // No value joins twice, so the search ends.
    invariant has_joined.size == sample.size
    invariant every i in 0..sample.size {
      if has_joined[i] {
        any x in hard { identical(x, sample[i]) }
      }
    }

    decreases has_joined.count(has => not has)

    on_hard = try_every_scale(width, exponent_bits, hard, doubled_middle)
    on_all = on_hard.format.measure(sample)
    if on_all.worst_error.compare(on_hard.worst_error) <= 0 { return on_all }

    spec has_joined = has_joined.with_item_at(on_all.worst_at, true)
    hard.push(sample[on_all.worst_at])
  }
}

// Returns the same as `find_best_scale`, by measuring every scale. It only suits a few values.
fn try_every_scale(
  width: Width,
  exponent_bits: ExponentBits,
  values: [F64],
  doubled_middle: Int,
) -> ExactMeasurement {
  proved require not values.is_empty(), every x in values { x.is_finite() }
  proved require doubled_middle.abs() <= 8192
  claim result.format.width == width and result.format.exponent_bits == exponent_bits
  claim result.is_of(values) and result.has_best_scale(values, doubled_middle)

  limit = scale_limit(width, exponent_bits)
  var best = Format { width, exponent_bits, scale: i16(-limit) }.measure(values)
  proof search_starts(best, values, doubled_middle)
  for scale in 1 - limit..limit + 1 {
    // The best so far outdoes every lower scale.
    invariant best.format.width == width
      and best.format.exponent_bits == exponent_bits
      and best.format.scale < scale
      and best.is_of(values)
      and best.is_best_below(scale, values, doubled_middle)

    next = Format { width, exponent_bits, scale: i16(scale) }.measure(values)
    order = next.worst_error.compare(best.worst_error)

    // Scales come in rising order, so the higher of two that are as near wins a tie.
    is_as_near =
      (2 * scale - doubled_middle).abs() <= (2 * Int(best.format.scale) - doubled_middle).abs()
    is_better = order < 0 or (order == 0 and is_as_near)
    proof search_goes_on(best, next, values, doubled_middle, is_better)
    if is_better { best = next }
  }

  best
}
