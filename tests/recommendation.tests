import random
import tapered { Width, recommend, recommend_scaled }
import ./checks { check_measurements }
import ./makers { format_of, random_number }
import ./model { error_of, least_worst }

fn recommended(width: Width, sample: [F64]) -> Int { recommend(width, sample).format.exponent_bits }

test "values further from one need more exponent bits" {
  expect recommended(16, [0.7, 1.1, -1.9]) == 0
  expect recommended(8, [1.0, 4096.0]) == 1
  expect recommended(8, [1.0, -16_777_216.0]) == 2
}

test "each setting is measured" {
  measurements = recommend(8, [0.0, 1.0625, 128.0]).measurements
  expect measurements.map(each => each.format) == List.filled_by(6, bits => format_of(8, bits))
  expect measurements[0].worst_error == 0.5 and measurements[0].worst_at == 2
  expect measurements[1].worst_error == 0.0
  expect measurements[2].worst_error == 1.0 / 17.0 and measurements[2].worst_at == 1
}

test "a tie goes to the fewest exponent bits" {
  expect recommended(32, [0.0, -0.0]) == 0
  expect recommended(32, [1.0, 2.0, 0.5]) == 0
  expect recommended(8, [1.0, 256.0]) == 1
}

test "errors that are equal as floats are still told apart" {
  huge = recommend(8, [1.0e300])
  expect huge.measurements.all(each => each.worst_error == 1.0)
  expect huge.format.exponent_bits == 5

  tiny = recommend(6, [F64.from_bits(1)])
  expect tiny.measurements[0].worst_error == F64.infinity()
  expect tiny.format.exponent_bits == 5
}

test "the recommended format may stop short of the sample's largest value" {
  sample = [0.001, 1.0, 1.0e30]
  unscaled = recommend(8, sample)
  expect unscaled.format == format_of(8, 4)
  expect unscaled.format.largest().to_float() == (1.0).ldexp(96)
  expect unscaled.measurements[4].worst_error.to_fixed(4) == "0.9208"
  expect unscaled.measurements[4].worst_at == 2

  scaled = recommend_scaled(8, sample)
  (best, tied) = (scaled.measurements[4], scaled.measurements[5])
  expect scaled.format == format_of(8, 4, 36)
  expect best.worst_error.to_fixed(4) == "0.2677" and best.worst_at == 2
  expect tied.format == format_of(8, 5, 44)
  expect error_of(tied.format, sample[tied.worst_at]).compare(error_of(best.format, 1.0e30)) == 0
}

test "both recommendations name the first of several bad values" {
  sample = [1.0, F64.infinity(), 2.0, F64.nan()]
  expect recommend(8, sample) fails :not_finite(1)
  expect recommend_scaled(8, sample) fails :not_finite(1)
}

test "both recommendations name the first of several copies of the worst value" {
  sample = [1.0, 1.1, -1.1, 1.1]
  recommendation = each(recommend(8, sample), recommend_scaled(8, sample))
  measured = recommendation.measurements[0]
  expect recommendation.format == format_of(8, 0)
  expect measured.worst_error.to_fixed(6) == "0.005682" and measured.worst_at == 1
}

test "a sample has to have values, and they have to be finite" {
  expect recommend(16, []) fails :empty
  expect recommend(16, [1.0, each(F64.nan(), F64.infinity(), -F64.infinity())]) fails :not_finite(1)
  expect "{tapered.SampleError.empty}" == "the sample is empty"
  expect "{tapered.SampleError.not_finite(3)}" == "the sample's value at position 3 isn't finite"
}

fn check_recommend(width: Width, sample: [F64]) {
  recommendation = recommend(width, sample)
  formats = List.filled_by(6, bits => format_of(width, bits))
  check_measurements(recommendation, formats, sample)
  expect recommendation.format == least_worst(formats, sample)[0]
}

// The smallest number of 6 bits with no exponent is 2^-4, so the error on 2^-1028 is 2^1024 - 1.
test "an error only shows as infinity once it's too large for a float" {
  edge = (1.0).ldexp(-1028)
  above = edge.nextafter(1.0)
  expect recommend(6, [edge]).measurements[0].worst_error == F64.infinity()
  expect recommend(6, [above]).measurements[0].worst_error.is_finite()
  check_recommend(6, [each(edge, above)])
}

test "no setting beats the recommended one on any floats" (width: Width, floats: List<F64>) {
  sample = floats.filter(x => x.is_finite())
  if not sample.is_empty() { check_recommend(width, sample) }
}

test "no setting beats the recommended one at any spread of scales" (width: Width, seed: Int) {
  var rng = random.new(seed)
  for spread in [1, 4, 16, 60, 250, 1020] {
    sample = List.filled_by(rng.between(1, 8), _ => {
      (rng.float() - 0.5).ldexp(rng.between(-spread, spread))
    })

    check_recommend(width, sample)
  }
}

test "no setting beats the recommended one when errors tie or nearly do" (width: Width, seed: Int) {
  var rng = random.new(seed)
  x = random_number(format_of(32, rng.below(6)), edit rng).to_float()
  check_recommend(width, [x, -x, x.nextafter(0.0), 2.0 * x, x.nextafter(F64.infinity()), x / 2.0])
  check_recommend(width, [random_number(format_of(width, rng.below(6)), edit rng).to_float()])
}

// Most of a long sample is ruled out by the cheap tests, which a short one seldom reaches.
test "no setting beats the recommended one on a long sample" (width: Width, seed: Int) {
  var rng = random.new(seed)
  for (low, high) in [(0, 0), (-40, 0), (0, 40), (-300, 300)] {
    check_recommend(width, List.filled_by(60, _ => rng.normal().ldexp(rng.between(low, high))))
  }
}
