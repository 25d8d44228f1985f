import random { Rng }
import tapered { Measurement, Recommendation, Width, recommend, recommend_scaled }
import ./checks { check_measurements }
import ./makers { format_of, random_format, random_number }
import ./model { at_best_scale, best_reported, error_of }

fn winner(recommendation: Recommendation) -> Measurement {
  recommendation.measurements[recommendation.format.exponent_bits]
}

test "pressures get a format that's centred on them" {
  pressures = [90_000.0, 101_325.0, 110_000.0]
  recommendation = recommend_scaled(16, pressures)
  expect recommendation.format == format_of(16, 0, 16)
  for exponent_bits in [0, 1] {
    measured = recommendation.measurements[exponent_bits]
    expect measured.format == format_of(16, exponent_bits, 16)
    expect measured.worst_error == 3.0 / 101_325.0 and measured.worst_at == 1
  }

  expect recommend(16, pressures).format == format_of(16, 2, 0)
}

test "samples that are far from one" {
  small = recommend_scaled(16, [6.62607015e-34, 1.054571817e-34])
  expect small.format == format_of(16, 0, -112)
  expect (small.measurements[0].worst_error - 3.398e-5).abs() < 0.0005e-5

  wide = recommend_scaled(16, [1.0, 1.0e150])
  expect wide.format == format_of(16, 5, 376)
  expect (wide.measurements[5].worst_error - 0.002639).abs() < 0.0000005
}

test "a tie between scales goes to the nearest to the middle, and then the higher" {
  exact = recommend_scaled(8, [1024.0, 2048.0, 4096.0])
  expect exact.format == format_of(8, 0, 11) and exact.measurements[0].worst_error == 0.0
  expect recommend_scaled(8, [1024.0, -2048.0]).format == format_of(8, 0, 11)
  expect recommend_scaled(8, [0.0, 1.0 / 1024.0, -1.0 / 2048.0]).format == format_of(8, 0, -10)
  expect recommend_scaled(8, [0.0]).format == format_of(8, 0, 0)
}

test "an underflowed value doesn't spoil the format for the others" {
  sample = [1.0e-310, 0.5, 0.9]
  recommendation = recommend_scaled(32, sample)
  expect recommendation.format == format_of(32, 5, -62)
  expect recommendation.format.from_float(0.5).to_float() == 0.5
  expect recommendation.format.from_float(0.9).to_float().to_fixed(8) == "0.89999998"
  for exponent_bits, scale in [-992, -962, -902, -782, -542, -62] {
    measured = recommendation.measurements[exponent_bits]
    expect measured.format == format_of(32, exponent_bits, scale)
    expect measured.worst_error.to_fixed(3) == "221.507" and measured.worst_at == 0
  }

  negative = recommend_scaled(32, [-0.9, 0.0, 0.5, -1.0e-310])
  expect negative.format == format_of(32, 5, -62)
  expect winner(negative).worst_error.to_fixed(3) == "221.507" and winner(negative).worst_at == 3

  expect recommend(32, sample).format == format_of(32, 5, 0)
}

test "a decay that underflows keeps the widest range" {
  (width, scale) = each((32, -62), (16, -574))
  recommendation = recommend_scaled(u8(width), List.filled_by(711, k => F64(-k).exp()))
  expect recommendation.format == format_of(width, 5, scale)
  expect winner(recommendation).worst_error.to_fixed(2) == "3.97"
  expect winner(recommendation).worst_at == 710
}

test "the widest range doesn't always win a tie" {
  expect recommend_scaled(32, [1.0e-310, 1.0e-300]).format == format_of(32, 0, -992)
  expect recommend_scaled(32, [1.0e-310, 1.0e-290]).format == format_of(32, 1, -962)
  expect recommend_scaled(32, [1.0e-310, 1.0e-250]).format == format_of(32, 3, -782)
  expect recommend_scaled(32, [1.0e-310, 1.0e-200]).format == format_of(32, 4, -542)
}

test "errors on the reachable values are told apart even if they're equal as floats" {
  recommendation = recommend_scaled(16, [1.0e-310, 0.5, 0.9])
  expect recommendation.measurements.all(each => error_of(each.format, 0.9).is_nearest(1.0))
  expect recommendation.format == format_of(16, 5, -574)
}

test "a value above every format's range doesn't spoil the format either" {
  recommendation = recommend_scaled(32, [1.7e308, 1.0e290])
  expect recommendation.measurements[..5].all(each => each.worst_error.to_fixed(4) == "0.7356")
  expect recommendation.format == format_of(32, 1, 962)

  error = (recommendation.format.from_float(1.0e290).to_float() / 1.0e290 - 1.0).abs()
  expect (error - 1.4e-9).abs() < 0.05e-9
}

test "values beyond both ends of every range leave the others to decide" {
  recommendation = recommend_scaled(32, [1.0e-310, 1.0, 1.7e308])
  expect recommendation.format == format_of(32, 5, -62) and recommendation.measurements.size == 6
  for measured in recommendation.measurements {
    expect measured.worst_error.to_fixed(3) == "221.507" and measured.worst_at == 0
  }
}

test "the reachable values only decide among the settings that tie" {
  recommendation = recommend_scaled(16, [2.0e-308, 1.0e-280])
  tied = recommendation.measurements.filter(each => each.worst_error.to_fixed(4) == "0.1125")
  expect tied.map(each => Int(each.format.exponent_bits)) == [2, 3, 4]
  expect recommendation.format == format_of(16, 3, -910)
}

test "a tie that remains goes to the fewest exponent bits" {
  expect recommend_scaled(32, [1.0e-310]).format == format_of(32, 0, -992)
  expect recommend_scaled(32, [1.0e-310, 0.0]).format == format_of(32, 0, -992)
  expect recommend_scaled(32, [1.0e-310, (1.0).ldexp(-900)]).format == format_of(32, 2, -902)
}

test "a tiny value outweighs the others until it's set to zero" {
  expect recommend_scaled(16, [1.0e-300, 0.01, 0.5, 0.9]).format == format_of(16, 5, -548)

  zeroed = recommend_scaled(16, [0.0, 0.01, 0.5, 0.9])
  expect zeroed.format == format_of(16, 1, -5)
  expect (winner(zeroed).worst_error - 1.085e-4).abs() < 0.0005e-4 and winner(zeroed).worst_at == 3
}

test "it fails on the samples that the unscaled recommendation does" {
  expect recommend_scaled(8, []) fails :empty
  expect recommend_scaled(8, [1.0, each(F64.nan(), F64.infinity())]) fails :not_finite(1)
}

fn check_recommend_scaled(width: Width, sample: [F64]) {
  recommendation = recommend_scaled(width, sample)
  formats = List.filled_by(6, bits => at_best_scale(width, bits, sample))
  check_measurements(recommendation, formats, sample)
  expect recommendation.format == best_reported(formats, sample)
}

test "no format beats the recommended one at the ends of the floats" {
  tiny = F64.from_bits(1)
  check_recommend_scaled(each(6, 32), match each(0..5) {
    0 => [tiny]
    1 => [F64.max_value()]
    2 => [tiny, -F64.max_value(), 0.0]
    3 => [F64.from_bits(12345), (1.0).ldexp(-200)]
    else => [-0.0, 0.0]
  })
}

test "no format beats the recommended one at any spread of scales" {
  spread = each(0, 3, 20, 100, 400, 1000)
  var rng = random.new(1000 * each(0..4) + spread)
  centre = rng.between(spread - 1020, 1020 - spread)
  check_recommend_scaled(
    u8(rng.between(6, 32)),
    List.filled_by(rng.between(2, 12), _ => {
      (rng.float() - 0.5).ldexp(centre + rng.between(-spread, spread))
    }),
  )
}

test "no format beats the recommended one when many are exact or tie" {
  var rng = random.new(each(0..12))
  format = random_format(edit rng)
  sample = List.filled_by(rng.between(1, 4), _ => random_number(format, edit rng).to_float())
  check_recommend_scaled(u8(rng.between(format.width, 32)), sample)
}

// A value of either sign that's at or beyond one end of the reachable sizes.
fn extreme_value(side: Int, edit rng: Rng) -> F64 {
  edge = (1.0).ldexp(1022 * side)
  size = match rng.below(4) {
    0 => edge
    1 => edge.nextafter(if side < 0 { 0.0 } else { F64.infinity() })
    else =>
      (1.0 + rng.float()).ldexp(if side < 0 { -1023 - rng.below(52) } else { 1022 + rng.below(2) })
  }

  if rng.chance(0.5) { -size } else { size }
}

test "no format that ties with the recommended one does better on the reachable values" {
  side = each(-1, 1)
  var rng = random.new(side * each(1..=40))
  spread = 2.pow(rng.between(3, 11)) - 4
  var sample = List.filled_by(rng.below(5), _ => {
    (F64(rng.between(-64, 64)) / 64.0).ldexp(side * (1022 - rng.below(spread)))
  })

  sample.push(extreme_value(side, edit rng))
  if rng.chance(0.3) {
    sample.push(extreme_value(if rng.chance(0.5) { -1 } else { 1 }, edit rng))
  }

  rng.shuffle(edit sample)

  recommendation = recommend_scaled(u8(rng.between(6, 32)), sample)
  formats = recommendation.measurements.map(measured => measured.format)
  expect recommendation.format == best_reported(formats, sample)
}

test "at 32 bits, ordinary values keep five digits beside one that has underflowed" {
  var rng = random.new(each(0..12))
  ordinary = List.filled_by(rng.between(1, 20), _ => rng.normal().ldexp(rng.between(-60, 60)))
  underflowed = (1.0 + rng.float()).ldexp(rng.between(-1074, -1024))
  format = recommend_scaled(32, ordinary + [underflowed]).format
  for x in ordinary {
    expect (format.from_float(x).to_float() / x - 1.0).abs() < 1.0e-5
  }
}
