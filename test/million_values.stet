// Runs a million values through each dot product, each recommendation and `from_text`, in a built
// program.
import random
import tapered { Format, Recommendation }

const count = 1_000_000

// Every product but the first is canceled by one that's half a million terms away.
fn check_dot(format: Format, floats: [F64]) {
  numbers = floats[..count / 2].map(x => format.from_float(x))
  xs = [format.smallest()] + numbers + numbers.map(x => x.neg())
  ys = [format.one()] + numbers + numbers
  if format.dot(xs, ys) != format.smallest() { panic("the dot product in {format} wasn't exact") }
}

// The same, with each value in one of several formats.
fn check_mixed_dot(floats: [F64]) {
  low = Format { width: 32, exponent_bits: 5, scale: -62 }
  formats = [
    low,
    Format { width: 6, exponent_bits: 0, scale: 1018 },
    Format { width: 16, exponent_bits: 1 },
  ]
  numbers = List.filled_by(count / 2, i => formats[i % 3].from_float(floats[i]))
  xs = [low.smallest()] + numbers + numbers.map(x => x.neg())
  ys = [low.one()] + numbers + numbers
  if low.mixed_dot(xs, ys) != low.smallest() { panic("the mixed dot product wasn't exact") }
}

fn worst_error(format: Format, floats: [F64]) -> F64 {
  var worst = 0.0
  for x in floats {
    worst = max(worst, ((format.from_float(x).to_float() - x) / x).abs())
  }

  worst
}

fn check_recommendation(recommendation: Recommendation, floats: [F64]) {
  best = recommendation.measurements[recommendation.format.exponent_bits]
  for measured in recommendation.measurements {
    worst = worst_error(measured.format, floats)
    if (measured.worst_error / worst - 1.0).abs() > 1.0e-15
        or measured.worst_error < best.worst_error {
      panic("{measured.format} has a worst error of {worst}, and not {measured.worst_error}")
    }
  }
}

// Only scales near the recommended one are tried, since each takes a pass over the values.
fn check_scaled_recommendation(floats: [F64]) {
  recommendation = tapered.recommend_scaled(16, floats)
  check_recommendation(recommendation, floats)

  best = recommendation.format
  least = worst_error(best, floats)
  for step in -16..=16 {
    other = Format { ..best, scale: i16(best.scale + step) }
    if worst_error(other, floats) < least { panic("{other} is better than {best}") }
  }
}

// A long decay ends in values that have underflowed, on which all the settings tie.
fn check_underflowed_recommendation() {
  decay = List.filled_by(count, i => (-720.0 * F64(i) / F64(count)).exp())
  recommendation = tapered.recommend_scaled(32, decay)
  check_recommendation(recommendation, decay)
  if recommendation.format != (Format { width: 32, exponent_bits: 5, scale: -62 }) {
    panic("{recommendation.format} loses most of the decay")
  }
}

fn check_reading_back(format: Format, floats: [F64]) {
  for x in floats {
    number = format.from_float(x)
    if format.from_text("{number}") != number { panic("{number} didn't read back in {format}") }
  }
}

// Each text has ten million digits, and its last byte matters.
fn check_long_texts() {
  format = Format { width: 8, exponent_bits: 0 }
  zeros = "0".repeat(10 * count)
  above_tie = format.from_float(1.03125)
  if format.from_text("1.015625{zeros}1") != above_tie { panic("the last digit was lost") }
  if format.from_text("1{zeros}e-{zeros.size}") != format.one() { panic("the exponent was lost") }
  if format.from_text("1e-{zeros}0") != format.one() { panic("the long exponent was misread") }
  if format.from_text("1{zeros}x") is not none { panic("the last byte wasn't checked") }
}

fn main() {
  var rng = random.new(1)
  floats = List.filled_by(count, _ => rng.normal().ldexp(rng.between(-40, 40)))
  check_dot(Format { width: 6, exponent_bits: 0 }, floats)
  check_dot(Format { width: 32, exponent_bits: 5 }, floats)
  check_dot(Format { width: 32, exponent_bits: 5, scale: -62 }, floats)
  check_mixed_dot(floats)
  check_recommendation(tapered.recommend(32, floats), floats)
  check_scaled_recommendation(floats.map(x => x.ldexp(200)))
  check_underflowed_recommendation()
  check_reading_back(Format { width: 32, exponent_bits: 2 }, floats)
  check_reading_back(
    Format { width: 32, exponent_bits: 5, scale: -62 },
    floats.map(x => x.ldexp(rng.between(-980, 860))),
  )
  check_long_texts()
}
