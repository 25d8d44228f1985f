// Runs a million values through a dot product and a recommendation, in a built program.
import random
import tapered { Format }

const count = 1_000_000

// Every product but the first is canceled by one that's half a million terms away.
fn check_dot(format: Format, floats: [F64]) {
  numbers = floats[..count / 2].map(x => format.from_float(x))
  xs = [format.smallest()] + numbers + numbers.map(x => x.neg())
  ys = [format.one()] + numbers + numbers
  if format.dot(xs, ys) != format.smallest() { panic("the dot product in {format} wasn't exact") }
}

fn check_recommendation(floats: [F64]) {
  recommendation = tapered.recommend(32, floats)
  best = recommendation.measurements[recommendation.format.exponent_bits]
  for measured in recommendation.measurements {
    var worst = 0.0
    for x in floats {
      worst = max(worst, ((measured.format.from_float(x).to_float() - x) / x).abs())
    }

    if (measured.worst_error / worst - 1.0).abs() > 1.0e-15
        or measured.worst_error < best.worst_error {
      panic("{measured.format} has a worst error of {worst}, and not {measured.worst_error}")
    }
  }
}

fn main() {
  var rng = random.new(1)
  floats = List.filled_by(count, _ => rng.normal().ldexp(rng.between(-40, 40)))
  check_dot(Format { width: 6, exponent_bits: 0 }, floats)
  check_dot(Format { width: 32, exponent_bits: 5 }, floats)
  check_recommendation(floats)
}
