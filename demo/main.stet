// Picks a 16-bit format for some readings, and then computes with it.
import tapered

fn main() {
  readings = [0.0042, 0.37, 1.5, 18.25, 940.0]
  recommendation = tapered.recommend(16, readings)
  for measured in recommendation.measurements {
    percent = (100.0 * measured.worst_error).to_fixed(3)
    mark = if measured.format == recommendation.format { "  <- recommended" } else { "" }
    Console.print("exponent bits {measured.format.exponent_bits}: worst error {percent}%{mark}")
  }

  format = recommendation.format
  two = format.from_float(2.0)
  Console.print("sqrt(2) = {two.sqrt()}, with the pattern {two.sqrt().bits().to_radix(2, 16)}")

  // The large products cancel, and only the accumulator still has the small one by then.
  xs = [940.0, 1.5, -940.0].map(x => format.from_float(x))
  ys = [940.0, 0.25, 940.0].map(y => format.from_float(y))
  var stepwise = format.zero()
  for i, x in xs { stepwise = stepwise.add(x.mul(ys[i])) }
  Console.print("rounding each step: {stepwise}")
  Console.print("rounding once: {format.dot(xs, ys)}")
}
