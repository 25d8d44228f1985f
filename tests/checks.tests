// The comparisons with the model that several files of tests make.
import tapered { Format, Number, Recommendation }
import ./model { error_of, is_rounding_by, is_rounding_of, value, worst_error }

// Checks the sum, difference, product and quotient in a named format. If that's the operands' own,
// their own arithmetic has to give the same.
pub fn check_pair(format: Format, a: Number, b: Number) {
  x = value(a)
  y = value(b)
  answers = [format.add(a, b), format.sub(a, b), format.mul(a, b), format.div(a, b)]
  expect answers.all(answer => answer.format == format)
  expect is_rounding_of(answers[0], x.add(y))
  expect is_rounding_of(answers[1], x.add(y.neg()))
  expect is_rounding_of(answers[2], x.mul(y))
  expect b.is_zero() or is_rounding_by(answers[3], other => x.compare(other.mul(y)) * y.sign())
  if a.format == format and b.format == format {
    expect [a.add(b), a.sub(b), a.mul(b), a.div(b)] == answers
  }
}

// The same for the square root of a number's absolute value.
pub fn check_root(format: Format, number: Number) {
  square = value(number).abs()
  root = format.sqrt(number.abs())
  expect root.format == format and is_rounding_by(root, other => square.compare(other.mul(other)))
  if number.format == format { expect number.abs().sqrt() == root }
}

// Checks that just these formats are reported, each with its worst error and where that is.
pub fn check_measurements(recommendation: Recommendation, formats: [Format], sample: [F64]) {
  expect recommendation.measurements.map(measured => measured.format) == formats
  for measured in recommendation.measurements {
    x = sample[measured.worst_at]
    error = worst_error(measured.format, sample)
    expect error_of(measured.format, x).compare(error) == 0
    expect error.is_nearest(measured.worst_error)

    // Working it out in floats rounds twice.
    rough = if x == 0.0 { 0.0 } else { ((measured.format.from_float(x).to_float() - x) / x).abs() }
    expect measured.worst_error == rough or (measured.worst_error / rough - 1.0).abs() < 1.0e-15
  }
}
