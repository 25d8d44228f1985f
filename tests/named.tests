// Arithmetic in which the caller names the result's format.
import random
import tapered { Format, Number }
import ./checks { check_pair, check_root }
import ./makers {
  format_of, number_of, random_format, random_format_near, random_number, real_numbers,
  scaled_formats_up_to,
}
import ./model { Exact, is_rounding_of, value }

test "pressures give answers at other scales" {
  pressure = format_of(16, 0, 16)
  p = pressure.from_float(101_325.0)
  q = pressure.from_float(90_000.0)
  expect format_of(16, 0, 33).mul(p, q).to_float() == 9_119_465_472.0
  expect format_of(16, 1).div(p, q).to_float() == 1.1259765625
  expect format_of(16, 1).add(p, q).to_float() == 188_416.0
  expect format_of(16, 0, 8).sqrt(p).to_float() == 318.3125
  expect pressure.mul(p, format_of(8, 0).from_float(0.5)).to_float() == 50_664.0
  expect pressure.div(p, format_of(8, 0).zero()) == pressure.error()
}

test "the error value and zero come back in the named format" {
  format = format_of(12, 2, -7)
  other = format_of(20, 1, 300)
  error = other.error()
  for x in [error, other.zero(), format.one(), format_of(6, 0).largest().neg()] {
    for (a, b) in [(x, error), (error, x)] {
      answers = [format.add(a, b), format.sub(a, b), format.mul(a, b), format.div(a, b)]
      expect answers.all(y => y == format.error())
    }

    expect format.div(x, other.zero()) == format.error()
  }

  expect format.sqrt(error) == format.error() and format.sqrt(other.one().neg()) == format.error()

  zero = other.zero()
  answers = [format.add(zero, zero), format.div(zero, other.one()), format.sqrt(zero)]
  expect answers.all(y => y == format.zero())
  expect format.sub(format.one(), format_of(32, 5).one()) == format.zero()
}

test "answers that are furthest out of range stop at its ends" {
  huge = format_of(32, 5, 62).largest()
  tiny = format_of(32, 5, -62).smallest()
  for format in scaled_formats_up_to(32) {
    expect format.mul(huge, huge) == format.largest() and format.div(huge, tiny) == format.largest()
    expect format.mul(tiny, tiny) == format.smallest()
    expect format.div(tiny, huge.neg()) == format.smallest().neg()
    expect format.sub(tiny, huge) == format.largest().neg()
  }
}

fn check_answers(format: Format, a: Number, b: Number) {
  check_pair(format, a, b)
  check_root(format, a)
}

test "every pair from two narrow formats gives the nearest answers in a third" {
  format = each(format_of(6, 0, -2), format_of(6, 3, 5), format_of(9, 1, 1), format_of(32, 2))
  for a in real_numbers(format_of(6, 1, 3)) {
    for b in real_numbers(format_of(7, 0, -1)) { check_answers(format, a, b) }
  }
}

test "any three formats give the nearest answers" (seed: Int) {
  var rng = random.new(seed)
  for _ in 0..40 {
    a = random_number(random_format(edit rng), edit rng)
    b = random_number(random_format(edit rng), edit rng)
    check_answers(random_format(edit rng), a, b)

    // Most of those are out of range, so aim a format at each answer.
    (_, x) = a.to_float().frexp()
    (_, y) = b.to_float().frexp()
    for scale in [max(x, y), x + y, x - y, x / 2] {
      check_answers(random_format_near(scale + rng.between(-40, 40), edit rng), a, b)
    }

    // The same value in another format cancels all or most of its bits.
    close = random_format_near(x, edit rng).from_float(a.to_float())
    check_answers(random_format_near(x - rng.below(30), edit rng), a, close)
  }
}

// The two largest numbers of 6/5/-127 are 2^-31 and 2, so their midpoint is 1 + 2^-32. No midpoint
// has more fraction bits, and only operands of another format can get so close to it.
test "answers that barely miss the finest midpoint round the right way" {
  format = format_of(6, 5, -127)
  fine = format_of(32, 0)
  near = List.filled_by(9, i => number_of(fine, fine.one().bits() + i - 4))
  expect format.sqrt(near[4]).to_float() == (1.0).ldexp(-31)
  expect format.sqrt(near[5]).to_float() == 2.0

  hair = format_of(32, 0, -32)
  for a in near {
    for b in near { check_answers(format, a, b) }
    for step in -1..=1 { check_answers(format, a, number_of(hair, (1 << 30) + step)) }
  }
}

test "pressures times volumes are rounded once, into the named format" {
  pressures = [101_325.0, 90_000.0].map(x => format_of(16, 0, 16).from_float(x))
  volumes = [0.0224, 0.0252].map(x => format_of(12, 1, -6).from_float(x))
  expect pressures.map(x => x.to_float()) == [101_328.0, 90_000.0]
  expect volumes.map(x => x.to_float()) == [0.02239990234375, 0.02520751953125]
  expect format_of(32, 0, 12).mixed_dot(pressures, volumes).to_float() == 4538.4140625
  expect format_of(16, 0, 12).mixed_dot(pressures, volumes).to_float() == 4538.5
  expect format_of(16, 0, 16).mixed_dot(pressures, volumes).to_float() == 4540.0
}

test "the smallest product of any format decides a tie beside the largest" {
  format = format_of(8, 0)
  huge = format_of(32, 5, 62).largest()
  tiny = format_of(32, 5, -62).smallest()
  xs = [huge, format_of(16, 1).from_float(1.015625), huge, tiny]
  ys = [huge, format_of(16, 1).one(), huge.neg(), tiny]
  expect format.mixed_dot(xs, ys).to_float() == 1.03125
  expect format.mixed_dot(xs[..3], ys[..3]).to_float() == 1.0
  expect format.mixed_dot([tiny.neg()], [tiny]) == format.smallest().neg()
  expect format.mixed_dot([huge, huge], [huge, huge]) == format.largest()
}

test "a mixed dot product is zero with no terms, and the error value if a term has it" {
  format = format_of(8, 0, 5)
  other = format_of(16, 1)
  (x, y) = each((other.error(), format.zero()), (format.one(), other.error()))
  expect format.mixed_dot([], []) == format.zero()
  expect format.mixed_dot([x, other.one()], [y, other.one()]) == format.error()
}

// Taking the terms out again brings the small ones to the top, where a lost bit would show.
test "a dot product of any formats is exact until it's rounded" (seed: Int) {
  var rng = random.new(seed)
  terms = List.filled_by(12, _ => {
    x = random_number(random_format(edit rng), edit rng)
    (x, random_number(random_format(edit rng), edit rng))
  })

  var opposites = terms.map(((x, y)) => (y.neg(), x))
  rng.shuffle(edit opposites)

  var xs = List<Number>(), ys = List<Number>(), exact = Exact.of(0)
  for (x, y) in terms + opposites {
    xs.push(x)
    ys.push(y)
    exact = exact.add(value(x).mul(value(y)))
    scale = exact.exponent + exact.units.magnitude.bit_length()
    for format in [random_format(edit rng), random_format_near(scale, edit rng)] {
      answer = format.mixed_dot(xs, ys)
      expect answer.format == format and is_rounding_of(answer, exact)
    }
  }
}
