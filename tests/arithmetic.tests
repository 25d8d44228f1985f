import random
import ./checks { check_pair, check_root }
import ./makers {
  format_of, formats_up_to, number_of, random_formats, random_number, real_numbers,
  scaled_formats_up_to,
}

test "answers that were worked out by hand" {
  format = format_of(8, 1)
  three = format.from_float(3.0)
  quarter = format.from_float(0.25)
  expect three.add(quarter).to_float() == 3.25
  expect quarter.sub(three).to_float() == -2.75
  expect three.mul(quarter.neg()).to_float() == -0.75
  expect quarter.div(three).to_float() == 0.0859375
  expect three.sqrt().to_float() == 1.75
  expect three.neg().abs() == three and three.abs() == three
}

test "arithmetic in a scaled format is on the scaled values" {
  format = format_of(16, 0, 16)
  p = format.from_float(101_325.0)
  q = format.from_float(90_000.0)
  expect p.to_float() == 101_328.0 and q.to_float() == 90_000.0
  expect p.add(q).to_float() == 191_328.0 and p.sub(q).to_float() == 11_328.0
  expect p.mul(q).to_float() == (1.0).ldexp(30) and p.div(q).to_float() == 4.0
  expect p.sqrt().to_float() == 320.0
  expect format_of(8, 1, 3).from_float(192.0).sqrt().to_float() == 14.0
}

test "in a format that's far from 1, multiplying by one changes a number" {
  format = format_of(16, 0, 16)
  p = format.from_float(101_328.0)
  expect format.one().to_float() == 4.0
  expect p.mul(format.one()).to_float() == 405_248.0 and p.div(p).to_float() == 4.0
}

test "the error value comes from having no real answer, and spreads" {
  for format in scaled_formats_up_to(32) {
    error = format.error()
    for x in [error, format.zero(), format.smallest(), format.largest().neg()] {
      expect [x.add(error), x.sub(error), x.mul(error), x.div(error)].all(y => y == error)
      expect [error.add(x), error.sub(x), error.mul(x), error.div(x)].all(y => y == error)
      expect x.div(format.zero()) == error
    }

    expect [error.neg(), error.abs(), error.sqrt(), format.smallest().neg().sqrt()].all(
      y => y == error
    )
  }
}

test "a result that's out of range stops at the largest or the smallest number" {
  for format in formats_up_to(32) {
    huge = format.largest()
    tiny = format.smallest()
    expect [huge.add(huge), huge.mul(huge), huge.div(tiny), huge.sub(tiny)].all(y => y == huge)
    expect tiny.mul(tiny) == tiny and tiny.div(huge.neg()) == tiny.neg()
    expect huge.mul(tiny).to_float() == 1.0 and tiny.sub(tiny).is_zero()
  }
}

test "every pair of 6-bit and 7-bit numbers gives the nearest answers" {
  for format in scaled_formats_up_to(7) {
    numbers = real_numbers(format)
    for a in numbers {
      for b in numbers { check_pair(format, a, b) }
    }
  }
}

test "every narrow number has the nearest root" {
  for format in scaled_formats_up_to(12) {
    for number in real_numbers(format) { check_root(format, number) }
  }
}

test "every format gives the nearest answers" (seed: Int) {
  var rng = random.new(seed)
  for format in random_formats(edit rng) {
    a = random_number(format, edit rng)
    check_pair(format, a, random_number(format, edit rng))
    check_root(format, a)

    // A difference of close numbers cancels most of their bits.
    close = format.from_bits(a.bits() + rng.between(-4, 4)) else continue
    if not close.is_error() { check_pair(format, a, close) }
  }
}

// Only the sticky bit tells these from ties, and random operands rarely get so close to one.
test "answers that barely miss a midpoint round the right way" {
  for exponent_bits in 0..=5 {
    format = format_of(32, exponent_bits)
    for base in [1.0, 1.5, 2.0, 4.0] {
      near = List.filled_by(13, i => number_of(format, format.from_float(base).bits() + i - 6))
      for a in near {
        check_root(format, a)
        for b in near { check_pair(format, a, b) }
        for binade in -34..-22 {
          half_step = format.from_float((1.0).ldexp(binade))
          for step in -1..=1 {
            if format.from_bits(half_step.bits() + step) is some(b) { check_pair(format, a, b) }
          }
        }
      }
    }
  }
}
