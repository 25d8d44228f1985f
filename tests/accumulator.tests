import random
import tapered { Accumulator, Number }
import ./makers { format_of, formats_up_to, number_of, random_formats, random_number }
import ./model { Exact, is_rounding_of, value }

test "a dot product keeps what rounding each step would lose" {
  format = format_of(16, 1)
  xs = [4096.0, 0.25, -4096.0].map(x => format.from_float(x))
  ys = [4096.0, 3.0, 4096.0].map(x => format.from_float(x))
  expect format.dot(xs, ys).to_float() == 0.75
  expect xs[0].mul(ys[0]).add(xs[1].mul(ys[1])).add(xs[2].mul(ys[2])).is_zero()
  expect format.dot([], []).is_zero()
}

test "the smallest product survives beside the largest" {
  for format in formats_up_to(32) {
    huge = format.largest()
    tiny = format.smallest()
    expect format.dot([huge, tiny, huge], [huge, tiny, huge.neg()]) == tiny
    expect format.dot([huge, tiny, huge], [huge, tiny.neg(), huge.neg()]) == tiny.neg()
    expect format.dot([huge, tiny], [huge.neg(), tiny]) == huge.neg()
    expect format.dot([tiny, tiny], [tiny, tiny.neg()]).is_zero()
  }
}

test "a scaled accumulator takes plain numbers and products that are far apart" {
  format = format_of(8, 0, -20)
  x = format.from_float((1.0).ldexp(-20))
  var sum = Accumulator.new(format)
  sum.add(x)
  sum.add_product(x, x)
  expect sum.round().to_float() == (1.0).ldexp(-20)

  sum.add(x.neg())
  expect sum.round().to_float() == (1.0).ldexp(-26)
}

test "an error lasts until the accumulator is cleared" {
  format = format_of(12, 2)
  var sum = Accumulator.new(format)
  sum.add(format.largest())
  (x, y) = each((format.error(), format.zero()), (format.one(), format.error()))
  sum.add_product(x, y)
  sum.add(format.one())
  expect sum.round().is_error()

  sum.clear()
  sum.add(format.one())
  expect sum.round() == format.one()
}

test "a copy of an accumulator has its own sum and its own error" {
  format = format_of(16, 1)
  large = format.from_float(4096.0)
  var original = Accumulator.new(format)
  original.add_product(large, large)
  original.add(format.from_float(0.25))

  var duplicate = copy original
  expect original.round().to_float() == 16_777_216.0

  duplicate.add_product(large.neg(), large)
  expect duplicate.round().to_float() == 0.25 and original.round().to_float() == 16_777_216.0

  duplicate.add(format.error())
  expect duplicate.round().is_error() and original.round().to_float() == 16_777_216.0
}

test "a term of any size decides a tie" (seed: Int) {
  var rng = random.new(seed)
  for format in formats_up_to(32) {
    low = random_number(format, edit rng)
    high = format.from_bits(low.bits() + 1) else continue
    half = format.from_float(0.5)
    var sum = Accumulator.new(format)
    sum.add_product(low, half)
    sum.add_product(high, half)
    tie = value(low).add(value(high)).mul(value(half))
    expect is_rounding_of(sum.round(), tie)

    x = random_number(format, edit rng)
    y = number_of(format, rng.between(1, 8))
    sum.add_product(x, y)
    expect is_rounding_of(sum.round(), tie.add(value(x).mul(value(y))))
  }
}

// Taking the terms out again brings the small ones to the top, where a lost bit would show.
test "a sum is exact as terms go in and come out in another order" (seed: Int) {
  var rng = random.new(seed)
  for format in random_formats(edit rng) {
    var sum = Accumulator.new(format), exact = Exact.of(0), terms = List<(Number, Number)>()
    for _ in 0..6 {
      x = random_number(format, edit rng)
      y = random_number(format, edit rng)
      terms.push((x, y))
      sum.add_product(x, y)
      exact = exact.add(value(x).mul(value(y)))
      expect is_rounding_of(sum.round(), exact)
    }

    expect format.dot(terms.map(term => term.0), terms.map(term => term.1)) == sum.round()

    rng.shuffle(edit terms)
    for (x, y) in terms {
      sum.add_product(y.neg(), x)
      exact = exact.add(value(x).mul(value(y)).neg())
      expect is_rounding_of(sum.round(), exact)
    }

    expect sum.round().is_zero()
  }
}

test "plain numbers and products are exact together at any scale" (seed: Int) {
  var rng = random.new(seed)
  for format in random_formats(edit rng) {
    numbers = [format.smallest(), format.largest(), random_number(format, edit rng)]
    var terms = List<(Number, Bool)>()
    for x in numbers {
      terms.append([(x, false), (x, true), (x.neg(), false), (x.neg(), true)])
    }

    rng.shuffle(edit terms)

    var sum = Accumulator.new(format), exact = Exact.of(0)
    for (x, is_product) in terms {
      if is_product { sum.add_product(x, x.abs()) } else { sum.add(x) }
      exact = exact.add(if is_product { value(x).mul(value(x).abs()) } else { value(x) })
      expect is_rounding_of(sum.round(), exact)
    }
  }
}
