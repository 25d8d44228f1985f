// Dot products, which are exact until they're rounded at the end.

part of tapered

// Returns the sum of the products of two lists' numbers, rounded once.
pub simd fn Format.dot(self, xs: [Number], ys: [Number]) -> Number {
  require xs.size == ys.size
  claim never panics except [formats_differ]
  claim before formats_differ() {
    any i in 0..xs.size { xs[i].format != self or ys[i].format != self }
  }

  // It never gives an answer if a number has another format.
  claim every i in 0..xs.size { xs[i].format == self and ys[i].format == self }
  claim result.format == self
  claim result.is_error() == any i in 0..xs.size { xs[i].is_error() or ys[i].is_error() }
  claim result.is_error() or result.is_rounding_of(exact_dot(xs, ys, xs.size), two_to(0))
  claim result.is_error() or result.sign() == exact_dot(xs, ys, xs.size).sign()

  var sum = Accumulator.new(self)
  for i, x in xs {
    invariant sum.is_error() == any k in 0..i { xs[k].is_error() or ys[k].is_error() }
    invariant sum.sum() == exact_dot(xs, ys, i)

    // No list is long enough to fill the register.
    invariant sum.sum().abs() <= i * (@largest().value() * @largest().value())

    if x.format != self or ys[i].format != self { formats_differ() }
    proof product_is_bounded(x, ys[i])
    proof products_fit(self)
    proof scaling_keeps_order(i + 1, 1 << 100, @largest().value() * @largest().value())
    sum.add_product(x, ys[i])
  }

  sum.round()
}

fn formats_differ() -> never { panic("a number in the dot product has another format") }

// Returns the number of this format that's nearest to the sum of the products of two lists'
// numbers, which may have any formats.
pub simd fn Format.mixed_dot(self, xs: [Number], ys: [Number]) -> Number {
  require xs.size == ys.size
  claim never panics
  claim result.format == self
  claim result.is_error() == any i in 0..xs.size { xs[i].is_error() or ys[i].is_error() }
  claim result.is_error() or result.is_rounding_of(exact_dot(xs, ys, xs.size), two_to(0))
  claim result.is_error() or result.sign() == exact_dot(xs, ys, xs.size).sign()

  var sum = Register.new(widest_span)
  for i, x in xs {
    invariant sum.has_error == any k in 0..i { xs[k].is_error() or ys[k].is_error() }
    invariant sum.sum() == exact_dot(xs, ys, i)

    // No list is long enough to fill the register.
    invariant sum.sum().abs() <= i * (two_to(widest_span.highest) * two_to(0))

    proof widest_span_takes_all(x, ys[i])
    proof scaling_keeps_order(i + 1, 1 << 100, two_to(widest_span.highest) * two_to(0))
    sum.add_product(x, ys[i])
  }

  sum.round(self)
}
