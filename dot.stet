// Dot products, which are exact until they're rounded at the end.

part of tapered

// Returns the sum of the products of two lists' numbers, rounded once.
pub simd fn Format.dot(self, xs: [Number], ys: [Number]) -> Number {
  require xs.size == ys.size
  claim never panics except [formats_differ]
  claim before formats_differ() {
    any i in 0..xs.size { xs[i].format != self or ys[i].format != self }
  }

  // It never gives an answer if a number has another format.
  claim every i in 0..xs.size { xs[i].format == self and ys[i].format == self }
  claim result.format == self
  claim result.is_error() == any i in 0..xs.size { xs[i].is_error() or ys[i].is_error() }
  claim result.is_error() or result.is_rounding_of(exact_dot(xs, ys, xs.size), two_to(0))
  claim result.is_error() or result.sign() == exact_dot(xs, ys, xs.size).sign()

  @sum_products(xs, ys, is_mixed: false)
}

// Returns the number of this format that's nearest to the sum of the products of two lists'
// numbers, which may have any formats.
pub simd fn Format.mixed_dot(self, xs: [Number], ys: [Number]) -> Number {
  require xs.size == ys.size
  claim never panics
  claim result.format == self
  claim result.is_error() == any i in 0..xs.size { xs[i].is_error() or ys[i].is_error() }
  claim result.is_error() or result.is_rounding_of(exact_dot(xs, ys, xs.size), two_to(0))
  claim result.is_error() or result.sign() == exact_dot(xs, ys, xs.size).sign()

  @sum_products(xs, ys, is_mixed: true)
}

// Numbers of one format only need that format's span, which is quicker to set up and to round.
// Their formats are checked in the same loop, since a pass of its own would be slower.
inline fn Format.sum_products(self, xs: [Number], ys: [Number], is_mixed: Bool) -> Number {
  proved require xs.size == ys.size
  claim never panics except [formats_differ]
  claim before formats_differ() {
    not is_mixed and any i in 0..xs.size { xs[i].format != self or ys[i].format != self }
  }

  claim is_mixed or every i in 0..xs.size { xs[i].format == self and ys[i].format == self }
  claim result.format == self
  claim result.is_error() == any i in 0..xs.size { xs[i].is_error() or ys[i].is_error() }
  claim result.is_error() or result.is_rounding_of(exact_dot(xs, ys, xs.size), two_to(0))
  claim result.is_error() or result.sign() == exact_dot(xs, ys, xs.size).sign()

  span = if is_mixed { widest_span } else { @span() }
  var register = Register.new(span)
  for i, x in xs {
    invariant register.has_error == any k in 0..i { xs[k].is_error() or ys[k].is_error() }
    invariant register.sum() == exact_dot(xs, ys, i)

    // No list is long enough to fill the register.
    invariant register.sum().abs() <= i * span.term_limit()

    if not is_mixed and (x.format != self or ys[i].format != self) { formats_differ() }
    proof {
      if is_mixed { widest_span_takes_all(x, ys[i]) } else { span_takes_terms(x, ys[i]) }
      term_is_within_limit(span, x, ys[i])
      scaling_keeps_order(i + 1, 1 << 98, span.term_limit())
    }

    register.add_product(x, ys[i])
  }

  register.round(self)
}

fn formats_differ() -> never { panic("a number in the dot product has another format") }
