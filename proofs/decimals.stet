// The proof that a decimal is rounded to the nearest number.

part of tapered

spec fn Numeral.written(self) -> Written {
  Written { units: value_of_digits(@digits, 10), exponent: @exponent }
}

spec fn Written.abs(self) -> Written { Written { units: @units.abs(), exponent: @exponent } }

// Whether its units have this many digits.
spec fn Written.has_size(self, size: Int) -> Bool {
  size >= 1 and Int(10).power(size - 1) <= @units < Int(10).power(size)
}

// Whether numerator / denominator has this whole part, and has more just if `is_inexact`.
spec fn truncates(whole: Int, is_inexact: Bool, numerator: Int, denominator: Int) -> Bool {
  denominator > 0
    and whole * denominator <= numerator < (whole + 1) * denominator
    and is_inexact == (whole * denominator != numerator)
}

spec fn Truncated.is_of(self, numerator: Int, denominator: Int) -> Bool {
  truncates(@whole.value(), @is_inexact, numerator, denominator)
}

proof fn dividing_truncates(
  whole: Int,
  is_inexact: Bool,
  numerator: Int,
  denominator: Int,
  divisor: Int,
) {
  require truncates(whole, is_inexact, numerator, denominator), whole >= 0, divisor > 0
  claim truncates(
    whole / divisor,
    is_inexact or whole % divisor != 0,
    numerator,
    denominator * divisor,
  )
}

proof fn factor_cancels(
  whole: Int,
  is_inexact: Bool,
  numerator: Int,
  denominator: Int,
  factor: Int,
) {
  require truncates(whole, is_inexact, numerator, denominator), factor > 0
  claim truncates(whole, is_inexact, numerator * factor, denominator * factor)
}

proof fn kept_digits_are_shifted(exact: Written, shift: Int, head: Int, is_inexact: Bool) {
  spec exponent = max(exact.exponent, -shift)

  require shift >= 0, head >= 0
  require truncates(head, is_inexact, exact.units, Int(10).power(exponent - exact.exponent))

  spec fives = Int(5).power(exponent.abs())
  spec whole = head * (1 << (shift + exponent))
  spec numerator = exact.numerator() * (1 << shift)
  claim if exponent >= 0 {
    truncates(whole * fives, is_inexact, numerator, exact.denominator())
  } else {
    truncates(whole / fives, is_inexact or whole % fives != 0, numerator, exact.denominator())
  }

  tens_split(exponent.abs())
  if exact.exponent < -shift {
    dropped = Int(10).power(exponent - exact.exponent)
    power_of_sum(10, exponent - exact.exponent, shift)

    // No shift is left to make, so the digits that were dropped can't reach the whole part.
    dividing_truncates(head, is_inexact, exact.units, dropped, fives)
    factor_cancels(
      head / fives,
      is_inexact or head % fives != 0,
      exact.units,
      dropped * fives,
      1 << shift,
    )
  } else if exponent < 0 {
    factor_cancels(whole / fives, whole % fives != 0, whole, fives, 1 << -exponent)
  } else {
    prove head == exact.units and not is_inexact
  }
}

// Compares a value with 10^(up - down), by its order.
proof fn order_bounds_value(exact: Written, size: Int, up: Int, down: Int) {
  require exact.has_size(size), up >= 0, down >= 0

  spec left = exact.numerator() * Int(10).power(down)
  spec right = exact.denominator() * Int(10).power(up)
  claim if size + exact.exponent > up - down { left >= right } else { left < right }

  over = max(exact.exponent, 0) + down
  under = max(-exact.exponent, 0) + up
  power_of_sum(10, max(exact.exponent, 0), down)
  power_of_sum(10, max(-exact.exponent, 0), up)
  prove left == exact.units * Int(10).power(over) and right == Int(10).power(under)
  if size + exact.exponent > up - down {
    power_of_sum(10, size - 1, over)
    power_grows_with_exponent(10, under, size - 1 + over)
  } else {
    power_of_sum(10, size, over)
    power_grows_with_exponent(10, size + over, under)
  }
}

proof fn far_orders_take_ends(format: Format, exact: Written, size: Int) {
  require exact.has_size(size)

  spec numerator = exact.numerator() * two_to(0)
  spec denominator = exact.denominator()
  claim if size + exact.exponent > max_order {
    format.largest().is_rounding_of(numerator, denominator)
  }

  claim if size + exact.exponent <= -max_order {
    format.smallest().is_rounding_of(numerator, denominator)
  }

  limit = Int(10).power(max_order)
  range_is_within_orders(format)
  if size + exact.exponent > max_order {
    order_bounds_value(exact, size, max_order, 0)
    scaling_keeps_order(exact.numerator(), denominator * limit, two_to(0))
    largest_takes_all_above(format, numerator, denominator)
  }

  if size + exact.exponent <= -max_order {
    smallest = format.smallest().value()
    order_bounds_value(exact, size, 0, max_order)
    scaling_keeps_order(exact.numerator() * limit, denominator, smallest)
    scaling_keeps_order(smallest * limit, two_to(0), exact.numerator())
    smallest_takes_all_below(format, numerator, denominator)
  }
}

proof fn range_is_within_orders(format: Format) {
  spec limit = Int(10).power(max_order)
  claim format.largest().value() <= limit * two_to(0)
  claim two_to(0) <= format.smallest().value() * limit and format.smallest().value() > 0

  special_numbers(format)
  bits = 3 * max_order
  tens_have_bounds(max_order)
  two_to_rises(format.highest_binade(), bits)
  two_to_shifts(0, bits)
  two_to_rises(0, format.lowest_binade() + bits)
  two_to_shifts(format.lowest_binade(), bits)
}

proof fn largest_takes_all_above(format: Format, numerator: Int, denominator: Int) {
  require denominator > 0, numerator >= format.largest().value() * denominator
  claim format.largest().is_rounding_of(numerator, denominator)

  x = format.largest()
  special_numbers(format)
  prove every other: Number {
    if other.format == format and other != x and other.value() != 0 {
      other.value() * denominator < x.value() * denominator
    }
  } by {
    tests_follow_values(other)
    patterns_sort_as_values(other, x)
    scaling_keeps_order(other.value(), x.value(), denominator)
  }
}

proof fn smallest_takes_all_below(format: Format, numerator: Int, denominator: Int) {
  require denominator > 0, 0 < numerator <= format.smallest().value() * denominator
  claim format.smallest().is_rounding_of(numerator, denominator)

  x = format.smallest()
  special_numbers(format)
  prove every other: Number {
    if other.format == format and other != x and other.value() != 0 {
      other.value() * denominator > x.value() * denominator
        or other.value() * denominator <= -x.value() * denominator
    }
  } by {
    tests_follow_values(other)
    patterns_sort_as_values(other.abs(), x)
    scaling_keeps_order(other.value().abs(), x.value(), denominator)
  }
}

proof fn shift_leaves_enough_bits(exact: Written, size: Int, shift: Int, shifted: Truncated) {
  spec order = size + exact.exponent

  require exact.has_size(size), -max_order < order <= max_order
  require shift == intact_bits + 4 * max(1 - order, 0)
  require shifted.is_of(exact.numerator() * (1 << shift), exact.denominator())

  claim intact_bits < shifted.whole.bit_length() <= 4 * max_order + shift

  whole = shifted.whole.value()
  denominator = exact.denominator()
  zeros = max(1 - order, 0)
  order_bounds_value(exact, size, 0, zeros)
  tens_have_bounds(zeros)
  scaling_keeps_order(1 << (4 * zeros), Int(10).power(zeros), exact.numerator())
  shift_of_sum(intact_bits, 4 * zeros)
  prove whole >= 1 << intact_bits

  top = max(order, 0)
  order_bounds_value(exact, size, top, 0)
  scaling_keeps_order(1 << (4 * top), Int(10).power(top), denominator)
  shift_of_sum(4 * top, shift)

  // This upper bound keeps the result's exponent in range.
  prove whole < 1 << (4 * top + shift)

  bit_length_is_between(shifted.whole, intact_bits, 4 * top + shift)
}

proof fn bit_length_is_between(n: Nat, low: Int, high: Int) {
  require low >= 0, high >= 0, 1 << low <= n.value() < 1 << high
  claim low < n.bit_length() <= high

  big_power_is_shift(n.bit_length())
}

proof fn leading_bits_stand(
  exact: Written,
  shift: Int,
  shifted: Truncated,
  extra_bits: Int,
  leading: Truncated,
) {
  spec whole = shifted.whole.value()

  require 0 <= shift <= 2000, shifted.is_of(exact.numerator() * (1 << shift), exact.denominator())
  require extra_bits >= 0, shifted.whole.bit_length() == extra_bits + intact_bits + 1
  require leading.whole.value() == whole / big.power(2, extra_bits)
  require leading.is_inexact == (shifted.is_inexact or whole % big.power(2, extra_bits) != 0)

  spec units = 2 * leading.whole.value() + Int(leading.is_inexact)
  claim 1 << intact_bits <= leading.whole.value() < 2 << intact_bits
  claim stands_for(
    units,
    extra_bits - shift - 1,
    exact.numerator() * two_to(0),
    exact.denominator(),
  )

  big_power_is_shift(extra_bits)
  big_power_is_shift(extra_bits + intact_bits + 1)
  shift_of_sum(extra_bits, intact_bits + 1)

  numerator = exact.numerator() * (1 << shift)
  denominator = exact.denominator() * (1 << extra_bits)
  dividing_truncates(whole, shifted.is_inexact, numerator, exact.denominator(), 1 << extra_bits)
  factor_cancels(leading.whole.value(), leading.is_inexact, numerator, denominator, two_to(-shift))
  two_to_shifts(-shift, shift)
  two_to_shifts(-shift, extra_bits)
  two_to_shifts(extra_bits - shift - 1, 1)

  // The leading bits count pairs of units, which leaves the last bit to be the sticky one.
  prove denominator * two_to(-shift) == 2 * (two_to(extra_bits - shift - 1) * exact.denominator())
}

proof fn sign_is_restored(size: Number, written: Written) {
  require size.is_rounding_of(written.abs().numerator() * two_to(0), written.denominator())

  spec numerator = written.numerator() * two_to(0)
  claim if written.units >= 0 { size.is_rounding_of(numerator, written.denominator()) }
  claim if written.units <= 0 { size.neg().is_rounding_of(numerator, written.denominator()) }

  negation_is_rounded(size, written.abs().numerator() * two_to(0), written.denominator())
}

proof fn negation_is_rounded(x: Number, numerator: Int, denominator: Int) {
  require x.is_rounding_of(numerator, denominator)
  claim x.neg().is_rounding_of(-numerator, denominator)

  negated = x.neg()
  prove every other: Number {
    if other.format == x.format and other != negated and other.value() != 0 {
      negated.beats(
        (negated.value() * denominator + numerator).abs(),
        (other.value() * denominator + numerator).abs(),
      )
    }
  } by {
    rival = other.neg()
    prove x.beats(
      (x.value() * denominator - numerator).abs(),
      (rival.value() * denominator - numerator).abs(),
    )
  }
}

proof fn only_near_number_is_rounding(x: Number, y: Number, written: Written) {
  spec numerator = written.numerator() * two_to(0)
  spec denominator = written.denominator()

  require x.format == y.format, not x.is_error(), written.is_near(x.value())
  require y.is_rounding_of(numerator, denominator)

  claim y == x

  tests_follow_values(y)
  patterns_sort_as_values(x, y)
  if y != x and x.value() != 0 {
    prove y.beats(
      (y.value() * denominator - numerator).abs(),
      (x.value() * denominator - numerator).abs(),
    )
    numbers_are_apart(x, y)
    scaling_keeps_order(x.value().abs(), (x.value() - y.value()).abs() * (1 << 31), denominator)
  }
}

proof fn numbers_are_apart(x: Number, y: Number) {
  require x.value() != 0, x.value() != y.value()
  claim (x.value() - y.value()).abs() * (1 << 31) > x.value().abs()

  value_is_decoded(x)
  value_is_decoded(y)
  if y.value() != 0 {
    magnitudes_are_apart(x.magnitude(), y.magnitude())
    magnitudes_are_apart(y.magnitude(), x.magnitude())
  }
}

proof fn magnitudes_are_apart(a: Magnitude, b: Magnitude) {
  claim if a.precedes(b) { (b.value() - a.value()) * (1 << 30) > a.value() }

  if a.precedes(b) { two_to_shifts(a.binade - point, b.binade - a.binade) }
}
