// The proof that each operation hands its exact answer to the rounding.

part of tapered

proof fn operand_is_decoded(x: Number) {
  require not x.is_zero(), not x.is_error()
  claim x.value() == if x.word < 0 { -x.magnitude().value() } else { x.magnitude().value() }
  claim x.format.lowest_binade() <= x.magnitude().binade <= x.format.highest_binade()
  claim x.magnitude().binade.abs() <= max_normal_binade

  value_is_decoded(x)
  decoded_binade_fits(x.format, x.word.abs())
}

proof fn magnitudes_multiply(x: Number, y: Number) {
  require not x.is_zero(), not x.is_error(), not y.is_zero(), not y.is_error()

  spec a = x.magnitude()
  spec b = y.magnitude()
  spec size = a.significand * b.significand * (two_to(a.binade + b.binade - 2 * point) * two_to(0))
  claim size > 0 and x.value() * y.value() == if (x.word ^ y.word) < 0 { -size } else { size }
  claim a.binade.abs() <= max_normal_binade and b.binade.abs() <= max_normal_binade

  operand_is_decoded(x)
  operand_is_decoded(y)
  two_to_multiplies(a.binade - point, b.binade - point)
  prove ((x.word ^ y.word) < 0) == ((x.word < 0) != (y.word < 0))
}

proof fn quotient_has_sign(x: Number, y: Number) {
  require not x.is_zero(), not x.is_error(), not y.is_zero(), not y.is_error()

  spec size = x.magnitude().value() * two_to(0)
  claim size > 0 and y.value().abs() == y.magnitude().value()
  claim x.value() * two_to(0) * y.sign() == if (x.word ^ y.word) < 0 { -size } else { size }
  claim x.magnitude().binade.abs() <= max_normal_binade
    and y.magnitude().binade.abs() <= max_normal_binade

  operand_is_decoded(x)
  operand_is_decoded(y)
  prove ((x.word ^ y.word) < 0) == ((x.word < 0) != (y.word < 0))
}

proof fn quotient_stands(a: Magnitude, b: Magnitude, units: Int) {
  require a.binade.abs() <= max_normal_binade, b.binade.abs() <= max_normal_binade

  spec dividend = a.significand << 33

  require units == 2 * (dividend / b.significand) + Int(dividend % b.significand != 0)

  claim 1 << 33 <= units < 1 << 36
  claim stands_for(units, a.binade - b.binade - 34, a.value() * two_to(0), b.value())

  exponent = a.binade - b.binade - 34
  unit = two_to(exponent) * two_to(b.binade - point)
  two_to_multiplies(exponent, b.binade - point)
  two_to_shifts(a.binade - point - 34, 34)
  prove a.value() * two_to(0) == 2 * dividend * unit
}

proof fn sum_stands(large: Magnitude, small: Magnitude, is_difference: Bool, units: Int) {
  require small == large or small.precedes(large), not is_difference or small != large

  spec gap = large.binade - small.binade
  spec aligned = shift_sticky(small.significand << 29, min(gap, 62))

  require units == (large.significand << 29) + if is_difference { -aligned } else { aligned }

  spec total = large.value() + if is_difference { -small.value() } else { small.value() }
  claim 0 < units < 2 << wide_point and total > 0
  claim stands_for(units, large.binade - 58, total, 1)

  fine = two_to(small.binade - 58)
  shifted = small.significand << 29
  two_to_shifts(large.binade - 58, 29)
  two_to_shifts(small.binade - 58, 29)
  two_to_shifts(small.binade - 58, gap)
  aligning_sticks(small.significand, gap)
  if aligned * (1 << gap) != shifted {
    scaling_keeps_order((aligned - 1) * (1 << gap), shifted, fine)
    scaling_keeps_order(shifted, (aligned + 1) * (1 << gap), fine)
  }
}

proof fn aligning_sticks(significand: Significand, gap: Int) {
  require 0 <= gap <= 8192

  spec shifted = significand << 29
  spec aligned = shift_sticky(shifted, min(gap, 62))
  claim 0 < aligned <= shifted and (gap == 0 or aligned < 1 << 58)
  claim aligned * (1 << gap) == shifted
    or (aligned % 2 == 1
      and aligned < 1 << 30
      and (aligned - 1) * (1 << gap) < shifted < (aligned + 1) * (1 << gap))

  if gap > 62 { prove aligned == 1 }
}

// Ranks that cancel have values that do, and otherwise the larger one decides the sign.
proof fn operands_compare(x: Number, y: Number) {
  require not x.is_zero(), not x.is_error(), not y.is_zero(), not y.is_error()

  spec large = Magnitude.at_rank(max(x.rank(), y.rank()))
  spec small = Magnitude.at_rank(min(x.rank(), y.rank()))
  spec total = large.value() + if (x.word ^ y.word) < 0 { -small.value() } else { small.value() }
  spec is_negative = (if x.rank() < y.rank() { y.word } else { x.word }) < 0
  claim x.value() + y.value() == if is_negative { -total } else { total }
  claim if x.rank() == y.rank() { small == large } else { small.precedes(large) }
  claim large.binade.abs() <= max_normal_binade

  operand_is_decoded(x)
  operand_is_decoded(y)
  magnitude_is_at_rank(x)
  magnitude_is_at_rank(y)
  prove ((x.word ^ y.word) < 0) == ((x.word < 0) != (y.word < 0))
}

proof fn magnitude_is_at_rank(x: Number) {
  require not x.is_zero(), not x.is_error()
  claim Magnitude.at_rank(x.rank()) == x.magnitude()
}
