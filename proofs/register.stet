// The proof that the register's slots hold its exact sum.

part of tapered

// The value of the first `count` slots, if slot 0 counts in units of 2^exponent.
spec fn total(slots: [i128], count: Int, exponent: Int) -> Int {
  opaque

  decreases count

  if count <= 0 { return 0 }
  total(slots, count - 1, exponent)
    + slot_at(slots, count - 1) * two_to(exponent + digit_bits * (count - 1))
}

spec fn slot_at(slots: [i128], at: Int) -> Int {
  if 0 <= at < slots.size { slots[at] } else { 0 }
}

proof fn one_slot_changes(before: [i128], after: [i128], at: Int, count: Int, exponent: Int) {
  require 0 <= at < count <= before.size, after.size == before.size
  require every i in 0..before.size { i == at or after[i] == before[i] }
  claim total(after, count, exponent)
    == total(before, count, exponent)
      + (after[at] - before[at]) * two_to(exponent + digit_bits * at)
  decreases count

  if at < count - 1 { one_slot_changes(before, after, at, count - 1, exponent) }
}

proof fn zeros_add_nothing(slots: [i128], from: Int, to: Int, exponent: Int) {
  require 0 <= from <= to <= slots.size, every i in from..to { slots[i] == 0 }
  claim total(slots, to, exponent) == total(slots, from, exponent)
  claim total(slots, 0, exponent) == 0
  decreases to

  if from < to { zeros_add_nothing(slots, from, to - 1, exponent) }
}

proof fn product_goes_in_slot(span: Span, x: Number, y: Number, term: Int) {
  require span.takes(x, y), not x.is_zero(), not x.is_error(), not y.is_zero(), not y.is_error()

  spec product = x.magnitude().significand * y.magnitude().significand
  spec position = x.magnitude().binade + y.magnitude().binade - span.lowest

  require term
    == (if (x.word ^ y.word) < 0 { -product } else { product })
      * (1 << (position & (digit_bits - 1)))

  spec unit = two_to(span.register_exponent() + digit_bits * (position >> digit_shift))
  claim 0 <= position <= span.highest - span.lowest and term.abs() <= max_term
  claim term * unit * two_to(0) == x.value() * y.value()

  magnitudes_multiply(x, y)
  two_to_shifts(
    span.register_exponent() + digit_bits * (position >> digit_shift),
    position & (digit_bits - 1),
  )
  prove two_to(x.magnitude().binade + y.magnitude().binade - 2 * point)
    == (1 << (position & (digit_bits - 1))) * unit
}

proof fn carrying_keeps_total(
  before: [i128],
  between: [i128],
  after: [i128],
  at: Int,
  exponent: Int,
) {
  require 0 < at < before.size,
    between.size == before.size,
    after.size == before.size,
    exponent >= lowest_exponent
  require between == before.with_item_at(at, between[at]),
    after == between.with_item_at(at - 1, after[at - 1])
  require before[at - 1] - after[at - 1] == (between[at] - before[at]) * (1 << digit_bits)
  claim total(after, after.size, exponent) == total(before, before.size, exponent)

  one_slot_changes(before, between, at, before.size, exponent)
  one_slot_changes(between, after, at - 1, before.size, exponent)
  two_to_shifts(exponent + digit_bits * (at - 1), digit_bits)
}

proof fn nonzero_slots_have_total(slots: [i128], first: Int, end: Int, exponent: Int) {
  require 0 <= first <= end <= slots.size
  require every i in 0..first { slots[i] == 0 }, every i in end..slots.size { slots[i] == 0 }
  claim total(slots, slots.size, exponent)
    == total(slots[first..end], end - first, exponent + first * digit_bits)
}

proof fn negating_slots(before: [i128], after: [i128], count: Int, exponent: Int) {
  require count <= before.size, count <= after.size, every i in 0..count { after[i] == -before[i] }
  claim total(after, count, exponent) == -total(before, count, exponent)
  decreases count

  if count > 0 { negating_slots(before, after, count - 1, exponent) }
}

// Digits are worth less than one of the next, and are only worth nothing if they're all zeros.
proof fn digits_are_bounded(digits: [i128], count: Int, exponent: Int) {
  require 0 <= count <= digits.size, exponent >= lowest_exponent
  require every i in 0..count { 0 <= digits[i] <= digit_mask }
  claim 0 <= total(digits, count, exponent) < two_to(exponent + digit_bits * count)
  claim (total(digits, count, exponent) == 0) == every i in 0..count { digits[i] == 0 }
  claim count > 0 or total(digits, count, exponent) == 0
  decreases count

  unfold total(digits, count, exponent)
  if count > 0 {
    digits_are_bounded(digits, count - 1, exponent)
    two_to_shifts(exponent + digit_bits * (count - 1), digit_bits)
    unit = two_to(exponent + digit_bits * (count - 1))
    scaling_keeps_order(0, digits[count - 1], unit)
    scaling_keeps_order(digits[count - 1], digit_mask, unit)
  }
}

proof fn last_digit_has_sign(digits: [i128], exponent: Int) {
  require digits.size > 0, exponent >= lowest_exponent
  require every i in 0..digits.size - 1 { 0 <= digits[i] <= digit_mask }
  claim (total(digits, digits.size, exponent) < 0) == (digits[digits.size - 1] < 0)

  digits_are_bounded(digits, digits.size - 1, exponent)
}

// Three digits, as one number.
spec fn window_at(digits: [i128], top: Int) -> Int {
  slot_at(digits, top) * (1 << 64) + slot_at(digits, top - 1) * (1 << 32) + slot_at(digits, top - 2)
}

proof fn window_splits_total(digits: [i128], top: Int, exponent: Int) {
  require 0 <= top < digits.size, exponent >= -max_digit_exponent
  claim total(digits, top + 1, exponent)
    == window_at(digits, top) * two_to(exponent + (top - 2) * digit_bits)
      + total(digits, max(top - 2, 0), exponent)

  // The window is the total's last three terms, or all of them if there are fewer.
  unfold total(digits, top + 1, exponent)
  two_to_shifts(exponent + (top - 2) * digit_bits, 32)
  two_to_shifts(exponent + (top - 2) * digit_bits, 64)
}

proof fn window_stands(
  window: i128,
  rest: Int,
  exponent: Int,
  extra_bits: Int,
  units: Int,
  is_inexact: Bool,
) {
  require exponent >= lowest_exponent, 0 <= rest < two_to(exponent), 5 <= extra_bits <= 38
  require units == window >> extra_bits, 1 << wide_point <= units < 2 << wide_point
  require is_inexact == (units * (1 << extra_bits) != window or rest != 0)

  spec sum = window * two_to(exponent) + rest
  claim sum > 0 and 0 < units | Int(is_inexact) < 2 << wide_point
  claim stands_for(units | Int(is_inexact), exponent + extra_bits, sum, 1)

  two_to_shifts(exponent, extra_bits)
  prove units * (1 << extra_bits) <= window < (units + 1) * (1 << extra_bits)

  prove units | Int(is_inexact) == if is_inexact and units % 2 == 0 { units + 1 } else { units }
}

proof fn total_is_rounded(
  format: Format,
  is_negative: Bool,
  units: Int,
  exponent: Int,
  size: Int,
  sum: Int,
) {
  require 0 < units < 2 << wide_point,
    exponent.abs() <= max_units_exponent,
    size > 0,
    stands_for(units, exponent, size, 1)
  require sum == (if is_negative { -size } else { size }) * two_to(0)
  claim format.round(is_negative, Unrounded.of(units, exponent)).is_rounding_of(sum, two_to(0))

  units_are_rounded(format, is_negative, units, exponent, sum, two_to(0))
}

proof fn full_is_over_capacity(span: Span, slots: [i128]) {
  require slots.size == span.slot_count()
  require every i in 0..slots.size - 1 { 0 <= slots[i] <= digit_mask }
  require max(slots[slots.size - 1], -slots[slots.size - 1]) > 1 << digit_bits

  spec exponent = span.register_exponent()
  claim (total(slots, slots.size, exponent) * two_to(0)).abs() > span.capacity()

  top_exponent = exponent + digit_bits * (slots.size - 1)
  size = total(slots, slots.size, exponent).abs()
  digits_are_bounded(slots, slots.size - 1, exponent)
  prove size >= (1 << digit_bits) * two_to(top_exponent)

  two_to_shifts(span.highest, 69)
  two_to_shifts(span.highest + 69, top_exponent - span.highest - 69)
  prove size > (1 << 100) * two_to(span.highest)
}

// A format's own span takes its products and its plain numbers.
proof fn span_takes_terms(x: Number, y: Number) {
  require y.format == x.format or y == exact_one
  claim x.format.span().takes(x, y)

  if not x.is_zero() and not x.is_error() { operand_is_decoded(x) }
  if not y.is_zero() and not y.is_error() { operand_is_decoded(y) }
  prove exact_one.magnitude().binade == 0
}

proof fn exact_one_is_one() {
  claim not exact_one.is_error() and exact_one.value() == two_to(0)

  power_has_value(exact_one, 0)
}

proof fn span_has_capacity(format: Format) {
  claim format.capacity() <= format.span().capacity()

  top = format.highest_binade()
  special_numbers(format)
  prove format.largest().value() == two_to(top)
  two_to_rises(min(top, 0), max(top, 0))
  two_to_multiplies(top, max(top, 0))
}

proof fn widest_span_takes_all(x: Number, y: Number) {
  claim widest_span.takes(x, y)

  if not x.is_zero() and not x.is_error() { operand_is_decoded(x) }
  if not y.is_zero() and not y.is_error() { operand_is_decoded(y) }
}

proof fn term_is_within_limit(span: Span, x: Number, y: Number) {
  require span.takes(x, y)
  claim (x.value() * y.value()).abs() <= span.term_limit()

  value_is_decoded(x)
  value_is_decoded(y)
  if x.value() != 0 and y.value() != 0 {
    (a, b) = (x.magnitude(), y.magnitude())
    exponent = a.binade + b.binade - 2 * point
    magnitudes_multiply(x, y)
    two_to_shifts(exponent, 2 * point)
    two_to_rises(a.binade + b.binade, span.highest)
    scaling_keeps_order(two_to(a.binade + b.binade), two_to(span.highest), two_to(0))
  }
}
