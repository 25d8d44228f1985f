// The wide fixed-point register, which sums products of any formats with no rounding.

part of tapered

// The register has a slot for each 32-bit digit. A slot is much wider than its digit and may be
// negative, so a product goes into a single slot, and carries can wait.
const digit_shift = 5
const digit_bits = 1 << digit_shift
const digit_mask: i128 = (1 << digit_bits) - 1

// A slot is an i128, which is as wide as four digits. So carrying can spread one over the three
// slots above it, and a run of slots that's carried has to end with that many small ones.
const digits_per_slot = 128 / digit_bits
const carry_slots = digits_per_slot - 1

// A term adds no more than `max_term` to a slot, so this many keep it within `max_slot`. That
// leaves an i128 room for what's carried into it.
const terms_between_carries = 1 << 32
const max_term: i128 = 1 << 91
const max_slot: i128 = 1 << 124

// With these above the largest term's slot, the top digit has room for more than 2^100 terms.
const spare_slots = 5

// The widest register's digits count in units from 2^-2102 to 2^2122. The proofs only need a round
// limit on those exponents, with room to spare below `max_units_exponent`.
const max_digit_exponent = 3000

// The binades of the terms that a register takes. A term is a product of two magnitudes, and its
// binade is the sum of theirs.
type Span { lowest: TermBinade, highest: TermBinade } where lowest <= highest
type TermBinade = Int where -2 * max_normal_binade <= it <= 2 * max_normal_binade

// This takes the product of any two numbers.
const widest_span = Span { lowest: -2 * max_normal_binade, highest: 2 * max_normal_binade }

// In a range that's all on one side of 1, some plain numbers are beyond every product.
fn Format.span(self) -> Span {
  Span {
    lowest: @lowest_binade() + min(@lowest_binade(), 0),
    highest: @highest_binade() + max(@highest_binade(), 0),
  }
}

// Whether a product has a slot to go in, or doesn't need one.
spec fn Span.takes(self, x: Number, y: Number) -> Bool {
  x.is_error()
    or y.is_error()
    or x.is_zero()
    or y.is_zero()
    or @lowest <= x.magnitude().binade + y.magnitude().binade <= @highest
}

// No product that it takes is larger, since each significand is below 2.
spec fn Span.term_limit(self) -> Int { 4 * (two_to(@highest) * two_to(0)) }

spec fn Span.capacity(self) -> Int { (1 << 100) * (two_to(@highest) * two_to(0)) }

fn Span.slot_count(self) -> Size { (@highest - @lowest) / digit_bits + 1 + spare_slots }

// Bit 0 of the register is the last bit of the smallest term's significand.
inline fn Span.register_exponent(self) -> Int { @lowest - 2 * point }

spec fn Span.sum_of(self, slots: [i128]) -> Int {
  total(slots, slots.size, @register_exponent()) * two_to(0)
}

// Whether a carry has left more than a digit in the top slot.
fn Span.overflows(self, slots: [i128]) -> Bool {
  proved require slots.size == @slot_count()
  proved require every at in 0..slots.size - 1 { 0 <= slots[at] <= digit_mask }
  claim never panics
  claim if result { @sum_of(slots).abs() > @capacity() }

  is_full = not (-(1 << digit_bits) <= slots[slots.size - 1] <= 1 << digit_bits)
  proof if is_full { full_is_over_capacity(self, slots) }
  is_full
}

// An exact sum of the products that its span takes, and whether any of them had the error value.
type Register {
  span: Span,
  slots: List<i128>,
  terms_since_carry: Size = 0,
  has_error: Bool = false,
}
  claim @slots.size == @span.slot_count() and @terms_since_carry < terms_between_carries
  claim every at, slot in @slots {
    terms = if at < @slots.size - spare_slots { @terms_since_carry } else { 0 }
    max(slot, -slot) <= (1 << digit_bits) + terms * max_term
  }

// It's in the units of a product of two values, so 1 is two_to(0) squared.
spec fn Register.sum(self) -> Int { @span.sum_of(@slots) }

inline fn Register.new(span: Span) -> Register {
  claim result.span == span and result.sum() == 0 and not result.has_error

  Register { span, slots: List.filled(span.slot_count(), 0) }
}

fn Register.clear(edit self) {
  claim @span == old @span and @sum() == 0 and not @has_error

  @slots.fill(0)
  @terms_since_carry = 0
  @has_error = false
}

inline fn Register.add_product(edit self, x: Number, y: Number) {
  proved require @span.takes(x, y)
  claim never panics except [register_is_full]
  claim before register_is_full() {
    ((old self).sum() + x.value() * y.value()).abs() > (old @span).capacity()
  }

  claim @span == old @span
  claim @has_error == (old @has_error or x.is_error() or y.is_error())
  claim @sum() == (old self).sum() + x.value() * y.value()

  proof tests_follow_values(x)
  if x.is_error() or y.is_error() {
    @has_error = true
    return
  }

  if x.is_zero() or y.is_zero() { return }

  deposit(edit @slots, @span, x, y)
  @terms_since_carry += 1
  if @terms_since_carry == terms_between_carries {
    carry(edit @slots, proof_only(@span.register_exponent()))
    if @span.overflows(@slots) { register_is_full() }
    @terms_since_carry = 0
  }
}

fn register_is_full() -> never { panic("the sum is too large for the accumulator") }

// Adds a nonzero product to the one slot that it belongs in.
inline fn deposit(edit slots: [i128], span: Span, x: Number, y: Number) {
  proved require span.takes(x, y), not x.is_error(), not y.is_error()
  proved require not x.is_zero(), not y.is_zero(), slots.size == span.slot_count()
  proved require every slot in slots { max(slot, -slot) <= max_slot }
  claim slots.size == old slots.size
  claim span.sum_of(slots) == span.sum_of(old slots) + x.value() * y.value()
  claim every at, slot in slots {
    change = slot - (old slots)[at]
    max(change, -change) <= if at < slots.size - spare_slots { max_term } else { 0 }
  }

  a = x.magnitude()
  b = y.magnitude()
  product = a.significand * b.significand
  signed = if (x.word ^ y.word) < 0 { -product } else { product }
  position = a.binade + b.binade - span.lowest
  weight = 1 << (position & (digit_bits - 1))  // As an Int, this takes one multiplication.
  term = i128(signed) * weight
  proof product_goes_in_slot(span, x, y, term)
  slots[position >> digit_shift] += term
  proof one_slot_changes(
    old slots,
    slots,
    position >> digit_shift,
    slots.size,
    span.register_exponent(),
  )
}

// Returns the number of a format that's nearest to the sum.
fn Register.round(self, format: Format) -> Number {
  claim never panics
  claim result.format == format and result.is_error() == @has_error
  claim result.is_error() or result.is_rounding_of(@sum(), two_to(0))
  claim result.is_error() or result.sign() == @sum().sign()

  if @has_error { return format.error() }

  // A short sum only touches a few of a wide register's slots.
  proof zero_is_exact(format, two_to(0))
  first = @slots.find_where(slot => slot != 0) else return format.zero()

  // The carries need room above the last of them.
  last = @slots.find_last_where(slot => slot != 0) else never
  end = min(last + 1 + carry_slots, @slots.size)
  var digits = copy @slots[first..end]
  exponent = @span.register_exponent() + first * digit_bits
  proof nonzero_slots_have_total(@slots, first, end, @span.register_exponent())
  is_negative = take_sign(edit digits, proof_only(exponent))

  top = digits.find_last_where(digit => digit != 0) else {
    proof zeros_add_nothing(digits, 0, digits.size, exponent)
    return format.zero()
  }

  proof zeros_add_nothing(digits, top + 1, digits.size, exponent)
  (units, units_exponent) = leading_bits(digits, top, exponent)
  proof total_is_rounded(
    format,
    is_negative,
    units,
    units_exponent,
    total(digits, top + 1, exponent),
    @sum(),
  )
  format.round(is_negative, Unrounded.of(units, units_exponent))
}

// Turns slots into the digits of their total's magnitude, and returns whether it was negative.
inline fn take_sign(edit digits: [i128], exponent: ProofOnly<Int>) -> Bool {
  proved require digits.size > 0, exponent >= lowest_exponent
  proved require every at, slot in digits {
    max(slot, -slot) <= if at < digits.size - carry_slots { max_slot } else { 1 << 32 }
  }

  spec sum = total(old digits, old digits.size, exponent)
  claim digits.size == old digits.size and result == (sum < 0)
  claim total(digits, digits.size, exponent) == sum.abs()
  claim every at in 0..digits.size - 1 { 0 <= digits[at] <= digit_mask }
  claim 0 <= digits[digits.size - 1] < 1 << 34

  carry(edit digits, exponent)
  proof last_digit_has_sign(digits, exponent)
  is_negative = digits[digits.size - 1] < 0
  if is_negative {
    spec before = digits
    for edit digit in digits { digit = -digit }
    proof negating_slots(before, digits, digits.size, exponent)
    carry(edit digits, exponent)
    proof last_digit_has_sign(digits, exponent)
  }

  is_negative
}

// Returns the first 60 bits of the digits up to `top`, with a sticky bit, and their exponent.
inline fn leading_bits(digits: [i128], top: Size, exponent: Int) -> (Int, Int) {
  proved require top < digits.size, 0 < digits[top] < 1 << 34
  proved require every at in 0..top { 0 <= digits[at] <= digit_mask }
  proved require -max_digit_exponent <= exponent, exponent + top * digit_bits <= max_digit_exponent
  claim 0 < result.0 < 2 << wide_point and result.1.abs() <= max_units_exponent
  claim total(digits, top + 1, exponent) > 0
  claim stands_for(result.0, result.1, total(digits, top + 1, exponent), 1)

  // The top three digits have at least 65 bits.
  var window: i128 = 0
  for at in reverse top - 2..=top {
    window = (window << digit_bits) | if at >= 0 { digits[at] } else { 0 }
  }

  prove window == window_at(digits, top)
  extra_bits = Int(digits[top]).bit_width() + 2 * digit_bits - (wide_point + 1)
  units = Int(window >> extra_bits)
  is_inexact =
    i128(units) << extra_bits != window or digits[..max(top - 2, 0)].any(digit => digit != 0)

  window_exponent = exponent + (top - 2) * digit_bits
  proof {
    window_splits_total(digits, top, exponent)
    digits_are_bounded(digits, max(top - 2, 0), exponent)
    window_stands(
      window,
      total(digits, max(top - 2, 0), exponent),
      window_exponent,
      extra_bits,
      units,
      is_inexact,
    )
  }

  (units | Int(is_inexact), window_exponent + extra_bits)
}

// Leaves one digit in each slot but the last, which gets the sign, without changing the total.
// `exponent` only tells the proof what slot 0 is worth.
fn carry(edit slots: [i128], exponent: ProofOnly<Int>) {
  proved require slots.size > 0, exponent >= lowest_exponent
  proved require every at, slot in slots {
    max(slot, -slot) <= if at < slots.size - carry_slots { max_slot } else { 1 << 34 }
  }

  claim slots.size == old slots.size
  claim total(slots, slots.size, exponent) == total(old slots, slots.size, exponent)
  claim every at in 0..slots.size - 1 { 0 <= slots[at] <= digit_mask }
  claim -(1 << digit_bits) <= slots[slots.size - 1] - (old slots)[slots.size - 1] <= 1 << digit_bits

  for at in 1..slots.size {
    spec carried = slots[at - 1] - (old slots)[at - 1]

    // The total never changes, and the slots that have been passed are digits.
    invariant total(slots, slots.size, exponent) == total(old slots, slots.size, exponent)
      and every i in 0..at - 1 { 0 <= slots[i] <= digit_mask }
    invariant every i in at..slots.size { slots[i] == (old slots)[i] }

    // The last three slots start small, so each passes on 32 bits less than it got.
    invariant max(carried, -carried)
      <= if at == slots.size { 1 << 32 } else if at == slots.size - 1 { 1 << 62 } else { 1 << 93 }

    spec before = slots
    slots[at] += slots[at - 1] >> digit_bits
    spec between = slots
    slots[at - 1] &= digit_mask
    proof carrying_keeps_total(before, between, slots, at, exponent)
  }
}
