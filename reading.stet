// Reads a number from text. A decimal is rounded from its exact value, since going through an F64
// would round it twice, and would lose the values that are beyond an F64's range.

part of tapered

const exponent_marks = ascii_set("eE")

// Every number of every format is between 10^-max_order and 10^max_order.
const max_order = 350

// The fraction bits that have to be intact above a sticky bit.
const intact_bits = 32

// Returns the number nearest to a decimal such as "-2.5", ".5" or "1e-3", of any length. "error"
// gives the error value, and so do "nan", "inf" and "infinity", in any case and with an optional
// sign. Any other text gives none, even if it only has a space too many.
pub fn Format.from_text(self, text: Str) -> Number? {
  claim never panics except ["deep recursion"]
  claim (result is none) == (written_in(text) is none and not is_error_word(text))
  claim if result is some(x) { x.format == self and x.is_error() == is_error_word(text) }
  claim if written_in(text) is some(written) {
    result is some(x) and x.is_rounding_of(written.numerator() * two_to(0), written.denominator())
  }

  if text == "error" or text.to_inf_or_nan() is not none { return @error() }

  numeral = try Numeral.parse(text)
  spec written = written_in(text) else never
  size = @round_numeral(numeral, proof_only(written.abs()))
  proof sign_is_restored(size, written)
  if text.starts_with("-") { size.neg() } else { size }
}

pub proof fn error_reads_back(format: Format) {
  claim format.from_text("{format.error()}") == format.error()
}

// Any decimal within one part in 2^32 of a number reads as that number. A printed F64 is far nearer
// than that, but std has no claim that says so.
pub proof fn near_decimal_reads_back(x: Number, text: Str) {
  require not x.is_error()
  claim if written_in(text) is some(written) and written.is_near(x.value()) {
    x.format.from_text(text) == x
  }

  if written_in(text) is some(written) and written.is_near(x.value()) {
    if x.format.from_text(text) is some(y) { only_near_number_is_rounding(x, y, written) }
  }
}

// The absolute value of a decimal, which is digits * 10^exponent. The digits have no leading zeros,
// so zero has none at all.
type Numeral { digits: Text, exponent: Int }
  claim are_digits(@digits) and not @digits.starts_with("0") and @exponent.abs() <= 1 << 57

fn Numeral.parse(text: Str) -> Numeral? {
  claim never panics
  claim (result is none) == (written_in(text) is none)
  claim if result is some(numeral) and written_in(text) is some(written) {
    numeral.stands_for(written)
      and written.units.abs() * (if text.starts_with("-") { -1 } else { 1 }) == written.units
  }

  (mantissa, exponent) = without_sign(text).cut_in(exponent_marks)
  (whole, after_point) = mantissa.cut('.')
  fraction = after_point else ""
  digits = whole + fraction
  if digits.is_empty() or not digits.bytes.all(c => c.is_digit()) { return none }

  power = try parse_exponent(exponent else "0")
  zeros = digits.bytes.skip(0, "0")
  proof leading_zeros_add_nothing(digits, zeros)
  Numeral { digits: digits[zeros..], exponent: power - fraction.size }
}

// It stops at 2^56. No text has enough digits to bring a value back into range from there.
fn parse_exponent(text: Str) -> Int? {
  claim (result is none) == (parsed_int(text) is none)
  claim if parsed_int(text) is some(exact) { result == max(-(1 << 56), min(exact, 1 << 56)) }

  size = try without_sign(text).parse_size_clamped()
  if text.starts_with("-") { -size } else { size }
}

fn without_sign(text: Str) -> Str {
  claim result == after_sign(text)

  if text.starts_with("+") or text.starts_with("-") { text[1..] } else { text }
}

// A nonzero numeral is at least 10^(order - 1), and below 10^order.
fn Numeral.order(self) -> Int { @digits.size + @exponent }

// `exact` only tells the proof what was written.
fn Format.round_numeral(self, numeral: Numeral, exact: ProofOnly<Written>) -> Number {
  proved require numeral.stands_for(exact), exact.units >= 0
  claim result.format == self and not result.is_error()
  claim result.is_rounding_of(exact.numerator() * two_to(0), exact.denominator())

  if numeral.digits.is_empty() { return @zero() }

  proof digits_have_bounds(numeral.digits)
  proof far_orders_take_ends(self, exact, numeral.digits.size)
  if numeral.order() > max_order { return @largest() }
  if numeral.order() <= -max_order { return @smallest() }

  // A zero after the point takes less than 4 bits.
  shift = intact_bits + 4 * max(1 - numeral.order(), 0)
  shifted = numeral.shl(shift)
  proof shift_leaves_enough_bits(exact, numeral.digits.size, shift, shifted)
  extra_bits = shifted.whole.bit_length() - (intact_bits + 1)
  leading = shifted.div(Nat.from_u64(1).shl(extra_bits))
  proof leading_bits_stand(exact, shift, shifted, extra_bits, leading)
  units = 2 * Int(leading.whole.to_u64() else never) + Int(leading.is_inexact)
  exponent = extra_bits - shift - 1
  proof units_are_rounded(
    self,
    false,
    units,
    exponent,
    exact.numerator() * two_to(0),
    exact.denominator(),
  )
  @round(false, Unrounded.of(units, exponent))
}

// A value's whole part, and whether it had any more.
type Truncated { whole: Nat, is_inexact: Bool }

// Multiplies by 2^shift.
fn Numeral.shl(self, shift: Size) -> Truncated {
  proved require not @digits.is_empty(), -shift < @order() <= max_order, shift <= 2000
  claim result.is_of(@written().numerator() * (1 << shift), @written().denominator())

  // A multiple of 2^-shift has at most `shift` decimal places. So later digits only count by
  // whether they're all zeros, which keeps the big numbers small however long the text is.
  exponent = max(@exponent, -shift)
  kept = @order() - exponent
  head = Nat.parse_decimal(@digits[..kept]) else never
  is_inexact = @digits.bytes[kept..].any(c => c != '0')
  proof first_digits_truncate(@digits, kept, is_inexact)

  // 10^exponent is 5^exponent * 2^exponent.
  fives = Nat.from_u64(5).pow(exponent.abs())
  whole = head.shl(shift + exponent)
  proof {
    big_power_is_power(5, exponent.abs())
    big_power_is_shift(shift + exponent)
    kept_digits_are_shifted(@written(), shift, head.value(), is_inexact)
  }

  if exponent >= 0 { return Truncated { whole: whole.mul(fives), is_inexact } }

  Truncated { whole, is_inexact }.div(fives)
}

fn Truncated.div(self, divisor: Nat) -> Truncated {
  proved require divisor.value() > 0
  claim result.whole.value() == @whole.value() / divisor.value()
  claim result.is_inexact == (@is_inexact or @whole.value() % divisor.value() != 0)

  division = @whole.div_rem(divisor) else never
  Truncated {
    whole: division.quotient,
    is_inexact: @is_inexact or not division.remainder.is_zero(),
  }
}
