// The wide fixed-point register, which sums products with no rounding.

part of tapered

// The register has a slot for each 32-bit digit. A slot is much wider than its digit and may be
// negative, so a product goes into a single slot, and carries can wait.
const digit_shift = 5
const digit_bits = 1 << digit_shift
const digits_per_slot = 4
const digit_mask: i128 = (1 << digit_bits) - 1

// A term adds less than 2^91 to a slot, so this many can't overflow one.
const terms_between_carries = 1 << 32

// With these above the largest product's slot, the top digit has room for more than 2^100 terms.
const spare_slots = 5

// An exact sum of numbers and products of one format. Once it has been given the error value, it
// rounds to the error value until it's cleared.
pub type Accumulator {
  pub readonly format: Format,
  slots: List<i128>,
  terms_since_carry: Size = 0,
  has_error: Bool = false,
}

// Starts at zero.
pub fn Accumulator.new(format: Format) -> Accumulator {
  Accumulator {
    format,
    slots: List.filled(4 * format.max_scale() / digit_bits + 1 + spare_slots, 0),
  }
}

// Goes back to zero, and forgets any error.
pub fn Accumulator.clear(edit self) {
  @slots.fill(0)
  @terms_since_carry = 0
  @has_error = false
}

pub fn Accumulator.add(edit self, x: Number) {
  require x.format == @format

  @add_product(x, @format.one())
}

pub inline fn Accumulator.add_product(edit self, x: Number, y: Number) {
  require x.format == @format, y.format == @format

  if x.is_error() or y.is_error() {
    @has_error = true
    return
  }

  if x.is_zero() or y.is_zero() { return }

  a = x.magnitude()
  b = y.magnitude()
  product = a.significand * b.significand
  signed = if (x.word ^ y.word) < 0 { -product } else { product }
  position = a.scale + b.scale + 2 * @format.max_scale()
  @slots[position >> digit_shift] += i128(signed) * (1 << (position & (digit_bits - 1)))

  @terms_since_carry += 1
  if @terms_since_carry == terms_between_carries {
    carry(edit @slots)
    @terms_since_carry = 0
  }
}

// Returns the number nearest to the sum so far. The sum stays exact, and can be added to again.
pub fn Accumulator.round(self) -> Number {
  claim result.format == @format and result.is_error() == @has_error

  if @has_error { return @format.error() }

  // A short sum only touches a few of a wide register's slots.
  first = @slots.find_where(slot => slot != 0) else return @format.zero()
  last = @slots.find_last_where(slot => slot != 0) else never
  var digits = copy @slots[first..min(last + digits_per_slot, @slots.size)]
  carry(edit digits)
  is_negative = digits[digits.size - 1] < 0
  if is_negative {
    for edit digit in digits { digit = -digit }
    carry(edit digits)
  }

  top = digits.find_last_where(digit => digit != 0) else return @format.zero()

  // The top three digits have at least 65 bits, of which the first 60 are kept.
  var window: i128 = 0
  for at in reverse top - 2..=top {
    window = (window << digit_bits) | if at >= 0 { digits[at] } else { 0 }
  }

  extra_bits = Int(digits[top]).bit_width() + 2 * digit_bits - (wide_point + 1)
  units = Int(window >> extra_bits)
  is_inexact =
    i128(units) << extra_bits != window or digits[..max(top - 2, 0)].any(digit => digit != 0)

  // Bit 0 of the register is the last bit of the smallest product's significand.
  exponent = (first + top - 2) * digit_bits + extra_bits - 2 * (@format.max_scale() + point)
  @format.round(is_negative, Unrounded.of(units | Int(is_inexact), exponent))
}

// Leaves one digit in each slot but the last, which gets the sign, without changing the total.
fn carry(edit slots: [i128]) {
  for at in 1..slots.size {
    slots[at] += slots[at - 1] >> digit_bits
    slots[at - 1] &= digit_mask
  }
}

// Returns the sum of the products of two lists' numbers, rounded once.
pub simd fn Format.dot(self, xs: [Number], ys: [Number]) -> Number {
  require xs.size == ys.size

  var sum = Accumulator.new(self)
  for i, x in xs { sum.add_product(x, ys[i]) }
  sum.round()
}
