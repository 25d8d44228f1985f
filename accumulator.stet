// An exact running sum, which is a register that takes the numbers of one format.

part of tapered

// A plain number goes in as its product with this.
const exact_one = Format { width: 6, exponent_bits: 0 }.one()

// An exact sum of numbers and products of one format. Once it has been given the error value, it
// rounds to the error value until it's cleared.
pub type Accumulator { pub readonly format: Format, register: Register }
  claim @register.span == @format.span()

// What it holds. That's in the units of a product of two values, so 1 is two_to(0) squared.
pub spec fn Accumulator.sum(self) -> Int { @register.sum() }

pub spec fn Accumulator.is_error(self) -> Bool { @register.has_error }

// The size of sum that always fits, which is 2^100 of the largest product, or of the largest number
// if that's more.
pub spec fn Format.capacity(self) -> Int {
  opaque

  (1 << 100) * @largest_term()
}

spec fn Format.largest_term(self) -> Int { @largest().value() * max(@largest().value(), two_to(0)) }

// Starts at zero.
pub fn Accumulator.new(format: Format) -> Accumulator {
  claim never panics
  claim result.format == format and result.sum() == 0 and not result.is_error()

  Accumulator { format, register: Register.new(format.span()) }
}

// Goes back to zero, and forgets any error.
pub fn Accumulator.clear(edit self) {
  claim never panics
  claim @format == old @format and @sum() == 0 and not @is_error()

  @register.clear()
}

pub fn Accumulator.add(edit self, x: Number) {
  require x.format == @format
  claim never panics except [register_is_full]
  claim before register_is_full() {
    ((old self).sum() + x.value() * two_to(0)).abs() > x.format.capacity()
  }

  claim @format == old @format and @is_error() == ((old self).is_error() or x.is_error())
  claim @sum() == (old self).sum() + x.value() * two_to(0)

  proof {
    exact_one_is_one()
    span_takes_terms(x, exact_one)
    span_has_capacity(@format)
  }

  @register.add_product(x, exact_one)
}

pub inline fn Accumulator.add_product(edit self, x: Number, y: Number) {
  require x.format == @format, y.format == @format
  claim never panics except [register_is_full]
  claim before register_is_full() {
    ((old self).sum() + x.value() * y.value()).abs() > x.format.capacity()
  }

  claim @format == old @format
  claim @is_error() == ((old self).is_error() or x.is_error() or y.is_error())
  claim @sum() == (old self).sum() + x.value() * y.value()

  proof span_takes_terms(x, y)
  proof span_has_capacity(@format)
  @register.add_product(x, y)
}

// Returns the number nearest to the sum so far. The sum stays exact, and can be added to again.
pub fn Accumulator.round(self) -> Number {
  claim never panics
  claim result.format == @format and result.is_error() == @is_error()
  claim result.is_error() or result.is_rounding_of(@sum(), two_to(0))
  claim result.is_error() or result.sign() == @sum().sign()

  @register.round(@format)
}
