// Checks the sizes that are too slow for the tests. It takes over a minute.
import tapered { Accumulator, Format }

// Every positive 32-bit pattern is above the one before it, and survives a trip through a float.
fn check_every_pattern(format: Format) {
  var previous = 0.0
  for bits in 1..=format.largest().bits() {
    number = format.from_bits(bits) else panic("{bits} isn't a pattern")
    x = number.to_float()
    if x <= previous or format.from_float(x) != number {
      panic("pattern {bits} of {format} is wrong")
    }

    previous = x
  }
}

// The sum goes past 2^32 terms, so it has to carry partway, and then cancels to its smallest term.
fn check_long_sum(format: Format) {
  x = format.from_float(-1.9375)
  y = format.from_float(1.8125)
  var sum = Accumulator.new(format)
  sum.add(format.smallest())
  for _ in 0..5 << 30 { sum.add_product(x, y) }
  if sum.round() != format.from_float(-1.9375 * 1.8125 * F64(5 << 30)) { panic("the sum is wrong") }

  sum.add_product(format.from_float(1.9375 * 5.0), format.from_float(1.8125 * F64(1 << 30)))
  if sum.round() != format.smallest() { panic("the sum wasn't exact") }
}

fn main() {
  check_every_pattern(Format { width: 32, exponent_bits: 0 })
  check_every_pattern(Format { width: 32, exponent_bits: 5 })
  check_every_pattern(Format { width: 32, exponent_bits: 5, scale: -62 })
  check_long_sum(Format { width: 32, exponent_bits: 2 })
  Console.print("passed")
}
