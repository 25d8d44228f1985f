// These tests set up states that would take billions of calls to reach. The rest are in tests/.
import sim
import tasks

test "carrying partway through a long sum doesn't change it" {
  format = Format { width: 32, exponent_bits: each(0, 5) }
  xs = [-3.0, 1.0e8, 0.001, -1.0e8, 3.0].map(x => format.from_float(x))
  var sum = Accumulator.new(format)
  sum.register.terms_since_carry = terms_between_carries - 3
  for x in xs[..3] { sum.add(x) }
  expect sum.register.terms_since_carry == 0
    and sum.register.slots.all(slot => 0 <= slot <= digit_mask)

  for x in xs[3..] { sum.add(x) }
  expect sum.round() == xs[2]
}

fn Accumulator.double_100_times(edit self) {
  for _ in 0..100 {
    for edit slot in @register.slots { slot *= 2 }
    carry(edit @register.slots, proof_only(0))
  }
}

fn Accumulator.top_slot_is_a_digit(self) -> Bool {
  @register.slots[@register.slots.size - 1].abs() <= digit_mask
}

test "2^100 of the largest product fit" {
  exponent_bits: ExponentBits = each(0, 1, 5)
  is_negative = each(false, true)
  for width in 6..=32 {
    format = Format { width: u8(width), exponent_bits }
    huge = if is_negative { format.largest().neg() } else { format.largest() }
    var sum = Accumulator.new(format)
    sum.add_product(huge, format.largest())
    sum.double_100_times()
    expect sum.round() == huge
    expect sum.top_slot_is_a_digit()
  }
}

test "2^100 of the largest term fit at any scale, even if that's a plain number" {
  (width, exponent_bits) = each((6, 0), (16, 1), (32, 5))
  limit = scale_limit(u8(width), u8(exponent_bits))
  for scale in [-limit, -40, -20, 20, limit] {
    format = Format { width: u8(width), exponent_bits: u8(exponent_bits), scale: i16(scale) }
    var sum = Accumulator.new(format)
    sum.add(format.largest())
    sum.add_product(format.largest(), format.largest())
    sum.double_100_times()
    expect sum.round() == format.largest()
    expect sum.top_slot_is_a_digit()
  }
}

test "a slot that's as full as it can get rounds correctly" {
  format = Format { width: 32, exponent_bits: 2 }
  y = format.from_float(each(1.9375, -1.9375))
  for binade in 0..digit_bits {
    x = format.from_float((1.9375).ldexp(binade))
    var sum = Accumulator.new(format)
    sum.add_product(x, y)
    for edit slot in sum.register.slots { slot *= terms_between_carries - 1 }
    total = x.to_float() * y.to_float() * F64(terms_between_carries - 1)
    expect sum.round() == format.from_float(total)
  }
}

test "a sum that outgrows the top digit panics at the next carry" {
  sim.allow_panics(1)
  format = Format { width: 16, exponent_bits: 1 }
  sign: i128 = each(1, -1)
  expect tasks.isolated(() => {
    var sum = Accumulator.new(format)
    sum.register.terms_since_carry = terms_between_carries - 1
    sum.register.slots[sum.register.slots.size - 1] = sign * (2 << digit_bits)
    sum.add(format.one())
  }) fails tasks.StopReport { .. }
}
