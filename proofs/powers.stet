// The laws of `two_to`.

part of tapered

proof fn two_to_shifts(exponent: Int, count: Int) {
  require exponent >= lowest_exponent, count >= 0
  claim two_to(exponent + count) == (1 << count) * two_to(exponent)
}

proof fn two_to_multiplies(a: Int, b: Int) {
  require a >= lowest_exponent, b >= lowest_exponent, a + b >= lowest_exponent
  claim two_to(a) * two_to(b) == two_to(a + b) * two_to(0)

  power_of_sum(2, a - lowest_exponent, b - lowest_exponent)
  power_of_sum(2, a + b - lowest_exponent, -lowest_exponent)
}

proof fn two_to_rises(low: Int, high: Int) {
  require lowest_exponent <= low <= high
  claim two_to(low) <= two_to(high)

  two_to_shifts(low, high - low)
}

proof fn scaling_keeps_order(a: Int, b: Int, factor: Int) {
  require factor > 0
  claim (a < b) == (a * factor < b * factor) and (a == b) == (a * factor == b * factor)
}

proof fn big_power_is_shift(count: Int) {
  require count >= 0
  claim big.power(2, count) == 1 << count
  decreases count

  if count > 0 { big_power_is_shift(count - 1) }
}

proof fn big_power_is_power(base: Int, count: Int) {
  claim big.power(base, count) == base.power(count)
  decreases count

  if count > 0 { big_power_is_power(base, count - 1) }
}

proof fn tens_split(count: Int) {
  require count >= 0
  claim Int(10).power(count) == Int(5).power(count) * (1 << count)

  power_of_product(5, 2, count)
  shift_is_power(count)
}

proof fn tens_have_bounds(count: Int) {
  require count >= 0
  claim 1 << (3 * count) <= Int(10).power(count) <= 1 << (4 * count)
  decreases count

  if count > 0 { tens_have_bounds(count - 1) }
}
