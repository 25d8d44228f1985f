// The laws of `two_to`.

part of tapered

proof fn two_to_shifts(exponent: Int, count: Int) {
  require exponent >= lowest_exponent, count >= 0
  claim two_to(exponent + count) == (1 << count) * two_to(exponent)

  unfold two_to(exponent + count)
  unfold two_to(exponent)
  power_of_sum(2, exponent - lowest_exponent, count)
  shift_is_power(count)
}
