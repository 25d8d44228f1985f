// What a run of decimal digits is worth.

part of tapered

// Whether a numeral has the size of what's written, unless its exponent was too large to keep.
spec fn Numeral.stands_for(self, written: Written) -> Bool {
  value_of_digits(@digits, 10) == written.units.abs() and is_kept(@exponent, written.exponent)
}

spec fn is_kept(exponent: Int, exact: Int) -> Bool {
  exponent == exact or min(exponent, exact) > 1 << 55 or max(exponent, exact) < -(1 << 55)
}

proof fn digits_split(digits: [u8], at: Int) {
  require 0 <= at <= digits.size
  claim value_of_digits(digits, 10)
    == value_of_digits(digits[..at], 10) * Int(10).power(digits.size - at)
      + value_of_digits(digits[at..], 10)
  decreases digits.size

  if at < digits.size {
    front = digits[..digits.size - 1]
    digits_split(front, at)
  }
}

proof fn digits_have_bounds(digits: [u8]) {
  require are_digits(digits)
  claim value_of_digits(digits, 10) < Int(10).power(digits.size)
  claim (value_of_digits(digits, 10) == 0) == every c in digits { c == '0' }
  claim if digits.size > 0 and digits[0] != '0' {
    value_of_digits(digits, 10) >= Int(10).power(digits.size - 1)
  }

  decreases digits.size

  if digits.size > 0 { digits_have_bounds(digits[..digits.size - 1]) }
}

proof fn leading_zeros_add_nothing(digits: [u8], count: Int) {
  require 0 <= count <= digits.size, every i in 0..count { digits[i] == '0' }
  claim value_of_digits(digits[count..], 10) == value_of_digits(digits, 10)
}

proof fn first_digits_truncate(digits: [u8], kept: Int, is_inexact: Bool) {
  require are_digits(digits), 0 <= kept <= digits.size
  require is_inexact == digits[kept..].any(c => c != '0')
  claim truncates(
    value_of_digits(digits[..kept], 10),
    is_inexact,
    value_of_digits(digits, 10),
    Int(10).power(digits.size - kept),
  )

  digits_split(digits, kept)
  digits_have_bounds(digits[kept..])
}
