// What a float's bits are worth.

part of tapered

proof fn float_has_fields(bits: u64, biased_exponent: Int, fraction: Int) {
  require 0 < biased_exponent < 0x7ff,
    0 <= fraction < 1 << 52,
    bits == (biased_exponent << 52) + fraction

  spec x = F64.from_bits(bits)
  claim x.is_finite() and x > 0.0
  claim float_value(x) == ((1 << 52) + fraction) * two_to(biased_exponent - 1075)
}

proof fn sign_is_copied(size: F64, word: i32) {
  require size.is_finite(), size > 0.0, word != 0

  spec signed = size.copysign(F64(word))
  claim signed.is_finite()
  claim float_value(signed) == if word < 0 { -float_value(size) } else { float_value(size) }

  prove signed == if word < 0 { -size } else { size }
}

proof fn float_has_sign(x: F64) {
  require x.is_finite()
  claim float_value(x).sign() == if x < 0.0 { -1 } else if x > 0.0 { 1 } else { 0 }
}
