// What a float's bits are worth.

part of tapered

proof fn float_has_fields(bits: u64, biased_scale: Int, fraction: Int) {
  require 0 < biased_scale < 0x7ff, 0 <= fraction < 1 << 52, bits == (biased_scale << 52) + fraction

  spec x = F64.from_bits(bits)
  claim x.is_finite() and x > 0.0
  claim float_value(x) == ((1 << 52) + fraction) * two_to(biased_scale - 1075)

  prove x.bits() == bits
  unfold float_value(x)
}

proof fn sign_is_copied(size: F64, word: i32) {
  require size.is_finite(), size > 0.0, word != 0

  spec signed = size.copysign(F64(word))
  claim signed.is_finite()
  claim float_value(signed) == if word < 0 { -float_value(size) } else { float_value(size) }

  prove signed == if word < 0 { -size } else { size }
  equal_floats_have_same_bits(signed, if word < 0 { -size } else { size })
  unfold float_value(signed)
  prove (-size).bits() == size.bits() + (1 << 63)
  unfold float_value(size)
}

proof fn equal_floats_have_same_bits(x: F64, y: F64) {
  require x == y, y != 0.0
  claim x.bits() == y.bits()
}

proof fn float_has_sign(x: F64) {
  require x.is_finite()
  claim float_value(x).sign() == if x < 0.0 { -1 } else if x > 0.0 { 1 } else { 0 }

  prove (x == 0.0) == ((x.bits() & 0x7fff_ffff_ffff_ffff) == 0)

  unfold float_value(x)
}
