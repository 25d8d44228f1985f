// The proof that `decode` reads the layout in meaning.stet.

part of tapered

spec fn Magnitude.value(self) -> Int {
  claim result > 0

  @significand * two_to(@binade - point)
}

proof fn value_is_decoded(x: Number) {
  claim x.value()
    == if x.is_zero() or x.is_error() {
      0
    } else if x.word < 0 {
      -x.magnitude().value()
    } else {
      x.magnitude().value()
    }

  bits_are_in_word(x.format, x.word)
  if not x.is_zero() and not x.is_error() {
    decoding_reads_fields(x.format, x.word.abs(), x.bits().abs())
  }
}

proof fn bits_are_in_word(format: Format, word: i32) {
  require format.holds(word)

  spec bits = Int(word) >> format.unused_bits()
  claim Int(word) == bits << format.unused_bits() by bits
  claim Int(word.abs()) == bits.abs() << format.unused_bits() by bits
  claim bits.sign() == Int(word).sign() by bits
  claim (bits == -(1 << (format.width - 1))) == (word == i32.min_value()) by bits
}

proof fn decoding_reads_fields(format: Format, word: u32, pattern: Int) {
  require 0 < word < 1 << 31, 0 < pattern < 1 << 31, word == pattern << format.unused_bits()
  claim format.magnitude_of(word).value() == format.fields(pattern).value(format)

  fields = format.fields(pattern)
  decoded = format.magnitude_of(word)
  run_is_measured(format, word, pattern, Int(format.width) - 1)
  fields_match(format, word, pattern)
  two_to_shifts(decoded.binade - point, point - fields.fraction_bits)
}

spec fn run_of_word(word: u32) -> Int {
  require 0 < word < 1 << 31

  body = i32.wrap(word << 1)
  (body ^ (body >> 31)).leading_zeros()
}

proof fn run_is_measured(format: Format, word: u32, pattern: Int, count: Int) {
  require 0 < word < 1 << 31, 0 < pattern < 1 << 31, word == pattern << format.unused_bits()

  spec end = Int(format.width) - 1 - run_of_word(word)
  spec first = bit_at(pattern, Int(format.width) - 2)

  require end <= count < format.width

  claim run_length(pattern, count, first) == count - end

  decreases count + 64

  prove end >= 0 by bits
  prove if count > 0 { (bit_at(pattern, count - 1) == first) == (count > end) } by bits
  if count > end { run_is_measured(format, word, pattern, count - 1) }
}

proof fn fields_match(format: Format, word: u32, pattern: Int) {
  require 0 < word < 1 << 31, 0 < pattern < 1 << 31, word == pattern << format.unused_bits()
  require run_length(pattern, Int(format.width) - 1, bit_at(pattern, Int(format.width) - 2))
    == run_of_word(word)

  spec fields = format.fields(pattern)
  spec decoded = decode(word, format.exponent_bits)
  claim fields.fraction_bits <= point
  claim decoded.binade == fields.run * (1 << Int(format.exponent_bits)) + fields.exponent by bits
  claim decoded.significand
    == ((1 << fields.fraction_bits) + fields.fraction) << (point - fields.fraction_bits) by bits
}

proof fn decoded_binade_fits(format: Format, word: u32) {
  require 0 < word < 1 << 31, format.holds(i32(word))

  spec decoded = decode(word, format.exponent_bits)
  claim decoded.binade.abs() <= format.binades_each_side() by bits
  claim format.magnitude_of(word).binade.abs() <= max_normal_binade
}

proof fn extremes_decode(format: Format) {
  spec low = format.smallest()
  spec high = format.largest()
  claim low.word > 0 and high.word > 0
  claim low.magnitude().binade == format.lowest_binade()
      and low.magnitude().significand == 1 << point by {
    cases format.width
  }

  claim high.magnitude().binade == format.highest_binade()
      and high.magnitude().significand == 1 << point by {
    cases format.width
  }
}

proof fn one_is_exact(format: Format) {
  claim float_value(1.0) == two_to(0)
  claim if format.scale == 0 { format.one().value() == two_to(0) }

  two_to_shifts(-52, 52)
  if format.scale == 0 {
    exact = Number { format, word: 1 << 30 }
    power_has_value(exact, 0)
    unfold format.one().is_rounding_of(two_to(0), 1)
  }
}

proof fn power_has_value(x: Number, binade: Int) {
  require x.word > 0, x.magnitude().binade == binade, x.magnitude().significand == 1 << point
  claim x.value() == two_to(binade)

  value_is_decoded(x)
  two_to_shifts(binade - point, point)
}
