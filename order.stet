// The proof that patterns sort as their values do, and of what the special numbers are. None of
// this is compiled.

part of tapered

pub proof fn patterns_sort_as_values(a: Number, b: Number) {
  require a.format == b.format, not a.is_error(), not b.is_error()
  claim (a.bits() < b.bits()) == (a.value() < b.value())
  claim (a.bits() == b.bits()) == (a.value() == b.value())
  claim (a < b) == (a.value() < b.value())
  claim (a == b) == (a.value() == b.value())

  prove (a.bits() < b.bits()) == (a.word < b.word) and (a.bits() == b.bits()) == (a.word == b.word)

  value_is_decoded(a)
  value_is_decoded(b)
  x = a.word.abs()
  y = b.word.abs()
  if 0 < x < y { larger_word_is_larger(a.format, x, y) }
  if 0 < y < x { larger_word_is_larger(a.format, y, x) }
}

pub proof fn error_sorts_first(x: Number) {
  require not x.is_error()
  claim x.format.error().bits() < x.bits() and x.format.error() < x
}

// The tests on a number agree with its pattern and its value.
pub proof fn tests_follow_values(x: Number) {
  claim x.is_error() == (x.bits() == -(1 << (x.format.width - 1)))
  claim x.is_zero() == (not x.is_error() and x.value() == 0)
  claim x.is_negative() == (not x.is_error() and x.value() < 0)
  claim x.is_error() or x.sign() == x.value().sign()
}

pub proof fn special_numbers(format: Format) {
  spec each_side = (format.width - 2) * (1 << Int(format.exponent_bits))
  spec all = [format.zero(), format.one(), format.smallest(), format.largest(), format.error()]
  claim every x in all { x.format == format }
  claim format.error().is_error() and format.zero().is_zero()
  claim format.one().is_rounding_of(two_to(0), 1)
  claim if format.scale == 0 { format.one().value() == two_to(0) }
  claim format.smallest().bits() == 1
    and format.smallest().value() == two_to(format.scale - each_side)
  claim format.largest().bits() == (1 << (format.width - 1)) - 1
    and format.largest().value() == two_to(format.scale + each_side)

  extremes_decode(format)
  one_is_exact(format)
  power_has_value(format.smallest(), format.lowest_binade())
  power_has_value(format.largest(), format.highest_binade())
}

proof fn larger_word_is_larger(format: Format, low: u32, high: u32) {
  require 0 < low < high < 1 << 31
  claim format.magnitude_of(low).value() < format.magnitude_of(high).value()

  a = format.magnitude_of(low)
  b = format.magnitude_of(high)
  decoding_keeps_order(low, high, format.exponent_bits)
  binade_outweighs_significand(a, b)
}

spec fn Magnitude.precedes(self, other: Magnitude) -> Bool {
  @binade < other.binade or (@binade == other.binade and @significand < other.significand)
}

proof fn decoding_keeps_order(low: u32, high: u32, exponent_bits: ExponentBits) {
  require 0 < low < high < 1 << 31
  claim decode(low, exponent_bits).precedes(decode(high, exponent_bits))

  level_rises(low, high)
}

// Two words that start with the same long run keep their order when each loses a bit of it.
proof fn level_rises(low: u32, high: u32) {
  require 0 < low < high < 1 << 31
  claim level(low) < level(high)
  decreases (1 << 31) - (high - low)

  level_follows_layout(low)
  level_follows_layout(high)
  if high < 1 << 29 { level_rises(2 * low, 2 * high) }
  if low >= 3 << 29 { level_rises(2 * low - (1 << 31), 2 * high - (1 << 31)) }
}

// Each further bit of a run moves the level by one, and the shortest runs leave the rest as it is.
proof fn level_follows_layout(word: u32) {
  require 0 < word < 1 << 31
  claim if word < 1 << 29 { level(word) == level(2 * word) - (1 << point) } by bits
  claim if word >= 3 << 29 { level(word) == level(2 * word - (1 << 31)) + (1 << point) } by bits
  claim if 1 << 29 <= word < 3 << 29 { level(word) == Int(word) - (1 << 30) } by bits
  claim (word < 1 << 29) == (level(word) < -(1 << point)) by bits
  claim (word >= 3 << 29) == (level(word) >= 1 << point) by bits
}

proof fn binade_outweighs_significand(a: Magnitude, b: Magnitude) {
  require a.precedes(b)
  claim a.value() < b.value()

  two_to_shifts(a.binade - point, b.binade - a.binade)
}
