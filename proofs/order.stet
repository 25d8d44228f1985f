// The proof that a larger word has a larger magnitude, which is why patterns sort as values do.

part of tapered

proof fn larger_word_is_larger(format: Format, low: u32, high: u32) {
  require 0 < low < high < 1 << 31
  claim format.magnitude_of(low).value() < format.magnitude_of(high).value()

  a = format.magnitude_of(low)
  b = format.magnitude_of(high)
  decoding_keeps_order(low, high, format.exponent_bits)
  binade_outweighs_significand(a, b)
}

spec fn Magnitude.precedes(self, other: Magnitude) -> Bool {
  @binade < other.binade or (@binade == other.binade and @significand < other.significand)
}

proof fn decoding_keeps_order(low: u32, high: u32, exponent_bits: ExponentBits) {
  require 0 < low < high < 1 << 31
  claim decode(low, exponent_bits).precedes(decode(high, exponent_bits))

  level_rises(low, high)
}

// Two words that start with the same long run keep their order when each loses a bit of it.
proof fn level_rises(low: u32, high: u32) {
  require 0 < low < high < 1 << 31
  claim level(low) < level(high)
  decreases (1 << 31) - (high - low)

  level_follows_layout(low)
  level_follows_layout(high)
  if high < 1 << 29 { level_rises(2 * low, 2 * high) }
  if low >= 3 << 29 { level_rises(2 * low - (1 << 31), 2 * high - (1 << 31)) }
}

// Each further bit of a run moves the level by one, and the shortest runs leave the rest as it is.
proof fn level_follows_layout(word: u32) {
  require 0 < word < 1 << 31
  claim if word < 1 << 29 { level(word) == level(2 * word) - (1 << point) } by bits
  claim if word >= 3 << 29 { level(word) == level(2 * word - (1 << 31)) + (1 << point) } by bits
  claim if 1 << 29 <= word < 3 << 29 { level(word) == Int(word) - (1 << 30) } by bits
  claim (word < 1 << 29) == (level(word) < -(1 << point)) by bits
  claim (word >= 3 << 29) == (level(word) >= 1 << point) by bits
}

proof fn binade_outweighs_significand(a: Magnitude, b: Magnitude) {
  require a.precedes(b)
  claim a.value() < b.value()

  two_to_shifts(a.binade - point, b.binade - a.binade)
}
