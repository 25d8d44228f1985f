// The proof that a magnitude between two midpoints has the nearest number between them.

part of tapered

spec fn Unrounded.value(self) -> Int {
  claim result > 0

  @significand() * two_to(@binade - wide_point)
}

spec fn value_at(place: Int) -> Int {
  opaque

  ((1 << wide_point) + place.floor_mod(1 << wide_point))
    * two_to(place.floor_div(1 << wide_point) - wide_point)
}

proof fn value_in_binade(binade: Int, fraction: Int) {
  require binade >= -4096, 0 <= fraction <= 1 << wide_point

  spec place = binade * (1 << wide_point) + fraction
  claim value_at(place) == ((1 << wide_point) + fraction) * two_to(binade - wide_point)
}

proof fn places_sort_as_values(a: Int, b: Int) {
  require a >= -4096 * (1 << wide_point), b >= -4096 * (1 << wide_point)
  claim (a < b) == (value_at(a) < value_at(b)) and (a == b) == (value_at(a) == value_at(b))

  if a < b { higher_place_is_larger(a, b) }
  if b < a { higher_place_is_larger(b, a) }
}

proof fn higher_place_is_larger(low: Int, high: Int) {
  require -4096 * (1 << wide_point) <= low < high
  claim value_at(low) < value_at(high)

  unfold value_at(high)
  two_to_shifts((low >> wide_point) - wide_point, (high >> wide_point) - (low >> wide_point))
}

spec fn Format.word_value(self, word: Int) -> Int {
  require 0 < word < 1 << 31

  @magnitude_of(u32(word)).value()
}

proof fn word_is_at_its_place(format: Format, word: Int) {
  require 0 < word < 1 << 31
  claim format.word_value(word) == value_at(format.place(word))
  claim format.place(word) >= -4096 * (1 << wide_point)

  decoded = format.magnitude_of(u32(word))

  two_to_shifts(decoded.binade - wide_point, 30)
}

proof fn midpoint_is_halfway(format: Format, word: Int) {
  require format.has_next(word)
  claim 2 * value_at(format.midpoint(word))
    == format.word_value(word) + format.word_value(word + format.step())
  claim format.midpoint(word) >= -4096 * (1 << wide_point)

  next_place(format, word)
  word_is_at_its_place(format, word)
  word_is_at_its_place(format, word + format.step())
  origin_is_aligned(format.place(word), format.scale, format.gap_bits(word))
  if format.gap_bits(word) <= wide_point {
    halfway_in_binade(format.place(word), format.gap_bits(word))
  } else {
    halfway_across_binades(format.place(word), format.gap_bits(word))
  }
}

proof fn origin_is_aligned(place: Int, scale: FormatScale, gap_bits: Int) {
  require 30 <= gap_bits <= 64, low_bits(place - scale * (1 << wide_point), gap_bits) == 0
  claim low_bits(place, min(gap_bits, wide_point)) == 0
}

proof fn halfway_in_binade(place: Int, gap_bits: Int) {
  require place >= -4096 * (1 << wide_point),
    30 <= gap_bits <= wide_point,
    low_bits(place, gap_bits) == 0
  claim 2 * value_at(place + midpoint_offset(gap_bits))
    == value_at(place) + value_at(place + (1 << gap_bits))

  binade = place >> wide_point
  fraction = place - binade * (1 << wide_point)
  half = midpoint_offset(gap_bits)
  prove 1 << gap_bits == 2 * half and fraction + 2 * half <= 1 << wide_point by { cases gap_bits }
  value_in_binade(binade, fraction + 2 * half)
}

proof fn halfway_across_binades(place: Int, gap_bits: Int) {
  require place >= -4096 * (1 << wide_point),
    wide_point < gap_bits <= 64,
    low_bits(place, wide_point) == 0
  claim 2 * value_at(place + midpoint_offset(gap_bits))
    == value_at(place) + value_at(place + (1 << gap_bits))

  binade = place >> wide_point
  binades = 1 << (gap_bits - wide_point)
  prove place == binade * (1 << wide_point)
  value_in_binade(binade, 0)
  two_to_shifts(binade - wide_point, binades - 1)
}

// Whether all that's strictly between two values rounds to this number's magnitude. If they're the
// same, it's about that one value, which may be a tie.
spec fn Number.takes(self, low: Int, high: Int) -> Bool {
  opaque

  word = Int(@word).abs()
  below = word - @format.step()
  tie = Int(@format.is_even(word) or low < high)
  0 < word < 1 << 31
    and (not @format.has_next(word)
      or 2 * high < @format.word_value(word) + @format.word_value(word + @format.step()) + tie)
    and (not @format.has_next(below)
      or @format.word_value(below) + @format.word_value(word) - tie < 2 * low)
}

// Whether no midpoint is less than `slack` from a place. A slack of 0 is for an exact answer.
spec fn Format.is_clear(self, place: Int, slack: Int) -> Bool {
  opaque

  slack == 0 or every word: u32 {
    if @has_next(word) { (@midpoint(word) - place).abs() >= slack }
  }
}

proof fn rounding_takes(x: Number, exact: Unrounded, slack: Int) {
  require not x.is_error(), not x.is_zero()
  require x.format.is_between_midpoints(Int(x.word).abs(), exact.place())
  require x.format.is_clear(exact.place(), slack)
  require 0 <= slack <= exact.fraction <= (1 << wide_point) - slack

  spec unit = two_to(exact.binade - wide_point)
  claim x.takes((exact.significand() - slack) * unit, (exact.significand() + slack) * unit)

  format = x.format
  word = Int(x.word).abs()
  below = word - format.step()
  value_in_binade(exact.binade, exact.fraction - slack)
  value_in_binade(exact.binade, exact.fraction + slack)
  places_sort_as_values(exact.place() - slack, exact.place() + slack)
  if format.has_next(word) {
    midpoint_is_halfway(format, word)
    places_sort_as_values(exact.place() + slack, format.midpoint(word))
  }

  if format.has_next(below) {
    midpoint_is_halfway(format, below)
    places_sort_as_values(exact.place() - slack, format.midpoint(below))
  }
}

// What holds against a number's neighbors holds against those beyond them.
proof fn beats_every_magnitude(x: Number, other: Number, low: Int, high: Int) {
  require x.takes(low, high), other.format == x.format, other.value() != 0

  spec own = x.value().abs()
  spec rival = other.value().abs()
  spec tie = Int(x.bits() % 2 == 0 or low < high)
  claim if rival > own { 2 * high < own + rival + tie }
  claim if rival < own { own + rival - tie < 2 * low }
  claim if other.value() == x.value() { other == x }

  format = x.format
  word = Int(x.word).abs()
  other_word = Int(other.word).abs()
  value_is_decoded(x)
  value_is_decoded(other)
  parity_is_in_word(x)
  words_are_steps_apart(x, other)
  words_sort_as_values(format, word, other_word)
  if other_word > word {
    words_sort_as_values(format, word + format.step(), other_word)
  }

  if other_word < word {
    words_sort_as_values(format, word - format.step(), other_word)
  }
}

proof fn parity_is_in_word(x: Number) {
  claim x.format.is_even(Int(x.word).abs()) == (x.bits() % 2 == 0)
}

proof fn words_are_steps_apart(x: Number, other: Number) {
  require other.format == x.format,
    not x.is_error(),
    not other.is_error(),
    x.word != 0,
    other.word != 0

  spec word = Int(x.word).abs()
  spec other_word = Int(other.word).abs()
  spec step = x.format.step()
  claim if other_word > word { other_word >= word + step and x.format.has_next(word) }
  claim if other_word < word { other_word <= word - step and x.format.has_next(word - step) }
}

proof fn words_sort_as_values(format: Format, a: Int, b: Int) {
  require 0 < a < 1 << 31, 0 < b < 1 << 31
  claim (a < b) == (format.word_value(a) < format.word_value(b))
  claim (a == b) == (format.word_value(a) == format.word_value(b))

  if a < b { larger_word_is_larger(format, u32(a), u32(b)) }
  if b < a { larger_word_is_larger(format, u32(b), u32(a)) }
}

// Whether an answer is strictly between two values, or is both of them.
spec fn is_within(low: Int, answer: Int, high: Int) -> Bool {
  low < answer < high or (low == answer and answer == high)
}

proof fn taken_answer_is_rounded(x: Number, low: Int, high: Int, numerator: Int, denominator: Int) {
  require x.takes(low, high), numerator != 0, denominator > 0, (x.word < 0) == (numerator < 0)
  require is_within(low * denominator, numerator.abs(), high * denominator)
  claim x.is_rounding_of(numerator, denominator)

  prove every other: Number {
    if other.format == x.format and other != x and other.value() != 0 {
      x.beats(
        (x.value() * denominator - numerator).abs(),
        (other.value() * denominator - numerator).abs(),
      )
    }
  } by {
    beats_every_magnitude(x, other, low, high)
    nearer_by_midpoint(
      x.value(),
      other.value(),
      low,
      high,
      x.bits() % 2 == 0,
      numerator,
      denominator,
    )
  }
}

proof fn nearer_by_midpoint(
  own: Int,
  rival: Int,
  low: Int,
  high: Int,
  is_even: Bool,
  numerator: Int,
  denominator: Int,
) {
  spec tie = Int(is_even or low < high)

  require own != 0, rival != own, own.sign() == numerator.sign(), denominator > 0
  require is_within(low * denominator, numerator.abs(), high * denominator)
  require if rival.abs() > own.abs() { 2 * high < own.abs() + rival.abs() + tie }
  require if rival.abs() < own.abs() { own.abs() + rival.abs() - tie < 2 * low }
  require rival != 0

  spec miss = (own * denominator - numerator).abs()
  spec rival_miss = (rival * denominator - numerator).abs()
  claim miss < rival_miss or (miss == rival_miss and is_even)
}

proof fn exact_magnitude_is_rounded(format: Format, is_negative: Bool, exact: Unrounded) {
  spec answer = if is_negative { -exact.value() } else { exact.value() }
  claim format.round(is_negative, exact).is_rounding_of(answer, 1)

  x = format.round(is_negative, exact)
  rounding_takes(x, exact, 0)
  taken_answer_is_rounded(x, exact.value(), exact.value(), answer, 1)
}

proof fn number_rounds_to_itself(x: Number, denominator: Int) {
  require not x.is_error(), denominator > 0
  claim x.is_rounding_of(x.value() * denominator, denominator)

  prove every other: Number {
    if other.format == x.format and other != x and other.value() != 0 { other.value() != x.value() }
  } by {
    tests_follow_values(other)
    patterns_sort_as_values(x, other)
  }
}

proof fn zero_is_exact(format: Format, denominator: Int) {
  require denominator > 0
  claim format.zero().is_rounding_of(0, denominator)
}

proof fn units_keep_their_value(units: Int, exponent: Int) {
  require 0 < units < 2 << wide_point, exponent.abs() <= max_units_exponent

  spec exact = Unrounded.of(units, exponent)
  spec shift = units.leading_zeros() - (63 - wide_point)
  claim 0 <= shift <= wide_point and exact.binade - wide_point == exponent - shift
  claim exact.significand() == units * (1 << shift)
  claim exact.value() == units * two_to(exponent)

  two_to_shifts(exponent - shift, shift)
}
