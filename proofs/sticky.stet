// The proof that a sticky bit can stand for the bits that were lost. Its answer is strictly between
// units - 1 and units + 1, and no midpoint is, since a midpoint has zeros that far down.

part of tapered

// Whether enough bits are intact above a sticky bit. A midpoint has at most 30 fraction bits,
// unless its run leaves no room at all.
spec fn Format.can_stick(self, units: Int, exponent: Int) -> Bool {
  require 0 < units < 2 << wide_point, exponent.abs() <= 4000

  run = Unrounded.of(units, exponent).scale >> Int(@exponent_bits)
  units % 2 == 1 and (units >= 1 << 33 or (units >= 1 << 31 and @room(run) > 0))
}

proof fn units_are_taken(
  format: Format,
  is_negative: Bool,
  units: Int,
  exponent: Int,
  is_inexact: Bool,
) {
  require 0 < units < 2 << wide_point, exponent.abs() <= 4000
  require if is_inexact { format.can_stick(units, exponent) }

  spec x = format.round(is_negative, Unrounded.of(units, exponent))
  claim x.takes(
    (units - Int(is_inexact)) * two_to(exponent),
    (units + Int(is_inexact)) * two_to(exponent),
  )

  exact = Unrounded.of(units, exponent)
  shift = exponent - (exact.scale - wide_point)
  units_keep_their_value(units, exponent)
  if is_inexact {
    odd_units_are_clear(format, exact, units, shift)
    rounding_takes(x, exact, 1 << shift)
    two_to_shifts(exact.scale - wide_point, shift)
  } else {
    rounding_takes(x, exact, 0)
  }
}

proof fn odd_units_are_clear(format: Format, exact: Unrounded, units: Int, shift: Int) {
  require 0 <= shift <= 28, exact.significand() == units * (1 << shift), units % 2 == 1
  require shift <= 26 or format.room(exact.scale >> Int(format.exponent_bits)) > 0
  claim 1 << shift <= exact.fraction <= (1 << wide_point) - (1 << shift)
  claim format.is_clear(exact.place(), 1 << shift)

  prove 1 << shift <= exact.fraction <= (1 << wide_point) - (1 << shift) by { cases shift }
  prove every word: u32 {
    if format.has_next(word) { (format.midpoint(word) - exact.place()).abs() >= 1 << shift }
  } by {
    midpoint_is_missed(format, word, exact, units, shift)
  }
}

proof fn midpoint_is_missed(format: Format, word: Int, exact: Unrounded, units: Int, shift: Int) {
  require format.has_next(word)
  require 0 <= shift <= 28, exact.significand() == units * (1 << shift), units % 2 == 1
  require shift <= 26 or format.room(exact.scale >> Int(format.exponent_bits)) > 0
  claim (format.midpoint(word) - exact.place()).abs() >= 1 << shift

  midpoint_is_short(format, word, exact.scale)
  odd_units_miss(exact, units, shift, format.midpoint(word))
}

proof fn midpoint_is_short(format: Format, word: Int, scale: Scale) {
  require format.has_next(word)

  spec midpoint = format.midpoint(word)
  claim midpoint % (1 << 27) == 0
  claim if midpoint >> wide_point == scale and format.room(scale >> Int(format.exponent_bits)) > 0 {
    midpoint % (1 << 29) == 0
  }

  gap_bits = format.gap_bits(word)
  offset = midpoint_offset(gap_bits)
  prove format.place(word) % (1 << 30) == 0 by { cases format.exponent_bits }
  prove offset % (1 << 27) == 0 and (gap_bits == 64 or offset % (1 << 29) == 0) by {
    cases gap_bits
  }

  prove if gap_bits == 64 {
    (midpoint >> wide_point) >> Int(format.exponent_bits) == level(u32(word)) >> point
  }
}

proof fn odd_units_miss(exact: Unrounded, units: Int, shift: Int, midpoint: Int) {
  require 0 <= shift <= 28, exact.significand() == units * (1 << shift), units % 2 == 1
  require midpoint % (1 << 27) == 0
  require shift <= 26 or midpoint % (1 << 29) == 0 or midpoint >> wide_point != exact.scale
  claim midpoint <= exact.place() - (1 << shift) or midpoint >= exact.place() + (1 << shift)

  cases shift
}

// Whether units * 2^exponent is the magnitude of numerator / denominator, or stands for it with a
// sticky bit.
spec fn stands_for(units: Int, exponent: Int, numerator: Int, denominator: Int) -> Bool {
  unit = two_to(exponent) * denominator
  units * unit == numerator.abs()
    or (units % 2 == 1
      and units >= 1 << 33
      and (units - 1) * unit < numerator.abs() < (units + 1) * unit)
}

proof fn units_are_rounded(
  format: Format,
  is_negative: Bool,
  units: Int,
  exponent: Int,
  numerator: Int,
  denominator: Int,
) {
  require 0 < units < 2 << wide_point, exponent.abs() <= 4000, denominator > 0
  require is_negative == (numerator < 0), stands_for(units, exponent, numerator, denominator)

  spec x = format.round(is_negative, Unrounded.of(units, exponent))
  claim x.is_rounding_of(numerator, denominator)

  unit = two_to(exponent)
  if units * (unit * denominator) == numerator.abs() {
    units_are_taken(format, is_negative, units, exponent, false)
    taken_answer_is_rounded(x, units * unit, units * unit, numerator, denominator)
  } else {
    units_are_taken(format, is_negative, units, exponent, true)

    // The answer is strictly between the units on either side, and all of those round alike.
    taken_answer_is_rounded(x, (units - 1) * unit, (units + 1) * unit, numerator, denominator)
  }
}
