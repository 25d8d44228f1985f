// The proof that a sticky bit can stand for the bits that were lost. Its answer is strictly between
// units - 1 and units + 1, and no midpoint is, since a midpoint has zeros that far down.

part of tapered

// Whether enough bits are intact above a sticky bit. A midpoint has at most 30 fraction bits,
// unless it's 2^-32 above a power of two.
spec fn can_stick(units: Int) -> Bool {
  units % 2 == 1 and (units >= 1 << 33 or (1 << 31) + 1 < units < 1 << 32)
}

proof fn units_are_taken(
  format: Format,
  is_negative: Bool,
  units: Int,
  exponent: Int,
  is_inexact: Bool,
) {
  require 0 < units < 2 << wide_point, exponent.abs() <= max_units_exponent
  require if is_inexact { can_stick(units) }

  spec x = format.round(is_negative, Unrounded.of(units, exponent))
  claim x.takes(
    (units - Int(is_inexact)) * two_to(exponent),
    (units + Int(is_inexact)) * two_to(exponent),
  )

  exact = Unrounded.of(units, exponent)
  shift = exponent - (exact.binade - wide_point)
  units_keep_their_value(units, exponent)
  if is_inexact {
    odd_units_are_clear(format, exact, units, shift)
    rounding_takes(x, exact, 1 << shift)
    two_to_shifts(exact.binade - wide_point, shift)
  } else {
    rounding_takes(x, exact, 0)
  }
}

proof fn odd_units_are_clear(format: Format, exact: Unrounded, units: Int, shift: Int) {
  require 0 <= shift <= 28, exact.significand() == units * (1 << shift), units % 2 == 1
  require shift <= 26 or exact.fraction > 1 << 28
  claim 1 << shift <= exact.fraction <= (1 << wide_point) - (1 << shift)
  claim format.is_clear(exact.place(), 1 << shift)

  prove 1 << shift <= exact.fraction <= (1 << wide_point) - (1 << shift) by { cases shift }
  prove every word: u32 {
    if format.has_next(word) { (format.midpoint(word) - exact.place()).abs() >= 1 << shift }
  } by {
    midpoint_is_missed(format, word, exact, units, shift)
  }
}

proof fn midpoint_is_missed(format: Format, word: Int, exact: Unrounded, units: Int, shift: Int) {
  require format.has_next(word)
  require 0 <= shift <= 28, exact.significand() == units * (1 << shift), units % 2 == 1
  require shift <= 26 or exact.fraction > 1 << 28
  claim (format.midpoint(word) - exact.place()).abs() >= 1 << shift

  midpoint_is_short(format, word)
  odd_units_miss(exact, units, shift, format.midpoint(word))
}

spec fn is_short(place: Int) -> Bool {
  place.floor_mod(1 << 29) == 0 or place.floor_mod(1 << wide_point) == 1 << 27
}

proof fn midpoint_is_short(format: Format, word: Int) {
  require format.has_next(word)

  spec midpoint = format.midpoint(word)
  claim is_short(midpoint)

  gap_bits = format.gap_bits(word)
  offset = midpoint_offset(gap_bits)

  // A number's own place has zeros this far down, so a midpoint's last bits come from its offset.
  prove format.place(word) % (1 << 30) == 0
  prove gap_bits == 64 or offset % (1 << 29) == 0
  if gap_bits == 64 {
    next_place(format, word)
    origin_is_aligned(format.place(word), format.scale, 64)
  }
}

proof fn odd_units_miss(exact: Unrounded, units: Int, shift: Int, midpoint: Int) {
  require 0 <= shift <= 28, exact.significand() == units * (1 << shift), units % 2 == 1
  require is_short(midpoint), shift <= 26 or exact.fraction > 1 << 28
  claim midpoint <= exact.place() - (1 << shift) or midpoint >= exact.place() + (1 << shift)
}

// Whether units * 2^exponent is the magnitude of numerator / denominator, or stands for it with a
// sticky bit.
spec fn stands_for(units: Int, exponent: Int, numerator: Int, denominator: Int) -> Bool {
  unit = two_to(exponent) * denominator
  units * unit == numerator.abs()
    or (units % 2 == 1
      and units >= 1 << 33
      and (units - 1) * unit < numerator.abs() < (units + 1) * unit)
}

proof fn units_are_rounded(
  format: Format,
  is_negative: Bool,
  units: Int,
  exponent: Int,
  numerator: Int,
  denominator: Int,
) {
  require 0 < units < 2 << wide_point, exponent.abs() <= max_units_exponent, denominator > 0
  require is_negative == (numerator < 0), stands_for(units, exponent, numerator, denominator)

  spec x = format.round(is_negative, Unrounded.of(units, exponent))
  claim x.is_rounding_of(numerator, denominator)

  unit = two_to(exponent)
  if units * (unit * denominator) == numerator.abs() {
    units_are_taken(format, is_negative, units, exponent, false)
    taken_answer_is_rounded(x, units * unit, units * unit, numerator, denominator)
  } else {
    units_are_taken(format, is_negative, units, exponent, true)

    // The answer is strictly between the units on either side, and all of those round alike.
    taken_answer_is_rounded(x, (units - 1) * unit, (units + 1) * unit, numerator, denominator)
  }
}
