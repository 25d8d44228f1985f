// Makes the formats and the numbers that the tests try.
import random { Rng }
import tapered { Format, Number }
import ./model { largest_pattern, largest_scale }

pub fn format_of(width: Int, exponent_bits: Int, scale: Int = 0) -> Format {
  Format.of(width, exponent_bits, scale) else panic("there's no such format")
}

pub fn number_of(format: Format, bits: Int) -> Number {
  format.from_bits(bits) else panic("the pattern doesn't fit")
}

pub fn formats_up_to(max_width: Int) -> List<Format> {
  var formats = List<Format>()
  for width in 6..=max_width {
    for exponent_bits in 0..=5 { formats.push(format_of(width, exponent_bits)) }
  }

  formats
}

// Each width and setting with no scale, with an odd one, and with the two that are furthest out.
pub fn scaled_formats_up_to(max_width: Int) -> List<Format> {
  formats_up_to(max_width).flat_map(format => {
    limit = largest_scale(format.width, format.exponent_bits)
    [0, 3, -limit, limit].map(scale => format_of(format.width, format.exponent_bits, scale))
  })
}

// Each width and setting with no scale, and with a random one.
pub fn random_formats(edit rng: Rng) -> List<Format> {
  var formats = formats_up_to(32)
  for format in formats_up_to(32) { formats.push(at_random_scale(format, edit rng)) }
  formats
}

pub fn random_format(edit rng: Rng) -> Format {
  at_random_scale(format_of(rng.between(6, 32), rng.between(0, 5)), edit rng)
}

// It favors the scales that are furthest out, and those that leave 1 in or near the range.
pub fn at_random_scale(format: Format, edit rng: Rng) -> Format {
  limit = largest_scale(format.width, format.exponent_bits)
  size = match rng.below(4) {
    0 => limit
    1 => rng.between(0, limit)
    else => rng.between(0, min(limit, 2 * (1022 - limit)))
  }

  format_of(format.width, format.exponent_bits, if rng.chance(0.5) { -size } else { size })
}

// Any width and setting, at the allowed scale that's nearest to this one.
pub fn random_format_near(scale: Int, edit rng: Rng) -> Format {
  (width, exponent_bits) = (rng.between(6, 32), rng.between(0, 5))
  limit = largest_scale(width, exponent_bits)
  format_of(width, exponent_bits, scale.clamp(-limit, limit))
}

// Every number but the error value, in the order of their patterns.
pub fn real_numbers(format: Format) -> List<Number> {
  largest = largest_pattern(format)
  List.filled_by(2 * largest + 1, i => number_of(format, i - largest))
}

// Any number but the error value. Uniform patterns would almost never have a long run or a short
// fraction, and those are where the edge cases and ties are.
pub fn random_number(format: Format, edit rng: Rng) -> Number {
  largest = largest_pattern(format)
  body_bits = Int(format.width) - 1
  var bits = rng.below(largest + 1)
  if rng.chance(0.5) { bits >>= rng.below(body_bits) }
  if rng.chance(0.5) { bits = largest - bits }
  if rng.chance(0.3) { bits = bits.round_down(1 << rng.below(body_bits)) }
  number_of(format, if rng.chance(0.5) { -bits } else { bits })
}
