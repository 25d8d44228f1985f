import random
import tapered { Format }
import ./model { Exact, format_of, formats_up_to, number_of, random_number, real_numbers, value }

fn pattern_to_float(width: Int, exponent_bits: Int, bits: Int) -> F64 {
  number_of(format_of(width, exponent_bits), bits).to_float()
}

test "patterns that were worked out by hand" {
  expect pattern_to_float(8, 0, 0) == 0.0
  expect pattern_to_float(8, 0, 0b0_10_00000) == 1.0
  expect pattern_to_float(8, 0, 0b0_01_10000) == 0.75
  expect pattern_to_float(8, 1, 0b0_110_1_010) == 10.0
  expect pattern_to_float(8, 1, -0b0_110_1_010) == -10.0
  expect pattern_to_float(8, 2, 0b0_111110_1) == 262144.0
  expect pattern_to_float(16, 3, 0b0_0001_101_11011101) == (477.0).ldexp(-27)
  expect pattern_to_float(32, 2, 0x4000_0001) == 1.0 + (1.0).ldexp(-27)
}

test "only widths of 6 to 32 bits with 0 to 5 exponent bits are formats" {
  for width in [Int.min_value(), -1, 5, 6, 32, 33, 262] {
    for exponent_bits in [-1, 0, 5, 6, 256] {
      is_format = width is 6 | 32 and exponent_bits is 0 | 5
      expect (Format.of(width, exponent_bits) is not none) == is_format
    }
  }
}

test "a pattern has to fit the width" {
  format = format_of(6, 1)
  expect format.from_bits(31) == format.largest() and format.from_bits(32) is none
  expect format.from_bits(-32) == format.error() and format.from_bits(-33) is none
}

test "the special numbers of every format" {
  for format in formats_up_to(32) {
    max_scale = (Int(format.width) - 2) * 2.pow(format.exponent_bits)
    expect format.largest().to_float() == (1.0).ldexp(max_scale)
    expect format.smallest().to_float() == (1.0).ldexp(-max_scale)
    expect format.zero().is_zero() and format.zero().to_float().bits() == 0
    expect format.one().to_float() == 1.0
    expect format.error().is_error() and format.error().to_float().is_nan()
    expect not format.error().is_negative() and not format.zero().is_negative()
  }
}

test "a number prints as its value" {
  format = format_of(8, 1)
  expect "{number_of(format, -0b0_10_0_1000)} {format.zero()} {format.error()}" == "-1.5 0 error"
}

test "a printed number reads back as its exact value" (seed: Int) {
  var rng = random.new(seed)
  for format in formats_up_to(32) {
    for number in [format.smallest(), format.largest(), random_number(format, edit rng)] {
      printed = "{number}".to_float() else panic("{number} doesn't read as a float")
      expect Exact.of_float(printed).compare(value(number)) == 0
    }
  }
}

test "every narrow pattern has the model's value, and is above the one before it" {
  for format in formats_up_to(10) {
    numbers = real_numbers(format)
    expect format.error() < numbers[0]
    for i, number in numbers {
      expect Exact.of_float(number.to_float()).compare(value(number)) == 0
      expect i == 0 or numbers[i - 1].to_float() < number.to_float()
    }
  }
}

test "patterns of every format have the model's values, and sort as those do" (seed: Int) {
  var rng = random.new(seed)
  for format in formats_up_to(32) {
    a = random_number(format, edit rng)
    b = random_number(format, edit rng)
    expect Exact.of_float(a.to_float()).compare(value(a)) == 0
    expect a.is_negative() == (a.to_float() < 0.0)
    expect (a.bits() < b.bits()) == (a.to_float() < b.to_float())
    expect (a < b) == (a.bits() < b.bits())
  }
}

test "numbers of different formats compare by format, whatever their values" {
  low = format_of(16, 1)
  high = each(format_of(16, 2), format_of(17, 0))
  expect low.largest() < high.error() and low.one() != high.one()
}
