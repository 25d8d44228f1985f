import random
import tapered { Format }
import ./makers {
  format_of, formats_up_to, number_of, random_formats, random_number, real_numbers,
  scaled_formats_up_to,
}
import ./model { Exact, is_rounding_of, largest_scale, value }

fn pattern_to_float(width: Int, exponent_bits: Int, bits: Int) -> F64 {
  number_of(format_of(width, exponent_bits), bits).to_float()
}

test "patterns that were worked out by hand" {
  expect pattern_to_float(8, 0, 0) == 0.0
  expect pattern_to_float(8, 0, 0b0_10_00000) == 1.0
  expect pattern_to_float(8, 0, 0b0_01_10000) == 0.75
  expect pattern_to_float(8, 1, 0b0_110_1_010) == 10.0
  expect pattern_to_float(8, 1, -0b0_110_1_010) == -10.0
  expect pattern_to_float(8, 2, 0b0_111110_1) == 262144.0
  expect pattern_to_float(16, 3, 0b0_0001_101_11011101) == (477.0).ldexp(-27)
  expect pattern_to_float(32, 2, 0x4000_0001) == 1.0 + (1.0).ldexp(-27)
}

test "only widths of 6 to 32 bits with 0 to 5 exponent bits are formats" {
  for width in [Int.min_value(), -1, 5, 6, 32, 33, 262] {
    for exponent_bits in [-1, 0, 5, 6, 256] {
      is_format = width is 6 | 32 and exponent_bits is 0 | 5
      expect (Format.of(width, exponent_bits) is not none) == is_format
    }
  }
}

test "a scale multiplies every value, and one is the number nearest to 1" {
  format = Format { width: 8, exponent_bits: 1, scale: 10 }
  expect number_of(format, 0b0_110_1_010).to_float() == 10240.0
  expect format.smallest().to_float() == 0.25 and format.largest().to_float() == 4_194_304.0
  expect format.one().to_float() == 1.0 and format.one().bits() == 2
  expect format_of(8, 0, 16).one().to_float() == 1024.0
  expect Format { width: 8, exponent_bits: 1 } == format_of(8, 1, 0)
}

test "a scale has to leave every number exactly a float" {
  expect format_of(32, 5, 62).largest().to_float() == (1.0).ldexp(1022)
  expect format_of(32, 5, -62).smallest().to_float() == (1.0).ldexp(-1022)
  expect Format.of(16, 1, 994) is not none and Format.of(16, 1, 995) is none
  expect Format.of(32, 5, 63) is none and Format.of(32, 5, -63) is none
  for format in formats_up_to(32) {
    limit = largest_scale(format.width, format.exponent_bits)
    for scale in [Int.min_value(), -limit - 1, limit + 1, 65536, Int.max_value()] {
      expect Format.of(format.width, format.exponent_bits, scale) is none
    }
  }
}

test "a pattern has to fit the width" {
  format = format_of(6, 1)
  expect format.from_bits(31) == format.largest() and format.from_bits(32) is none
  expect format.from_bits(-32) == format.error() and format.from_bits(-33) is none
}

test "the special numbers of every format" {
  for format in scaled_formats_up_to(32) {
    each_side = (Int(format.width) - 2) * 2.pow(format.exponent_bits)
    expect format.largest().to_float() == (1.0).ldexp(format.scale + each_side)
    expect format.smallest().to_float() == (1.0).ldexp(format.scale - each_side)
    expect format.zero().is_zero() and format.zero().to_float().bits() == 0
    expect is_rounding_of(format.one(), Exact.of(1))
    expect format.scale != 0 or format.one().to_float() == 1.0
    expect format.error().is_error() and format.error().to_float().is_nan()
    expect not format.error().is_negative() and not format.zero().is_negative()
  }
}

test "a number prints as its value" {
  format = format_of(8, 1)
  expect "{number_of(format, -0b0_10_0_1000)} {format.zero()} {format.error()}" == "-1.5 0 error"
}

test "a format prints all three of its fields" {
  expect "{format_of(16, 1)}" == "Format \{ width: 16, exponent_bits: 1, scale: 0 }"
  expect "{format_of(8, 0, -3)}" == "Format \{ width: 8, exponent_bits: 0, scale: -3 }"
}

test "a printed number reads back as its exact value" (seed: Int) {
  var rng = random.new(seed)
  for format in random_formats(edit rng) {
    for number in [format.smallest(), format.largest(), random_number(format, edit rng)] {
      printed = "{number}".to_float() else panic("{number} doesn't read as a float")
      expect Exact.of_float(printed).compare(value(number)) == 0
    }
  }
}

test "every narrow pattern has the model's value, and is above the one before it" {
  for format in scaled_formats_up_to(10) {
    numbers = real_numbers(format)
    expect format.error() < numbers[0]
    for i, number in numbers {
      expect Exact.of_float(number.to_float()).compare(value(number)) == 0
      expect i == 0 or numbers[i - 1].to_float() < number.to_float()
    }
  }
}

test "patterns of every format have the model's values, and sort as those do" (seed: Int) {
  var rng = random.new(seed)
  for format in random_formats(edit rng) {
    a = random_number(format, edit rng)
    b = random_number(format, edit rng)
    expect Exact.of_float(a.to_float()).compare(value(a)) == 0
    expect a.is_negative() == (a.to_float() < 0.0)
    expect (a.bits() < b.bits()) == (a.to_float() < b.to_float())
    expect (a < b) == (a.bits() < b.bits())
  }
}

test "the error value sorts first, so a maximum drops it and it's below any limit" {
  format = format_of(16, 1)
  numbers = [format.from_float(2.5), format.error(), format.from_float(-1.0), format.zero()]
  expect numbers.sorted().map(x => "{x}") == ["error", "-1", "0", "2.5"]
  expect numbers.max() == format.from_float(2.5) and numbers.min() == format.error()
  expect format.error() < format.from_float(100.0)
}

test "numbers of different formats compare by format, whatever their values" {
  low = format_of(16, 1)
  high = each(
    format_of(16, 1, 1),
    format_of(16, 2),
    format_of(16, 2, -99),
    format_of(17, 0),
    format_of(17, 0, -99),
  )
  expect low.largest() < high.error() and low.one() != high.one()
}
