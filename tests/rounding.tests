import random
import tapered { Number }
import ./makers {
  format_of, number_of, random_formats, random_number, real_numbers, scaled_formats_up_to,
}
import ./model { Exact, is_rounding_of }

fn rounded(width: Int, exponent_bits: Int, x: F64) -> F64 {
  format_of(width, exponent_bits).from_float(x).to_float()
}

test "a float rounds to the nearest number, and a tie to the even pattern" {
  expect rounded(8, 0, 3.14159) == 3.125
  expect rounded(8, 0, 1.015625) == 1.0
  expect rounded(8, 0, 1.046875) == 1.0625
  expect rounded(8, 0, -1.046875) == -1.0625
}

// Its two largest numbers are 2^20 and 2^24. The posit standard would round up from 2^22.
test "nearness is by value even where exponent bits are cut off" {
  expect rounded(8, 2, 8_912_895.0) == 1_048_576.0
  expect rounded(8, 2, 8_912_897.0) == 16_777_216.0
}

test "a float that's out of range becomes the largest or the smallest number" {
  for format in scaled_formats_up_to(32) {
    for tiny in [F64.from_bits(1), F64.smallest_normal(), format.smallest().to_float() / 2.0] {
      expect format.from_float(tiny) == format.smallest()
      expect format.from_float(-tiny).bits() == -1
    }

    for huge in [F64.max_value(), format.largest().to_float() * 2.0] {
      expect format.from_float(huge) == format.largest()
      expect format.from_float(-huge).bits() == -format.largest().bits()
    }
  }
}

test "the ends of the range move with the scale" {
  format = format_of(8, 0, 16)
  expect format.from_float(0.001).to_float() == 1024.0
  expect format.from_float(-1.0e9).to_float() == -4_194_304.0
}

test "both zeros are zero, and NaN and the infinities are the error value" {
  format = format_of(16, 1)
  expect format.from_float(each(0.0, -0.0)).is_zero()
  expect format.from_float(each(F64.nan(), F64.infinity(), -F64.infinity())).is_error()
}

test "a number changes format by way of its float, and so does the error value" {
  (from, to) = (format_of(16, 0, 16), format_of(16, 1))
  expect to.from_float(from.from_float(101_328.0).to_float()).to_float() == 102_400.0
  expect to.from_float(from.error().to_float()) == to.error()
}

// Tries a number, the midpoint above it, and the floats on either side of each.
fn check_floats_near(number: Number) {
  format = number.format
  expect format.from_float(number.to_float()) == number

  above = format.from_bits(number.bits() + 1) else return
  for x in [number.to_float(), (number.to_float() + above.to_float()) / 2.0] {
    for near in [x.nextafter(-F64.infinity()), x, x.nextafter(F64.infinity())] {
      expect is_rounding_of(format.from_float(near), Exact.of_float(near))
    }
  }
}

test "floats round correctly around every narrow number and midpoint" {
  for format in scaled_formats_up_to(9) {
    for number in real_numbers(format) { check_floats_near(number) }
  }
}

test "floats round correctly at the ends of every format" {
  for format in scaled_formats_up_to(32) {
    for step in 0..16 {
      check_floats_near(number_of(format, step))
      check_floats_near(number_of(format, format.largest().bits() - step))
    }
  }
}

test "floats round correctly in every format" (seed: Int, x: F64) {
  var rng = random.new(seed)
  for format in random_formats(edit rng) {
    check_floats_near(random_number(format, edit rng))
    if x.is_finite() {
      expect is_rounding_of(format.from_float(x), Exact.of_float(x))
    }
  }
}
