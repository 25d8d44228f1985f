import big { Integer }
import random { Rng }
import tapered { Format, Number }
import ./makers {
  format_of, number_of, random_format, random_formats, random_number, real_numbers,
  scaled_formats_up_to,
}
import ./model { is_reading_of, value }

fn parsed(format: Format, text: Str) -> Number {
  format.from_text(text) else panic("\"{text}\" was refused")
}

test "a decimal may have a sign, a point at either end, leading zeros and an exponent" {
  format = format_of(16, 1)
  expect parsed(format, "-2.5").to_float() == -2.5
  expect parsed(format, "+.5").to_float() == 0.5
  expect parsed(format, "5.").to_float() == 5.0
  expect parsed(format, "007").to_float() == 7.0
  expect parsed(format, each("1.5E+2", "15e1", "15.e001", ".15e3", "1500e-1")).to_float() == 150.0
}

test "a decimal rounds to the nearest number" {
  tenth = parsed(format_of(16, 1), "0.1")
  expect tenth.bits() == 5325 and "{tenth}" == "0.100006103515625"
  expect parsed(format_of(16, 1), "0.100006103515625").bits() == 5325
  expect parsed(format_of(16, 0, 16), each("101325", "1.01325e5")).to_float() == 101_328.0
  expect parsed(format_of(16, 0, -112), "6.62607015e-34").bits() == 27526
  expect parsed(format_of(8, 0), "1.02").to_float() == 1.03125
}

test "a zero is zero, whatever its sign and its exponent" {
  format = format_of(8, 0)
  text = each("0", "-0", "-0.000e7", "+.0", "0e999", "0e99999999999999999999", "0e-999")
  expect format.from_text(text) == format.zero()
}

test "the words for no number give the error value" {
  format = format_of(8, 0)
  text = each("error", "NaN", "-inf", "+Infinity", "nan", "-nAn", "+NAN", "INF", "-iNfInItY")
  expect format.from_text(text) == format.error()
}

test "any other text is refused" {
  mistakes = ["", " 1", "1 ", ".", "-", "e5", "1e", "1e+", "1.2.3", "--1", "1,5", "1_000", "0x10"]
  decimals = ["1\n", "1\r", "1\t", "+-1", ".e1", "1e1.0", "1e1e1", "1e--1", "1e 1", "0e", "1.-5"]
  words = ["-error", "Error", "+error", "errors", "error\n", " nan", "infinit", "--inf", "nan(1)"]
  foreign = ["١", "１", "−1", "1é", "∞", "İnf"]
  for text in mistakes[..] + decimals + words + foreign {
    expect format_of(8, 0).from_text(text) is none
  }
}

// The numbers here are 1, 1.03125 and 1.0625. As F64s, the long texts would be ties.
test "a decimal is rounded once, and only an exact tie goes to the even pattern" {
  format = format_of(8, 0)
  zeros = "0".repeat(each(20, 10_000))
  nines = "9".repeat(zeros.size)
  expect parsed(format, "1.015625{zeros}").to_float() == 1.0
  expect parsed(format, "1.015625{zeros}1").to_float() == 1.03125
  expect parsed(format, "-1.046875{zeros}").to_float() == -1.0625
  expect parsed(format, "-1.046874{nines}").to_float() == -1.03125
}

test "a decimal that's out of range becomes the largest or the smallest number" {
  power = each("308", "309", "349", "350", "351", "999", "9223372036854775808", "9".repeat(99))
  for format in scaled_formats_up_to(32) {
    expect parsed(format, "1e{power}") == format.largest()
    expect parsed(format, "-1e{power}") == format.largest().neg()
    expect parsed(format, "1e-{power}") == format.smallest()
    expect parsed(format, "-1e-{power}") == format.smallest().neg()
  }
}

test "a long run of zeros can make up for a large exponent" {
  zeros = "0".repeat(100_000)
  text = each("25{zeros}e-100001", ".{zeros}25e100001", "{zeros}2.5{zeros}", "25e-{zeros}1")
  expect parsed(format_of(16, 1), text).to_float() == 2.5
}

test "the largest and the smallest of all numbers read back" {
  high = format_of(32, 5, 62)
  low = format_of(32, 5, -62)
  expect "{high.largest()}" == "4.49423283715579e+307"
  expect parsed(high, "4.49423283715579e+307") == high.largest()
  expect parsed(low, "2.2250738585072014e-308") == low.smallest()
}

fn reads_back(number: Number) -> Bool { number.format.from_text("{number}") == number }

test "every narrow number reads back from what it prints as" {
  for format in scaled_formats_up_to(9) {
    for number in real_numbers(format) { expect reads_back(number) }
  }
}

test "the error value and the ends of every format read back" {
  for format in scaled_formats_up_to(32) {
    expect reads_back(format.error())
    for step in 0..16 {
      expect reads_back(number_of(format, step))
      expect reads_back(number_of(format, format.largest().bits() - step))
    }
  }
}

test "numbers of every format read back" (seed: Int) {
  var rng = random.new(seed)
  for format in random_formats(edit rng) { expect reads_back(random_number(format, edit rng)) }
}

fn check_text(format: Format, text: Str) {
  answer = format.from_text(text)
  expect is_reading_of(answer, text)
  expect answer is not some(number) or number.format == format
}

// Writes units * 10^exponent, with leading zeros and its point anywhere.
fn spell(units: Integer, exponent: Int, edit rng: Rng) -> Text {
  sign = if units.sign() < 0 { "-" } else if rng.chance(0.5) { "+" } else { "" }
  digits = "0".repeat(rng.below(3)) + units.abs().decimal()
  at = rng.between(0, digits.size)
  "{sign}{digits[..at]}.{digits[at..]}e{exponent + digits.size - at}"
}

// Tries the exact midpoint above a number, and a decimal just to either side of it.
fn check_texts_near_midpoint(number: Number, edit rng: Rng) {
  above = number.format.from_bits(number.bits() + 1) else return
  sum = value(number).add(value(above))
  twos = sum.exponent - 1
  padding = rng.below(40)
  units = sum.units.shl(max(twos, 0))
    .mul(Integer.from_int(5).pow(max(-twos, 0)))
    .mul(Integer.from_int(10).pow(padding))
  for step in [-1, 0, 1] {
    check_text(number.format, spell(units.add_int(step), min(twos, 0) - padding, edit rng))
  }
}

test "decimals round correctly around every narrow midpoint" {
  var rng = random.new(1)
  for format in scaled_formats_up_to(7) {
    for number in real_numbers(format) { check_texts_near_midpoint(number, edit rng) }
  }
}

test "decimals round correctly at the ends of every format" {
  var rng = random.new(1)
  for format in scaled_formats_up_to(32) {
    for step in 0..4 {
      check_texts_near_midpoint(number_of(format, step), edit rng)
      check_texts_near_midpoint(number_of(format, format.largest().bits() - step), edit rng)
    }
  }
}

test "decimals round correctly in every format" (seed: Int) {
  var rng = random.new(seed)
  for _ in 0..20 {
    format = random_format(edit rng)
    number = random_number(format, edit rng)
    check_texts_near_midpoint(number, edit rng)

    units = Integer.from_int(rng.between(-999_999, 999_999))
    check_text(format, spell(units, rng.between(-400, 400), edit rng))
    check_text(format, spell(units, format.scale * 3 / 10 + rng.between(-9, 0), edit rng))
  }
}

test "every short text is read or refused as the model says" {
  var texts: List<Text> = [""]
  for _ in 0..5 {
    texts = texts.flat_map(text => ["0", "7", ".", "+", "-", "e", "E", " "].map(c => text + c))
    for text in texts { check_text(format_of(16, 2), text) }
  }
}

test "any text is read or refused as the model says" (format: Format, text: Text, picks: List<u8>) {
  check_text(format, text)

  pieces = ["0", "1", "98765432109876543210", ".", "-", "+", "e", "error", "NaN", "inf", "inity"]
  joined = picks.map(pick => pieces[Int(pick) % pieces.size]).join("")
  for end in 0..=min(joined.size, 60) { check_text(format, joined[..end]) }
}
