import sim
import tapered { Accumulator, Format, Number }
import tasks
import ./makers { format_of }

type Call = add | sub | mul | div | add_product | dot

// The first four calls don't use `format`.
fn make_call(call: Call, format: Format, x: Number, y: Number) -> Number {
  match call {
    :add => x.add(y)
    :sub => x.sub(y)
    :mul => x.mul(y)
    :div => x.div(y)
    :add_product => {
      var sum = Accumulator.new(format)
      sum.add_product(x, y)
      sum.round()
    }
    :dot => format.dot([format.one(), x], [format.one(), y])
  }
}

const usual = Format { width: 16, exponent_bits: 1 }

// Zero and the error value take shortcuts, which mustn't skip the check.
fn each_stranger() -> Number {
  format = each(format_of(16, 2), format_of(17, 1), format_of(16, 1, 1))
  each(format.one(), format.zero(), format.error())
}

test "either operand in another format panics, and gives no answer" {
  sim.allow_panics(1)
  call = each(Call.all)
  stranger = each_stranger()
  native = each(usual.one(), usual.zero(), usual.error())
  (x, y) = each((native, stranger), (stranger, native))
  expect make_call(call, usual, native, native).format == usual
  expect tasks.isolated(() => make_call(call, usual, x, y)) fails tasks.StopReport { .. }
}

test "a sum refuses another format's operands, even if they match each other" {
  sim.allow_panics(1)
  call = each(Call.add_product, Call.dot)
  x = each_stranger()
  expect tasks.isolated(() => make_call(call, usual, x, x)) fails tasks.StopReport { .. }
}

test "a sum that's already in error still refuses another format" {
  sim.allow_panics(1)
  stranger = each_stranger()
  (x, y) = each((usual.one(), stranger), (stranger, usual.one()))
  is_dot = each(false, true)
  expect tasks.isolated(() => {
    if is_dot { return usual.dot([usual.error(), x], [usual.one(), y]) }

    var sum = Accumulator.new(usual)
    sum.add(usual.error())
    sum.add_product(x, y)
    sum.round()
  }) fails tasks.StopReport { .. }
}

test "an accumulator refuses a number of another format" {
  sim.allow_panics(1)
  x = each_stranger()
  expect tasks.isolated(() => {
    var sum = Accumulator.new(usual)
    sum.add(x)
    sum.round()
  }) fails tasks.StopReport { .. }
}

test "a dot product panics if either list is longer" {
  sim.allow_panics(1)
  (x_count, y_count) = each((1, 2), (2, 1), (0, 1))
  xs = List.filled(x_count, usual.one())
  ys = List.filled(y_count, usual.one())
  is_mixed = each(false, true)
  expect tasks.isolated(() => if is_mixed {
    usual.mixed_dot(xs, ys)
  } else {
    usual.dot(xs, ys)
  }) fails tasks.StopReport { .. }
}

test "formats that differ only in scale don't mix" {
  sim.allow_panics(1)
  p = format_of(16, 0, 16).from_float(101_325.0)
  expect tasks.isolated(() => p.add(format_of(16, 0, 17).one())) fails tasks.StopReport { .. }
}

test "a scale that isn't allowed panics as it's put in a format" {
  sim.allow_panics(1)
  scale: i16 = each(63, -63, 1023)
  expect tasks.isolated(() => Format {
    width: 32,
    exponent_bits: 5,
    scale,
  }) fails tasks.StopReport { .. }
}
