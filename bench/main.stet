// Times each operation on a million normally distributed values. An item is one value or one pair.
import random
import tapered { Format, Number }
import extra/timing

const count = 1_000_000

data Operands {
  format: Format,
  floats: List<F64>,
  texts: List<Text>,
  xs: List<Number>,
  ys: List<Number>,
}

fn Operands.sum(self, operation: fn(Number, Number) -> Number) -> Int {
  var total = 0
  for i, x in @xs { total += operation(x, @ys[i]).bits() }
  total
}

fn Operands.sum_of_short_dots(self) -> Int {
  var total = 0
  for at in 0..count by 4 {
    total += @format.dot(@xs[at..at + 4], @ys[at..at + 4]).bits()
  }

  total
}

fn time_format(format: Format, floats: [F64]) {
  xs = floats.map(x => format.from_float(x))
  operands = Operands { format, floats, texts: xs.map(x => "{x}"), xs, ys: xs.reversed() }
  inputs = timing.inputs_with_size([operands], "item", _ => count)
  report = timing.run(timing.Options { rounds: 5 }, (edit bench) => {
    bench.time("from_float", inputs, on => on.floats.sum(x => on.format.from_float(x).bits()))
    bench.time("to_float", inputs, on => on.xs.count(x => x.to_float() > 1.0))
    bench.time("from_text", inputs, on => on.texts.count(t => on.format.from_text(t) == on.xs[0]))
    bench.time("add", inputs, on => on.sum((x, y) => x.add(y)))
    bench.time("mul", inputs, on => on.sum((x, y) => x.mul(y)))
    bench.time("div", inputs, on => on.sum((x, y) => x.div(y)))
    bench.time("sqrt", inputs, on => on.sum((x, _) => x.abs().sqrt()))
    bench.time("dot", inputs, on => on.format.dot(on.xs, on.ys))
    bench.time("mixed_dot", inputs, on => on.format.mixed_dot(on.xs, on.ys))
    bench.time("dots of 4", inputs, on => on.sum_of_short_dots())
    bench.time("recommend", inputs, on => tapered.recommend(on.format.width, on.floats).format)
    bench.time(
      "recommend_scaled",
      inputs,
      on => tapered.recommend_scaled(on.format.width, on.floats).format,
    )
  })

  Console.print(
    "{format.width} bits, with {format.exponent_bits} for the exponent\n{report.text()}\n"
  )
}

fn main() {
  var rng = random.new(1)
  floats = List.filled_by(count, _ => rng.normal())
  time_format(Format { width: 8, exponent_bits: 0 }, floats)
  time_format(Format { width: 32, exponent_bits: 2 }, floats)
  time_format(Format { width: 32, exponent_bits: 5 }, floats)
}
