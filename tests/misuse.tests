import sim
import tapered { Accumulator, Number }
import tasks
import ./model { format_of }

type Call = add | sub | mul | div | accumulate | dot | uneven_dot

fn make_call(call: Call, x: Number, y: Number) -> Number {
  match call {
    :add => x.add(y)
    :sub => x.sub(y)
    :mul => x.mul(y)
    :div => x.div(y)
    :accumulate => {
      var sum = Accumulator.new(x.format)
      sum.add(y)
      sum.round()
    }
    :dot => x.format.dot([x], [y])
    :uneven_dot => x.format.dot([x], [x, x])
  }
}

test "mixed formats and lists of different sizes panic, and give no answer" {
  sim.allow_panics(1)
  call = each(Call.all)
  x = format_of(16, 1).one()
  y = each(format_of(16, 2), format_of(17, 1)).one()
  expect tasks.isolated(() => make_call(call, x, y)) fails tasks.StopReport { .. }
}
