# tapered
Posit-style numbers of 6 to 32 bits, whose precision is greatest near one. The package has arithmetic, square roots, an exact accumulator for dot products, and a way to choose the exponent setting from a sample of your values.

Add it to a program with `stet add PATH/TO/tapered numerics/tapered`, and then:

```stet
import numerics/tapered

fn main() {
  // Pick the 16-bit format that suits these values.
  format = tapered.recommend(16, [0.0042, 0.37, 1.5, 18.25, 940.0]).format
  Console.print("{format.exponent_bits}")  // 2

  big = format.from_float(940.0)
  two = format.from_float(2.0)
  Console.print("{two.sqrt()}")  // 1.4140625

  // 940 * 940 + 2 * 2 - 940 * 940, rounded at each step and then only once.
  Console.print("{big.mul(big).add(two.mul(two)).sub(big.mul(big))}")  // 0
  Console.print("{format.dot([big, two, big], [big, two, big.neg()])}")  // 4
}
```

demo/main.stet also prints the error of each setting. Build it with `stet build demo/main.stet -o tmp/demo`.

## The format
A format has a width of 6 to 32 bits, and 0 to 5 exponent bits. After the sign comes a run of equal bits, which the opposite bit closes, and then the exponent and the fraction. Bits that don't fit count as zeros. A run of n ones stands for n - 1, and a run of n zeros for -n.

    value = 2^(run * 2^exponent_bits + exponent) * 1.fraction

    0 110 1 010   With 8 bits and 1 for the exponent, this is 2^(1 * 2 + 1) * 1.25 = 10.

A negative number's pattern is the two's complement of the positive one's. All zeros is zero, and the most negative pattern is the one error value. The largest number is 2^((width - 2) * 2^exponent_bits), and the smallest positive one is its reciprocal.

A result is the number nearest to the exact answer, and a tie goes to the even pattern. One that's out of range stops at the largest or the smallest number of its sign. With 2 exponent bits, patterns mean what standard posits do, but the standard rounds differently near the ends of the range, where exponent bits are cut off.

## Calls
| Call | What it does |
|-|-|
| `Format { width: 16, exponent_bits: 1 }` | Names a format. `Format.of(width, exponent_bits)` takes any Ints, and returns none if they're out of range. |
| `format.from_float(x)`, `x.to_float()` | The first rounds, and the second is exact. NaN and the infinities become the error value, which becomes NaN. |
| `format.from_bits(n)`, `x.bits()` | Convert a pattern, as a signed integer. The first returns none if it doesn't fit the width. |
| `format.zero()`, `one()`, `smallest()`, `largest()`, `error()` | The special numbers. |
| `x.add(y)`, `sub`, `mul`, `div`, `x.sqrt()`, `neg()`, `abs()` | Arithmetic. An error operand, division by zero or the root of a negative number gives the error value. |
| `x.is_zero()`, `is_negative()`, `is_error()`, `==`, `<` | Tests. The error value equals itself, and is below every other number. |
| `format.dot(xs, ys)` | A dot product that's rounded once. |
| `Accumulator.new(format)`, `add(x)`, `add_product(x, y)`, `round()`, `clear()` | The same, a term at a time. `round` leaves the sum exact. It has room for 2^100 of the largest product. |
| `recommend(width, sample)` | Returns the best `format`, and `measurements`, which has each setting's `worst_error` and the position `worst_at` of a value with that error. It fails if the sample is empty or has a value that isn't finite. |

Arithmetic on numbers of different formats panics, and so does `dot` on lists of different sizes. A width or an exponent setting that's out of range panics as it's put in a `Format` or passed to `recommend`, so check one that comes from input with `Format.of`. `==` and `<` compare formats before values. To change a number's format, write `other_format.from_float(x.to_float())`, which rounds once.

On one core of a modest server, an operation takes 20 to 30 ns, a term of a long dot product about 15 ns, and `recommend` about 100 ns for each value. bench/main.stet measures these.

## What's proved
These hold for every format and every input.
- **Values.** Each pattern has the value described above, and `to_float` returns exactly that. `from_bits` accepts just the patterns that fit, and `bits` gives them back. The special numbers, the tests, `neg` and `abs` agree with those values. For `==` and `<`, that's within one format.
- **Order.** Patterns sort as signed integers in the same order as their values, and no two have the same value. The error value sorts first.
- **Rounding.** `from_float`, `add`, `sub`, `mul`, `div` and `sqrt` give the nonzero number that's nearest to the exact answer, with its sign, and a tie goes to the even pattern. They give zero only if the answer is zero, and the error value in just the cases above.
- **Sums.** An accumulator holds the exact sum of what it has been given since it was made or cleared. `round` and `dot` round that sum once, by the same rule. They give the error value only if a term had it, and always then. `dot` gives no answer if any number has another format.
- **Recommending.** Each measurement's `worst_at` is a value with that setting's largest |rounded - value| / |value|, and `worst_error` is what the library call `big.Integer.divide_to_float` makes of that exact fraction. No setting's worst error is below the recommended one's, and a tie goes to the fewest exponent bits. `recommend` fails for just the samples named above.
- **Panics.** No index, shift or sum in the package can fail. A call only panics if its formats or its lists' sizes differ, or if an accumulator's sum passes 2^100 of the largest product, which `dot` can't reach.

The proofs stop here:
- They take "value", "nearest" and "error" from meaning.stet, which states this page's rules and IEEE 754's layout of an F64. Read that file to judge them. The lemmas in proofs/ needn't be read.
- They rely on the claims of Stet's `big` package. They don't cover running out of memory, or of stack in `big`, and they say nothing about time.

## What's only tested
- `worst_error` is the F64 nearest to the exact error, since `divide_to_float` has no claim.
- Mixed formats do panic in arithmetic and in an accumulator, and so do lists of different sizes in `dot`. That's checked on every call.
- How numbers and failures print, and that `==` and `<` compare formats before values.

The tests also compare values, rounding, sums and recommendations with a slow model in exact arithmetic, tests/model.tests, which shares nothing with the code or with meaning.stet. slow/full_size.stet, which takes over a minute, tries every positive pattern of two 32-bit formats, and a sum of five billion terms.
