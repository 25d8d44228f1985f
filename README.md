# tapered
This package lets you try tapered numbers of 6 to 32 bits on your own data. It chooses the format that suits a sample of your values, tells you how much that format loses, and computes in it. It has arithmetic, square roots, and dot products that are rounded only once.

A float has the same precision all through its range. A **tapered number**, such as a posit, is most precise at the middle of its range, and less so toward either end. That's because a run of bits gives its size, and the fraction gets whatever bits the run leaves. A **format** has three parts:
- Its `width` is the number of bits in all.
- Its `exponent_bits`, or *setting*, trades precision at the middle for a wider range.
- Its `scale` puts the middle at 2^scale. That's at one, unless you give a scale.

## Choose a format, check it, and compute
Add the package to a program with `stet add PATH/TO/tapered numerics/tapered`. Each example on this page is then a whole program, whose comments show what it prints.

```stet
import numerics/tapered

fn main() {
  // Choose the 16-bit format that suits these values.
  recommendation = tapered.recommend(16, [0.0042, 0.37, 1.5, 18.25, 940.0])
  format = recommendation.format
  Console.print("{format.exponent_bits}")  // 2

  // Check that it's good enough.
  worst_error = recommendation.measurements[format.exponent_bits].worst_error
  if worst_error > 0.001 { panic("some value would be more than 0.1% off") }

  // Compute in it.
  big = format.from_float(940.0)
  two = format.from_float(2.0)
  Console.print("{two.sqrt()}")  // 1.4140625

  // This is 940 * 940 + 2 * 2 - 940 * 940, rounded at each step and then only once.
  Console.print("{big.mul(big).add(two.mul(two)).sub(big.mul(big))}")  // 0
  Console.print("{format.dot([big, two, big], [big, two, big.neg()])}")  // 4
}
```

A value's error is |rounded - value| / |value|, and a zero has none. `measurements` has an entry for each setting, in order from 0 exponent bits. Each gives its `format`, its `worst_error` on the sample, and the position `worst_at` of a value with that error. Always check the worst error, and read the [warnings](#warnings) before you trust a result.

demo/main.stet also prints the error of each setting. Build it with `stet build demo/main.stet -o tmp/demo`.

### Data that's far from one
`recommend` only tries formats with a scale of 0, while `recommend_scaled` tries every scale too. A product or a ratio of scaled numbers is far from their scale, so name a format for the result.

```stet
import numerics/tapered { Format }

fn main() {
  // Choose the 16-bit format, of any scale, that suits these pressures.
  recommendation = tapered.recommend_scaled(16, [90_000.0, 101_325.0, 110_000.0])
  pressure = recommendation.format
  worst_error = recommendation.measurements[pressure.exponent_bits].worst_error
  if worst_error > 0.001 { panic("some pressure would be more than 0.1% off") }
  Console.print("{pressure.exponent_bits} {pressure.scale}")  // 0 16

  p = pressure.from_float(101_325.0)
  q = pressure.from_float(90_000.0)
  Console.print("{p.add(q)}")  // 191328

  // Their own format stops at 2^30, so the product needs another.
  squared = Format { width: 16, exponent_bits: 0, scale: 33 }
  Console.print("{p.mul(q)}")  // 1073741824
  Console.print("{squared.mul(p, q)}")  // 9119465472
}
```

## Warnings
**The best format may still lose values.** A worst error near 1 or above means that some are lost. The recommended range needn't even cover the sample, since a value above the range has an error under 100%. At 8 bits, `recommend` gives [0.001, 1, 1e30] a format that stops at 7.9e28, and the only sign is a worst error of 0.92.

**One tiny value can outweigh all the others.** Losing a large value never counts as more than 100%, while rounding a tiny one up can count as far more. At 16 bits, `recommend_scaled` gives [1e-300, 0.01, 0.5, 0.9] 5 exponent bits and a scale of -548, where the last three all become 7.9e-31. So first set the values that are too small to matter to zero.

```stet
import numerics/tapered

fn main() {
  sample = [1.0e-300, 0.01, 0.5, 0.9]
  spoiled = tapered.recommend_scaled(16, sample)
  Console.print("{spoiled.measurements[spoiled.format.exponent_bits].worst_error}")  // 1

  cleaned = tapered.recommend_scaled(16, sample.map(x => if x.abs() < 1.0e-12 { 0.0 } else { x }))
  measured = cleaned.measurements[cleaned.format.exponent_bits]
  Console.print("{cleaned.format.exponent_bits} {cleaned.format.scale}")  // 1 -5
  Console.print("{measured.worst_error.to_fixed(7)} at {measured.worst_at}")  // 0.0001085 at 3
}
```

**Overflow looks like data.** A result that's out of range stops at the largest or the smallest number of its sign, and no call says so. With 8 bits and no exponent bits, "100" and "1e999" both read as 64. In the pressures' format above, 101328 divided by itself is 4.

**`one()` needn't be 1.** It's the number nearest to 1, which in a scaled format may be far from it. In the pressures' format it's 4, so a running product that starts from it is wrong.

**The error value is below every number of its format.** So the maximum of a column drops its errors, and the error value passes a test such as `x < limit`. Test for it first, with `is_error`.

```stet
import numerics/tapered { Format }

fn main() {
  format = Format { width: 16, exponent_bits: 1 }
  limit = format.from_float(100.0)
  x = format.one().div(format.zero())
  Console.print("{max(x, format.one())}")  // 1
  Console.print("{x < limit}")  // true
  Console.print("{not x.is_error() and x < limit}")  // false
}
```

**Comparing numbers of different formats ignores their values.** `==`, `<`, `max` and sorting go by width, then exponent bits and then scale. So a 16-bit 100 is below a 32-bit 1, and the same value at two scales isn't equal. Compare their floats instead, which are exact. The error value's float is NaN, which isn't equal to, above or below anything.

```stet
import numerics/tapered { Format }

fn main() {
  hundred = Format { width: 16, exponent_bits: 1 }.from_float(100.0)
  one = Format { width: 16, exponent_bits: 1, scale: 4 }.one()
  Console.print("{hundred < one}")  // true
  Console.print("{hundred.to_float() < one.to_float()}")  // false
}
```

**Mixing formats can panic,** even if they differ only in scale. The [limits](#limits) say where. To change a number's format, write `other_format.from_float(x.to_float())`, which rounds once.

## The format
After the sign comes a run of equal bits, which the opposite bit closes, and then the exponent and the fraction. Bits that don't fit count as zeros. A run of n ones stands for n - 1, and a run of n zeros for -n.

    value = 2^(scale + run * 2^exponent_bits + exponent) * 1.fraction

    0 110 1 010   With 8 bits and 1 for the exponent, this is 2^(1 * 2 + 1) * 1.25 = 10.
                  At a scale of 10, it's 10240.

A negative number's pattern is the two's complement of the positive one's. All zeros is zero. The most negative pattern is the one **error value**, which stands for having no real answer.

A result is the number nearest to the exact answer, and a tie goes to the even pattern. One that's out of range stops at the largest or the smallest number of its sign, so a nonzero answer never becomes zero or the error value. With 2 exponent bits and a scale of 0, patterns mean what standard posits do, but the standard rounds differently near the ends of the range, where exponent bits are cut off.

## Calls
| Call | What it does |
|-|-|
| `Format { width: 16, exponent_bits: 1 }` | This names a format, and may have a `scale` too. |
| `Format.of(width, exponent_bits, scale = 0)` | This does the same with any Ints, and returns none if they're outside the limits. |
| `format.from_float(x)`, `x.to_float()` | The first rounds, and the second is exact. NaN and the infinities become the error value, which becomes NaN. |
| `format.from_text(text)` | This reads a decimal, or a word for the error value. It returns none for any other text. |
| `format.from_bits(n)`, `x.bits()` | These convert a pattern, as a signed integer. The first returns none if it doesn't fit the width. |
| `format.zero()`, `one()`, `smallest()`, `largest()`, `error()` | These give the special numbers. `smallest` is the smallest positive one. |
| `x.add(y)`, `sub`, `mul`, `div`, `x.sqrt()`, `neg()`, `abs()` | These compute within one format. An error operand, division by zero or the root of a negative number gives the error value. Even zero times the error value does. |
| `format.add(x, y)`, `sub`, `mul`, `div`, `format.sqrt(x)` | These do the same on operands of any formats. The exact answer is rounded once, into `format`. |
| `x.is_zero()`, `is_negative()`, `is_error()`, `==`, `<` | These test numbers. The error value equals itself, and is below every other number. |
| `format.dot(xs, ys)` | This is a dot product that's rounded once. |
| `format.mixed_dot(xs, ys)` | This does the same on numbers of any formats, even within one list, and rounds once into `format`. |
| `Accumulator.new(format)`, `add(x)`, `add_product(x, y)`, `round()`, `clear()` | An accumulator takes a term at a time, and `round` leaves its sum exact. Once it has been given the error value, it stays in error until it's cleared. |
| `recommend(width, sample)` | This measures each setting at a scale of 0, and returns the best `format` and the `measurements`. |
| `recommend_scaled(width, sample)` | This does the same with each setting at its best scale. |

### Ties in a recommendation
Both calls look for the smallest worst error on the sample. They compare errors exactly, and report each as the nearest F64.

`recommend` gives a tie to the fewest exponent bits.

`recommend_scaled` first finds each setting's best scale. Of scales that tie, it takes the nearest to the sample's **middle**, and then the higher. The middle is the mean of the least and the greatest floor(log2 |x|) over the nonzero values, or 0 if there are none. It then chooses among those six formats in this order:
1. It keeps those with the smallest worst error on the whole sample.
2. Of those, it keeps the ones with the smallest worst error on the **reachable** values alone, which counts as 0 if there are none. A value is reachable if its size is from 2^-1022 to 2^1022, inclusive.
3. Of those, it takes the one with the fewest exponent bits.

### Reading text
`format.from_text(text)` gives the number that's nearest to what's written, or none if the text is refused.

```stet
import numerics/tapered { Format }

fn main() {
  format = Format { width: 16, exponent_bits: 1 }
  for text in ["-2.5", "0.1", "1.5E+2", "NaN", "1,5"] {
    match format.from_text(text) {
      some(x) => Console.print("{x}")  // -2.5, 0.100006103515625, 150 and error
      none => Console.print("{text} isn't a number")  // 1,5 isn't a number
    }
  }
}
```

- **A decimal** is an optional + or -, then digits with at most one point, and then an optional exponent. The point may come first or last, but there must be a digit. An exponent is e or E, an optional sign, and one or more digits. Digits are 0 to 9, and there may be any number of them, with leading zeros. The exact value is rounded once, so "1e999" gives the largest number and "1e-999" the smallest. "-0" and "0e999" are zero.
- **The error value** is "error", just as it prints. It's also "nan", "inf" or "infinity", in any case and with an optional sign.
- **Any other text is refused.** That includes an empty one, and one with a space, a line break, a comma or an underscore, so split and trim a line first.

What a number prints as reads back, in its own format, as that same number.

## Limits
- **Formats.** A format has 6 to 32 bits, and 0 to 5 exponent bits. Its positive numbers go from 2^(scale - r) to 2^(scale + r), where r is (width - 2) * 2^exponent_bits. A scale is allowed if |scale| + r is at most 1022, so that every number is exactly an F64. No format has a nonzero number whose size is below 2^-1022 or above 2^1022.
- **Samples.** A recommendation fails if the sample is empty, or has a value that isn't finite. It names the position of the first such value.
- **Sums.** An accumulator has room for 2^100 terms of any size.
- **Time.** On one core of a modest server, an operation takes 20 to 30 ns, a term of a long dot product about 15 ns, and reading a printed number near 1 about 200 ns. `recommend` takes about 100 ns for each value. The time for `recommend_scaled` depends on the values. It has taken as much as 45 ms on 40 of them, and from 0.2 to 1.5 s on a million, and a sample could be slower still. In a JavaScript build, three values took 0.4 s. bench/main.stet times the calls on a million values.

Calls panic in these cases:
- A width, an exponent setting or a scale that's out of range is put in a `Format`, or such a width is passed to a recommendation. So check one that comes from input with `Format.of`.
- A number's own arithmetic, `dot` or an accumulator is given a number of another format.
- Either dot product is given lists of different sizes.
- An accumulator may panic once its sum passes 2^100 times the largest number or product that its format can give it. Neither dot product can get that far.

## What's proved
These hold for every format, at every allowed scale, and for every input.
- **Values.** `Format.of` accepts just the formats within the limits. Each pattern has the value described above, and `to_float` returns exactly that. `from_bits` accepts just the patterns that fit, and `bits` gives them back. The special numbers, `is_zero`, `is_negative`, `is_error`, `neg` and `abs` agree with those values, and `one` is the number nearest to 1.
- **Order.** Within one format, patterns sort as signed integers in the same order as their values, and no two have the same value. `==` and `<` follow that order, with the error value first.
- **Rounding.** `from_float`, `add`, `sub`, `mul`, `div` and `sqrt` give the number that's nearest to the exact answer, except that a nonzero answer never becomes zero. They keep its sign, and a tie goes to the even pattern. They give the error value in just the cases above. All of that also holds for a result in a named format, from operands of any formats.
- **Reading.** `from_text` refuses just the texts described above, and gives the error value for just those words. It rounds a decimal's exact value once, by the same rule. So a decimal within one part in 2^32 of a number reads as that number. The error value reads back from what it prints as, but for other numbers that's only tested.
- **Sums.** An accumulator holds the exact sum of what it has been given since it was made or cleared. `round` rounds that sum once, by the same rule, and `dot` and `mixed_dot` do the same with the exact sum of their products. They give the error value only if a term had it, and always then. `dot` gives no answer if any number has another format.
- **Recommending.** No format of the given width has a smaller worst relative error on the sample than the one from `recommend_scaled`, and none with a scale of 0 has a smaller one than that from `recommend`. Both calls fail for just the samples that the limits name.
- **Ties between settings.** No measured format that ties with the one from `recommend_scaled` has a smaller worst error on the reachable values. A tie on those too goes to the fewest exponent bits. So does every tie in `recommend`, and every tie on a sample whose values are all reachable or zero. Every format's nonzero numbers are reachable.
- **Measuring.** Each measurement's `worst_at` is the position of a value with that format's largest |rounded - value| / |value|. `worst_error` comes from that exact fraction, but its rounding to an F64 is only tested. `recommend_scaled` measures each setting at its best scale, with ties broken as above.
- **Panics.** No text makes `from_text` panic, and nothing else panics except in the cases that the limits list.

The proofs stop here:
- They take "value", "nearest", "error", "middle", "reachable" and what a text says from meaning.stet, which states this page's rules and IEEE 754's layout of an F64. Read that file to judge them. The lemmas in proofs/ needn't be read.
- They rely on the claims of Stet's `big` package. They don't cover running out of memory, or of stack in `big`, and they say nothing about time, except that the search for a scale ends.

## What's only tested
- `worst_error` is the F64 nearest to the exact error. The `big` package does that division, and has no claim about it.
- Mixed formats do panic in a number's own arithmetic and in an accumulator, and so do lists of different sizes in a dot product, and a scale that isn't allowed in a `Format`. That's checked on every call.
- A number other than the error value reads back from what it prints as. A proof would need the printed decimal to be within one part in 2^32 of it, and Stet has no claim on how an F64 prints.
- How numbers, formats and failures print is only tested, and so is the rule that `==` and `<` compare formats before values.
- A failed recommendation names the first value that isn't finite. It's only proved to name one of them.

The tests also compare values, rounding, reading, sums and recommendations with a slow model in exact arithmetic, tests/model.tests, which shares nothing with the code or with meaning.stet. To check `recommend_scaled`, they measure every scale on every value of small samples. slow/full_size.stet, which takes over a minute, tries every positive pattern of three 32-bit formats, and a sum of five billion terms.
