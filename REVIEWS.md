# Reviews

## 2027-01-07, at 61a80af
**No bug found.** A format is written width/exponent bits/scale.

### What I tried
All of it ran in optimized native programs that add the package. I didn't try a JavaScript or Wasm build.
- About 400,000 calls against my own model in exact fractions, with no difference. They cover both kinds of arithmetic, roots, `from_float`, `from_text`, `Format.of`, both dot products and a reused accumulator. The inputs favor extreme scales, the ends of each range, ties, sums that cancel and malformed text.
- Printing and reading back 38 million numbers, including every pattern up to 16 bits at five scales, and the 6-bit patterns with no exponent bits at every scale. All came back.
- `recommend` on 2,400 small samples and `recommend_scaled` on 48, against a search of every format. Shuffling, negating and repeating a sample of 500 changed no recommendation.
- Texts of 100 million digits, which took under a second each.
- Looking for a slow `recommend_scaled`, over 65 kinds of sample at nine widths. The worst was 1.5 s on a million values and 40 ms on eight, a little over README's 1.2 s and 10 ms.
- Getting a format that isn't allowed, by changing a field or from JSON, and changing a number's format in place. Each was refused.
- README's four examples, which print what it says.

### For the owner to decide
Each of these is deliberate, but could give a user a wrong result with no warning.
1. **The recommended format may not cover the sample.** `recommend(8, [0.001, 1.0, 1.0e30])` gives 8/4/0, whose largest number is 7.9e28. The only sign is a `worst_error` of 0.92. README.md now warns of this, but its examples take `.format` without looking at the error.
2. **Overflow looks like data.** In 8/0/0, "100" and "1e999" both read as 64, while "inf" is the error value. In 16/0/16, which README recommends for pressures, 101328 divided by itself is 4. No call says that a result stopped at an end of the range.
3. **`one()` needn't be 1.** In 16/0/16 it's 4, so 101328 times `one()` is 405248, and a running product that starts from it is wrong.
4. **Comparing ignores values across formats, and can hide the error value.** A 16/1/0 100 is `<` a 32/1/0 1, and their two ones aren't `==`. An earlier ticket settled that. Within a format, `max(error, one)` is one, so a column's maximum drops its errors, and the error value passes a test such as `x < limit`.

## 2027-01-07, second review, at 9479603
**No bug found.** I looked where the review above didn't.

### What I tried
All of it ran in a separate project that adds the package.
- 200,000 calls against a new model in exact fractions, in each of eight builds: JavaScript, Wasm, a Python library, a native release, and plain, `--dev`, `--min` and `--no-avx512` native builds. There was no difference. They cover arithmetic, floats, both dot products, copied accumulators, printing and reading back, decimals at or beside a midpoint, and exponents near 2^53 and 2^64. I didn't run on ARM.
- Among those, every `worst_error` of about 6,000 recommendations, bit for bit, with subnormal values in the samples. 119 were from `recommend_scaled`, against a search of every format.
- 600 samples made of one format's own numbers. `recommend_scaled` always found a format with no error, and with no more exponent bits.
- Sums of over 2^33 real terms that carry twice and then cancel, in 32/5/62, 32/0/-992 and 32/3/0. Each kept its tiny first term, and ended at exactly zero.
- Mutating samples to make `recommend_scaled` slow. The worst took 45 ms on 40 values, and 0.5 s when repeated to a million. In JavaScript, three values took 0.4 s.
- Text that other tools write, such as a byte-order mark, a trailing CR, a Unicode minus, "nan(1)", "1D+00" and "NA". Each was refused. Texts of 10 million digits took under 0.3 s in JavaScript and Wasm.
- Sorting every 16/1/0 pattern, numbers and formats as Map keys, and dot products in 16 tasks at once.
- Giving a number or an accumulator another format with `..`, which doesn't compile, and `stet prove deps`, which passes without proofs/found.

### For the owner to decide
Both follow NOTES.md, and go further than item 1 above: here the ordinary values are lost, and the outlier is favored.

5. **One subnormal value makes `recommend_scaled` pick a useless format, when a good one ties with it.** `recommend_scaled(32, [1.0e-310, 0.5, 0.9])` gives 32/0/-992, where 0.5 and 0.9 both become 2.6e-290. 32/5/-62 has exactly the same worst error, 221.5, and keeps them as 0.5 and 0.89999998. No format reaches below 2^-1022, so a nonzero value under about 1.1e-308 makes all six settings tie, and the fewest exponent bits win. A decay that underflows is enough: exp(-k) for k from 0 to 709 gets 32/5/-62, but with k = 710 added it gets 32/0/-992, and 669 of the 711 values are more than 50% off, where 32/5/-62 has 80. Should a tie go to a format that covers more of the sample?
6. **One tiny value can outweigh all the others, even with no tie.** `recommend_scaled(16, [1.0e-300, 0.01, 0.5, 0.9])` gives 16/5/-548, where the last three all become 7.9e-31. At 8 bits, 1.0e-140 does the like. Losing a large value never counts as more than 100%, while rounding a tiny one up can count as far more. The only sign is a `worst_error` of 1.
