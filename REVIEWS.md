# Reviews

## 2027-01-07, at 61a80af
**No bug found.** A format is written width/exponent bits/scale.

### What I tried
All of it ran in optimized native programs that add the package. I didn't try a JavaScript or Wasm build.
- About 400,000 calls against my own model in exact fractions, with no difference. They cover both kinds of arithmetic, roots, `from_float`, `from_text`, `Format.of`, both dot products and a reused accumulator. The inputs favor extreme scales, the ends of each range, ties, sums that cancel and malformed text.
- Printing and reading back 38 million numbers, including every pattern up to 16 bits at five scales, and the 6-bit patterns with no exponent bits at every scale. All came back.
- `recommend` on 2,400 small samples and `recommend_scaled` on 48, against a search of every format. Shuffling, negating and repeating a sample of 500 changed no recommendation.
- Texts of 100 million digits, which took under a second each.
- Looking for a slow `recommend_scaled`, over 65 kinds of sample at nine widths. The worst was 1.5 s on a million values and 40 ms on eight, a little over README's 1.2 s and 10 ms.
- Getting a format that isn't allowed, by changing a field or from JSON, and changing a number's format in place. Each was refused.
- README's four examples, which print what it says.

### For the owner to decide
Each of these is deliberate, but could give a user a wrong result with no warning.
1. **The recommended format may not cover the sample.** `recommend(8, [0.001, 1.0, 1.0e30])` gives 8/4/0, whose largest number is 7.9e28. The only sign is a `worst_error` of 0.92. README.md now warns of this, but its examples take `.format` without looking at the error.
2. **Overflow looks like data.** In 8/0/0, "100" and "1e999" both read as 64, while "inf" is the error value. In 16/0/16, which README recommends for pressures, 101328 divided by itself is 4. No call says that a result stopped at an end of the range.
3. **`one()` needn't be 1.** In 16/0/16 it's 4, so 101328 times `one()` is 405248, and a running product that starts from it is wrong.
4. **Comparing ignores values across formats, and can hide the error value.** A 16/1/0 100 is `<` a 32/1/0 1, and their two ones aren't `==`. An earlier ticket settled that. Within a format, `max(error, one)` is one, so a column's maximum drops its errors, and the error value passes a test such as `x < limit`.
