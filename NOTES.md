# Notes

## Open questions
None.

## Rules that must always hold
Each holds at every allowed scale.
1. Bit patterns sort as signed integers in the same order as their values.
2. A nonzero result never rounds to zero or to the error value.
3. Every result is the number nearest to the exact answer, as far as rule 2 allows. That includes a result in a named format, whatever the operands' formats, and a number that's read from text, whose exact answer is the decimal as it's written.
4. A dot product or an accumulator's sum is exact until it's read, and is then rounded once.
5. The setting that `recommend` gives has the smallest worst relative error on the sample, of those with scale 0.
6. No format of the given width, whatever its setting and scale, has a smaller worst relative error on the sample than the one that `recommend_scaled` gives.
7. No call panics on operands of one format, in lists of one size, while a sum has room. A call that names its result's format only panics on lists of different sizes.
8. Every number is exactly an F64. So a scale is only allowed when |scale| + (width - 2) * 2^exponent_bits is at most 1022.
9. What a number prints as reads back, in its own format, as that same number. That includes the error value.
10. No text makes `from_text` panic.
11. No reported format that ties with the one that `recommend_scaled` gives has a smaller worst relative error on the sample's reachable values, which counts as 0 if there are none. A value is reachable if its size is from 2^-1022 to 2^1022, inclusive.
12. If all of a sample's values are reachable or zero, `recommend_scaled` gives a tie between settings to the fewest exponent bits.

## Other rules
- A value's relative error is |rounded - value| / |value|, and a zero in a sample has none.
- Of several settings with the same worst error, `recommend` gives the one with the fewest exponent bits. So does `recommend_scaled`, of those that tie on the reachable values too.
- Of a setting's scales with the same worst error, the best is the nearest to the sample's middle, and then the higher. The middle is the mean of the least and the greatest floor(log2 |x|) over the nonzero values, or 0 if there are none.
- Errors are compared exactly, and reported as the nearest F64. So two formats can show the same error without being tied, and an error too large for an F64 shows as infinity.
- A format whose range doesn't cover the sample can still be recommended, since a value above the range has an error under 100%.
- There's one zero, so -0.0 becomes 0, whose float is +0.0.
- The error value times zero is the error value. An accumulator that's been given it stays in error until it's cleared.
- An accumulator whose sum passes 2^100 of its largest term may panic. That term is the largest product, or the largest number if that's below 1.
- The dot product of two empty lists is zero.
- A number prints as its F64 does, and the error value as `error`. A format prints all three of its fields, even if its scale is 0.
- A decimal text is never refused for its length or its exponent, and isn't limited to an F64's range. "1e999" gives the largest number, "1e-999" the smallest, and "0e999" zero.
