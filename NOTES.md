# Notes

## Open questions
None.

## Rules that must always hold
Each holds at every allowed scale.
1. Bit patterns sort as signed integers in the same order as their values.
2. Every result is the exact answer, rounded once to the nearest number, except that a nonzero result never rounds to zero or to the error value. That includes a result in a named format, whatever the operands' formats, a decimal as it's written, a dot product, and an accumulator's sum, which stays exact when it's read.
3. No format of the given width has a smaller worst relative error on the sample than the recommended one. `recommend` only chooses among those with scale 0, and `recommend_scaled` among every setting and scale.
4. No reported format that ties with the one from `recommend_scaled` has a smaller worst relative error on the sample's reachable values, which counts as 0 if there are none. A value is reachable if its size is from 2^-1022 to 2^1022, inclusive.
5. No call panics on any text, or on operands of one format, in lists of one size, while a sum has room. A call that names its result's format only panics on lists of different sizes.
6. Every number is exactly an F64. So a scale is only allowed when |scale| + (width - 2) * 2^exponent_bits is at most 1022.
7. What a number prints as reads back, in its own format, as that same number. That includes the error value.

## Other rules
- There's one zero, so -0.0 becomes 0, whose float is +0.0.
- The dot product of two empty lists is zero.
- A number prints as its F64 does. A format prints all three of its fields, even if its scale is 0.
- A `worst_error` that's too large for an F64 shows as infinity. Two formats can show the same `worst_error` without being tied.
