# Notes

## Open questions
- **Which exponent settings are "possible"?** SPEC.md doesn't say. Every width has 0 to 5 exponent bits. Up to 5, every number of every format is exactly an F64, and the widest accumulator is about 2 KB. Each further bit would double both the range and the accumulator. The limit matters for samples that are far from one: at 32 bits, [1e-30, 1e30] has a worst error of 1.4e-7, where 6 exponent bits would give 1.5e-8, and at 16 bits, [1, 1e150] has nearly 100%, where 7 would give 2.3%.
- **Should rounding match the posit standard?** SPEC.md calls the format invented, so it doesn't have to. A result rounds to the nearest value, which gives the least relative error. The standard rounds the bit string, which gives another answer near the ends of the range, where exponent bits are cut off. With 8 bits and 2 for the exponent, 2^23 becomes 2^20 here, and 2^24 there.
- **Should comparing numbers of different formats be refused?** SPEC.md doesn't say. Arithmetic on them panics, but `==`, `<`, `max` and sorting go by format first, with no warning. So a 16-bit 100 is below a 32-bit 1, and a 16-bit 1 doesn't equal it. The alternative is to replace `<` with a method that panics as arithmetic does, and then sorting would need a key such as `bits`.

## Rules that must always hold
1. Bit patterns sort as signed integers in the same order as their values.
2. A nonzero result never rounds to zero or to the error value.
3. Every result is the number nearest to the exact answer, as far as rule 2 allows.
4. A dot product is exact until it's read, and is then rounded once.
5. The recommended setting has the smallest worst relative error on the sample.
6. No call panics on operands of one format, in lists of one size, while a sum has room.

## Other rules
- A value's relative error is |rounded - value| / |value|, and a zero in a sample has none.
- Of several settings with the same worst error, the one with the fewest exponent bits is recommended.
- Errors are compared exactly, and reported as the nearest F64. So two settings can show the same error without being tied, and an error too large for an F64 shows as infinity.
- A setting whose range doesn't cover the sample can still be recommended, since a value above the range has an error under 100%.
- There's one zero, so -0.0 becomes 0, whose float is +0.0.
- The error value times zero is the error value. An accumulator that's been given it stays in error until it's cleared.
- An accumulator whose sum passes 2^100 of the largest product may panic.
- The dot product of two empty lists is zero.
- A number prints as its F64 does, and the error value as `error`.
