# Notes

## Open questions
None.

## Rules that must always hold
1. At every point of my original table, the packed table's reader answers within `-t`, and within the tolerance of every zone that covers it. A zone never loosens anything.
2. The first and last breakpoint of each axis are still there.
3. A question outside my table is refused as outside, and never gets a value, unless it's just the rounded end. One inside it is always answered, if it's in the reader's units or is one of my grid points.
4. No breakpoint stays without a reason: each entry that the report names really would be past its own allowance without it.
5. The reader on my controller uses only integers, and gives the answers that the command checked.
6. A table with a gap, a repeat or a bad number in a column that's packed is refused.
7. Between breakpoints, an answer is the straight line through the cells around it, but for rounding, and is never above or below them all.
8. Headers with different C names can be included together, and each reader answers from its own table.
9. Headers that I've already packed give the values that they did.
10. With `--ignore`, the header and the report are byte for byte those that I'd get by deleting the ignored columns from each line myself.
11. A run that fails never damages a file of mine. No file is saved over unless it's empty or starts as thin's headers do, both when the run starts and just before the header is saved.

## Other rules
### The input
- Numbers may have an exponent with E or Fortran's D, and one beyond about 1e999 or 1e-999 counts as unreadable. Only between commas may a number be in quotes.
- A table may have up to 2^30 entries and as many columns, which is what the reader's 32-bit counts allow.
- A line is a comment by how it starts in the file, apart from blanks. So a `#` in the first cell that's packed, after an ignored one, is a bad number.
- A bad or missing line of names, even for an ignored column's name, is reported before a bad `--ignore`. On an entry's line, a bad number or the wrong count of cells is reported before an open quote.

### Tolerances
- Values are never rounded before they're compared, and an answer that is off by exactly its allowance is within it. A percentage is taken of a value's first 18 digits, and is itself read to 18, as an amount is.
- Since an allowance is rounded down, as 0.019 is to 0.01 beside 1234567.5, a breakpoint can be kept by an entry that's within `-t`. The report gives the allowance that was used. If allowances of 0 get a table refused, the first such entry in grid order is named.
- `0%` and `0%+0.5` count as percentages, so they get the unit, the report and the header that go with one.
- A zone's range is backward if it's so as typed. A zone can name an axis that has commas, blanks or `=` in its name, unless a comma comes after an `=`.

### Units
- By default an axis counts in ones, or in the fewest decimal places that its coordinates need. It's made coarser if nine digits require it.
- The answer's default unit is the largest power of ten, up to 1, that makes each allowance above 0 at least 100 units, and holds exactly each entry whose allowance is 0. It's made coarser if the values' nine digits require it. A plain amount with no zone also has to be a whole number of units, as far as nine digits allow, and has to fit in nine itself. Any other allowance may have more.
- `--places` is refused if it would move a coordinate, or need more than nine digits.

### Rounded axes
- Coordinates are rounded at the ninth digit of the axis's largest, with ties to even, and the tolerance holds at the rounded point. So firmware has to round the same way. A zone's ends are rounded at that digit too, and not to the reader's unit, which may be coarser. `ask` rounds a coordinate there if it's between the original ends. On any other axis, neither is rounded.
- Inside the range, rounding may move a coordinate by half a unit, as it does 1.5e-5 to 2e-5 beside 1000. A table is refused if an end would move by more than a thousandth of the step to its neighbor.
- The header's comment records the original ends to 18 digits, so a question that differs from one only after the 17th may be taken for it. A header without them is asked as if the rounded ends were the table's.

### Thinning and the report
- Fewer breakpoints and narrower integers spend the same allowances. It thins the table at up to six widths, narrows the survivors of each, and keeps the fewest bytes. So a breakpoint can stay that wider integers would have let go.
- A survivor keeps its own value, rounded to the scale. It is never moved to fit its neighbors, so noise near the size of the tolerance keeps most breakpoints.
- The report's worst entry is the one whose error is the largest multiple of its allowance, and those allowed 0 come first. An error between two units counts as halfway. Ties go to the larger error, and then by grid order.
- In the report, `...` after a number stands for digits beyond the answer's unit. If that unit is 10 or more, a value or an error between two units is written as both, lower first: `-1300 to -1200`.

### Asking
- `ask` reports the first of these that any axis has: a missing or unreadable coordinate, one that's out of range, one that no `--places` could hold in nine digits, and one that's finer than the reader's unit. All but the second exit with 2, and only the last suggests `--places`. On a rounded axis, some `--places` can hold any coordinate that's in range.
- `ask` refuses a header whose reader or layout was edited, apart from its line endings. There is no checksum, so it answers from edited cells, as the C would.

### The file at `-o`
- `-o` goes by a file's exact first bytes, so one with just a blank line, or a header behind a byte-order mark, is refused. So is the named input, whatever it holds.
