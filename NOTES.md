# Notes

## Open questions
None.

## Rules that must always hold
1. At every point of my original table, the packed table's reader answers within `-t`, and within the tolerance of every zone that covers it. A zone never loosens anything.
2. The first and last breakpoint of each axis are still there.
3. A question outside my table is refused as outside, and never gets a value, unless it's just the rounded end. One inside it is always answered, if it's in the reader's units or is one of my grid points.
4. No breakpoint stays without a reason: each entry that the report names really would be past its own allowance without it.
5. The reader on my controller uses only integers, and gives the answers that the command checked.
6. A table with a gap, a repeat or a bad number in a column that's packed is refused, and a run that fails never damages a file of mine.
7. Between breakpoints, an answer is the straight line through the cells around it, but for rounding, and is never above or below them all.
8. Headers with different C names can be included together, and each reader answers from its own table.
9. Headers that I've already packed give the values that they did.
10. With `--ignore`, the header and the report are byte for byte those that I'd get by deleting the ignored columns from each line myself.
11. No file of mine is saved over, unless it's empty or starts as thin's headers do, both when the run starts and just before the header is saved.

## Other rules
- A header has one value. A table with several outputs, such as flow and power, is packed once for each, with the others ignored.
- An ignored column's name follows the same rules as the others, and a bad or missing line of names is reported before a bad `--ignore`.
- A line is a comment by how it starts in the file, apart from blanks. So a `#` in the first cell that's packed, after an ignored one, is a bad number.
- An entry's line that has an open quote, and also a bad number or the wrong count of cells, is refused for the latter. Only between commas may a number be in quotes.
- A table doesn't state its length. So one that was cut off after a whole layer, or within that layer's last value, is packed as a smaller table.
- An entry's allowance is rounded down to the answer's unit, and an answer that is off by exactly that much is within it. Values are never rounded before they are compared.
- A percentage is taken of a value's first 18 digits, and is itself read to 18, as an amount is.
- `0%` and `0%+0.5` count as percentages, so they get the unit, the report and the header that go with one.
- On a rounded axis, a zone's ends are rounded at the ninth digit of the largest coordinate, and not to the reader's unit, which may be coarser. On any other axis they're exact. A range is backward if it's so as typed.
- A zone can name an axis that has commas, blanks or `=` in its name, unless a comma comes after an `=`.
- The controller's questions and answers have 32 bits, so every number is held to nine digits.
- A coordinate with more digits, such as 0.30000000000000004, is rounded, the report says so, and the tolerance holds at the rounded point. So firmware has to round to the nearest unit too, with ties to even.
- Inside the range, rounding may move a coordinate by half a unit, as it does 1.5e-5 to 2e-5 beside 1000. An end of any axis may move by a thousandth of the step to its neighbor, and the table is refused if it would move more.
- Since an allowance is rounded down, as 0.019 is to 0.01 beside 1234567.5, a breakpoint can be kept by an entry that's within `-t`. The report gives the allowance that was used. If it comes to 0 and the entry has finer digits, the table is refused, and the first such entry in grid order is named.
- Fewer breakpoints and narrower integers spend the same allowances. It thins the table at up to six widths, narrows the survivors of each, and keeps the fewest bytes. So a breakpoint can stay that wider integers would have let go.
- The search is greedy. No one breakpoint can be removed from the result, but a smaller table may exist.
- A survivor keeps its own value, rounded to the scale. It is never moved to fit its neighbors, so noise near the size of the tolerance keeps most breakpoints.
- Between original grid points the tolerance isn't promised, since the table doesn't say what's true there.
- By default an axis counts in ones, or in the fewest decimal places that its coordinates need. With a plain amount and no zone, the answer's unit makes the tolerance a whole number of at least 100. Both are made coarser if nine digits require it.
- With a percentage or a zone, the answer's default unit is the largest power of ten, up to 1, that makes each allowance above 0 at least 100 units, and holds exactly each entry whose allowance is 0. Only the values' nine digits limit it, or `--places`, so an allowance may have more.
- `--places` is refused if it would move a coordinate, or need more than nine digits.
- `ask` rounds a coordinate only as `pack` did: to nine digits, on an axis that was rounded, and between the original ends that the header's comment gives. Any other that's inside the table but finer than the reader's unit is a bad input, unless another coordinate is out of range, which is said first. A missing or unreadable coordinate comes before both.
- If no `--places` could hold a question's coordinate, `ask` exits with 2, says that the reader's nine digits can't hold it, and doesn't suggest `--places`, even for another axis. On a rounded axis it does suggest `--places`, however many digits the question has, since that gets it answered.
- An original end is recorded to 18 digits, so a question that differs from it only after the 17th may be taken for it.
- A header that doesn't record a rounded axis's original ends is asked as if the rounded ones were the table's.
- `ask` refuses a header whose reader or layout was edited, apart from its line endings. There is no checksum, so it answers from edited cells, as the C would.
- In the report, `...` after a number stands for digits beyond the answer's unit. If that unit is 10 or more, a value or an error between two units is written as both, lower first: `-1300 to -1200`.
- The report's worst entry is the one whose error is the largest multiple of its allowance, and those allowed 0 come first. An error between two units counts as halfway. Ties go to the larger error, and then by grid order.
- `--out` goes by a file's exact first bytes, so one with just a blank line, or a header behind a byte-order mark, is refused. So is the named input, whatever it holds.
- Numbers may have an exponent with E or Fortran's D. One beyond about 1e999 or 1e-999 counts as unreadable. A table may have up to 2^30 entries and as many columns, which is what the reader's 32-bit counts allow.
