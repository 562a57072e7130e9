# Notes

## Open questions
SPEC.md leaves these open. Each has the answer that the program takes today.

- **What do the old scripts write?** Text with one line for each grid point, and one value on it. A table with several outputs, such as flow and power, has to be split into one file for each.
- **Is the tolerance absolute or relative?** Absolute, in the value's own unit. An answer that is off by exactly the tolerance is within it.
- **What does the controller run?** C99, with 32-bit questions and answers. So every number is held to nine digits.
- **What if a coordinate has more digits than that,** as 0.30000000000000004 does? It is rounded, the report says so, and the tolerance holds at the rounded point. Values are never rounded before they are compared.

## Rules that must always hold
1. At every point of my original table, the packed table's reader answers within my tolerance.
2. The first and last breakpoint of each axis are still there.
3. A question outside the table's range is refused, and never gets a value. One inside it is always answered.
4. No breakpoint stays without a reason: the entries that the report names really would be out of tolerance without it.
5. The reader on my controller uses only integers, and gives the answers that the command checked.
6. A table with a gap, a repeat or a bad number is refused, and a run that fails never damages a file of mine.
