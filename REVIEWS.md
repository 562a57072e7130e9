# Reviews

## 2027-01-07, at 757f0d9

### What was tried
- 6,000 random tables of one to four axes, with rounded axes, percentages, zones and `--places`. The 5,139 that packed were compared with a separate model in exact fractions: each entry's tolerance, the ends, the report's counts, order and quotes, and `ask` on grid points and just around the ends. The rest were refused for an allowance of 0. Each table gave the same result with ignored columns added. 1,308 headers were compiled with sanitizers, and the C gave the model's answers.
- Odd text: a byte-order mark, line endings, quotes, tabs, Latin-1, an 80 MB remark, odd column and file names, and numbers near 1e999 and 1e-999.
- Files: links, pipes, a full output, a failed save, six runs at once, and tables and headers that were cut short or given twice.
- Tables of two to five million entries, with noise, steps, 14 axes or 100 zones. The slowest took 12 seconds.

No answer was past its allowance, and nothing panicked.

### Bugs
**1. A table that reaches `-o` during the run is saved over.** It takes a mistyped `-o`, as `pack - -o all.csv < all.csv` does, which is refused.

    (sleep 1; cat example/pump.csv) | tee all.csv | thin pack - -t 0.5 -o all.csv

- Right: exit with 2, and leave the table in all.csv. Rule 6 in NOTES.md says that no run saves over a table, and all.csv holds an ordinary one by the time that the header is saved.
- Seen, on each of four runs: it exits with 0 and no warning, and all.csv holds the C header. The only copy of the script's output is lost.

### For the owner to decide
Each of these follows README.md or NOTES.md, but could hurt. All exit with 0.

1. **A table with a flaw in its names or first entry isn't protected at `-o`.** With eff.csv as `speed,efficiency` / `0,NaN` / `1000,61` / `2000,74`, `grep -v NaN eff.csv | thin pack - -t 0.5 -o eff.csv` replaces it. So is a table with a title line, a line of units, an unnamed or Latin-1 column, names behind `#`, or `"worn, noisy"` in its first entry. Should `-o` replace only an empty file or a header that thin wrote?
2. **An ignored first cell that starts with `#` drops its line.** For `head,speed,flow` / `4,1000,10` / `#N/A,2000,50` / `3,3000,30`, with `--ignore head -t 0.5`, speed=2000 reads 20.000 and not 50. The report says that every entry was asked about. The ticket asks for this, but a spreadsheet writes `#N/A` unbidden. It goes unnoticed when a whole layer is dropped, which on one axis is any line. Should the report mention comments that look like entries?
3. **A missing cell and a remark with a separator cancel out, and the wrong column is packed.** Take a table separated by tabs, with `speed flow head remark`, `--ignore head --ignore remark` and `-t 0.5`. A line with 2000, an empty flow, 17 and `no flow` is packed with a flow of 17. Between commas, `2000,"seal 2,3",20` under `speed,remark,flow,head` is packed with a flow of 3. Should each tab, and quotes, count?
4. **A table that's cut short can be packed.** `speed,flow` / `1000,10` / `2000,20` / `3000,3`, cut within its last `30` and with no final newline, reads 3.000 at 3000. The first 569 lines of example/pump.csv pack as a table that ends at speed=2200. Should a missing final newline get a warning?
5. **Headers with the same C name hide each other.** A C file that includes old/pump.h and new/pump.h compiles without a warning, and answers from the old table.
6. **Units change with the data unless `--places` is given.** Packing again with `-t 0.05` in place of `-t 0.5` took the answer from thousandths to ten-thousandths, and a coordinate of 0.25 took its axis from tenths to hundredths. Firmware still compiles, and is off by ten times.
7. **Rounding inside an axis can move a point far.** For `x,v` / `0,0` / `1.5e-5,15` / `3e-5,30` / `1000,31` and `-t 0.1`, x=2e-5 reads 15.000 where the table's line gives 20. Rounding can also hide a gap: x=1000000001 with only y=0 and x=1000000002 with only y=1 are packed as one full row. The report says only that x was rounded.
8. **An edited header is answered from.** With its `STEP` changed from 10 to 70, `ask` gives 70 for an entry of 10, as the C would.

## 2027-01-07, again, at 91c30c0

### What was tried
This review looked where the one above didn't.
- Earlier versions. Five of them, from 348f2a7 to 706de23, packed 4,108 headers, and today's `ask` gave each answer that theirs did, in 8,216 questions. The last two gave today's header and report byte for byte, for all 2,227 that they packed.
- 1,600 random tables against a separate model. Each of the 5,052 inner breakpoints was needed, and 4,800 questions anywhere in the range followed the straight line through the cells.
- Seven tables at 110 tolerances each. Loosening the tolerance never cost more than 13% in bytes.
- Time: 14 kinds of data, such as ripples, stairs and a late spike, in six shapes of a million entries (5 seconds at worst), and nine tables of ten million.
- Headers as C++, for a 32-bit target, and with strict warnings at four levels of optimization. None gave a warning. They weren't run on a controller.
- Repeated and odd options, control characters in a table, closed standard streams, `/dev/stdin` and `/dev/stdout` as files, and runs killed at several moments. A killed run left the old header or the whole new one.

### Bugs
No new one was found. Bug 1 above is still there.

### For the owner to decide
The eight above still stand. These could hurt too.

9. **A second `-t` silently replaces the first.** `pack example/pump.csv -t 0.05 -t 1% -o pump.h` exits with 0 and holds only 1%, in 87 bytes where 0.05 takes 744. Only the report's third line and the header's comment show it. Repeated zones all hold, and a repeated `--places` for one column is refused. Should a second `-t` be refused too?
10. **The greedy search can miss a table that's a thousand times smaller.** Take v = 0.137x for x from 0 to 10000, printed to one decimal, with `-t 0.05`, which is half of the last digit. It keeps 2,130 breakpoints in 7,990 bytes, though the two ends alone, in 6 bytes, are within 0.05 of every entry. `-t 0.06` takes 58 bytes, and `-t 0.07` takes 6. NOTES.md allows this, but nothing hints that a slightly looser tolerance would fit the controller.
11. **A zone whose ends aren't grid points is loose near them.** For `speed,flow` / `1000,10` / `1400,15.5` / `1500,15` / `1600,15.5` / `2000,20`, with `-t 2 --zone speed=1410:1590,0.1`, speed=1410 reads 14.100 where the table's line gives 15.45. Only entries are promised, and the report does say that the zone has one. Should a zone also cover the grid point just beyond such an end?
12. **A run that fails can still have replaced the header.** `pack example/pump.csv -t 5 -o pump.h > /dev/full` exits with 3 and says that the table was saved, and the old pump.h is gone. README.md says that a failed run leaves the old header whole, and makes an exception only for a closed pipe. A script that goes by the exit code would take the header to be unchanged.
13. **The header's macros can take over the firmware's.** `-o adc.h` defines `ADC_BASE`, and `-o pump.h` defines `PUMP_STEP`. If the firmware has its own, as for a register's address or a pin, gcc only warns, and the code after the `#include` gets the table's number. Should the macros have `THIN` in their names, as the include guard does?
14. **README.md's "about 5 seconds and 500 MB" for ten million entries is the easy case.** A smooth table with three axes took that. With noise it took 25 seconds, and with ten axes up to 28. Noise on one axis took 35 seconds and 2.2 GB, and printed a report of 1 GB.
