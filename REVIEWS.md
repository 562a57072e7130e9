# Reviews

## 2027-01-07, at 757f0d9

### What was tried
- 6,000 random tables of one to four axes, with rounded axes, percentages, zones and `--places`. The 5,139 that packed were compared with a separate model in exact fractions: each entry's tolerance, the ends, the report's counts, order and quotes, and `ask` on grid points and just around the ends. The rest were refused for an allowance of 0. Each table gave the same result with ignored columns added. 1,308 headers were compiled with sanitizers, and the C gave the model's answers.
- Odd text: a byte-order mark, line endings, quotes, tabs, Latin-1, an 80 MB remark, odd column and file names, and numbers near 1e999 and 1e-999.
- Files: links, pipes, a full output, a failed save, six runs at once, and tables and headers that were cut short or given twice.
- Tables of two to five million entries, with noise, steps, 14 axes or 100 zones. The slowest took 12 seconds.

No answer was past its allowance, and nothing panicked.

### Bugs
**1. A table that reaches `-o` during the run is saved over.** It takes a mistyped `-o`, as `pack - -o all.csv < all.csv` does, which is refused.

    (sleep 1; cat example/pump.csv) | tee all.csv | thin pack - -t 0.5 -o all.csv

- Right: exit with 2, and leave the table in all.csv. Rule 6 in NOTES.md says that no run saves over a table, and all.csv holds an ordinary one by the time that the header is saved.
- Seen, on each of four runs: it exits with 0 and no warning, and all.csv holds the C header. The only copy of the script's output is lost.

### For the owner to decide
Each of these follows README.md or NOTES.md, but could hurt. All exit with 0.

1. **A table with a flaw in its names or first entry isn't protected at `-o`.** With eff.csv as `speed,efficiency` / `0,NaN` / `1000,61` / `2000,74`, `grep -v NaN eff.csv | thin pack - -t 0.5 -o eff.csv` replaces it. So is a table with a title line, a line of units, an unnamed or Latin-1 column, names behind `#`, or `"worn, noisy"` in its first entry. Should `-o` replace only an empty file or a header that thin wrote?
2. **An ignored first cell that starts with `#` drops its line.** For `head,speed,flow` / `4,1000,10` / `#N/A,2000,50` / `3,3000,30`, with `--ignore head -t 0.5`, speed=2000 reads 20.000 and not 50. The report says that every entry was asked about. The ticket asks for this, but a spreadsheet writes `#N/A` unbidden. It goes unnoticed when a whole layer is dropped, which on one axis is any line. Should the report mention comments that look like entries?
3. **A missing cell and a remark with a separator cancel out, and the wrong column is packed.** Take a table separated by tabs, with `speed flow head remark`, `--ignore head --ignore remark` and `-t 0.5`. A line with 2000, an empty flow, 17 and `no flow` is packed with a flow of 17. Between commas, `2000,"seal 2,3",20` under `speed,remark,flow,head` is packed with a flow of 3. Should each tab, and quotes, count?
4. **A table that's cut short can be packed.** `speed,flow` / `1000,10` / `2000,20` / `3000,3`, cut within its last `30` and with no final newline, reads 3.000 at 3000. The first 569 lines of example/pump.csv pack as a table that ends at speed=2200. Should a missing final newline get a warning?
5. **Headers with the same C name hide each other.** A C file that includes old/pump.h and new/pump.h compiles without a warning, and answers from the old table.
6. **Units change with the data unless `--places` is given.** Packing again with `-t 0.05` in place of `-t 0.5` took the answer from thousandths to ten-thousandths, and a coordinate of 0.25 took its axis from tenths to hundredths. Firmware still compiles, and is off by ten times.
7. **Rounding inside an axis can move a point far.** For `x,v` / `0,0` / `1.5e-5,15` / `3e-5,30` / `1000,31` and `-t 0.1`, x=2e-5 reads 15.000 where the table's line gives 20. Rounding can also hide a gap: x=1000000001 with only y=0 and x=1000000002 with only y=1 are packed as one full row. The report says only that x was rounded.
8. **An edited header is answered from.** With its `STEP` changed from 10 to 70, `ask` gives 70 for an entry of 10, as the C would.
