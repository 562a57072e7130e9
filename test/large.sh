#!/bin/sh
# Packs a table of eight million entries, and one with a million on a single axis.
set -eu

awk 'BEGIN {
  print "x,y,z,v"
  for (x = 0; x < 200; x++) for (y = 0; y < 200; y++) for (z = 0; z < 200; z++)
    printf "%d,%d,%d,%d\n", x, y, z, x * x + y * y + z * z
}' > bowl.csv
"$PROGRAM" pack - -t 100 -o bowl.h < bowl.csv > report

# An equal share of the tolerance allows strides of 11, which is 20 breakpoints on each axis.
grep -q '^Packed 8,000,000 entries' report
awk '/ keeps / { axes++; if ($3 > 21) too_many = 1 } END { exit too_many || axes != 3 }' report
answer=$("$PROGRAM" ask bowl.h x=37 y=101 z=198)
[ "$answer" -ge 50674 ]
[ "$answer" -le 50874 ]

# Here each entry has an allowance of its own.
"$PROGRAM" pack bowl.csv -t 1%+10 --zone x=30:40,y=100:999,0.1% --zone z=198:198,60 -o bowl.h > report
grep -q '^In the zone x=30:40,y=100:999, it answered 220,000 entries within 0.1%.$' report
"$PROGRAM" ask bowl.h x=37 y=101 z=198 | awk '{ error = $1 - 50774 } END { exit NR != 1 || error > 50.774 || error < -50.774 }'

# A label and a second output make no difference once they're left out.
mv bowl.h bowl.expected
awk -F, '{ print (NR == 1 ? "run" : "R-" NR) "," $0 "," (NR == 1 ? "head" : NR % 7 ? $4 : "NaN") }' bowl.csv |
  "$PROGRAM" pack - --ignore run --ignore head -t 1%+10 --zone x=30:40,y=100:999,0.1% --zone z=198:198,60 -o bowl.h > labeled
rm bowl.csv
cmp report labeled
cmp bowl.expected bowl.h

# Removing these one at a time would take half a million million steps.
awk 'BEGIN { print "x v"; for (x = 0; x < 1000000; x++) print x, (x < 123456 ? x : 123456) }' > ramp.txt
"$PROGRAM" pack ramp.txt -t 0 -o ramp.h > report
grep -q '^x keeps 3 of' report

# Without the corner, only the ends would be right, and the last four before the end, by rounding.
grep -q '^  123456 is kept by 999,994 entries' report

# Running out of stack isn't ruled out by proof, and the recursions go one call deeper for each axis.
awk 'BEGIN {
  for (i = 0; i < 10000; i++) { names = names "x" i " "; zeros = zeros "0 " }
  print names "y v"
  for (y = 0; y < 4; y++) print zeros y, y * y
}' | "$PROGRAM" pack - -t 0 -o deep.h > report
grep -q '^y keeps 4 of 4' report
