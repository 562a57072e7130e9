#!/bin/sh
# Tries -o on a real pipeline, a device, a named pipe and a folder, and with a full output.
set -eu

printf 'speed,flow\n1000,10\n2000,30\n' > pump.csv

exits_with() {
  code=0
  "$PROGRAM" pack - -t 0.5 -o "$2" > report 2> errors || code=$?
  [ "$code" -eq "$1" ]
}

(sleep 1; cat pump.csv) | tee all.csv | exits_with 2 all.csv
grep -q -e --out errors
[ ! -s report ]
cmp pump.csv all.csv

# Only an ordinary file is read first. Reading these would find no header, or wait for a writer.
exits_with 0 /dev/zero < pump.csv
mkfifo pipe
exits_with 3 pipe < pump.csv
mkdir folder
exits_with 3 folder < pump.csv

# The header is saved before the report is written, so it's there even if the report fails.
code=0
"$PROGRAM" pack pump.csv -t 0.5 -o saved.h > /dev/full 2> errors || code=$?
[ "$code" -eq 3 ]
[ "$("$PROGRAM" ask saved.h speed=2000)" = 30.000 ]
