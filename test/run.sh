#!/bin/sh
# Runs the built program, $PROGRAM, on the README's example. It starts in an empty folder.
set -e
example=$(dirname "$0")/../example

"$PROGRAM" "$example/charges.csv" "$example/receipts.csv" --rates "$example/rates.csv" > out
diff "$example/report.txt" out

code=0
"$PROGRAM" missing.csv "$example/receipts.csv" 2> err || code=$?
[ "$code" = 2 ]
grep -q 'no such file or folder' err

# Output that's lost mustn't look like a report.
if [ -w /dev/full ]; then
  code=0
  "$PROGRAM" "$example/charges.csv" "$example/receipts.csv" --rates "$example/rates.csv" \
    > /dev/full 2> err || code=$?
  [ "$code" = 3 ]
  grep -q 'the output is incomplete' err
fi
