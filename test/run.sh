#!/bin/sh
# Runs the built program, $PROGRAM, on the README's example. It starts in an empty folder.
set -e
example=$(dirname "$0")/../example

"$PROGRAM" "$example/charges.csv" "$example/receipts.csv" --rates "$example/rates.csv" > out
diff "$example/report.txt" out

code=0
"$PROGRAM" missing.csv "$example/receipts.csv" 2> err || code=$?
[ "$code" = 2 ]
grep -q 'no such file or folder' err
