#!/bin/sh
# Tests the output and exit codes of the built program, $PROGRAM. It runs in an empty folder.
set -e

printf 'id,employee,date,merchant,amount\nC1,Ann,2026-03-03,UNITED,412.30\n' > charges.csv
printf 'id,employee,date,merchant,category,paid,amount\n' > receipts.csv
"$PROGRAM" charges.csv receipts.csv > out
grep -q '412.30' out

code=0
"$PROGRAM" missing.csv receipts.csv 2> err || code=$?
[ "$code" = 2 ]
grep -q 'no such file or folder' err
