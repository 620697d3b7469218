#!/bin/sh
# Runs the built program, $PROGRAM, on the example journal.
set -e
example=$(dirname "$0")/../example

"$PROGRAM" report "$example/journal.jsonl" 2026-02-10 > out
diff "$example/report.txt" out

"$PROGRAM" may-appoint "$example/journal.jsonl" 2026-03-12 TH suncare

code=0
"$PROGRAM" may-appoint "$example/journal.jsonl" 2026-03-12 VN skincare || code=$?
[ "$code" = 1 ]
