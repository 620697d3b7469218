#!/bin/sh
# Runs the built program, $PROGRAM, on the example journal.
set -e
example=$(dirname "$0")/../example

"$PROGRAM" report "$example/journal.jsonl" 2026-02-10 > out
diff "$example/report.txt" out
