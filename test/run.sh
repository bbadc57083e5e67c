#!/bin/sh
# Tests the output and exit codes of the built program, $PROGRAM. It runs in an empty folder.
set -eu

"$PROGRAM" --seed 4294967295 --generations 4 --level hard > printed.svg
"$PROGRAM" --seed 4294967295 --generations 4 --level hard --out sheet.svg
cmp printed.svg sheet.svg
grep -q 'has arrived' sheet.svg

"$PROGRAM" --help | grep -q usage

code=0
"$PROGRAM" --generations 5 2> err || code=$?
[ "$code" = 2 ]
grep -q -- --generations err
