#!/bin/sh
# Tests the output and exit codes of the built program, $PROGRAM. It runs in an empty folder.
set -eu

"$PROGRAM" --seed 4294967295 --generations 4 --level hard > printed.svg
"$PROGRAM" --seed 4294967295 --generations 4 --level hard --out sheet.svg
cmp printed.svg sheet.svg
grep -q 'has arrived' sheet.svg

"$PROGRAM" --help | grep -q usage
"$PROGRAM" --help | grep -q -- '-p, --paper.*a4, letter'
"$PROGRAM" --help | grep -q -- '--language.*en, es, fr'
"$PROGRAM" --help | grep -q -- '--girls NAMES'
"$PROGRAM" --help | grep -q -- '--boys NAMES'

code=0
"$PROGRAM" --generations 5 2> err || code=$?
[ "$code" = 2 ]
grep -q -- --generations err

# The key never replaces a sheet that the shell saved.
"$PROGRAM" --seed 7 > sheet.svg
code=0
"$PROGRAM" --seed 7 --key page.svg > page.svg 2> err || code=$?
cmp page.svg sheet.svg
[ "$code" = 2 ]
grep -q 'page.svg is named for two outputs' err

# Nor is it lost without a word, in a stream whose file the sheet has replaced.
code=0
"$PROGRAM" --seed 7 --out page.svg --key /dev/stderr 2> page.svg || code=$?
cmp page.svg sheet.svg
[ "$code" = 2 ]

# Both pages can be thrown away.
"$PROGRAM" --seed 7 --out sheet.svg --relations beside.txt
"$PROGRAM" --seed 7 --out /dev/null --key /dev/null --relations pairs.txt
cmp pairs.txt beside.txt
"$PROGRAM" --level easy --seed 7 --out sheet.svg --relations beside.txt
"$PROGRAM" --level easy --seed 7 --out /dev/null --key /dev/null --relations /dev/stdout > pairs.txt
cmp pairs.txt beside.txt
