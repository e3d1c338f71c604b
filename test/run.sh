#!/bin/sh
# Runs the built program, $PROGRAM, in an empty folder.
set -e

"$PROGRAM" --supply 3.3 --capacitance 200p --clock 400k --bits 1011 -o bus.svg 4k7 > out
grep -q '796.5 ns' out
grep -q '</svg>' bus.svg

"$PROGRAM" --help | grep -q usage
