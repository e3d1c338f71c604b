#!/bin/sh
# Runs about the longest pattern with the finest step, and with the step that has the longest labels.
set -e

bits=$(yes 10 | head -n 65000 | tr -d '\n')
draw() { "$PROGRAM" --supply 3.3 --capacitance 200p --clock 1 --bits "$bits" -o bus.svg 4k7 "$@" > out; }

# The axis is 130,000.5 s long, with room for a tick every 50 ms and a label every 2 bits.
draw --tick 1n
test "$(grep -c ' y2="5" ' bus.svg)" = 65001
test "$(grep -c ' y2="3" ' bus.svg)" = $((2600011 - 65001))

# The last label is centered on the axis's end, and is wider than twice the usual margin.
draw --tick 999988461n
page=$(head -n 1 bus.svg | sed 's/.* width="\([0-9]*\)".*/\1/')
left=$(tail -n 70000 bus.svg | sed -n 's/.*<text x="\([0-9]*\)".* textLength="126".*>130000499906922 ns<.*/\1/p')
test $((124 + ${left:?} + 126)) -le "$page"
rm bus.svg
