#!/bin/sh
# Runs about the longest pattern that fits in one argument, and the ends of every range.
set -e

bits=$(yes 10 | head -n 65000 | tr -d '\n')

"$PROGRAM" --supply 3.3 --capacitance 200p --clock 400k --setup 1s --bits "$bits" -o bus.svg 4k7 > out
grep -q '130000 violated' out
test "$(grep -c 'class="bit violated"' bus.svg)" = 130000
test "$(tail -n 1 bus.svg)" = '</svg>'

"$PROGRAM" --supply 1k --capacitance 1u --clock 1 --bits "$bits" -o bus.svg 1G > out
grep -q '130000 unclocked' out

"$PROGRAM" --supply 1m --capacitance 1f --clock 250M --setup 0 --bits "$bits" -o bus.svg 1 > out
grep -q 'setup met' out

# Every E24 value has to be followed through the whole pattern three times, since each one fits.
"$PROGRAM" --supply 1m --capacitance 1f --clock 1M --bits "$bits" -o bus.svg --mode fast-plus --tolerance 20 > out
grep -q 'E24 values that fit: 10 Ω to 10 MΩ' out
grep -q 'Suggested: 10 kΩ' out
test "$(grep -c 'class="bit met"' bus.svg)" = 130000
rm bus.svg
