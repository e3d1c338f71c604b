#!/bin/sh
# A quick check that the built program saves a picture and prints its table and its help, and that it
# copes with a full device and a pipe. Unlike outputs.py, it needs only a shell.
set -e

"$PROGRAM" --supply 3.3 --capacitance 200p --clock 400k --bits 1011 -o bus.svg 4k7 > out
grep -q '796.5 ns' out
grep -q '</svg>' bus.svg

"$PROGRAM" --help | grep -q usage

# A table that can't be printed is an error, though the picture has been saved by then.
if [ -e /dev/full ]; then
  status=0
  "$PROGRAM" --supply 3.3 --capacitance 200p --clock 400k --bits 1011 -o again.svg 4k7 > /dev/full 2> err || status=$?
  test "$status" = 1
  grep -q "can't print the table" err
  cmp bus.svg again.svg
fi

# A picture that goes down a pipe is the same as one that's saved.
"$PROGRAM" --supply 3.3 --capacitance 200p --clock 400k --bits 1011 -o /dev/stdout 4k7 2> err | cmp - bus.svg
