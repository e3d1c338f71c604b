# Notes

## Rules that must always hold
1. A line is high only once it has reached 70% of supply, and low only at or below 30%. Anything in
   between is undefined.
2. A bit is flagged as violated exactly when its data is neither high for the whole setup window nor
   low for the whole of it. The window ends where the clock crosses 70%.
3. A resistance never passes if the receiver would miss a bit or read the wrong value.
4. Every sample is taken at a whole nanosecond.
5. With `--mode`, a resistance is ok exactly when it passes all four checks: rise, high, sink and bits.
   The bits check always includes a 1. An E24 value from 10 Ω to 10 MΩ is offered exactly when it
   would be ok if it were given, and the suggestion is always one of those.
6. The picture, the tables and the exit code tell the same story. They agree on what's ok, each
   crossing is marked where it happens, the shading covers just the undefined stretches, and each bad
   bit is marked.
7. The time axis never misleads. Each label gives its tick's time exactly, and is at least 16 pixels
   from the next. With `--tick`, every tick stands at a multiple of the step, and the ticks are one
   step apart or the picture says how far apart they are.
8. No figure, verdict or suggestion depends on the time axis's step.

## Other rules
The bus:
- A released line rises from 0 V as 1 − e^(−t/RC). A line that's pulled down is at 0 V at once. Both
  lines are low before the first bit and after the last.
- The times at which a line is released or pulled down are rounded down to a nanosecond from the start
  of the pattern, so they don't drift.
- A crossing is worked out in floats, to about 15 digits. So if the true time is that close to a whole
  nanosecond, which is at most 0.001 ns for the largest RC, it may be put on either side.
- The setup window ends at the clock's 70% point, though I²C measures to 30%. It includes both of its
  ends, and may reach back into earlier bits.
- The rise time and the slew rate come from the exact curve, and aren't rounded to the grid.

The checks:
- Figures are compared before they're rounded for the table. So a rise of 300.04 ns is shown as 300 ns,
  and fails a limit of 300 ns.
- The ends of a tolerance may lie outside 1 Ω to 1 GΩ, and are checked where they lie.
- `--sink` is used as it's given, even at a supply of 2 V or less.

The command line:
- If an option is repeated, its last value is used.
- A split pattern is refused even if a later `--bits` replaces it, and is reported ahead of any other
  wrong argument.
- A value whose prefix stands for the point can't have a unit after it, so `4k7Ω` is refused.
- `--tolerance` takes no prefix such as `m`.

The picture:
- The curve joins its samples with straight lines, and a mark is at its sample's time. So where a
  nanosecond is many pixels wide, a fall looks like a ramp, and a mark can be just right of the curve.
- An edge that never gets past its threshold has no mark.
- A panel's heading repeats the table's outcome, rise time and slew rate. The outcome is green for a
  pass, and red otherwise. With `--mode`, the result goes above them, in green if it's ok and in red
  if not, and "setup met" is green only under an ok.
- The tolerance is given to four digits, or as "under 0.0001%".
- A pattern of more than ten bits makes the picture wider, by 100 pixels for each bit. So does a time
  label that would stick out past the right margin, by just enough to hold it.

Saving and printing:
- The picture is saved whole or not at all, but a run that's killed can leave a hidden file beside it.
- Output that can't be written gives exit code 1, even if no resistance is ok.
- "ticks every …" goes to standard error once the picture is saved, and before the table. It's left out
  if the picture itself goes there, as with `-o /dev/stderr`, since it would spoil the SVG. If it
  can't be written there, the exit code doesn't change.
