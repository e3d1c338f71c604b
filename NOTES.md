# Notes

## Open questions about the spec
1. Should a pattern of zeros be checked with a 1 in every place? For now it's the pattern `1` alone, as
   the ticket says. Where a quarter of a period isn't a whole number of nanoseconds, a later 1 can have
   1 ns less. So with `--supply 3.3 --capacitance 100p --clock 375k --setup 667n --mode fast`, 1 kΩ is
   ok for `--bits 000` and fails bits for `--bits 001`.

## Rules that must always hold
1. A line is high only once it has reached 70% of supply, and low only at or below 30%. Anything in
   between is undefined.
2. A bit is flagged as violated exactly when its data is neither high for the whole setup window nor
   low for the whole of it. The window ends where the clock crosses 70%.
3. A resistance never passes if the receiver would miss a bit or read the wrong value.
4. Every sample is taken at a whole nanosecond.
5. Time labels are always at least 16 pixels apart.
6. The picture and the table tell the same story: each crossing is marked where it happens, the
   shading covers just the undefined stretches, and each bad bit is marked.
7. With `--mode`, a resistance is called ok exactly when it passes all four checks: rise, high, sink
   and bits. The tables, the picture and the exit code agree on that.
8. An E24 value from 10 Ω to 10 MΩ is offered exactly when it would be ok if it were given. The
   suggestion is always one of those.
9. With `--tick`, every tick stands at a multiple of that step. A label always gives its tick's time
   exactly.
10. The step changes no figure, verdict or suggestion.
11. No resistance is called ok, or offered, unless a 1 has been checked with it.
12. With `--tick`, ticks are one step apart, or the picture says how far apart they are.

## Other rules
- A released line rises from 0 V as 1 − e^(−t/RC). A line that's pulled down is at 0 V at once.
- Both lines are low before the first bit and after the last.
- Each bit starts with the clock falling. The data changes a quarter of a period later, and the clock
  is released at half a period.
- Those times are rounded down to a nanosecond from the start of the pattern, so they don't drift.
- A crossing is at the first whole nanosecond at which the line is past the threshold. It's worked
  out in floats, to about 15 digits. So if the true time is that close to a whole nanosecond, which is
  at most 0.001 ns for the largest RC, it may be put on either side.
- The setup window ends at the clock's 70% point, though I²C measures to 30%. It includes both of its
  ends, and may reach back into earlier bits.
- The default setup window follows the clock rate, whatever the mode.
- An unclocked or misread bit isn't counted as violated, but its resistance doesn't pass.
- A run has one load for each line. If an option is repeated, its last value is used.
- A split pattern is refused even if a later `--bits` replaces it, and is reported ahead of any other
  wrong argument.
- The rise time and the slew rate come from the exact curve, and aren't rounded to the grid.
- The curve joins its samples with straight lines, and a mark is at its sample's time. So where a
  nanosecond is many pixels wide, a fall looks like a ramp, and a mark can be just right of the curve.
- An edge that never gets past its threshold has no mark.
- A panel's heading repeats the table's outcome, rise time and slew rate. The outcome is green for a
  pass, and red otherwise. With `--mode`, the result goes above them, in green if it's ok and in red
  if not, and "setup met" is green only under an ok.
- The checks compare figures before they're rounded for the table. So a rise of 300.04 ns is shown as
  300 ns, and fails a limit of 300 ns.
- The ends of a tolerance may lie outside 1 Ω to 1 GΩ, and are checked where they lie. The bits aren't
  checked between an end and the nominal value.
- `--sink` is used as it's given, even at a supply of 2 V or less.
- `--tolerance` takes no prefix such as `m`. The picture gives it to four digits, or as "under 0.0001%".
- Output that can't be written gives exit code 1, even if no resistance is ok.
- A pattern of more than ten bits makes the picture wider, by 100 pixels for each bit. So
  does a time label that would stick out past the right margin, by just enough to hold it.
- However they're thinned out, the labels' unit and decimal place go by the step that was given.
- "ticks every …" goes to standard error once the picture is saved, and before the table. It's left out
  if the picture itself goes there, as with `-o /dev/stderr`, since it would spoil the SVG. If it
  can't be written there, the exit code doesn't change.
- The picture is saved whole or not at all, but a run that's killed can leave a hidden file beside it.
- A value whose prefix stands for the point can't have a unit after it, so `4k7Ω` is refused.
- The table is printed only once the picture is saved.
