# Notes

## Open questions about the spec
- **Which threshold does the clock cross?** We take 70%, the one at which it counts as high. The I²C
  standard measures setup to the clock's 30% point, which is stricter by one clock rise time. It matters
  on ordinary buses: 4.7 kΩ with 200 pF at 400 kHz passes here, and there each rising 1 would fail.
- **Should a slow rise fail by itself?** The spec only flags setup, so that same bus passes with a rise
  of 796 ns, where I²C allows 300 ns. A limit could be another option.
- **Can the two lines have different loads?** The spec gives one bus capacitance, but speaks of "bus
  loads". With equal loads, a larger resistance delays both lines alike, so it can stop the clock
  from getting high but can never cause a setup violation. So the data line may be given its own load.
- **Should one run compare several loads?** It compares only resistances. If `--capacitance` or any
  other option is repeated, the last value is used, with no warning.
- **How long is the setup window?** The spec doesn't say. It's an option, and its default is what I²C
  asks for at that clock rate.
- **What if the clock never reaches 70%?** Then the bit has no setup window. It's flagged as
  *unclocked* and not as violated, and the resistance doesn't pass.
- **What if a 1 rises so slowly that it's still low for the whole window?** By the spec's rule that's
  no violation, yet the receiver reads a 0. It's flagged as *misread*, and the resistance doesn't pass.

## Rules that must always hold
1. A line is high only once it has reached 70% of supply, and low only at or below 30%. Anything in
   between is undefined.
2. A bit is flagged as violated exactly when its data is neither high for the whole setup window nor
   low for the whole of it. The window ends where the clock crosses 70%.
3. A resistance never passes if the receiver would miss a bit or read the wrong value.
4. Every sample is taken at a whole nanosecond.
5. Tick labels never overlap.
6. The picture and the table tell the same story: each crossing is marked where it happens, the
   shading covers just the undefined stretches, and each bad bit is marked.

## Other rules
- A released line rises from 0 V as 1 − e^(−t/RC). A line that's pulled down is at 0 V at once.
- Both lines are low before the first bit and after the last.
- Each bit starts with the clock falling. The data changes a quarter of a period later, and the clock
  is released at half a period.
- Those times are rounded down to a nanosecond from the start of the pattern, so they don't drift.
- A crossing is at the first whole nanosecond at which the line is past the threshold. It's worked
  out in floats, to about 15 digits. So if the true time is that close to a whole nanosecond, which is
  at most 0.001 ns for the largest RC, it may be put on either side.
- The setup window includes both of its ends, and may reach back into earlier bits.
- The rise time and the slew rate come from the exact curve, and aren't rounded to the grid.
- The curve joins its samples with straight lines, and a mark is at its sample's time. So where a
  nanosecond is many pixels wide, a fall looks like a ramp, and a mark can be just right of the curve.
- An edge that never gets past its threshold has no mark.
- A panel's heading repeats the table's outcome, rise time and slew rate. The outcome is green for a
  pass, and red otherwise.
- A pattern of more than ten bits makes the picture wider, by 100 pixels for each bit.
- The picture is saved whole or not at all, but a run that's killed can leave a hidden file beside it.
- A value whose prefix stands for the point can't have a unit after it, so `4k7Ω` is refused.
- The table is printed only once the picture is saved.
