# pullup

Shows whether the clock and data edges of a two-wire open-drain bus rise fast enough. For each
candidate pull-up, it draws both waveforms in an SVG, and prints the rise time and the slew rate.

Build it with `stet build`, which writes tmp/main.

    $ tmp/main --supply 3.3 --capacitance 200p --clock 400k --bits 1011_0010 -o bus.svg 1k 4k7 10k
    Pull-up  Line  Rise 30-70%    Slew rate  High after  Bits
       1 kΩ  both     169.5 ns   7.789 V/µs      241 ns  setup met
     4.7 kΩ  both     796.5 ns   1.657 V/µs     1132 ns  setup met
      10 kΩ  both     1.695 µs  0.7789 V/µs     2408 ns  8 unclocked

Here the data line has more load than the clock, so it falls behind:

    $ tmp/main --supply 3.3 --capacitance 100p --data-capacitance 400p --clock 400k --bits 1011_0010 -o bus.svg 1k 2k2
    Pull-up  Line   Rise 30-70%   Slew rate  High after  Bits
       1 kΩ  clock     84.73 ns  15.58 V/µs      121 ns  setup met
             data      338.9 ns  3.895 V/µs      482 ns
     2.2 kΩ  clock     186.4 ns  7.081 V/µs      265 ns  3 violated
             data      745.6 ns   1.77 V/µs     1060 ns

## Options
A value may have a prefix and a unit, as in `4700`, `4.7k`, `4k7` or `200pF`.

| Option | Meaning |
|-|-|
| `RESISTANCE...` | The pull-ups to compare, from 1 Ω to 1 GΩ |
| `--supply` | The supply voltage, from 1 mV to 1 kV |
| `--capacitance` | The load on each line, from 1 fF to 1 µF |
| `--clock` | The clock rate, in whole hertz up to 250 MHz |
| `--bits` | The pattern of zeros and ones. Underscores are ignored, and so are spaces if it's in quotes |
| `-o`, `--out` | The SVG file to write or replace |
| `--data-capacitance` | Optional. A different load for the data line |
| `--setup` | Optional. The setup window, in whole nanoseconds up to 1 s, as in `250n`. The default is I²C's: 250 ns up to 100 kHz, 100 ns up to 400 kHz, 50 ns up to 1 MHz, and 10 ns above that |

If the picture goes to standard output's own pipe or file, as with `-o /dev/stdout`, the table goes
to standard error instead.

It exits with 0 even if bits are bad, with 1 if it can't write, and with 2 for a wrong argument.

## Reading the results
A line is high at 70% of supply or more, and low at 30% or less. The slew rate is the mean slope
between the two, and "High after" is the time from a line's release until it's high.

In the picture, amber shades each rise while its level is undefined. Dots mark the crossings, and
show their times when you hover over them. A bar across the data line is a bit's setup window, which
ends where the clock gets high. Each bit has one of four verdicts:

| Verdict | Meaning |
|-|-|
| met | The data is at the level that was sent for the whole window |
| violated | The data is neither high for the whole window nor low for the whole of it |
| misread | The data is steady for the whole window, but at the wrong level |
| unclocked | The clock is pulled down again before it gets high |

"Setup met" judges only that. Compare the rise time with your bus's own limit, such as I²C's 300 ns
at 400 kHz. Lines are taken to fall at once, so it can't tell you that a pull-up is too strong for
its driver. NOTES.md has the rest of the model.

## What's proved, and what's tested
These are proved for every bus and resistance, in any run that doesn't panic:
- The clock is released for just the second half of each bit. The data is released for just a period
  from a quarter of the way into each 1.
- Each line charges its own load through the given resistance. It stops being low at the first whole
  nanosecond past RC × ln(10/7), and is high from the first that reaches RC × ln(10/3), until it's
  pulled down. Those two logarithms are written in the claim, to 14 places.
- A bit's crossing is the first nanosecond of that bit at which the clock is high. It's unclocked
  exactly when there's none.
- A bit is violated exactly when it has a crossing, and its data is neither high at every nanosecond
  of the window nor low at every one.
- A bit is met exactly when it has a crossing, and its data is at the level that was sent for the
  whole window. A resistance passes exactly when all its bits are met.
- That agrees with a timing budget (src/budget.stet). A resistance passes exactly when each clock
  pulse gets high before it ends, and each change of the data is over at least a setup time before
  its bit's clock gets high.
- The picture and the table are made from the same results, one for each resistance in the order
  given. The table is printed whole, and only once the picture is saved. A run that ends with 0 has
  done both, unless it only printed the help.
- The time axis has at least one label, gives each one 7 pixels a character, and keeps them 16 pixels
  apart. It keeps them apart by checking each spacing that it tries.

Sample times are whole nanoseconds by their type.

The proofs start once the options have been turned into a bus, and stop before anything is drawn or
put into words. So these are only tested:
- Reading the options, and their defaults.
- Which stream the table goes to, and that it never ends up in the picture.
- That the curve 1 − e^(−t/RC) crosses 30% and 70% at those times, and that what's drawn stays close
  to it.
- The numbers and words in the table, and that each panel's heading repeats them. test/picture.py
  compares them with a model of its own.
- That the SVG puts its panels, lanes, curves, shading, marks, cells and windows where they belong,
  in the legend's colors, and that its time and voltage labels are right and apart. The same script
  measures the file in page coordinates: to the nanosecond for fast clocks, and to about 0.01 pixel
  for those from 1 Hz to 400 kHz.
- That no text overlaps or is cut off in a real font. test/labels.py has Chromium lay out a few
  crowded pictures, and is skipped if there's no Chromium. Both scripts need python3.

The range of each input is checked as it's read. Arithmetic and indexes that aren't proved safe are
checked at run time.
