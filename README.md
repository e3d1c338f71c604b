# pullup

Shows whether the clock and data edges of a two-wire open-drain bus rise fast enough. For each
candidate pull-up, it draws both waveforms in an SVG, and prints the rise time and the slew rate.

Build it with `stet build`, which writes tmp/main.

    $ tmp/main --supply 3.3 --capacitance 200p --clock 400k --bits 1011_0010 -o bus.svg 1k 4k7 10k
    Pull-up  Line  Rise 30-70%    Slew rate  High after  Bits
       1 kΩ  both     169.5 ns   7.789 V/µs      241 ns  setup met
     4.7 kΩ  both     796.5 ns   1.657 V/µs     1132 ns  setup met
      10 kΩ  both     1.695 µs  0.7789 V/µs     2408 ns  8 unclocked

Here the data line has more load than the clock, so it falls behind:

    $ tmp/main --supply 3.3 --capacitance 100p --data-capacitance 400p --clock 400k --bits 1011_0010 -o bus.svg 1k 2k2
    Pull-up  Line   Rise 30-70%   Slew rate  High after  Bits
       1 kΩ  clock     84.73 ns  15.58 V/µs      121 ns  setup met
             data      338.9 ns  3.895 V/µs      482 ns
     2.2 kΩ  clock     186.4 ns  7.081 V/µs      265 ns  3 violated
             data      745.6 ns   1.77 V/µs     1060 ns

## Options
A value may have a prefix and a unit, as in `4700`, `4.7k`, `4k7` or `200pF`.

| Option | Meaning |
|-|-|
| `RESISTANCE...` | The pull-ups to compare, from 1 Ω to 1 GΩ |
| `--supply` | The supply voltage, from 1 mV to 1 kV |
| `--capacitance` | The load on each line, from 1 fF to 1 µF |
| `--clock` | The clock rate, in whole hertz up to 250 MHz |
| `--bits` | The pattern of zeros and ones. Underscores and spaces are ignored |
| `-o`, `--out` | The SVG file to write or replace |
| `--data-capacitance` | Optional. A different load for the data line |
| `--setup` | Optional. The setup window, in whole nanoseconds up to 1 s, as in `250n`. The default is I²C's: 250 ns up to 100 kHz, 100 ns up to 400 kHz, 50 ns up to 1 MHz, and 10 ns above that |

It exits with 0 even if bits are bad, with 1 if it can't write, and with 2 for a wrong argument.

## Reading the results
A line is high at 70% of supply or more, and low at 30% or less. The slew rate is the mean slope
between the two, and "High after" is the time from a line's release until it's high.

In the picture, amber shades each rise while its level is undefined. Dots mark the crossings, and
show their times when you hover over them. A bar across the data line is a bit's setup window, which
ends where the clock gets high. Each bit has one of four verdicts:

| Verdict | Meaning |
|-|-|
| met | The data is at the level that was sent for the whole window |
| violated | The data is neither high for the whole window nor low for the whole of it |
| misread | The data is steady for the whole window, but at the wrong level |
| unclocked | The clock is pulled down again before it gets high |

"Setup met" judges only that. Compare the rise time with your bus's own limit, such as I²C's 300 ns
at 400 kHz. Lines are taken to fall at once, so it can't tell you that a pull-up is too strong for
its driver. NOTES.md has the rest of the model.

## What's proved, and what's tested
These are proved, given when each line is released and how many nanoseconds it takes to pass each
threshold:
- A bit's crossing is the first nanosecond of that bit at which the clock is high. It's unclocked
  exactly when there's none.
- A bit is violated exactly when it has a crossing, and its data is neither high at every nanosecond
  of the window nor low at every one.
- A bit is met exactly when it has a crossing, and its data is at the level that was sent for the
  whole window. A resistance passes exactly when all its bits are met.

It's also proved that the time axis lays out its labels without overlap. It does so by checking each
spacing that it tries. Sample times are whole nanoseconds by their type.

These are only tested:
- The release times and the threshold times, against a model that charges each line a nanosecond at a
  time.
- Reading the options, and the numbers and words in the table.
- That the SVG puts its curves, shading, marks, windows and time labels where they belong. A script
  measures the file against a second model. The voltage labels have fixed places, checked by eye.

The range of each input is checked as it's read. Arithmetic and indexes that aren't proved safe are
checked at run time.
