# pullup

pullup helps a hardware designer choose the pull-up resistors for a two-wire open-drain bus, such as
I²C. You describe the bus, and it works out whether the clock and data edges rise fast enough. It
suggests a standard value or compares your own, and draws the waveforms as an SVG.

## Getting a suggested value
Build the program with `stet build`, which writes tmp/main. Then give it the supply voltage, the load
on each line, the clock rate, some bits to send, a file for the picture and an I²C mode:

    $ tmp/main --supply 3.3 --capacitance 200p --clock 400k --bits 1011_0010 -o bus.svg --mode fast
    Pull-up  Line  Rise 30-70%   Slew rate  High after  Bits
     1.3 kΩ  both     220.3 ns  5.992 V/µs      314 ns  setup met

    Pull-up      Rise  Clock high      Sink  Result
      limit    300 ns      600 ns      3 mA
     1.3 kΩ  220.3 ns      936 ns  2.231 mA  ok

    E24 values that fit: 1 kΩ to 1.6 kΩ
    Suggested: 1.3 kΩ

The last line is the answer. The first table says how the lines rise with that value, and the second
compares it with the mode's limits. Open bus.svg in a browser to see the waveforms.

The values that fit are all the E24 values from 10 Ω to 10 MΩ that are ok, listed in runs of neighbors.
The suggestion is the middle one by count, or the larger of two middles. Add `--tolerance 5` to allow
for 5% resistors.

## Comparing your own values
List the resistances that you have in mind, and each gets its own rows and its own panel in the picture:

    $ tmp/main --supply 3.3 --capacitance 200p --clock 400k --bits 1011_0010 -o bus.svg --mode fast 1k 4k7
    Pull-up  Line  Rise 30-70%   Slew rate  High after  Bits
       1 kΩ  both     169.5 ns  7.789 V/µs      241 ns  setup met
     4.7 kΩ  both     796.5 ns  1.657 V/µs     1132 ns  setup met

    Pull-up      Rise  Clock high    Sink  Result
      limit    300 ns      600 ns    3 mA
       1 kΩ  169.5 ns     1009 ns  2.9 mA  ok
     4.7 kΩ  796.5 ns      118 ns  617 µA  fails rise, high

    E24 values that fit: 1 kΩ to 1.6 kΩ
    Suggested: 1.3 kΩ

Without a mode, it prints just the first table. Here the data line has more load than the clock, so it
falls behind:

    $ tmp/main --supply 3.3 --capacitance 100p --data-capacitance 400p --clock 400k --bits 1011_0010 -o bus.svg 1k 2k2
    Pull-up  Line   Rise 30-70%   Slew rate  High after  Bits
       1 kΩ  clock     84.73 ns  15.58 V/µs      121 ns  setup met
             data      338.9 ns  3.895 V/µs      482 ns
     2.2 kΩ  clock     186.4 ns  7.081 V/µs      265 ns  3 violated
             data      745.6 ns   1.77 V/µs     1060 ns

## Reading the results
### The first table and the picture
A line is high at 70% of supply or more, and low at 30% or less. The slew rate is the mean slope
between the two, and "High after" is the time from a line's release until it's high. The first table
and the waveforms are always for the nominal resistance.

In the picture, amber shades each rise while its level is undefined. Dots mark the crossings, and
show their times when you hover over them. A bar across the data line is a bit's setup window, which
ends where the clock gets high. Each bit has one of four verdicts:

| Verdict | Meaning |
|-|-|
| met | The data is at the level that was sent for the whole window |
| violated | The data is neither high for the whole window nor low for the whole of it |
| misread | The data is steady for the whole window, but at the wrong level |
| unclocked | The clock is pulled down again before it gets high |

"Setup met" means only that every bit is met. To find out whether a pull-up is too slow for I²C, or too
strong for its driver, give a mode.

### A mode's checks
Each mode has these limits. At a supply of 2 V or less, 3 mA becomes 2 mA.

| Mode | Clock up to | Rise at most | Clock high at least | Sink at most |
|-|-|-|-|-|
| `standard` | 100 kHz | 1000 ns | 4000 ns | 3 mA |
| `fast` | 400 kHz | 300 ns | 600 ns | 3 mA |
| `fast-plus` | 1 MHz | 120 ns | 260 ns | 20 mA |

A resistance is ok if it passes the four checks below. A figure at its limit passes, and so does a
current within a billionth of it. I²C's other limits, such as the clock's low time, aren't checked.

| Check | What it looks at | Where in the tolerance |
|-|-|-|
| rise | The slower line's time from 30% to 70% | The top |
| high | The shortest time from the clock's crossing until it's pulled down, or 0 if a bit is unclocked | The top |
| sink | (supply − low) / R, where low is the lesser of 0.4 V and 20% of supply | The bottom |
| bits | Whether every bit is met. If the pattern has no 1, the pattern `1` has to be met too | The nominal value and both ends |

The picture names the mode, its limits, the tolerance and the suggestion at the top, and each panel's
heading has its result.

## Options
A value may have a prefix and a unit, as in `4700`, `4.7k`, `4k7` or `200pF`.

| Option | Meaning |
|-|-|
| `RESISTANCE...` | The pull-ups to compare, from 1 Ω to 1 GΩ. Optional with `--mode` |
| `--supply` | The supply voltage, from 1 mV to 1 kV |
| `--capacitance` | The load on each line, from 1 fF to 1 µF |
| `--clock` | The clock rate, in whole hertz up to 250 MHz |
| `--bits` | The pattern of zeros and ones. Underscores are ignored, and so are spaces if it's in quotes |
| `-o`, `--out` | The SVG file to write or replace |
| `--data-capacitance` | Optional. A different load for the data line |
| `--setup` | Optional. The setup window, in whole nanoseconds up to 1 s, as in `250n`. The default is I²C's: 250 ns up to 100 kHz, 100 ns up to 400 kHz, 50 ns up to 1 MHz, and 10 ns above that, whatever the mode |
| `--mode` | Optional. The I²C mode to check against: `standard`, `fast` or `fast-plus` |
| `--sink` | Optional, and only with `--mode`. Replaces the mode's sink limit, from 0.5 mA to 1 A, as in `6m` |
| `--tolerance` | Optional, and only with `--mode`. The resistor's tolerance, from 0 (the default) to 20 percent, as in `5` or `0.1%` |
| `--tick` | Optional. The time from one tick of the time axis to the next, in whole nanoseconds from 1 ns to 1 s, as in `2.5u`, `2u5` or `1250ns`. The default is a round step that suits the picture |

The exit code says how the run went:

| Code | Meaning |
|-|-|
| 0 | It wrote everything. Without `--mode`, the code is 0 even if bits are bad |
| 1 | It couldn't write the picture or the tables |
| 2 | An argument is wrong. That includes a clock that's too fast for the mode |
| 3 | It wrote everything, but with `--mode`, none of the resistances in its table is ok |

### Choosing the time axis's step
With `--tick`, each axis has a labelled tick at 0 and at every multiple of the step, up to and including
its end, if there's room. So at 400 kHz, `--tick 2.5u` puts one at the start of each bit. The labels use
the largest of s, ms, µs and ns in which the step needs at most one decimal place: `2.5u` gives 0,
2.5 µs, 5.0 µs, and `1250n` on four bits gives 0, 1250 ns, 2500 ns.

## What's proved, and what's tested
In short, the working out is proved: when each line is high or low, each bit's verdict, the four checks
and which values fit. Reading the options, drawing the picture and wording the tables are only tested.

A proof holds for every bus and resistance, in any run that doesn't panic. The range of each input is
checked as it's read, and arithmetic and indexes that aren't proved safe are checked at run time.

### The lines and the bits
These are proved:
- **The pattern.** The clock is released for just the second half of each bit. For each 1, the data is
  released for one period, starting a quarter of the way into that bit.
- **The levels.** Each line charges its own load through the given resistance. It stops being low at the
  first whole nanosecond past RC × ln(10/7). It's high from the first that reaches RC × ln(10/3), until
  it's pulled down. Both logarithms are taken to 14 places.
- **The verdicts.** A bit's crossing is the first nanosecond of that bit at which the clock is high, and
  the bit is unclocked exactly when there's none. A bit with a crossing is violated exactly when its
  data is neither high for the whole setup window nor low for the whole of it. It's met exactly when
  its data is at the level that was sent for the whole window.
- **Meeting setup.** A resistance meets setup exactly when all its bits are met. That's exactly when each
  clock pulse gets high before it ends, and each change of the data is over at least a setup time
  before its bit's crossing.

The slew rate is only tested. So is the fact that the curve 1 − e^(−t/RC) crosses 30% and 70% at those
times.

### A mode's checks and the suggestion
These are proved:
- **The figures.** Rise, high and sink are as the table of checks defines them, the rise to 12 digits.
- **The results.** Each of those checks fails exactly when its figure is past its limit. The bits check
  fails exactly when a bit isn't met, in the pattern or, if that has no 1, in the pattern `1`. A
  resistance is ok exactly when none of the four fails.
- **Time for a 1.** Whatever the pattern, an ok resistance has time for a 1, at the nominal value and
  both ends. That is, the data's "High after" plus the setup window is at most the clock's plus a
  quarter of a period, rounded up to a nanosecond.
- **The whole tolerance.** If a resistance is ok, no resistor within its tolerance draws more than the
  sink limit or makes either line rise too slowly, to within a hundred-millionth of the limit. That
  isn't proved for the high time. Nor does it hold for the bits, which aren't checked between the
  nominal value and an end, and can miss setup there by a nanosecond.
- **The values that fit.** A value in the program's E24 list fits exactly when it would be ok if it were
  given, and no other value fits.
- **The suggestion.** There's one exactly when some value fits, and it's one of those. If no resistance
  was given, it's the one that's checked.

It's only tested that the E24 list is right and that the suggestion is the middle value. So are how the
runs are listed, the order of the failed checks, and which value is shown when nothing fits.

### The time axis
These are proved of the axis as it's laid out, before it's drawn:
- **The labels.** There's at least one, and each gives its tick's time exactly. They're at least 16 pixels
  apart, at 7 pixels a character. The program checks that gap for each spacing that it tries.
- **The ticks.** They're evenly spaced from 0, as far as the axis's end. With a chosen step, they're a
  whole number of steps apart, and one step apart unless that would be under 2 pixels.
- **The notice.** With a chosen step, the axis has a "ticks every" notice exactly when its ticks aren't
  one step apart, and the notice gives the time between them exactly.
- **Keeping in step with the bits.** With a chosen step, if the bit length that the axis is given is a
  whole number of ticks, the labels are evenly spaced, by a time that divides a bit or is a whole
  number of bits.

It's only tested that each panel's axis uses your step and the true length of a bit, and that each label
sits under its tick in the right unit. The same goes for thinning out no more labels or ticks than the
rules ask, and for the notice appearing once in the picture and once on standard error.

### The whole run
These are proved:
- **One set of results.** The code that draws the picture and the code that writes the tables are given
  the same results, one for each resistance in the order given. `--tick` changes none of their figures,
  verdicts or suggestions.
- **The order.** The tables are printed only once the picture is saved.
- **The exit code.** A run that exits with 0 or 3 has saved the picture and printed the tables, unless it
  only printed the help. Of those two codes, it's 3 exactly when there's a mode and no resistance is ok.

These are only tested:
- **The options.** That covers reading them, refusing a split pattern, giving each line its load, and the
  defaults, including each mode's sink limit and fastest clock.
- **The tables.** That covers their rows, numbers and words, and that each panel's heading repeats them.
- **The picture.** Its panels, lanes, curves, shading, marks, cells and windows are where they belong, in
  the legend's colors, and each curve stays close to the true one. Its time and voltage labels are
  right, and no text overlaps or is cut off.
- **The table's stream.** The table stays out of the picture, unless you send standard output and
  standard error there too, as with `-o /dev/stdout 2>&1`.
- **Success.** A run in which nothing goes wrong exits with 0 or 3, and not with some other code.

## Corner cases
NOTES.md has the rest of the model, and the smaller rules.

### No value fits
If you give no resistances and no E24 value fits, the program shows the smallest of those values that
passes sink, so that you can see what stands in the way.

### A pattern of zeros
Zeros never make the data line rise, so by themselves they'd pass a pull-up that fails on the first 1
of real data. So if the pattern has no 1, a mode checks the pattern `1` as well. The first table and the
waveforms still show the pattern that you gave, so "setup met" there can go with "fails bits".

That check uses the pattern `1` alone. Where a quarter of a period isn't a whole number of nanoseconds,
a later 1 can have 1 ns less. So with `--supply 3.3 --capacitance 100p --clock 375k --setup 667n --mode
fast`, 1 kΩ is ok for `--bits 000` and fails bits for `--bits 001`.

### A pattern with a space
A pattern with a space and no quotes would lose its second half to the resistances. So if the argument
straight after the pattern has nothing but zeros, ones and underscores, it's a wrong argument. That
includes `--bits 1011 1000`, so write `1k` there. Anywhere else, `1000` is a resistance.

### Sending the picture to standard output
If the picture goes to standard output's own pipe or file, as with `-o /dev/stdout`, all that the
program prints goes to standard error instead.

### A step that's too fine
Labels are always at least 16 pixels apart, and a fine step doesn't make the picture wider. If the step
is too fine for them, only some ticks are labelled, and the ticks between are shorter. The labels keep
the step's unit and decimal place, and are as close as that room and these rules allow:
- If a bit lasts exactly a whole number of the ticks that are drawn, the time between labels divides a
  bit exactly, or is a whole number of bits. So eight bits at 400 kHz with `--tick 625n` are labelled
  0, 2500 ns, 5000 ns.
- Otherwise, every 2nd, 5th, 10th or so on is labelled. There `--tick 300n` gives 0, 1.5 µs, 3.0 µs.

If the ticks themselves would be under 2 pixels apart, only every 2nd, 5th, 10th or so on is drawn,
whichever is the first to leave 2 pixels. A division is then longer than your step, so the top of the
picture and standard error both say how long, written as the labels are: `ticks every 0.2 µs`.

## Working on the program
Run `stet prove --thorough` for the proofs, and `stet test --thorough --scripts` for the tests. The scripts
need python3.

Start reading at src/main.stet. It reads the options, has src/results.stet work everything out, and
passes the results to src/picture.stet and src/report.stet. Each file begins by saying what it's for.

A module's own tests are beside it. Those in src/main.tests and src/command/ run the whole command on a
simulated machine, and the scripts in test/ run the built program:

| Script | What it checks |
|-|-|
| picture.py | It compares the SVG and the first table with models of a line: to the nanosecond for fast clocks, and to about 0.01 pixel for those from 1 Hz to 400 kHz |
| modes.py | It compares the checks, the advice, the picture's results and the exit code with a model |
| ticks.py | It compares the time axis with a model, and checks that `--tick` changes nothing else |
| text_overlap.py | It has Chromium lay out crowded pictures in a real font, and is skipped if there's no Chromium |
| outputs.py, smoke.sh | They send the picture and the tables to files, pipes and full devices |
| largest.sh, largest_step.sh | They run the longest pattern, at the ends of the ranges |

The other files in test/ are the scripts' helpers.
