# Reviews

## 2027-01-07, at db58405
No bug was found.

### What was tried
- 3,000 random buses against a separate model in 40-digit decimals, with and without `--mode` and
  `--tick`. Every verdict, result, E24 list, suggestion and exit code matched, as did the first
  table's clock figures. Each time label was exact, at a multiple of the step, and apart from the next.
- About 100 spellings of values, the ticket's edges for `--tick`, and the ends of the ranges together.
- `-o` as a link, a dangling link, a hard link, a folder, a named pipe, a socket and standard output,
  and with odd names. Also a full or closed standard output, eight runs saving one file at once, and a
  run that was stopped while saving, which left the old file whole.
- 131,000 bits with a mode (6 s, and up to 1 GB of memory), and 10,000 resistances (under 1 s).
- Pictures in Chromium, with each verdict, crowded labels, a window longer than a bit, and 250 MHz.

### For the owner to decide
README.md or NOTES.md allows each of these, but it could hurt a user. The likeliest come first. Add
`--supply 3.3 --clock 400k -o bus.svg` to each command.

1. **An ordinary step can lose half its labels.** `--capacitance 200p --bits 1011_0010_1 --tick 1250n 1k`
   is a byte and its acknowledge, with a step from the ticket. It's labelled 0, 2500 ns, 5000 ns, and
   so is every longer pattern that was tried. The ticket asks for a label at every multiple, and a
   wider picture would hold them. With eight bits they're all there, but so close that
   "10000 ns 11250 ns" reads as one string. This is the first open question in NOTES.md.
2. **A pattern with a space and no quotes is split, with no warning.** `--capacitance 200p --bits 1011 0010 1k`
   draws four bits, and takes `0010` for a pull-up of 10 Ω.
3. **A repeated option drops its earlier values, with no warning.** `--capacitance 100p --capacitance 400p
   --bits 1011 4k7` shows only 400 pF. The picture names that load, but the table doesn't.
4. **The suggestion can break one of I²C's limits that isn't checked.** `--capacitance 20p --bits 1011
   --mode fast` suggests 4.3 kΩ. The clock is then low for 1281 ns, where fast mode asks for 1300. And
   `--capacitance 600p --bits 1011 --mode fast --sink 6m` calls 560 Ω ok, with no word of the 400 pF limit.
5. **"Ok" holds only for the pattern that was given.** `--capacitance 100p --data-capacitance 300p
   --setup 500n --mode fast --bits 0000` suggests 1.1 kΩ. With `--bits 1011`, no value fits.
6. **Merging the two streams spoils the picture.** `--capacitance 200p --bits 1011 1k -o /dev/stdout > bus.svg 2>&1`
   puts the table after `</svg>`, and exits with 0.
7. **A resistor within an ok tolerance can violate setup.** `--capacitance 200p --data-capacitance 201p
   --setup 624n --bits 1011 --mode fast --sink 6m --tolerance 5 910` is ok. But 897 Ω, which is within
   5% of it, gets "2 violated" on that bus. It misses by 1 ns, from rounding to the grid.
8. **Two rows can look the same and have different results.** `--capacitance 200p --bits 1011 --mode fast
   1770.3 1770.4` shows both as 1.77 kΩ with a rise of 300 ns. One is ok, and the other fails rise.

### What's called proved
In a scratch copy, `stet prove` still passed with all of these slips at once: a wrong slew rate, a first
table with only the first resistance, the first result on every panel, an axis with half the given
step, labels moved off their ticks, and exit code 4 in place of 3. So only tests stand against those,
and README.md has been reworded to say so. The committed program has none of them.

## 2027-01-07, at 4fc2bda
A second review of the same code, which looked where the first didn't. No bug was found.

### What was tried
- 2,000 random buses from 100 kHz to 250 MHz, against a model that steps through every nanosecond. The
  SVG's marks, hover times, shading, setup windows and verdicts all matched, and the curves were within
  0.5% of supply. So did the data line's figures, and the second table's rise, high and sink.
- The same buses on the build from before `--tick` (8b697c0), and those with no mode on the build from
  before `--mode` (61dfe07). The pictures, tables and exit codes were the same, byte for byte.
- 400 random pictures laid out in Chromium, over the whole range of supplies, loads and clock rates. No
  text overlapped or was cut off. The far end of a picture of 30,000 bits also drew well.
- Slips on the command line: a missing value, a misspelt option, a decimal comma, a unit as a separate
  word, `0b1011`, `-o -`, and bytes that aren't UTF-8. Each bad one was refused with exit code 2.
- The picture sent into the middle of an HTML page, onto the end of a log, to a terminal, to `>(cmd)`,
  to a full non-blocking pipe and to a loop of links. A save that hit a limit on file size left the old
  file whole, and no hidden one. Replacing a file kept its permissions.
- 10,000 bits with 24 resistances, a mode and `--tick 1n` (4 s, and 140 MB of memory).

### For the owner to decide
The eight above are still open. README.md or NOTES.md allows these too. Add
`--supply 3.3 --capacitance 200p 1k` to each command.

9. **A fine step is replaced by a longer one, with no warning.** `--clock 100k --bits 1011_0010 --tick 100n
   -o bus.svg` draws a tick every 200 ns, and neither the picture nor the terminal says so. Someone who
   counts divisions, as on an oscilloscope, gets half the true time. This is the second open question
   in NOTES.md.
10. **Thinned labels can drift across the bits,** which is what the ticket set out to stop. `--clock 400k
    --bits 1011_0010 --tick 625n -o bus.svg` has four ticks to a bit, but labels every fifth: 0, 3125 ns,
    6250 ns. Every fourth would fit, and would label the start of each bit.
11. **The table can be lost, with exit code 0.** `--clock 400k --bits 1011 -o bus.svg > bus.svg 2>&1` saves
    a whole picture, but the table ends up nowhere. This is a close relative of 6.
