#!/usr/bin/env python3
"""Reads the built program's SVG and table as a person would, and compares both with a model."""
import collections
import itertools

import program
import svg
from page_checks import check_colors, check_header, check_heading, check_page, check_rows
from waveform_checks import FAST, SLOW, check_panel

# `setup` is in nanoseconds, and the loads are in picofarads.
Bus = collections.namedtuple("Bus", "supply bits hertz setup clock_load data_load")
Row = collections.namedtuple("Row", "resistance line rise slew high_after outcome", defaults=[""])


def draw(bus, resistances, options=""):
    """Returns the picture, and the rows of the first table."""
    printed = program.run(
        f"--supply {bus.supply} --bits {bus.bits} --clock {bus.hertz} --setup {bus.setup}n "
        f"--capacitance {bus.clock_load}p --data-capacitance {bus.data_load}p "
        f"{options} {' '.join(map(str, resistances))}"
    ).stdout
    rows = program.table_rows(printed.split("\n\n")[0])
    return svg.read("bus.svg"), [Row("", *cells) if cells[0] == "data" else Row(*cells) for cells in rows]


def check_bus(bus, resistances, method=FAST, options="", results=None):
    """Returns the verdicts that it saw. If the options have a mode, `results` has each resistance's."""
    page, table = draw(bus, resistances, options)
    check_page(page, len(bus.bits))
    check_header(page, bus)
    check_colors(page)

    panels, seen = page.all(name="panel"), set()
    rows_each = 1 if bus.clock_load == bus.data_load else 2
    assert len(panels) == len(resistances) and len(table) == rows_each * len(resistances)
    for index, (ohms, panel) in enumerate(zip(resistances, panels)):
        rows = table[index * rows_each : (index + 1) * rows_each]
        verdicts = check_panel(page, panel, bus, ohms, method)
        check_rows(rows, bus, ohms, verdicts)
        check_heading(panel, rows, results[ohms] if results else None)
        seen.update(verdicts)
    return seen


# Fast clocks, which between them give all four verdicts.
seen = set()
supplies = itertools.cycle([3.3, 5, 1.8, 0.001234, 1000])
for bits, hertz, setup, data_load in itertools.product(
    ["0", "1011001"], [700_000, 3_400_000, 250_000_000], [0, 50, 2000], [30, 400]
):
    seen |= check_bus(Bus(next(supplies), bits, hertz, setup, 30, data_load), [10, 470, 2200, 4700, 22000])
assert len(seen) == 4, seen

# The data is the quicker line, and the resistances are out of order, with one given twice.
check_bus(Bus(3.3, "110100111010", 3_400_000, 10, 400, 30), [4700, 100, 4700, 330])

# The clock's pulses are 2 or 3 ns long, so only some of them get high.
assert check_bus(Bus(3.3, "1011001", 230_000_000, 1, 10, 30), [100]) == {"met", "violated", "unclocked"}

# I²C's usual rates, and slower ones. The resistances go from a sheer edge to one that never gets high.
for hertz, setup in [(400_000, 100), (100_000, 250), (9_999, 30_000), (7, 250), (1, 10**9)]:
    resistances = [round(share * 10**9 / hertz) for share in [0.001, 0.03, 0.1, 0.2, 0.9]]
    buses = [Bus(3.3, "10111001", hertz, setup, 500, data_load) for data_load in [70, 500, 15_000]]
    seen = set().union(*(check_bus(bus, resistances, SLOW) for bus in buses))
    assert seen >= {"met", "violated", "unclocked"} and ("misread" in seen or hertz == 1), (hertz, seen)

# The page holds its axis at any rate, and however long the pattern is.
for hertz, count in itertools.product([1, 7, 999, 100_000, 33_333_333, 250_000_000], [1, 9, 11, 1000]):
    bus = Bus(3.3, "1" * count, hertz, 100, 200, 200)
    page, _ = draw(bus, [1000])
    check_page(page, count)
    check_header(page, bus)

# A mode moves things down the page and adds each result, but the waveforms stay nominal.
bus = Bus(3.3, "10110010", 400_000, 100, 200, 250)
results = {100: "fails sink", 1300: "ok", 2200: "fails rise", 10_000: "fails rise, high, bits"}
check_bus(bus, list(results), SLOW, "--mode fast --tolerance 5", results)
