#!/usr/bin/env python3
"""Compares a mode's table, advice, headings and exit code with a model, on random buses.

The model works in decimals to 50 digits, and judges the bits by a timing budget and not by levels.
"""
import decimal
import itertools
import math
import random
import re
from decimal import Decimal

import program
import svg
from program import says, value

decimal.getcontext().prec = 50
TO_HIGH, BETWEEN_THRESHOLDS = (Decimal(10) / 3).ln(), (Decimal(7) / 3).ln()
DECADE = "1.0 1.1 1.2 1.3 1.5 1.6 1.8 2.0 2.2 2.4 2.7 3.0 3.3 3.6 3.9 4.3 4.7 5.1 5.6 6.2 6.8 7.5 8.2 9.1"
E24 = [Decimal(digits) * 10**power for power in range(1, 7) for digits in DECADE.split()] + [Decimal(10**7)]

# The fastest clock, the longest rise, the shortest high time, and the most milliamperes.
MODES = {"standard": (100_000, 1000, 4000, 3), "fast": (400_000, 300, 600, 3), "fast-plus": (10**6, 120, 260, 20)}


class Run:
    """A random bus and its limits. Loads are in picofarads, times in nanoseconds, and currents in mA."""

    def __init__(self, pick):
        self.mode = pick.choice(list(MODES))
        fastest, self.longest_rise, self.shortest_high, self.most_sink = MODES[self.mode]
        self.hertz = pick.choice([fastest, pick.randint(fastest // 2, fastest), pick.randint(1, fastest)])
        self.supply = Decimal(pick.choice(["0.001", "1.2", "1.8", "2", "2.001", "3.3", "5", "1000"]))
        self.bits = "".join(pick.choices("01", k=pick.randint(1, 6)))
        self.clock_load = Decimal(pick.choice(["0.001", "2", "33", "100", "200", "400", "5000"]))
        self.data_load = self.clock_load * Decimal(pick.choice(["1", "1", "1.05", "3"]))
        if pick.random() < 0.5:
            self.clock_load, self.data_load = self.data_load, self.clock_load
        # A window of about a quarter of a period makes the bits fail or pass by a nanosecond.
        self.setup = pick.choice([50, self.quarter(1) + pick.randint(-2, 2), self.quarter(1) + 30])
        self.tolerance = Decimal(pick.choice(["0", "0.1", "1", "5", "20"]))
        self.options = (
            f"--mode {self.mode} --clock {self.hertz} --supply {self.supply} --bits {self.bits} "
            f"--capacitance {self.clock_load}p --data-capacitance {self.data_load}p "
            f"--setup {self.setup}n --tolerance {self.tolerance}"
        )
        if pick.random() < 0.3:
            self.most_sink = Decimal(pick.choice(["0.5", "3", "6", "1000"]))
            self.options += f" --sink {self.most_sink}mA"
        elif self.supply <= 2 and self.most_sink == 3:
            self.most_sink = 2

    def command(self, resistances):
        return " ".join([self.options, *map(str, resistances)])

    def quarter(self, count):
        return count * 10**9 // (4 * self.hertz)

    def follow(self, ohms, bits):
        """Returns the shortest time that the clock is high, and whether every bit is met."""
        clock, data = (math.ceil(ohms * load / 1000 * TO_HIGH) for load in [self.clock_load, self.data_load])
        highs, is_met = [], True
        for index, (before, bit) in enumerate(zip("0" + bits, bits)):
            crossing = self.quarter(4 * index + 2) + clock
            settled = self.quarter(4 * index + 1) + (data if bit == "1" else 0)
            highs.append(max(self.quarter(4 * index + 4) - crossing, 0))
            is_met &= highs[-1] > 0 and (bit == before or settled + self.setup <= crossing)
        return min(highs), is_met

    def assess(self, ohms):
        bottom, top = ohms * (100 - self.tolerance) / 100, ohms * (100 + self.tolerance) / 100
        rise = top * max(self.clock_load, self.data_load) / 1000 * BETWEEN_THRESHOLDS
        high, _ = self.follow(top, self.bits)
        sink = (self.supply - min(Decimal("0.4"), self.supply / 5)) / bottom * 1000
        patterns = [self.bits] if "1" in self.bits else [self.bits, "1"]
        passes = {
            "rise": rise <= self.longest_rise,
            "high": high >= self.shortest_high,
            "sink": sink <= self.most_sink * Decimal("1.000000001"),
            "bits": all(self.follow(each, bits)[1] for each in [bottom, ohms, top] for bits in patterns),
        }
        failed = ", ".join(check for check in passes if not passes[check])
        return rise, high, sink, f"fails {failed}" if failed else "ok"


def check_figures(cells, rise, high, sink):
    assert says(cells[0], Decimal(rise) / 10**9, "s") and cells[1] == f"{high} ns"
    assert says(cells[2], Decimal(sink) / 1000, "A")


def check(run, given):
    """Returns the results that it saw, and how many runs of values fit."""
    results = {ohms: run.assess(ohms)[-1] for ohms in E24}
    fitting = [ohms for ohms in E24 if results[ohms] == "ok"]
    runs = [list(group) for fits, group in itertools.groupby(E24, fitting.__contains__) if fits]
    suggestion = fitting[len(fitting) // 2] if fitting else None
    shown = given or [suggestion or min(ohms for ohms in E24 if "sink" not in results[ohms])]
    expected = [run.assess(ohms) for ohms in shown]

    exit_code = 0 if any(result == "ok" for *_, result in expected) else 3
    _, table, advice = program.run(run.command(given), exit_codes=[exit_code]).stdout.split("\n\n")
    limits, *rows = program.table_rows(table)
    check_figures(limits[1:], run.longest_rise, run.shortest_high, run.most_sink)

    page = svg.read("bus.svg")
    for ohms, (*figures, result), row, panel in zip(shown, expected, rows, page.all(name="panel"), strict=True):
        check_figures(row[1:], *figures)
        assert says(row[0], ohms, "Ω") and row[0] == panel.all("text")[0].text
        assert row[4] == panel.one(name="result").text == result
        heading = [part for text in panel.all("text") for part in [text, *text.children]]
        assert any(svg.hue(part.style["fill"]) == "green" for part in heading) == (result == "ok")

    if fitting:
        listed, suggested = re.fullmatch("E24 values that fit: (.*)\nSuggested: (.*)\n", advice).groups()
        ends = [[value(end, "Ω") for end in part.split(" to ")] for part in listed.split(", ")]
        assert ends == [sorted({group[0], group[-1]}) for group in runs]
        assert value(suggested, "Ω") == suggestion
    else:
        assert advice == "E24 values that fit: none\n"
    assert page.one(name="mode").text.split(" · ") == [
        f"I²C {run.mode} mode", f"rise ≤ {limits[1]}", f"clock high ≥ {limits[2]}", f"sink ≤ {limits[3]}",
        f"{run.tolerance}% tolerance", f"suggested {suggested}" if fitting else "no E24 value fits",
    ]
    return {result for *_, result in expected}, len(runs)


pick = random.Random(24)
seen, run_counts = set(), set()
for count in range(300):
    run = Run(pick)
    anywhere = [Decimal(f"{10 ** pick.uniform(1, 5):.1f}") for _ in range(3)]
    for given in [[], E24 if count % 30 == 0 else [*anywhere, pick.choice([Decimal(1), Decimal(10**9), *E24])]]:
        try:
            results, run_count = check(run, given)
        except AssertionError as error:
            raise AssertionError(run.command(given)) from error
        seen |= results
        run_counts.add(run_count)

alone = {f"fails {name}" for name in ["rise", "high", "sink", "bits"]}
assert seen >= {"ok", "fails rise, high, sink, bits", *alone} and run_counts >= {0, 1, 2}, (seen, run_counts)
