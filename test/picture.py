#!/usr/bin/env python3
"""Measures the built program's SVG as a reader would, and compares it with a model of the bus."""
import itertools
import math
import os
import subprocess

import svg

NANOSECONDS = {"ns": 1, "µs": 1e3, "ms": 1e6, "s": 1e9}
LANE_HEIGHT = 80


def draw(*arguments):
    command = [os.environ["PROGRAM"], "-o", "bus.svg", *map(str, arguments)]
    subprocess.run(command, check=True, stdout=subprocess.DEVNULL)
    return svg.read("bus.svg")


def is_to_four_digits(shown, exact):
    return abs(shown - exact) <= 0.5001 * 10 ** (math.floor(math.log10(exact)) - 3)


class TimeScale:
    """Turns an x into a time, going by a panel's ticks. It checks them and their labels first."""

    def __init__(self, page, panel):
        ticks = panel.one(name="ticks")
        axis, *marks = [line.box() for line in ticks.all("line")]
        labels = ticks.all("text")
        assert len(labels) == len(marks) >= 2 and labels[0].text == "0"
        times = [0] + [float(n) * NANOSECONDS[unit] for n, unit in (l.text.split() for l in labels[1:])]
        self.left, self.right = axis.left, axis.right
        self.pixels_per_ns = (marks[-1].left - self.left) / times[-1]

        boxes = [label.box() for label in labels]
        assert boxes[0].left >= 0 and boxes[-1].right <= page.box().right
        for box, next_box in zip(boxes, boxes[1:]):
            assert box.right < next_box.left
        for time, mark, box in zip(times, marks, boxes):
            assert mark.left == mark.right and abs(mark.left - self.x(time)) <= 0.011
            assert mark.top == axis.top == axis.bottom and mark.bottom <= box.top <= mark.bottom + 10
            assert abs((box.left + box.right) / 2 - mark.left) <= 1.01

    def x(self, time):
        return self.left + time * self.pixels_per_ns

    def time(self, x):
        time = (x - self.left) / self.pixels_per_ns
        assert abs(time - round(time)) < 0.25, f"{time} ns is off the grid"
        return round(time)


class VoltageScale:
    """Turns a y into a share of the supply, going by a lane's rules. It checks their labels first."""

    def __init__(self, lane, supply, times):
        rules = sorted((line.box() for line in lane.all("line")), key=lambda box: -box.top)
        self.bottom, self.top = rules[0].top, rules[-1].top
        assert self.bottom - self.top == LANE_HEIGHT
        assert [self.share(rule.top) for rule in rules] == [0, 0.3, 0.7, 1]
        assert all(rule == (times.left, rule.top, times.right, rule.top) for rule in rules)

        volts = self.labels_beside(rules, lane, " V")
        assert volts[0].text == "0 V"
        for label, share in zip(volts[1:], [0.3, 0.7, 1]):
            assert is_to_four_digits(float(label.text.removesuffix(" V")), share * supply), label.text
        for label in volts:
            assert label.style["text-anchor"] == "end" and label.x() < times.left

        percents = self.labels_beside(rules, lane, "%")
        assert [label.text for label in percents] == ["0%", "30%", "70%", "100%"]
        for label in percents:
            assert label.style["text-anchor"] == "start" and label.x() > times.right

    @staticmethod
    def labels_beside(rules, lane, unit):
        """Returns the labels from the bottom up. Each is level with its rule, and clear of the next."""
        labels = [text for text in lane.all("text") if text.text.endswith(unit)]
        labels.sort(key=lambda label: -label.box().top)
        boxes = [label.box() for label in labels]
        assert len(boxes) == len(rules)
        for box, above in zip(boxes, boxes[1:]):
            assert above.bottom < box.top, "two voltage labels overlap"
        for box, rule in zip(boxes, rules):
            assert abs((box.top + box.bottom) / 2 - rule.top) <= 2
        return labels

    def share(self, y):
        return round((self.bottom - y) / (self.bottom - self.top), 9)


def voltages(is_free_by_quarter, hertz, time_constant):
    """Returns the share of the supply at each nanosecond."""
    result, free_for = [], 0
    for quarter, is_free in enumerate(is_free_by_quarter):
        while len(result) < (quarter + 1) * 10**9 // (4 * hertz):
            free_for = free_for + 1 if is_free else 0
            result.append(1 - math.exp(-(free_for - 1) / time_constant) if is_free else 0)
    return result + [0]


def check_lane(lane, volts, times, scale):
    def samples(shape):
        return [(times.time(x), scale.share(y)) for x, y in shape.points()]

    for time, share in samples(lane.one(name="curve")):
        assert abs(share - volts[time]) < 0.0001

    def marks(name):
        return [(times.time(dot.x("cx")), scale.share(dot.y("cy"))) for dot in lane.one(name=name).children]

    later = range(1, len(volts))
    assert marks("rises") == [(t, 0.7) for t in later if volts[t - 1] < 0.7 <= volts[t]]
    assert marks("falls") == [(t, 0.3) for t in later if volts[t - 1] > 0.3 >= volts[t]]

    shaded = []
    for area in lane.one(name="undefined").children:
        corners = [time for time, _ in samples(area)]
        shaded += range(min(corners), max(corners))
    assert shaded == [t for t in later if 0.3 < volts[t] < 0.7]


def check_panel(page, panel, supply, bits, hertz, setup, clock_constant, data_constant):
    """Returns the verdicts that it saw."""
    times = TimeScale(page, panel)
    clock = voltages([0, 0, 1, 1] * len(bits) + [0, 0], hertz, clock_constant)
    data = voltages([0] + [int(bit) for bit in bits for _ in range(4)] + [0], hertz, data_constant)
    for lane, volts in [(panel.one(name="clock"), clock), (panel.one(name="data"), data)]:
        check_lane(lane, volts, times, VoltageScale(lane, supply, times))

    columns = [child for child in panel.children if child.name.startswith("bit ")]
    assert len(columns) == len(bits)
    for index, (bit, column) in enumerate(zip(bits, columns)):
        slot = range(index * 10**9 // hertz, (index + 1) * 10**9 // hertz)
        crossing = next((t for t in slot if clock[t] >= 0.7), None)
        if crossing is None:
            assert column.all(name="window") == []
            verdict = "unclocked"
        else:
            start, box = max(crossing - setup, 0), column.one(name="window").box()
            assert (times.time(box.left), times.time(box.right)) == (start, crossing)
            window = data[start : crossing + 1]
            level = "1" if min(window) >= 0.7 else "0" if max(window) <= 0.3 else None
            verdict = "violated" if level is None else "met" if level == bit else "misread"
        assert column.name == f"bit {verdict}"
        assert column.one("text").text == (bit if verdict == "met" else f"{bit}: {verdict}")
    return {column.name for column in columns}


seen = set()
resistances = [10, 470, 2200, 4700, 22000]
supplies = itertools.cycle([3.3, 5, 1.8, 0.001234, 1000])
for bits, hertz, setup, data_picofarads in itertools.product(
    ["0", "1011001"], [700_000, 3_400_000, 250_000_000], [0, 50, 2000], [30, 400]
):
    supply = next(supplies)
    page = draw(
        "--supply", supply, "--bits", bits, "--clock", hertz, "--setup", f"{setup}n",
        "--capacitance", "30p", "--data-capacitance", f"{data_picofarads}p", *resistances,
    )
    panels = page.all(name="panel")
    assert len(panels) == len(resistances)
    for ohms, panel in zip(resistances, panels):
        constants = ohms * 0.03, ohms * data_picofarads / 1000
        seen |= check_panel(page, panel, supply, bits, hertz, setup, *constants)
assert len(seen) == 4, seen

for hertz, count in itertools.product([1, 7, 999, 100_000, 33_333_333, 250_000_000], [1, 9, 1000]):
    page = draw("--supply", 3.3, "--bits", "1" * count, "--clock", hertz, "--capacitance", "200p", "1k")
    TimeScale(page, page.one(name="panel"))
