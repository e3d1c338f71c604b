#!/usr/bin/env python3
"""Measures the built program's SVG as a reader would, and compares it with a model of the bus."""
import itertools
import math
import os
import subprocess

import svg

NANOSECONDS = {"ns": 1, "µs": 1e3, "ms": 1e6, "s": 1e9}
LANE_HEIGHT = 80


def draw(*arguments):
    command = [os.environ["PROGRAM"], "-o", "bus.svg", *map(str, arguments)]
    subprocess.run(command, check=True, stdout=subprocess.DEVNULL)
    return svg.read("bus.svg")


def is_to_four_digits(shown, exact):
    return abs(shown - exact) <= 0.5001 * 10 ** (math.floor(math.log10(exact)) - 3)


class TimeScale:
    """Turns an x into a time, going by a panel's ticks. It checks them and their labels first."""

    def __init__(self, page, panel):
        ticks = panel.one(name="ticks")
        axis, *marks = [line.box() for line in ticks.all("line")]
        labels = ticks.all("text")
        assert len(labels) == len(marks) >= 2 and labels[0].text == "0"
        times = [0] + [float(n) * NANOSECONDS[unit] for n, unit in (l.text.split() for l in labels[1:])]
        self.left, self.right = axis.left, axis.right
        self.pixels_per_ns = (marks[-1].left - self.left) / times[-1]

        boxes = [label.box() for label in labels]
        assert boxes[0].left >= 0 and boxes[-1].right <= page.box().right
        for box, next_box in zip(boxes, boxes[1:]):
            assert box.right < next_box.left
        for time, mark, box in zip(times, marks, boxes):
            assert mark.left == mark.right and abs(mark.left - self.x(time)) <= 0.011
            assert mark.top == axis.top == axis.bottom and mark.bottom <= box.top <= mark.bottom + 10
            assert abs((box.left + box.right) / 2 - mark.left) <= 1.01

    def x(self, time):
        return self.left + time * self.pixels_per_ns

    def time(self, x):
        time = (x - self.left) / self.pixels_per_ns
        assert abs(time - round(time)) < 0.25, f"{time} ns is off the grid"
        return round(time)


class VoltageScale:
    """Turns a y into a share of the supply, going by a lane's rules. It checks their labels first."""

    def __init__(self, lane, supply, times):
        rules = sorted((line.box() for line in lane.all("line")), key=lambda box: -box.top)
        self.bottom, self.top = rules[0].top, rules[-1].top
        assert self.bottom - self.top == LANE_HEIGHT
        assert [self.share(rule.top) for rule in rules] == [0, 0.3, 0.7, 1]
        assert all(rule == (times.left, rule.top, times.right, rule.top) for rule in rules)

        volts = self.labels_beside(rules, lane, " V")
        assert volts[0].text == "0 V"
        for label, share in zip(volts[1:], [0.3, 0.7, 1]):
            assert is_to_four_digits(float(label.text.removesuffix(" V")), share * supply), label.text
        for label in volts:
            assert label.style["text-anchor"] == "end" and label.x() < times.left

        percents = self.labels_beside(rules, lane, "%")
        assert [label.text for label in percents] == ["0%", "30%", "70%", "100%"]
        for label in percents:
            assert label.style["text-anchor"] == "start" and label.x() > times.right

    @staticmethod
    def labels_beside(rules, lane, unit):
        """Returns the labels from the bottom up. Each is level with its rule, and clear of the next."""
        labels = [text for text in lane.all("text") if text.text.endswith(unit)]
        labels.sort(key=lambda label: -label.box().top)
        boxes = [label.box() for label in labels]
        assert len(boxes) == len(rules)
        for box, above in zip(boxes, boxes[1:]):
            assert above.bottom < box.top, "two voltage labels overlap"
        for box, rule in zip(boxes, rules):
            assert abs((box.top + box.bottom) / 2 - rule.top) <= 2
        return labels

    def share(self, y):
        return round((self.bottom - y) / (self.bottom - self.top), 9)


def voltages(is_free_by_quarter, hertz, time_constant):
    """Returns the share of the supply at each nanosecond."""
    result, free_for = [], 0
    for quarter, is_free in enumerate(is_free_by_quarter):
        while len(result) < (quarter + 1) * 10**9 // (4 * hertz):
            free_for = free_for + 1 if is_free else 0
            result.append(1 - math.exp(-(free_for - 1) / time_constant) if is_free else 0)
    return result + [0]


def check_curve(corners, volts):
    """Checks the corners, and also the straight lines between them, where a pulse could be missing."""
    assert corners[0][0] == 0 and corners[-1][0] == len(volts) - 1
    for time, share in corners:
        assert abs(share - volts[time]) < 0.0001
    for (start, first), (end, last) in zip(corners, corners[1:]):
        assert start < end
        for time in range(start, end):
            assert abs(first + (last - first) * (time - start) / (end - start) - volts[time]) < 0.0041


def check_lane(lane, name, volts, times, scale):
    def samples(shape):
        return [(times.time(x), scale.share(y)) for x, y in shape.points()]

    (title,) = [text.box() for text in lane.all("text") if text.text == name]
    assert scale.top < title.top and title.bottom < scale.bottom and title.left < times.left
    curve = samples(lane.one(name="curve"))
    check_curve(curve, volts)

    later = range(1, len(volts))
    for group, event, threshold, expected in [
        ("rises", "high", 0.7, [t for t in later if volts[t - 1] < 0.7 <= volts[t]]),
        ("falls", "low", 0.3, [t for t in later if volts[t - 1] > 0.3 >= volts[t]]),
    ]:
        dots = lane.one(name=group).children
        marks = [(times.time(dot.x("cx")), scale.share(dot.y("cy")), dot.text) for dot in dots]
        assert marks == [(t, threshold, f"{event} at {t} ns") for t in expected]

    band = lane.one("rect").box()
    assert (band.left, band.right) == (times.left, times.right)
    assert (scale.share(band.bottom), scale.share(band.top)) == (0.3, 0.7)

    shaded = []
    for area in lane.one(name="undefined").children:
        (start, first), *outline, (end, last) = samples(area)
        assert first == last == 0 and (outline[0][0], outline[-1][0]) == (start, end)
        assert outline == [(time, share) for time, share in curve if start <= time <= end]
        shaded += range(start, end)
    assert shaded == [t for t in later if 0.3 < volts[t] < 0.7]


def check_cell(column, bit, verdict, slot, times, clock_scale, data_scale):
    """A bit's cell is under its own stretch of time. A bad bit's reaches up behind both lanes."""
    cell, label = column.one("rect", name="").box(), column.one("text")
    assert 0 <= cell.left - times.x(slot.start) <= 1.05 and 0 <= times.x(slot.stop) - cell.right <= 1.05
    assert cell.top > data_scale.bottom if verdict == "met" else cell.top <= clock_scale.top

    assert column.name == f"bit {verdict}"
    assert label.text == (bit if verdict == "met" else f"{bit}: {verdict}")
    assert label.style["text-anchor"] == "middle" and abs(label.x() - (cell.left + cell.right) / 2) <= 0.02
    assert max(cell.top, data_scale.bottom) < label.box().top and label.box().bottom < cell.bottom


def check_window(column, start, crossing, times, clock_scale, data_scale):
    """A window lies across the data's lane alone, and a line ties its end to the clock's crossing."""
    window, tie = column.one(name="window").box(), column.one("line").box()
    assert (times.time(window.left), times.time(window.right)) == (start, crossing)
    assert clock_scale.bottom < window.top <= data_scale.top
    assert data_scale.bottom <= window.bottom < column.one("text").box().top
    assert tie.left == tie.right and times.time(tie.left) == crossing
    assert clock_scale.share(tie.top) == 0.7 and tie.bottom == window.bottom


def check_panel(page, panel, supply, bits, hertz, setup, clock_constant, data_constant):
    """Returns the verdicts that it saw."""
    times = TimeScale(page, panel)
    clock = voltages([0, 0, 1, 1] * len(bits) + [0, 0], hertz, clock_constant)
    data = voltages([0] + [int(bit) for bit in bits for _ in range(4)] + [0], hertz, data_constant)
    clock_lane, data_lane, ticks = (panel.one(name=name) for name in ["clock", "data", "ticks"])
    scales = VoltageScale(clock_lane, supply, times), VoltageScale(data_lane, supply, times)
    check_lane(clock_lane, "SCL", clock, times, scales[0])
    check_lane(data_lane, "SDA", data, times, scales[1])

    columns = [child for child in panel.children if child.name.startswith("bit ")]
    assert len(columns) == len(bits)
    for index, (bit, column) in enumerate(zip(bits, columns)):
        slot = range(index * 10**9 // hertz, (index + 1) * 10**9 // hertz)
        crossing = next((t for t in slot if clock[t] >= 0.7), None)
        if crossing is None:
            assert column.all(name="window") == column.all("line") == []
            verdict = "unclocked"
        else:
            start = max(crossing - setup, 0)
            check_window(column, start, crossing, times, *scales)
            window = data[start : crossing + 1]
            level = "1" if min(window) >= 0.7 else "0" if max(window) <= 0.3 else None
            verdict = "violated" if level is None else "met" if level == bit else "misread"
        check_cell(column, bit, verdict, slot, times, *scales)

    for heading in panel.all("text"):
        check_stacked([heading, clock_lane, data_lane, ticks])
        for column in columns:
            check_stacked([heading, column, ticks])

    # A tint is opaque, so it would hide whatever was painted before it.
    assert panel.children.index(columns[-1]) < min(map(panel.children.index, [clock_lane, data_lane]))
    assert all(column.children[0] is column.one("rect", name="") for column in columns)
    return {column.name for column in columns}


def check_stacked(parts):
    boxes = [part.box() for part in parts]
    for above, below in zip(boxes, boxes[1:]):
        assert above.bottom < below.top, f"{above} runs into {below}"


def check_page(page, bit_count):
    """The header and the panels follow one another down the page, and nothing is off it."""
    paper, *parts = page.children
    panels = page.all(name="panel")
    assert paper.box() == page.box()
    for part in parts:
        box = part.box()
        assert 0 <= box.left and box.right <= page.box().right
        assert 0 <= box.top and box.bottom <= page.box().bottom
        if part not in panels:
            check_stacked([part, panels[0]])
    check_stacked(panels)
    for panel in panels:
        times = TimeScale(page, panel)
        assert times.right - times.left == 100 * max(bit_count, 10)


seen = set()
resistances = [10, 470, 2200, 4700, 22000]
supplies = itertools.cycle([3.3, 5, 1.8, 0.001234, 1000])
for bits, hertz, setup, data_picofarads in itertools.product(
    ["0", "1011001"], [700_000, 3_400_000, 250_000_000], [0, 50, 2000], [30, 400]
):
    supply = next(supplies)
    page = draw(
        "--supply", supply, "--bits", bits, "--clock", hertz, "--setup", f"{setup}n",
        "--capacitance", "30p", "--data-capacitance", f"{data_picofarads}p", *resistances,
    )
    check_page(page, len(bits))
    panels = page.all(name="panel")
    assert len(panels) == len(resistances)
    for ohms, panel in zip(resistances, panels):
        constants = ohms * 0.03, ohms * data_picofarads / 1000
        seen |= check_panel(page, panel, supply, bits, hertz, setup, *constants)
assert len(seen) == 4, seen

for hertz, count in itertools.product([1, 7, 999, 100_000, 33_333_333, 250_000_000], [1, 9, 11, 1000]):
    page = draw("--supply", 3.3, "--bits", "1" * count, "--clock", hertz, "--capacitance", "200p", "1k")
    check_page(page, count)
