#!/usr/bin/env python3
"""Measures the built program's SVG as a reader would, and compares it with a model of the bus."""
import itertools
import math
import os
import subprocess
import xml.etree.ElementTree as ElementTree

SVG = "{http://www.w3.org/2000/svg}"
NANOSECONDS = {"ns": 1, "µs": 1e3, "ms": 1e6, "s": 1e9}
LANE_HEIGHT = 80


def draw(*arguments):
    command = [os.environ["PROGRAM"], "--supply", "3.3", "-o", "bus.svg", *map(str, arguments)]
    subprocess.run(command, check=True, stdout=subprocess.DEVNULL)
    return ElementTree.parse("bus.svg").getroot()


def part(element, name):
    return element.find(f"*[@class='{name}']")


def check_labels(page):
    """Checks that each tick's label is clear of the next one, and on the page."""
    panel = part(page, "panel")
    margin = float(panel.get("transform").removeprefix("translate(").split()[0])
    labels = part(panel, "ticks").findall(SVG + "text")
    boxes = [(margin + float(label.get("x")), float(label.get("textLength"))) for label in labels]
    assert len(boxes) >= 2 and boxes[0][0] >= 0 and sum(boxes[-1]) <= float(page.get("width"))
    for (left, width), (next_left, _) in zip(boxes, boxes[1:]):
        assert left + width < next_left


def time_reader(panel):
    """Returns a function from x to a time, which goes by the last tick and has to be on the grid."""
    ticks = part(panel, "ticks")
    number, unit = ticks.findall(SVG + "text")[-1].text.split()
    scale = float(number) * NANOSECONDS[unit] / float(ticks.findall(SVG + "line")[-1].get("x1"))

    def time_at(x):
        time = float(x) * scale
        assert abs(time - round(time)) < 0.25, f"{time} ns is off the grid"
        return round(time)

    return time_at


def voltages(is_free_by_quarter, hertz, time_constant):
    """Returns the share of the supply at each nanosecond."""
    result, free_for = [], 0
    for quarter, is_free in enumerate(is_free_by_quarter):
        while len(result) < (quarter + 1) * 10**9 // (4 * hertz):
            free_for = free_for + 1 if is_free else 0
            result.append(1 - math.exp(-(free_for - 1) / time_constant) if is_free else 0)
    return result + [0]


def check_lane(lane, volts, time_at):
    for point in part(lane, "curve").get("d").split():
        x, y = point.lstrip("ML").split(",")
        assert abs(1 - float(y) / LANE_HEIGHT - volts[time_at(x)]) < 0.0001

    def marks(name):
        return [(time_at(dot.get("cx")), float(dot.get("cy"))) for dot in part(lane, name)]

    times = range(1, len(volts))
    assert marks("rises") == [(t, 24) for t in times if volts[t - 1] < 0.7 <= volts[t]]
    assert marks("falls") == [(t, 56) for t in times if volts[t - 1] > 0.3 >= volts[t]]

    shaded = []
    for area in part(lane, "undefined"):
        corners = [time_at(point.split(",")[0]) for point in area.get("points").split()]
        shaded += range(min(corners), max(corners))
    assert shaded == [t for t in times if 0.3 < volts[t] < 0.7]


def check_panel(panel, bits, hertz, setup, clock_constant, data_constant):
    """Returns the verdicts that it saw."""
    time_at = time_reader(panel)
    clock = voltages([0, 0, 1, 1] * len(bits) + [0, 0], hertz, clock_constant)
    data = voltages([0] + [int(bit) for bit in bits for _ in range(4)] + [0], hertz, data_constant)
    check_lane(part(panel, "clock"), clock, time_at)
    check_lane(part(panel, "data"), data, time_at)

    columns = [child for child in panel if child.get("class", "").startswith("bit ")]
    assert len(columns) == len(bits)
    for index, (bit, column) in enumerate(zip(bits, columns)):
        slot = range(index * 10**9 // hertz, (index + 1) * 10**9 // hertz)
        crossing = next((t for t in slot if clock[t] >= 0.7), None)
        box = part(column, "window")
        if crossing is None:
            assert box is None
            verdict = "unclocked"
        else:
            start, left = max(crossing - setup, 0), float(box.get("x"))
            assert (time_at(left), time_at(left + float(box.get("width")))) == (start, crossing)
            window = data[start : crossing + 1]
            level = "1" if min(window) >= 0.7 else "0" if max(window) <= 0.3 else None
            verdict = "violated" if level is None else "met" if level == bit else "misread"
        assert column.get("class") == f"bit {verdict}"
        assert column.find(SVG + "text").text == (bit if verdict == "met" else f"{bit}: {verdict}")
    return {column.get("class") for column in columns}


seen = set()
resistances = [10, 470, 2200, 4700, 22000]
for bits, hertz, setup, data_picofarads in itertools.product(
    ["0", "1011001"], [700_000, 3_400_000, 250_000_000], [0, 50, 2000], [30, 400]
):
    page = draw(
        "--bits", bits, "--clock", hertz, "--setup", f"{setup}n",
        "--capacitance", "30p", "--data-capacitance", f"{data_picofarads}p", *resistances,
    )
    check_labels(page)
    panels = page.findall("*[@class='panel']")
    assert len(panels) == len(resistances)
    for ohms, panel in zip(resistances, panels):
        seen |= check_panel(panel, bits, hertz, setup, ohms * 0.03, ohms * data_picofarads / 1000)
assert len(seen) == 4, seen

for hertz, count in itertools.product([1, 7, 999, 100_000, 33_333_333, 250_000_000], [1, 9, 1000]):
    check_labels(draw("--bits", "1" * count, "--clock", hertz, "--capacitance", "200p", "1k"))
