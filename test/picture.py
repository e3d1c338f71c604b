#!/usr/bin/env python3
"""Reads the built program's SVG and table as a person would, and compares both with a model."""
import bisect
import collections
import itertools
import math

import program
import svg
from program import says

NANOSECONDS = {"ns": 1, "µs": 1e3, "ms": 1e6, "s": 1e9}
LANE_HEIGHT = 80

# `setup` is in nanoseconds, and the loads are in picofarads.
Bus = collections.namedtuple("Bus", "supply bits hertz setup clock_load data_load")
Row = collections.namedtuple("Row", "resistance line rise slew high_after outcome", defaults=[""])


def draw(bus, resistances, options=""):
    """Returns the picture, and the rows of the first table."""
    printed = program.run(
        f"--supply {bus.supply} --bits {bus.bits} --clock {bus.hertz} --setup {bus.setup}n "
        f"--capacitance {bus.clock_load}p --data-capacitance {bus.data_load}p "
        f"{options} {' '.join(map(str, resistances))}"
    ).stdout
    rows = program.table_rows(printed.split("\n\n")[0])
    return svg.read("bus.svg"), [Row("", *cells) if cells[0] == "data" else Row(*cells) for cells in rows]


class TimeScale:
    """Turns an x into a time, going by a panel's ticks. It checks them and their labels first."""

    def __init__(self, page, panel):
        ticks = panel.one(name="ticks")
        axis, *marks = [line.box() for line in ticks.all("line")]
        labels = ticks.all("text")
        assert len(labels) == len(marks) >= 2 and labels[0].text == "0"
        times = [0] + [float(n) * NANOSECONDS[unit] for n, unit in (l.text.split() for l in labels[1:])]
        self.left, self.right = axis.left, axis.right
        self.pixels_per_ns = (marks[-1].left - self.left) / times[-1]

        boxes = [label.box() for label in labels]
        assert boxes[0].left >= 0 and boxes[-1].right <= page.box().right
        for box, next_box in zip(boxes, boxes[1:]):
            assert box.right + 16 <= next_box.left
        for time, mark, box in zip(times, marks, boxes):
            assert mark.left == mark.right and self.is_at(mark.left, time)
            assert mark.top == axis.top == axis.bottom and mark.bottom <= box.top <= mark.bottom + 10
            assert abs((box.left + box.right) / 2 - mark.left) <= 1.01

    def x(self, time):
        return self.left + time * self.pixels_per_ns

    def is_at(self, x, time):
        """Both the file's x and the ticks that give the scale are rounded to 0.01 pixel."""
        return abs(x - self.x(time)) <= 0.011

    def time(self, x):
        time = (x - self.left) / self.pixels_per_ns
        assert abs(time - round(time)) < 0.25, f"{time} ns is off the grid"
        return round(time)


class VoltageScale:
    """Turns a y into a share of the supply, going by a lane's rules. It checks their labels first."""

    def __init__(self, lane, supply, times):
        rules = sorted((line.box() for line in lane.all("line")), key=lambda box: -box.top)
        self.bottom, self.top = rules[0].top, rules[-1].top
        assert self.bottom - self.top == LANE_HEIGHT
        assert [self.share(rule.top) for rule in rules] == [0, 0.3, 0.7, 1]
        assert all(rule == (times.left, rule.top, times.right, rule.top) for rule in rules)

        volts = self.labels_beside(rules, lane, " V")
        assert volts[0].text == "0 V"
        for label, share in zip(volts[1:], [0.3, 0.7, 1]):
            assert says(label.text, share * supply, "V"), label.text
        for label in volts:
            assert label.style["text-anchor"] == "end" and label.x() < times.left

        percents = self.labels_beside(rules, lane, "%")
        assert [label.text for label in percents] == ["0%", "30%", "70%", "100%"]
        for label in percents:
            assert label.style["text-anchor"] == "start" and label.x() > times.right

    @staticmethod
    def labels_beside(rules, lane, unit):
        """Returns the labels from the bottom up. Each is level with its rule, and clear of the next."""
        labels = [text for text in lane.all("text") if text.text.endswith(unit)]
        labels.sort(key=lambda label: -label.box().top)
        boxes = [label.box() for label in labels]
        assert len(boxes) == len(rules)
        for box, above in zip(boxes, boxes[1:]):
            assert above.bottom < box.top, "two voltage labels overlap"
        for box, rule in zip(boxes, rules):
            assert abs((box.top + box.bottom) / 2 - rule.top) <= 2
        return labels

    def share(self, y):
        return round((self.bottom - y) / (self.bottom - self.top), 9)


class SampledLine:
    """A line as its share of the supply at each nanosecond."""

    def __init__(self, is_free_by_quarter, hertz, time_constant):
        self.volts, free_for = [], 0
        for quarter, is_free in enumerate(is_free_by_quarter):
            while len(self.volts) < (quarter + 1) * 10**9 // (4 * hertz):
                free_for = free_for + 1 if is_free else 0
                self.volts.append(1 - math.exp(-(free_for - 1) / time_constant) if is_free else 0)
        self.volts.append(0)

    def crossing(self, slot):
        return next((time for time in slot if self.volts[time] >= 0.7), None)

    def level(self, first, last):
        window = self.volts[max(first, 0) : last + 1]
        return "1" if min(window) >= 0.7 else "0" if max(window) <= 0.3 else None


def check_curve(corners, volts):
    """Checks the corners, and also the straight lines between them, where a pulse could be missing."""
    assert corners[0][0] == 0 and corners[-1][0] == len(volts) - 1
    for time, share in corners:
        assert abs(share - volts[time]) < 0.0001
    for (start, first), (end, last) in zip(corners, corners[1:]):
        assert start < end
        for time in range(start, end):
            assert abs(first + (last - first) * (time - start) / (end - start) - volts[time]) < 0.0041


def check_fast_lane(lane, line, times, scale):
    def samples(shape):
        return [(times.time(x), scale.share(y)) for x, y in shape.points()]

    volts, curve = line.volts, samples(lane.one(name="curve"))
    check_curve(curve, volts)

    later = range(1, len(volts))
    for group, event, threshold, expected in [
        ("rises", "high", 0.7, [t for t in later if volts[t - 1] < 0.7 <= volts[t]]),
        ("falls", "low", 0.3, [t for t in later if volts[t - 1] > 0.3 >= volts[t]]),
    ]:
        dots = lane.one(name=group).children
        marks = [(times.time(dot.x("cx")), scale.share(dot.y("cy")), dot.text) for dot in dots]
        assert marks == [(t, threshold, f"{event} at {t} ns") for t in expected]

    band = lane.one("rect").box()
    assert (band.left, band.right) == (times.left, times.right)
    assert (scale.share(band.bottom), scale.share(band.top)) == (0.3, 0.7)

    shaded = []
    for area in lane.one(name="undefined").children:
        (start, first), *outline, (end, last) = samples(area)
        assert first == last == 0 and (outline[0][0], outline[-1][0]) == (start, end)
        assert outline == [(time, share) for time, share in curve if start <= time <= end]
        shaded += range(start, end)
    assert shaded == [t for t in later if 0.3 < volts[t] < 0.7]


def check_cell(column, bit, verdict, slot, times, clock_scale, data_scale):
    """A bit's cell is under its own stretch of time. A bad bit's reaches up behind both lanes."""
    cell, label = column.one("rect", name="").box(), column.one("text")
    assert 0 <= cell.left - times.x(slot.start) <= 1.05 and 0 <= times.x(slot.stop) - cell.right <= 1.05
    assert cell.top > data_scale.bottom if verdict == "met" else cell.top <= clock_scale.top

    assert column.name == f"bit {verdict}"
    assert label.text == (bit if verdict == "met" else f"{bit}: {verdict}")
    assert label.style["text-anchor"] == "middle" and abs(label.x() - (cell.left + cell.right) / 2) <= 0.02
    assert max(cell.top, data_scale.bottom) < label.box().top and label.box().bottom < cell.bottom


class PulsedLine:
    """A line as a list of pulses, for clocks that are too slow to follow a nanosecond at a time."""

    def __init__(self, is_free_by_quarter, hertz, time_constant):
        padded = [0, *is_free_by_quarter, 0]
        edges = [q * 10**9 // (4 * hertz) for q, (a, b) in enumerate(zip(padded, padded[1:])) if a != b]
        self.pulses, self.time_constant = list(zip(edges[::2], edges[1::2])), time_constant
        self.above_low = self.spans_where(lambda share: share > 0.3)
        self.high = self.spans_where(lambda share: share >= 0.7)

    def share(self, time):
        released = next((start for start, end in self.pulses if start <= time < end), time)
        return 1 - math.exp((released - time) / self.time_constant)

    def spans_where(self, is_past):
        """Searches the curve itself, and so needs none of the program's logarithms."""
        spans = [range(start, end) for start, end in self.pulses]
        spans = [span[bisect.bisect(span, False, key=lambda t: is_past(self.share(t))) :] for span in spans]
        return [span for span in spans if span]

    def crossing(self, slot):
        return next((span.start for span in self.high if span.start in slot), None)

    def level(self, first, last):
        if any(first in span and last in span for span in self.high):
            return "1"
        return None if any(first < span.stop and span.start <= last for span in self.above_low) else "0"


def check_slow_lane(lane, line, times, scale):
    corners = lane.one(name="curve").points()
    assert (corners[0][0], corners[-1][0]) == (times.left, times.right)
    slack = 0.011 / times.pixels_per_ns + 1
    for (left, first), (right, last) in zip(corners, corners[1:]):
        assert left <= right
        steps = math.ceil(right - left) + 1
        for part in (step / steps for step in range(steps + 1)):
            time = (left + (right - left) * part - times.left) / times.pixels_per_ns
            peaks = [end - 1 for _, end in line.pulses if abs(end - time) <= slack]
            nearby = [line.share(t) for t in [time - slack, time + slack, *peaks]]
            assert min(nearby) - 0.0041 < scale.share(first + (last - first) * part) < max(nearby) + 0.0041

    for group, event, threshold, expected in [
        ("rises", "high", 0.7, [span.start for span in line.high]),
        ("falls", "low", 0.3, [span.stop for span in line.above_low]),
    ]:
        for dot, time in zip(lane.one(name=group).children, expected, strict=True):
            assert times.is_at(dot.x("cx"), time) and scale.share(dot.y("cy")) == threshold
            assert dot.text == f"{event} at {time} ns"

    gets_high = {span.stop: span.start for span in line.high}
    undefined = [range(span.start, gets_high.get(span.stop, span.stop)) for span in line.above_low]
    for area, span in zip(lane.one(name="undefined").children, filter(None, undefined), strict=True):
        (left, first), *outline, (right, last) = area.points()
        assert times.is_at(left, span.start) and times.is_at(right, span.stop)
        assert first == last == scale.bottom and (outline[0][0], outline[-1][0]) == (left, right)
        assert {corner for corner in corners if left < corner[0] < right} <= set(outline) <= set(corners)


def check_fast_window_times(window, tie, start, crossing, times):
    assert [times.time(x) for x in [window.left, window.right, tie.left]] == [start, crossing, crossing]


def check_slow_window_times(window, tie, start, crossing, times):
    assert times.is_at(window.left, start) and times.is_at(tie.left, crossing)
    assert abs(window.right - times.x(crossing)) <= 0.016  # Its width is rounded as well.


# A fast clock's picture is checked to the nanosecond. In a slow one's, an x is too coarse to tell one
# nanosecond from the next, so it's checked to about 0.01 pixel.
Method = collections.namedtuple("Method", "model check_lane check_window_times")
FAST = Method(SampledLine, check_fast_lane, check_fast_window_times)
SLOW = Method(PulsedLine, check_slow_lane, check_slow_window_times)


def check_lane_name(lane, name, times, scale):
    (title,) = [text.box() for text in lane.all("text") if text.text == name]
    assert scale.top < title.top and title.bottom < scale.bottom and title.left < times.left


def check_window_place(column, window, tie, clock_scale, data_scale):
    """A window lies across the data's lane alone, and a line ties its end to the clock's crossing."""
    assert clock_scale.bottom < window.top <= data_scale.top
    assert data_scale.bottom <= window.bottom < column.one("text").box().top
    assert tie.left == tie.right and clock_scale.share(tie.top) == 0.7 and tie.bottom == window.bottom


def check_columns(columns, bus, clock, data, times, scales, method):
    """Returns each bit's verdict, by the models of the two lines."""
    verdicts = []
    for index, (bit, column) in enumerate(zip(bus.bits, columns, strict=True)):
        slot = range(index * 10**9 // bus.hertz, (index + 1) * 10**9 // bus.hertz)
        crossing = clock.crossing(slot)
        if crossing is None:
            assert column.all(name="window") == column.all("line") == []
            verdict = "unclocked"
        else:
            window, tie = column.one(name="window").box(), column.one("line").box()
            check_window_place(column, window, tie, *scales)
            method.check_window_times(window, tie, max(crossing - bus.setup, 0), crossing, times)
            level = data.level(crossing - bus.setup, crossing)
            verdict = "violated" if level is None else "met" if level == bit else "misread"
        check_cell(column, bit, verdict, slot, times, *scales)
        verdicts.append(verdict)
    return verdicts


def check_panel(page, panel, bus, ohms, method):
    """Returns each bit's verdict, by the model."""
    clock_quarters = [0, 0, 1, 1] * len(bus.bits) + [0, 0]
    data_quarters = [0] + [int(bit) for bit in bus.bits for _ in range(4)] + [0]
    clock = method.model(clock_quarters, bus.hertz, ohms * bus.clock_load / 1000)
    data = method.model(data_quarters, bus.hertz, ohms * bus.data_load / 1000)

    times = TimeScale(page, panel)
    *lanes, ticks = (panel.one(name=name) for name in ["clock", "data", "ticks"])
    scales = [VoltageScale(lane, bus.supply, times) for lane in lanes]
    for lane, name, line, scale in zip(lanes, ["SCL", "SDA"], [clock, data], scales):
        check_lane_name(lane, name, times, scale)
        method.check_lane(lane, line, times, scale)

    columns = [child for child in panel.children if child.name.startswith("bit ")]
    for heading in panel.all("text"):
        check_stacked([heading, *lanes, ticks])
        for column in columns:
            check_stacked([heading, column, ticks])

    # A tint is opaque, so it would hide whatever was painted before it.
    assert panel.children.index(columns[-1]) < min(map(panel.children.index, lanes))
    assert all(column.children[0] is column.one("rect", name="") for column in columns)
    return check_columns(columns, bus, clock, data, times, scales, method)


def check_stacked(parts):
    boxes = [part.box() for part in parts]
    for above, below in zip(boxes, boxes[1:]):
        assert above.bottom < below.top, f"{above} runs into {below}"


def check_page(page, bit_count):
    """The header and the panels follow one another down the page, and nothing is off it."""
    paper, *parts = page.children
    panels = page.all(name="panel")
    assert paper.box() == page.box()
    for part in parts:
        box = part.box()
        assert 0 <= box.left and box.right <= page.box().right
        assert 0 <= box.top and box.bottom <= page.box().bottom
        if part not in panels:
            check_stacked([part, panels[0]])
    check_stacked(panels)
    for panel in panels:
        times = TimeScale(page, panel)
        assert times.right - times.left == 100 * max(bit_count, 10)


def check_rows(rows, bus, ohms, verdicts):
    """Compares one resistance's rows of the table with the model."""
    bad = [f"{verdicts.count(v)} {v}" for v in ["violated", "misread", "unclocked"] if v in verdicts]
    assert says(rows[0].resistance, ohms, "Ω") and rows[0].outcome == (", ".join(bad) or "setup met")
    assert [row.line for row in rows] == (["both"] if bus.clock_load == bus.data_load else ["clock", "data"])
    for row, load in zip(rows, [bus.clock_load, bus.data_load]):
        time_constant = ohms * load / 1000
        rise = time_constant * math.log(7 / 3)
        assert says(row.rise, rise / 1e9, "s") and says(row.slew, 0.4 * bus.supply / (rise / 1e3), "V/µs")
        assert row.high_after == f"{math.ceil(time_constant * math.log(10 / 3))} ns"


def check_heading(panel, rows, result):
    """A heading repeats the tables' words and figures, each for the right line."""
    edges = [f"rise {row.rise}, slew {row.slew}" for row in rows]
    if len(rows) == 2:
        edges = [f"SCL {edges[0]}", f"SDA {edges[1]}"]
    name, summary = panel.all("text", name="")
    assert (name.text, summary.text) == (rows[0].resistance, " · ".join([rows[0].outcome, *edges]))
    outcome = summary.one(name="outcome")
    assert outcome.text == rows[0].outcome
    if outcome.text == "setup met" and result not in (None, "ok"):
        assert outcome.style["fill"] == panel.style["fill"] and svg.hue(panel.style["fill"]) != "green"
    else:
        assert svg.hue(outcome.style["fill"]) == ("green" if outcome.text == "setup met" else "red")

    results = [(text.text, svg.hue(text.style["fill"])) for text in panel.all(name="result")]
    assert results == ([(result, "green" if result == "ok" else "red")] if result else [])
    if result:
        check_stacked([panel.one("line"), panel.one(name="result"), summary])


def check_header(page, bus):
    """The header's rows go down the page to the legend, and the second describes the bus."""
    check_stacked([*page.all("text"), page.all("g", name="")[0]])
    supply, loads, rate, setup = page.all("text")[1].text.split(" · ")
    assert says(supply, bus.supply, "V supply") and says(rate, bus.hertz, "Hz clock")
    assert setup == f"{bus.setup} ns setup window"
    if bus.clock_load == bus.data_load:
        assert says(loads, bus.clock_load * 1e-12, "F on each line")
    else:
        clock, data = loads.split(", ")
        assert says(clock, bus.clock_load * 1e-12, "F on SCL")
        assert says(data, bus.data_load * 1e-12, "F on SDA")


def check_colors(page):
    """Each mark can be seen, and looks like the legend's key for what it means."""
    keys = {key.one("text").text: key.children[0].style["fill"] for key in page.all("g", name="")}
    paper, amber = page.children[0].style["fill"], keys["undefined level"]
    of_verdict = {
        "bit met": keys["setup window met"],
        "bit violated": keys["setup window violated"],
        "bit misread": keys["misread: steady, but wrong"],
        "bit unclocked": keys["unclocked: SCL never high"],
    }
    assert svg.hue(amber) == "amber"
    assert list(map(svg.hue, of_verdict.values())) == ["green", "red", "purple", "blue"]
    assert keys["high from here"] not in ("none", paper) and keys["low from here"] == "none"
    for shape in page.shapes():
        if shape.tag == "text":
            assert svg.is_dark(shape.style["fill"]) and shape.opacity == 1
        if shape.tag in ("line", "path"):
            assert shape.style["stroke"] not in ("none", paper) and shape.opacity == 1
            assert float(shape.style["stroke-width"]) >= 1

    for panel in page.all(name="panel"):
        for name, color in of_verdict.items():
            for column in panel.all(name=name):
                cell, *marks = column.children
                assert svg.hue(cell.style["fill"]) == svg.hue(color) and not svg.is_dark(cell.style["fill"])
                assert all(mark.style["fill"] == color and mark.opacity >= 0.5 for mark in marks)
        for lane in [panel.one(name="clock"), panel.one(name="data")]:
            curve, band, areas = lane.one(name="curve"), lane.one("rect"), lane.one(name="undefined")
            ink = curve.style["stroke"]
            assert curve.style["fill"] == "none" and svg.is_dark(ink)
            # A setup window has to show through both of these.
            assert band.style["fill"] == amber and 0.05 <= band.opacity <= 0.2
            assert all(area.style["fill"] == amber and 0.3 <= area.opacity <= 0.7 for area in areas.children)
            for group, look in [("rises", (ink, "none")), ("falls", (paper, ink))]:
                for dot in lane.one(name=group).children:
                    assert (dot.style["fill"], dot.style["stroke"]) == look
                    assert dot.number("r") >= 2 and dot.opacity == 1


def check_bus(bus, resistances, method=FAST, options="", results=None):
    """Returns the verdicts that it saw. If the options have a mode, `results` has each resistance's."""
    page, table = draw(bus, resistances, options)
    check_page(page, len(bus.bits))
    check_header(page, bus)
    check_colors(page)

    panels, seen = page.all(name="panel"), set()
    rows_each = 1 if bus.clock_load == bus.data_load else 2
    assert len(panels) == len(resistances) and len(table) == rows_each * len(resistances)
    for index, (ohms, panel) in enumerate(zip(resistances, panels)):
        rows = table[index * rows_each : (index + 1) * rows_each]
        verdicts = check_panel(page, panel, bus, ohms, method)
        check_rows(rows, bus, ohms, verdicts)
        check_heading(panel, rows, results[ohms] if results else None)
        seen.update(verdicts)
    return seen


seen = set()
supplies = itertools.cycle([3.3, 5, 1.8, 0.001234, 1000])
for bits, hertz, setup, data_load in itertools.product(
    ["0", "1011001"], [700_000, 3_400_000, 250_000_000], [0, 50, 2000], [30, 400]
):
    seen |= check_bus(Bus(next(supplies), bits, hertz, setup, 30, data_load), [10, 470, 2200, 4700, 22000])
assert len(seen) == 4, seen

# The data is the quicker line, and the resistances are out of order, with one given twice.
check_bus(Bus(3.3, "110100111010", 3_400_000, 10, 400, 30), [4700, 100, 4700, 330])

# The clock's pulses are 2 or 3 ns long, so only some of them get high.
assert check_bus(Bus(3.3, "1011001", 230_000_000, 1, 10, 30), [100]) == {"met", "violated", "unclocked"}

# I²C's usual rates, and slower ones. The resistances go from a sheer edge to one that never gets high.
for hertz, setup in [(400_000, 100), (100_000, 250), (9_999, 30_000), (7, 250), (1, 10**9)]:
    resistances = [round(share * 10**9 / hertz) for share in [0.001, 0.03, 0.1, 0.2, 0.9]]
    buses = [Bus(3.3, "10111001", hertz, setup, 500, data_load) for data_load in [70, 500, 15_000]]
    seen = set().union(*(check_bus(bus, resistances, SLOW) for bus in buses))
    assert seen >= {"met", "violated", "unclocked"} and ("misread" in seen or hertz == 1), (hertz, seen)

for hertz, count in itertools.product([1, 7, 999, 100_000, 33_333_333, 250_000_000], [1, 9, 11, 1000]):
    bus = Bus(3.3, "1" * count, hertz, 100, 200, 200)
    page, _ = draw(bus, [1000])
    check_page(page, count)
    check_header(page, bus)

# A mode moves things down the page and adds each result, but the waveforms stay nominal.
bus = Bus(3.3, "10110010", 400_000, 100, 200, 250)
results = {100: "fails sink", 1300: "ok", 2200: "fails rise", 10_000: "fails rise, high, bits"}
check_bus(bus, list(results), SLOW, "--mode fast --tolerance 5", results)
