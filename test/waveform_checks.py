"""Compares a panel's curves, marks, shading, cells and setup windows with a model of each line."""
import collections
import math

from line_models import PulsedLine, SampledLine
from measure import TimeScale, VoltageScale, check_stacked


def check_curve(corners, volts):
    """Checks the corners, and also the straight lines between them, where a pulse could be missing."""
    assert corners[0][0] == 0 and corners[-1][0] == len(volts) - 1
    for time, share in corners:
        assert abs(share - volts[time]) < 0.0001
    for (start, first), (end, last) in zip(corners, corners[1:]):
        assert start < end
        for time in range(start, end):
            assert abs(first + (last - first) * (time - start) / (end - start) - volts[time]) < 0.0041


def check_fast_lane(lane, line, times, scale):
    def samples(shape):
        return [(times.time(x), scale.share(y)) for x, y in shape.points()]

    volts, curve = line.volts, samples(lane.one(name="curve"))
    check_curve(curve, volts)

    later = range(1, len(volts))
    for group, event, threshold, expected in [
        ("rises", "high", 0.7, [t for t in later if volts[t - 1] < 0.7 <= volts[t]]),
        ("falls", "low", 0.3, [t for t in later if volts[t - 1] > 0.3 >= volts[t]]),
    ]:
        dots = lane.one(name=group).children
        marks = [(times.time(dot.x("cx")), scale.share(dot.y("cy")), dot.text) for dot in dots]
        assert marks == [(t, threshold, f"{event} at {t} ns") for t in expected]

    band = lane.one("rect").box()
    assert (band.left, band.right) == (times.left, times.right)
    assert (scale.share(band.bottom), scale.share(band.top)) == (0.3, 0.7)

    shaded = []
    for area in lane.one(name="undefined").children:
        (start, first), *outline, (end, last) = samples(area)
        assert first == last == 0 and (outline[0][0], outline[-1][0]) == (start, end)
        assert outline == [(time, share) for time, share in curve if start <= time <= end]
        shaded += range(start, end)
    assert shaded == [t for t in later if 0.3 < volts[t] < 0.7]


def check_slow_lane(lane, line, times, scale):
    corners = lane.one(name="curve").points()
    assert (corners[0][0], corners[-1][0]) == (times.left, times.right)
    slack = 0.011 / times.pixels_per_ns + 1
    for (left, first), (right, last) in zip(corners, corners[1:]):
        assert left <= right
        steps = math.ceil(right - left) + 1
        for part in (step / steps for step in range(steps + 1)):
            time = (left + (right - left) * part - times.left) / times.pixels_per_ns
            peaks = [end - 1 for _, end in line.pulses if abs(end - time) <= slack]
            nearby = [line.share(t) for t in [time - slack, time + slack, *peaks]]
            assert min(nearby) - 0.0041 < scale.share(first + (last - first) * part) < max(nearby) + 0.0041

    for group, event, threshold, expected in [
        ("rises", "high", 0.7, [span.start for span in line.high]),
        ("falls", "low", 0.3, [span.stop for span in line.above_low]),
    ]:
        for dot, time in zip(lane.one(name=group).children, expected, strict=True):
            assert times.is_at(dot.x("cx"), time) and scale.share(dot.y("cy")) == threshold
            assert dot.text == f"{event} at {time} ns"

    gets_high = {span.stop: span.start for span in line.high}
    undefined = [range(span.start, gets_high.get(span.stop, span.stop)) for span in line.above_low]
    for area, span in zip(lane.one(name="undefined").children, filter(None, undefined), strict=True):
        (left, first), *outline, (right, last) = area.points()
        assert times.is_at(left, span.start) and times.is_at(right, span.stop)
        assert first == last == scale.bottom and (outline[0][0], outline[-1][0]) == (left, right)
        assert {corner for corner in corners if left < corner[0] < right} <= set(outline) <= set(corners)


def check_fast_window_times(window, tie, start, crossing, times):
    assert [times.time(x) for x in [window.left, window.right, tie.left]] == [start, crossing, crossing]


def check_slow_window_times(window, tie, start, crossing, times):
    assert times.is_at(window.left, start) and times.is_at(tie.left, crossing)
    assert abs(window.right - times.x(crossing)) <= 0.016  # Its width is rounded as well.


# A fast clock's picture is checked to the nanosecond. In a slow one's, an x is too coarse to tell one
# nanosecond from the next, so it's checked to about 0.01 pixel.
Method = collections.namedtuple("Method", "model check_lane check_window_times")
FAST = Method(SampledLine, check_fast_lane, check_fast_window_times)
SLOW = Method(PulsedLine, check_slow_lane, check_slow_window_times)


def check_lane_name(lane, name, times, scale):
    (title,) = [text.box() for text in lane.all("text") if text.text == name]
    assert scale.top < title.top and title.bottom < scale.bottom and title.left < times.left


def check_cell(column, bit, verdict, slot, times, clock_scale, data_scale):
    """A bit's cell is under its own stretch of time. A bad bit's reaches up behind both lanes."""
    cell, label = column.one("rect", name="").box(), column.one("text")
    assert 0 <= cell.left - times.x(slot.start) <= 1.05 and 0 <= times.x(slot.stop) - cell.right <= 1.05
    assert cell.top > data_scale.bottom if verdict == "met" else cell.top <= clock_scale.top

    assert column.name == f"bit {verdict}"
    assert label.text == (bit if verdict == "met" else f"{bit}: {verdict}")
    assert label.style["text-anchor"] == "middle" and abs(label.x() - (cell.left + cell.right) / 2) <= 0.02
    assert max(cell.top, data_scale.bottom) < label.box().top and label.box().bottom < cell.bottom


def check_window_place(column, window, tie, clock_scale, data_scale):
    """A window lies across the data's lane alone, and a line ties its end to the clock's crossing."""
    assert clock_scale.bottom < window.top <= data_scale.top
    assert data_scale.bottom <= window.bottom < column.one("text").box().top
    assert tie.left == tie.right and clock_scale.share(tie.top) == 0.7 and tie.bottom == window.bottom


def check_columns(columns, bus, clock, data, times, scales, method):
    """Returns each bit's verdict, by the models of the two lines."""
    verdicts = []
    for index, (bit, column) in enumerate(zip(bus.bits, columns, strict=True)):
        slot = range(index * 10**9 // bus.hertz, (index + 1) * 10**9 // bus.hertz)
        crossing = clock.crossing(slot)
        if crossing is None:
            assert column.all(name="window") == column.all("line") == []
            verdict = "unclocked"
        else:
            window, tie = column.one(name="window").box(), column.one("line").box()
            check_window_place(column, window, tie, *scales)
            method.check_window_times(window, tie, max(crossing - bus.setup, 0), crossing, times)
            level = data.level(crossing - bus.setup, crossing)
            verdict = "violated" if level is None else "met" if level == bit else "misread"
        check_cell(column, bit, verdict, slot, times, *scales)
        verdicts.append(verdict)
    return verdicts


def check_panel(page, panel, bus, ohms, method):
    """Returns each bit's verdict, by the model."""
    clock_quarters = [0, 0, 1, 1] * len(bus.bits) + [0, 0]
    data_quarters = [0] + [int(bit) for bit in bus.bits for _ in range(4)] + [0]
    clock = method.model(clock_quarters, bus.hertz, ohms * bus.clock_load / 1000)
    data = method.model(data_quarters, bus.hertz, ohms * bus.data_load / 1000)

    times = TimeScale(page, panel)
    *lanes, ticks = (panel.one(name=name) for name in ["clock", "data", "ticks"])
    scales = [VoltageScale(lane, bus.supply, times) for lane in lanes]
    for lane, name, line, scale in zip(lanes, ["SCL", "SDA"], [clock, data], scales):
        check_lane_name(lane, name, times, scale)
        method.check_lane(lane, line, times, scale)

    columns = [child for child in panel.children if child.name.startswith("bit ")]
    for heading in panel.all("text"):
        check_stacked([heading, *lanes, ticks])
        for column in columns:
            check_stacked([heading, column, ticks])

    # A tint is opaque, so it would hide whatever was painted before it.
    assert panel.children.index(columns[-1]) < min(map(panel.children.index, lanes))
    assert all(column.children[0] is column.one("rect", name="") for column in columns)
    return check_columns(columns, bus, clock, data, times, scales, method)
