#!/usr/bin/env python3
"""Compares the time axis for each --tick with a model, and checks that nothing else changes."""
import collections
import itertools
import math
import random
import re
from fractions import Fraction

import program
import svg

UNITS = {"s": 10**9, "ms": 10**6, "µs": 10**3, "ns": 1}


def run(options):
    """Returns all that a run gives apart from its time axes and their notice, and its standard error."""
    done = program.run(f"--supply 3.3 --capacitance 200p {options}", exit_codes=[0, 3])
    rest = re.sub('<g class="ticks".*?</g>|<text class="notice".*?</text>', "", program.read_file(), flags=re.DOTALL)
    assert "ticks every" not in rest
    return (done.exit_code, done.stdout, rest), done.stderr


def label(time, step):
    unit, size = next((u, size) for u, size in UNITS.items() if Fraction(10 * step, size).denominator == 1)
    places = 0 if Fraction(step, size).denominator == 1 else 1
    text = f"{time / size:.{places}f}"
    assert Fraction(text) * size == time
    return f"{text} {unit}" if time else "0"


def model(step, bit, duration, width):
    """Returns the time from one tick to the next, and from one label to the next."""

    def series(first):
        return (first * digit * 10**power for power in itertools.count() for digit in (1, 2, 5))

    def edges(time):
        size = 7 * len(label(time, step))
        left = math.floor(Fraction(time * width, duration) + Fraction(1, 2)) - size // 2
        return left, left + size

    def fits(interval):
        pairs = itertools.pairwise(map(edges, range(0, duration + 1, interval)))
        return all(right + 16 <= left for (_, right), (left, _) in pairs)

    ticks = next(each for each in series(step) if each * width >= 2 * duration)
    if bit % ticks == 0:
        choices = (each for each in itertools.count(ticks, ticks) if bit % each == 0 or each % bit == 0)
    else:
        choices = series(ticks)
    return ticks, next(filter(fits, choices))


def check_axis(page, ticks, step, bit, duration):
    """Returns the kind of axis that it saw."""
    axis, *marks = [line.box() for line in ticks.all("line")]
    width = round(axis.right - axis.left)
    tick_interval, label_interval = model(step, bit, duration, width)
    times = range(0, duration + 1, tick_interval)
    labels = ticks.all("text")
    assert [text.text for text in labels] == [label(time, step) for time in times if time % label_interval == 0]

    boxes = [text.box() for text in labels]
    assert boxes[0].left >= 0 and boxes[-1].right <= page.box().right
    assert all(box.right + 16 <= next_box.left for box, next_box in itertools.pairwise(boxes))
    for time, mark in zip(times, sorted(marks), strict=True):
        assert mark.left == mark.right and abs(mark.left - axis.left - time * width / duration) <= 0.0051
        assert (mark.top, mark.bottom - mark.top) == (axis.top, 3 if time % label_interval else 5)
        if time % label_interval == 0:
            box = boxes[time // label_interval]
            assert abs((box.left + box.right) / 2 - mark.left) <= 1.01
    thinning = "few ticks" if tick_interval > step else "few labels" if label_interval > step else "all"
    return thinning, bit % tick_interval == 0


def check_notice(page, errors, step, duration):
    """A reader who counts divisions, going by the step or else by the notice, gets the true time."""
    panel = page.all(name="panel")[0]
    axis, *marks = [line.box() for line in panel.one(name="ticks").all("line")]
    notices = page.all(name="notice")
    assert errors == "".join(f"pullup: {notice.text}\n" for notice in notices)
    division = step
    if notices:
        (notice,) = notices
        number, unit = re.fullmatch(r"ticks every (\S+) (\S+)", notice.text).groups()
        division = int(Fraction(number) * UNITS[unit])
        assert division != step and f"{number} {unit}" == label(division, step)
        assert 0 <= notice.box().top and notice.box().bottom < panel.box().top
    assert len(marks) == duration // division + 1
    for count, mark in enumerate(sorted(marks)):
        assert abs(mark.left - axis.left - count * division * (axis.right - axis.left) / duration) <= 0.0051


chance, seen = random.Random(1), collections.Counter()
for hertz, count in itertools.product([1, 7, 100_000, 400_000, 33_333_333, 250_000_000], [1, 8, 37]):
    bit = Fraction(10**9, hertz)
    mode = "--mode fast" if hertz <= 400_000 and count != 8 else ""
    options = f"--clock {hertz} --bits {('10110' * 8)[:count]} {mode} 4k7 {chance.choice(['1k', '10k'])}"
    duration = (2 * count + 1) * 10**9 // (2 * hertz)
    steps = {1, 1000, 1250, 2500, 10**9 - 1, 10**9, duration, duration + 1}
    steps |= {round(duration / 2 ** chance.uniform(0, 11)) for _ in range(8)}
    steps |= {int(float(f"{duration / 2 ** chance.uniform(0, 7):.2g}")) for _ in range(8)}
    # These divide a bit, or only seem to if it isn't a whole number of nanoseconds.
    steps |= {int(bit) // parts for parts in range(1, 700) if int(bit) % parts == 0}
    plain, errors = run(options)
    assert errors == "" and svg.read("bus.svg").all(name="notice") == []
    for step in sorted(step for step in steps if 1 <= step <= 10**9):
        rest, errors = run(f"{options} --tick {step}n")
        assert rest == plain, (options, step)
        page = svg.read("bus.svg")
        check_notice(page, errors, step, duration)
        first, second = (panel.one(name="ticks") for panel in page.all(name="panel"))
        seen.update(check_axis(page, ticks, step, bit, duration) for ticks in [first, second])
assert len(seen) == 6 and min(seen.values()) >= 50, seen
