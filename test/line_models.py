"""Two models of a line, which share nothing with each other or with the program.

Each is told, for each quarter of a period, whether the line is free to rise. `crossing` returns when it
gets high within a bit's slot, or None. `level` returns "1" or "0" if it's steady from one nanosecond to
another, or None.
"""
import bisect
import math


class SampledLine:
    """A line as its share of the supply at each nanosecond."""

    def __init__(self, is_free_by_quarter, hertz, time_constant):
        self.volts, free_for = [], 0
        for quarter, is_free in enumerate(is_free_by_quarter):
            while len(self.volts) < (quarter + 1) * 10**9 // (4 * hertz):
                free_for = free_for + 1 if is_free else 0
                self.volts.append(1 - math.exp(-(free_for - 1) / time_constant) if is_free else 0)
        self.volts.append(0)

    def crossing(self, slot):
        return next((time for time in slot if self.volts[time] >= 0.7), None)

    def level(self, first, last):
        window = self.volts[max(first, 0) : last + 1]
        return "1" if min(window) >= 0.7 else "0" if max(window) <= 0.3 else None


class PulsedLine:
    """A line as a list of pulses, for clocks that are too slow to follow a nanosecond at a time."""

    def __init__(self, is_free_by_quarter, hertz, time_constant):
        padded = [0, *is_free_by_quarter, 0]
        edges = [q * 10**9 // (4 * hertz) for q, (a, b) in enumerate(zip(padded, padded[1:])) if a != b]
        self.pulses, self.time_constant = list(zip(edges[::2], edges[1::2])), time_constant
        self.above_low = self.spans_where(lambda share: share > 0.3)
        self.high = self.spans_where(lambda share: share >= 0.7)

    def share(self, time):
        released = next((start for start, end in self.pulses if start <= time < end), time)
        return 1 - math.exp((released - time) / self.time_constant)

    def spans_where(self, is_past):
        """Searches the curve itself, and so needs none of the program's logarithms."""
        spans = [range(start, end) for start, end in self.pulses]
        spans = [span[bisect.bisect(span, False, key=lambda t: is_past(self.share(t))) :] for span in spans]
        return [span for span in spans if span]

    def crossing(self, slot):
        return next((span.start for span in self.high if span.start in slot), None)

    def level(self, first, last):
        if any(first in span and last in span for span in self.high):
            return "1"
        return None if any(first < span.stop and span.start <= last for span in self.above_low) else "0"
