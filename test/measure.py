"""Measures a picture as a reader would, by its own ticks, rules and labels."""
from program import says

NANOSECONDS = {"ns": 1, "µs": 1e3, "ms": 1e6, "s": 1e9}
LANE_HEIGHT = 80


class TimeScale:
    """Turns an x into a time, going by a panel's ticks. It checks them and their labels first."""

    def __init__(self, page, panel):
        ticks = panel.one(name="ticks")
        axis, *marks = [line.box() for line in ticks.all("line")]
        labels = ticks.all("text")
        assert len(labels) == len(marks) >= 2 and labels[0].text == "0"
        times = [0] + [float(n) * NANOSECONDS[unit] for n, unit in (l.text.split() for l in labels[1:])]
        self.left, self.right = axis.left, axis.right
        self.pixels_per_ns = (marks[-1].left - self.left) / times[-1]

        boxes = [label.box() for label in labels]
        assert boxes[0].left >= 0 and boxes[-1].right <= page.box().right
        for box, next_box in zip(boxes, boxes[1:]):
            assert box.right + 16 <= next_box.left
        for time, mark, box in zip(times, marks, boxes):
            assert mark.left == mark.right and self.is_at(mark.left, time)
            assert mark.top == axis.top == axis.bottom and mark.bottom <= box.top <= mark.bottom + 10
            assert abs((box.left + box.right) / 2 - mark.left) <= 1.01

    def x(self, time):
        return self.left + time * self.pixels_per_ns

    def is_at(self, x, time):
        """Both the file's x and the ticks that give the scale are rounded to 0.01 pixel."""
        return abs(x - self.x(time)) <= 0.011

    def time(self, x):
        time = (x - self.left) / self.pixels_per_ns
        assert abs(time - round(time)) < 0.25, f"{time} ns is off the grid"
        return round(time)


class VoltageScale:
    """Turns a y into a share of the supply, going by a lane's rules. It checks their labels first."""

    def __init__(self, lane, supply, times):
        rules = sorted((line.box() for line in lane.all("line")), key=lambda box: -box.top)
        self.bottom, self.top = rules[0].top, rules[-1].top
        assert self.bottom - self.top == LANE_HEIGHT
        assert [self.share(rule.top) for rule in rules] == [0, 0.3, 0.7, 1]
        assert all(rule == (times.left, rule.top, times.right, rule.top) for rule in rules)

        volts = self.labels_beside(rules, lane, " V")
        assert volts[0].text == "0 V"
        for label, share in zip(volts[1:], [0.3, 0.7, 1]):
            assert says(label.text, share * supply, "V"), label.text
        for label in volts:
            assert label.style["text-anchor"] == "end" and label.x() < times.left

        percents = self.labels_beside(rules, lane, "%")
        assert [label.text for label in percents] == ["0%", "30%", "70%", "100%"]
        for label in percents:
            assert label.style["text-anchor"] == "start" and label.x() > times.right

    @staticmethod
    def labels_beside(rules, lane, unit):
        """Returns the labels from the bottom up. Each is level with its rule, and clear of the next."""
        labels = [text for text in lane.all("text") if text.text.endswith(unit)]
        labels.sort(key=lambda label: -label.box().top)
        boxes = [label.box() for label in labels]
        assert len(boxes) == len(rules)
        for box, above in zip(boxes, boxes[1:]):
            assert above.bottom < box.top, "two voltage labels overlap"
        for box, rule in zip(boxes, rules):
            assert abs((box.top + box.bottom) / 2 - rule.top) <= 2
        return labels

    def share(self, y):
        return round((self.bottom - y) / (self.bottom - self.top), 9)


def check_stacked(parts):
    boxes = [part.box() for part in parts]
    for above, below in zip(boxes, boxes[1:]):
        assert above.bottom < below.top, f"{above} runs into {below}"
