"""Checks what's around the waveforms: the page's layout, its words and its colors, and the table."""
import math

import svg
from measure import TimeScale, check_stacked
from program import says


def check_page(page, bit_count):
    """The header and the panels follow one another down the page, and nothing is off it."""
    paper, *parts = page.children
    panels = page.all(name="panel")
    assert paper.box() == page.box()
    for part in parts:
        box = part.box()
        assert 0 <= box.left and box.right <= page.box().right
        assert 0 <= box.top and box.bottom <= page.box().bottom
        if part not in panels:
            check_stacked([part, panels[0]])
    check_stacked(panels)
    for panel in panels:
        times = TimeScale(page, panel)
        assert times.right - times.left == 100 * max(bit_count, 10)


def check_header(page, bus):
    """The header's rows go down the page to the legend, and the second describes the bus."""
    check_stacked([*page.all("text"), page.all("g", name="")[0]])
    supply, loads, rate, setup = page.all("text")[1].text.split(" · ")
    assert says(supply, bus.supply, "V supply") and says(rate, bus.hertz, "Hz clock")
    assert setup == f"{bus.setup} ns setup window"
    if bus.clock_load == bus.data_load:
        assert says(loads, bus.clock_load * 1e-12, "F on each line")
    else:
        clock, data = loads.split(", ")
        assert says(clock, bus.clock_load * 1e-12, "F on SCL")
        assert says(data, bus.data_load * 1e-12, "F on SDA")


def check_rows(rows, bus, ohms, verdicts):
    """Compares one resistance's rows of the table with the model."""
    bad = [f"{verdicts.count(v)} {v}" for v in ["violated", "misread", "unclocked"] if v in verdicts]
    assert says(rows[0].resistance, ohms, "Ω") and rows[0].outcome == (", ".join(bad) or "setup met")
    assert [row.line for row in rows] == (["both"] if bus.clock_load == bus.data_load else ["clock", "data"])
    for row, load in zip(rows, [bus.clock_load, bus.data_load]):
        time_constant = ohms * load / 1000
        rise = time_constant * math.log(7 / 3)
        assert says(row.rise, rise / 1e9, "s") and says(row.slew, 0.4 * bus.supply / (rise / 1e3), "V/µs")
        assert row.high_after == f"{math.ceil(time_constant * math.log(10 / 3))} ns"


def check_heading(panel, rows, result):
    """A heading repeats the tables' words and figures, each for the right line."""
    edges = [f"rise {row.rise}, slew {row.slew}" for row in rows]
    if len(rows) == 2:
        edges = [f"SCL {edges[0]}", f"SDA {edges[1]}"]
    name, summary = panel.all("text", name="")
    assert (name.text, summary.text) == (rows[0].resistance, " · ".join([rows[0].outcome, *edges]))
    outcome = summary.one(name="outcome")
    assert outcome.text == rows[0].outcome
    if outcome.text == "setup met" and result not in (None, "ok"):
        assert outcome.style["fill"] == panel.style["fill"] and svg.hue(panel.style["fill"]) != "green"
    else:
        assert svg.hue(outcome.style["fill"]) == ("green" if outcome.text == "setup met" else "red")

    results = [(text.text, svg.hue(text.style["fill"])) for text in panel.all(name="result")]
    assert results == ([(result, "green" if result == "ok" else "red")] if result else [])
    if result:
        check_stacked([panel.one("line"), panel.one(name="result"), summary])


def check_colors(page):
    """Each mark can be seen, and looks like the legend's key for what it means."""
    keys = {key.one("text").text: key.children[0].style["fill"] for key in page.all("g", name="")}
    paper, amber = page.children[0].style["fill"], keys["undefined level"]
    of_verdict = {
        "bit met": keys["setup window met"],
        "bit violated": keys["setup window violated"],
        "bit misread": keys["misread: steady, but wrong"],
        "bit unclocked": keys["unclocked: SCL never high"],
    }
    assert svg.hue(amber) == "amber"
    assert list(map(svg.hue, of_verdict.values())) == ["green", "red", "purple", "blue"]
    assert keys["high from here"] not in ("none", paper) and keys["low from here"] == "none"
    for shape in page.shapes():
        if shape.tag == "text":
            assert svg.is_dark(shape.style["fill"]) and shape.opacity == 1
        if shape.tag in ("line", "path"):
            assert shape.style["stroke"] not in ("none", paper) and shape.opacity == 1
            assert float(shape.style["stroke-width"]) >= 1

    for panel in page.all(name="panel"):
        for name, color in of_verdict.items():
            for column in panel.all(name=name):
                cell, *marks = column.children
                assert svg.hue(cell.style["fill"]) == svg.hue(color) and not svg.is_dark(cell.style["fill"])
                assert all(mark.style["fill"] == color and mark.opacity >= 0.5 for mark in marks)
        for lane in [panel.one(name="clock"), panel.one(name="data")]:
            curve, band, areas = lane.one(name="curve"), lane.one("rect"), lane.one(name="undefined")
            ink = curve.style["stroke"]
            assert curve.style["fill"] == "none" and svg.is_dark(ink)
            # A setup window has to show through both of these.
            assert band.style["fill"] == amber and 0.05 <= band.opacity <= 0.2
            assert all(area.style["fill"] == amber and 0.3 <= area.opacity <= 0.7 for area in areas.children)
            for group, look in [("rises", (ink, "none")), ("falls", (paper, ink))]:
                for dot in lane.one(name=group).children:
                    assert (dot.style["fill"], dot.style["stroke"]) == look
                    assert dot.number("r") >= 2 and dot.opacity == 1
