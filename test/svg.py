"""Reads an SVG as a viewer would: in page coordinates, and with the styles that are inherited."""
import collections
import colorsys
import re
import xml.etree.ElementTree as ElementTree

Box = collections.namedtuple("Box", "left top right bottom")

DEFAULT_STYLE = {
    "fill": "#000000", "stroke": "none", "stroke-width": "1", "font-size": "16", "text-anchor": "start",
}

# Any other attribute, such as `style` or `display`, could move or hide a shape unnoticed.
KNOWN_ATTRIBUTES = set(DEFAULT_STYLE) | set(
    "class transform opacity viewBox x y dy width height rx x1 x2 y1 y2 cx cy r d points "
    "font-family font-weight textLength lengthAdjust stroke-dasharray stroke-linejoin".split()
)


def read(path):
    page = Element(ElementTree.parse(path).getroot())
    assert page.attributes["viewBox"] == f"0 0 {page.number('width'):.0f} {page.number('height'):.0f}"
    return page


class Element:
    def __init__(self, node, origin=(0, 0), style=DEFAULT_STYLE, opacity=1):
        assert set(node.attrib) <= KNOWN_ATTRIBUTES, node.attrib
        self.attributes = node.attrib
        self.tag = node.tag.removeprefix("{http://www.w3.org/2000/svg}")
        self.name = node.get("class", "")
        self.text = "".join(node.itertext())
        self.style = {key: node.get(key, inherited) for key, inherited in style.items()}
        self.opacity = opacity * float(node.get("opacity", 1))
        shift = re.fullmatch(r"translate\((\S+) (\S+)\)", node.get("transform", "translate(0 0)"))
        self.origin = (origin[0] + float(shift[1]), origin[1] + float(shift[2]))
        self.children = [Element(child, self.origin, self.style, self.opacity) for child in node]

    def all(self, tag=None, name=None):
        """Returns the children that have this tag, or this class, or both."""
        return [
            child for child in self.children if tag in (None, child.tag) and name in (None, child.name)
        ]

    def one(self, tag=None, name=None):
        (child,) = self.all(tag, name)
        return child

    def shapes(self):
        """Returns all that's drawn, in the order that it's painted."""
        if self.tag not in ("svg", "g"):
            return [self]
        return [shape for child in self.children for shape in child.shapes()]

    def number(self, key):
        return float(self.attributes.get(key, 0))

    def x(self, key="x"):
        return self.origin[0] + self.number(key)

    def y(self, key="y"):
        return self.origin[1] + self.number(key)

    def points(self):
        """Returns the corners of a polygon, or of a path of straight lines."""
        words = self.attributes["d" if self.tag == "path" else "points"].split()
        if self.tag == "path":
            words = [words[0].removeprefix("M")] + [word.removeprefix("L") for word in words[1:]]
        pairs = [word.split(",") for word in words]
        return [(self.origin[0] + float(x), self.origin[1] + float(y)) for x, y in pairs]

    def box(self):
        """A text's box is as tall as its font. It has no width unless the file gives it one."""
        if self.tag == "text":
            size = float(self.style["font-size"])
            bottom = self.y() + self.number("dy") + 0.2 * size
            width = self.number("textLength")
            left = self.x() - width * {"start": 0, "middle": 0.5, "end": 1}[self.style["text-anchor"]]
            return Box(left, bottom - size, left + width, bottom)
        if self.tag == "line":
            return around([(self.x("x1"), self.y("y1")), (self.x("x2"), self.y("y2"))])
        if self.tag == "circle":
            x, y, radius = self.x("cx"), self.y("cy"), self.number("r")
            return Box(x - radius, y - radius, x + radius, y + radius)
        if self.tag in ("path", "polygon"):
            return around(self.points())
        if self.tag == "g":
            boxes = [shape.box() for shape in self.shapes()]
            return around([corner for box in boxes for corner in (box[:2], box[2:])])
        assert self.tag in ("rect", "svg"), self.tag
        return Box(self.x(), self.y(), self.x() + self.number("width"), self.y() + self.number("height"))


def around(points):
    xs, ys = zip(*points)
    return Box(min(xs), min(ys), max(xs), max(ys))


def channels(color):
    return [byte / 255 for byte in bytes.fromhex(color.removeprefix("#"))]


def hue(color):
    """Returns the word that a reader would use for a color such as #d11a2a."""
    turn, _, saturation = colorsys.rgb_to_hls(*channels(color))
    ends = {20: "red", 70: "amber", 165: "green", 260: "blue", 330: "purple", 360: "red"}
    return next(word for end, word in ends.items() if turn * 360 < end) if saturation > 0 else "gray"


def is_dark(color):
    return sum(channels(color)) / 3 < 0.6
