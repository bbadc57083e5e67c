#!/usr/bin/env python3
"""Measures the sheet and the key as they'd be printed, and finds what overflows or overlaps.

It uses Helvetica's real widths, and not the estimate that the program wraps its text by.
"""
import itertools
import re
from collections import namedtuple

from pages import SVG, check_each, numbers, of_class, usual_recipes, words_in

# In thousandths of an em.
REGULAR = {
    191: "'", 222: "ijl", 278: "ftI .,:!·", 333: "r-()“”", 500: "cksvxyzJ",
    556: "abdeghnopquL0123456789", 611: "FTZ", 667: "ABEKPSVXY", 722: "wCDHNRU", 778: "GOQ",
    833: "mM", 944: "W",
}
BOLD = {
    238: "'", 278: "ijlI .,·", 333: "ft:!-()", 389: "r", 500: "z“”", 556: "aceksvxyJ0123456789",
    611: "bdghnopquFLTZ", 667: "EPSVXY", 722: "ABCDHKNRU", 778: "wGOQ", 833: "M", 889: "m", 944: "W",
}
WIDTHS = {
    weight: {letter: width / 1000 for width, letters in table.items() for letter in letters}
    for weight, table in [("normal", REGULAR), ("bold", BOLD)]
}
ASCENT, DESCENT = 0.73, 0.21

# Many printers can't reach the outer 6 mm.
PRINTABLE = (23, 23, 794 - 23, 1123 - 23)


class Box(namedtuple("Box", "left top right bottom")):
    def holds(self, inner):
        across = self.left <= inner.left and inner.right <= self.right
        return across and self.top <= inner.top and inner.bottom <= self.bottom

    def meets(self, other):
        across = self.left <= other.right and other.left <= self.right
        return across and self.top <= other.bottom and other.top <= self.bottom


def around(points):
    xs, ys = zip(*points)
    return Box(min(xs), min(ys), max(xs), max(ys))


def points_of(path):
    x, y, points = 0, 0, []
    for command, arguments in re.findall(r"([A-Za-y])([^A-Za-z]*)", path):
        *first, last = numbers(arguments)
        if command == "M":
            x, y = first[-1], last
        elif command == "H":
            x = last
        elif command == "V":
            y = last
        else:
            assert command in "lq", f"can't follow {path}"
            x, y = x + first[-1], y + last
        points.append((x, y))
    return points


def text_box(node, size):
    runs = [(node.text or "", node.get("font-weight", "normal"))]
    for span in node:
        runs += [(span.text, span.get("font-weight")), (span.tail or "", runs[0][1])]
    widths = [WIDTHS[weight][letter] * size for text, weight in runs for letter in text]
    width = sum(widths[: len("".join(node.itertext()).rstrip())])
    before = {"start": 0, "middle": width / 2, "end": width}[node.get("text-anchor", "start")]
    left, y = float(node.get("x", 0)) - before, float(node.get("y", 0))
    return Box(left, y - ASCENT * size, left + width, y + DESCENT * size)


def measure(node, x=0, y=0, scale=1, size=None):
    """Yields each text, rectangle, bubble and line of descent, with its box on the paper."""
    for name, arguments in re.findall(r"(\w+)\((.*?)\)", node.get("transform", "")):
        values = [float(value) for value in arguments.split()]
        if name == "translate":
            x, y = x + values[0] * scale, y + values[1] * scale
        elif name == "scale":
            scale *= values[0]

    size, box = float(node.get("font-size", size or 0)), None
    if node.tag == SVG + "text":
        box = text_box(node, size)
    elif node.tag == SVG + "rect":
        left, top, width, height = (float(node.get(name, 0)) for name in ["x", "y", "width", "height"])
        box = Box(left, top, left + width, top + height)
    elif node.get("class") in ("outline", "descent") and node.get("d"):
        box = around(points_of(node.get("d")))

    if box:
        yield node, Box(*(start + length * scale for start, length in zip([x, y, x, y], box)))
    for child in node:
        yield from measure(child, x, y, scale, size)


def check_apart(nodes, boxes):
    for a, b in itertools.combinations(nodes, 2):
        assert not boxes[a].meets(boxes[b]), f"{words_in(a) or a.attrib} meets {words_in(b) or b.attrib}"


def check_page(page):
    assert (page.get("width"), page.get("height")) == ("210mm", "297mm"), "it isn't A4"
    assert page.get("viewBox") == "0 0 794 1123"
    boxes = dict(measure(page.find(SVG + "g")))
    for node, box in boxes.items():
        assert Box(*PRINTABLE).holds(box), f"{words_in(node) or node.attrib} is off the page"

    places = [place.find(SVG + "rect") for place in of_class(page, "place")]
    for place, shape in zip(of_class(page, "place"), places):
        for name in of_class(place, "name"):
            assert boxes[shape].holds(boxes[name]), f"{name.text} runs out of its place"

    bubbles = of_class(page, "outline")
    for remark, bubble in zip(of_class(page, "remark"), bubbles, strict=True):
        [speech] = of_class(remark, "paragraph")
        for line in speech:
            assert boxes[bubble].holds(boxes[line]), f"'{words_in(speech)}' runs out of its bubble"

    check_apart(list(page.iter(SVG + "text")), boxes)
    check_apart(places + bubbles, boxes)

    # If two couples' lines touched, a pupil couldn't tell whose child is whose.
    check_apart([line for line in of_class(page, "descent") if line in boxes], boxes)


def check(made):
    check_page(made.sheet)
    check_page(made.key)


# Its sheet has the most remarks that there can be, and is shrunk.
FULLEST = (4, "hard", 312)
check_each(check, usual_recipes() + [FULLEST])
