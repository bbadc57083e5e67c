#!/usr/bin/env python3
"""Measures the sheet and the key as they'd be printed, and finds what overflows or overlaps.

It uses Helvetica's real widths, and not the estimate that the program wraps its text by. So it
refuses a page that asks for another font, or for anything else that it can't measure.
"""
import copy
import itertools
import math
import re
from collections import namedtuple
from xml.etree.ElementTree import SubElement

from pages import CROWDED, LONG_NAMES, SVG, check_each, make, numbers, of_class, sex_of, usual_recipes, words_in

# In thousandths of an em.
REGULAR = {
    191: "'", 222: "ijl", 278: "ftI .,:!·", 333: "r-()“”", 500: "cksvxyzJ",
    556: "abdeghnopquL0123456789", 611: "FTZ", 667: "ABEKPSVXY", 722: "wCDHNRU", 778: "GOQ",
    833: "mM", 944: "W",
}
BOLD = {
    238: "'", 278: "ijlI .,·", 333: "ft:!-()", 389: "r", 500: "z“”", 556: "aceksvxyJ0123456789",
    611: "bdghnopquFLTZ", 667: "EPSVXY", 722: "ABCDHKNRU", 778: "wGOQ", 833: "M", 889: "m", 944: "W",
}
REGULAR_FOREIGN = {
    278: "íîïÍÎÏ\xa0", 333: "¡", 500: "çÿ", 556: "áàâéèêëñóôúùûü«»", 667: "ÁÀÂÉÈÊËŸ", 722: "ÇÑÚÙÛÜ",
    778: "ÓÔ", 889: "æ", 944: "œ", 1000: "ÆŒ",
}
BOLD_FOREIGN = {
    278: "íîïÍÎÏ\xa0", 333: "¡", 556: "áàâçéèêëÿ«»", 611: "ñóôúùûü", 667: "ÉÈÊËŸ", 722: "ÁÀÂÇÑÚÙÛÜ",
    778: "ÓÔ", 889: "æ", 944: "œ", 1000: "ÆŒ",
}
WIDTHS = {
    weight: {letter: width / 1000 for table in tables for width, letters in table.items() for letter in letters}
    for weight, tables in [("normal", [REGULAR, REGULAR_FOREIGN]), ("bold", [BOLD, BOLD_FOREIGN])]
}
ASCENT, DESCENT = 0.73, 0.21
ACCENTED_CAPITAL, ACCENTED_ASCENT = "[ÁÀÂÉÈÊËÍÎÏÑÓÔÚÙÛÜŸ]", 0.9

# The three named fonts all have the widths above.
SANS = 'Helvetica, Arial, "Liberation Sans", sans-serif'

# Only a page's title is in this. It's given half as much room again as Helvetica would take.
SERIF, SERIF_ALLOWANCE = 'Georgia, "Liberation Serif", serif', 1.5

# All that a page may use. With more, such as a style or a letter-spacing, its text could be set in a
# way that this script doesn't see.
PAINT = "class fill stroke stroke-width stroke-linejoin stroke-linecap"
ATTRIBUTES = {
    "svg": "width height viewBox fill font-family",
    "title": "",
    "g": f"transform font-size {PAINT}",
    "text": "class fill x y text-anchor font-family font-size font-weight",
    "tspan": "font-weight",
    "rect": f"x y width height rx ry {PAINT}",
    "circle": f"cx cy r {PAINT}",
    "path": f"d transform {PAINT}",
}

# Each paper's width and height as its SVG has to give them, and in pixels, at 96 to the inch.
PAPERS = {"a4": (("210mm", "297mm"), (794, 1123)), "letter": (("8.5in", "11in"), (816, 1056))}

# Many printers can't reach the outer 6 mm.
EDGE = 23

LONGEST_HEADING = (4, "medium", 4_294_967_295)


class Box(namedtuple("Box", "left top right bottom")):
    def holds(self, inner):
        across = self.left <= inner.left and inner.right <= self.right
        return across and self.top <= inner.top and inner.bottom <= self.bottom

    def meets(self, other):
        across = self.left <= other.right and other.left <= self.right
        return across and self.top <= other.bottom and other.top <= self.bottom


def around(points):
    xs, ys = zip(*points)
    return Box(min(xs), min(ys), max(xs), max(ys))


def points_of(path):
    x, y, points = 0, 0, []
    for command, arguments in re.findall(r"([A-Za-y])([^A-Za-z]*)", path):
        *first, last = numbers(arguments)
        if command in "ML":
            x, y = first[-1], last
        elif command == "H":
            x = last
        elif command == "V":
            y = last
        else:
            assert command in "lqc", f"can't follow {path}"
            controls = zip(first[:-1:2], first[1::2])
            points += [(x + across, y + down) for across, down in controls]
            x, y = x + first[-1], y + last
        points.append((x, y))
    return points


def turned(points, degrees):
    cos, sin = math.cos(math.radians(degrees)), math.sin(math.radians(degrees))
    return [(x * cos - y * sin, x * sin + y * cos) for x, y in points]


def text_box(node, size):
    runs = [(node.text or "", node.get("font-weight", "normal"))]
    for span in node:
        runs += [(span.text, span.get("font-weight")), (span.tail or "", runs[0][1])]
    widths = [WIDTHS[weight][letter] * size for text, weight in runs for letter in text]
    width = sum(widths[: len("".join(node.itertext()).rstrip())])
    if node.get("font-family") == SERIF:
        width *= SERIF_ALLOWANCE
    before = {"start": 0, "middle": width / 2, "end": width}[node.get("text-anchor", "start")]
    left, y = float(node.get("x", 0)) - before, float(node.get("y", 0))
    ascent = ACCENTED_ASCENT if re.search(ACCENTED_CAPITAL, words_in(node)) else ASCENT
    return Box(left, y - ascent * size, left + width, y + DESCENT * size)


def measure(node, x=0, y=0, scale=1, size=None):
    """Yields each text and shape, with its box on the paper."""
    degrees = 0
    for name, arguments in re.findall(r"(\w+)\((.*?)\)", node.get("transform", "")):
        values = [float(value) for value in arguments.split()]
        if name == "translate":
            x, y = x + values[0] * scale, y + values[1] * scale
        elif name == "scale":
            assert len(set(values)) == 1, "the page is stretched"
            scale *= values[0]
        else:
            assert (name, node.tag) == ("rotate", SVG + "path"), f"can't follow {name}"
            [degrees] = values

    size, box = float(node.get("font-size", size or 0)), None
    if node.tag == SVG + "text":
        box = text_box(node, size)
    elif node.tag == SVG + "rect":
        left, top, width, height = (float(node.get(name, 0)) for name in ["x", "y", "width", "height"])
        box = Box(left, top, left + width, top + height)
    elif node.tag == SVG + "circle":
        cx, cy, r = (float(node.get(name)) for name in ["cx", "cy", "r"])
        box = Box(cx - r, cy - r, cx + r, cy + r)
    elif node.get("d"):
        box = around(turned(points_of(node.get("d")), degrees))

    if box:
        yield node, Box(*(start + length * scale for start, length in zip([x, y, x, y], box)))
    for child in node:
        yield from measure(child, x, y, scale, size)


def check_apart(nodes, boxes):
    for a, b in itertools.combinations(nodes, 2):
        assert not boxes[a].meets(boxes[b]), f"{words_in(a) or a.attrib} meets {words_in(b) or b.attrib}"


def check_name(name, place, boxes):
    """A name has to be inside the oval itself, and not just its box, and clear of the place's letter."""
    shape, box = place.find(SVG + "rect"), boxes[name]
    left, top, right, bottom = boxes[shape]
    assert boxes[shape].holds(box), f"{name.text} runs out of its place"
    if sex_of(shape) == 0:
        for x, y in itertools.product([box.left, box.right], [box.top, box.bottom]):
            across, down = (2 * x - left - right) / (right - left), (2 * y - top - bottom) / (bottom - top)
            assert math.hypot(across, down) < 1, f"{name.text} runs out of its oval"
    check_apart([name, place.find(SVG + "circle")], boxes)


def body_and_tail(bubble, box):
    """Returns a box for each, since a speaker's name may reach in under the tail."""
    points = points_of(bubble.get("d"))
    whole, tip = around(points), points.index(min(points))
    scale = (box.right - box.left) / (whole.right - whole.left)
    points = [(box.left + (x - whole.left) * scale, box.top + (y - whole.top) * scale) for x, y in points]
    return around(points[:tip] + points[tip + 1 :]), around(points[tip - 1 : tip + 2])


def check_bubbles(page, boxes):
    drawn = []
    for remark in of_class(page, "remark"):
        [speech], [bubble] = of_class(remark, "paragraph"), of_class(remark, "outline")
        body, tail = body_and_tail(bubble, boxes[bubble])
        face, tag = (boxes[shape] for shape in remark.iter(SVG + "rect"))
        drawn += [body, tail, face, tag]
        for line in speech:
            assert body.holds(boxes[line]), f"'{words_in(speech)}' runs out of its bubble"
            assert not tag.meets(boxes[line]), f"'{words_in(speech)}' runs into its number"

    for speaker in of_class(page, "speaker"):
        assert not any(boxes[speaker].meets(box) for box in drawn), f"{speaker.text} runs into a drawing"


def check_fonts(page):
    """All text has to be in the font that it's measured for, here and by the program."""
    assert page.get("font-family") == SANS, f"the page's font is {page.get('font-family')}"
    title = page.find(SVG + "title").text
    for node in page.iter():
        tag = node.tag.removeprefix(SVG)
        assert tag in ATTRIBUTES, f"can't measure a page that has a <{tag}>"
        unknown = set(node.attrib) - set(ATTRIBUTES[tag].split())
        assert not unknown, f"can't measure a <{tag}> that has {unknown}"
        font = node.get("font-family", SANS)
        assert font == SANS or (font, node.text) == (SERIF, title), f"'{words_in(node)}' is in {font}"

    for paragraph in of_class(page, "paragraph"):
        for line in paragraph:
            assert set(line.attrib) == {"y"}, f"'{words_in(line)}' isn't set as it was wrapped"


def check_page(page, paper):
    check_fonts(page)
    printed, (width, height) = PAPERS[paper]
    assert (page.get("width"), page.get("height")) == printed, f"it isn't {paper}"
    assert page.get("viewBox") == f"0 0 {width} {height}"
    _title, background, content = page
    assert background.attrib == {"width": str(width), "height": str(height), "fill": "white"}

    printable = Box(EDGE, EDGE, width - EDGE, height - EDGE)
    boxes = dict(measure(content))
    for node, box in boxes.items():
        assert printable.holds(box), f"{words_in(node) or node.attrib} is off the page"

    places = [place.find(SVG + "rect") for place in of_class(page, "place")]
    for place in of_class(page, "place"):
        for name in of_class(place, "name"):
            check_name(name, place, boxes)

    check_bubbles(page, boxes)
    check_apart(list(page.iter(SVG + "text")), boxes)
    check_apart(places + of_class(page, "outline"), boxes)

    # If two couples' lines touched, a pupil couldn't tell whose child is whose.
    check_apart([line for line in of_class(page, "descent") if line in boxes], boxes)


def check(made):
    check_page(made.sheet, made.paper)
    check_page(made.key, made.paper)


def check_refused(page, paper, what):
    try:
        check_page(page, paper)
    except AssertionError:
        return
    raise AssertionError(f"{what} wasn't noticed")


def check_other_fonts_are_noticed(made):
    """Tests this script, by changing the font of each element that a paragraph takes its own from."""
    changes = [
        ("font-family", '"DejaVu Sans", sans-serif'),
        ("font-family", f"Verdana, {SANS}"),
        ("font-family", SERIF),
        ("style", "font: 13px monospace"),
        ("font-weight", "bold"),
        ("letter-spacing", "1"),
    ]
    for page, name in [(made.sheet, "remark"), (made.sheet, "paragraph"), (made.key, "step")]:
        last = of_class(page, name)[-1]
        line = of_class(last, "paragraph")[0][0]
        nodes = [node for node in page.iter() if line in node.iter()]
        for node, (attribute, value) in itertools.product(nodes, changes):
            original = dict(node.attrib)
            node.set(attribute, value)
            check_refused(page, made.paper, f"{attribute}='{value}' on a {name}'s {node.tag}")
            node.attrib = original

        styled = copy.deepcopy(page)
        SubElement(styled, SVG + "style").text = f".{name} {{ font-family: monospace }}"
        check_refused(styled, made.paper, "a style sheet")
        check_page(page, made.paper)


if __name__ == "__main__":
    for paper in PAPERS:
        check_each(check, usual_recipes() + CROWDED, paper)

    # papers.py shows that both papers get the same blocks, so each language needs every seed on just one.
    for (paper, other), language in zip(itertools.permutations(PAPERS), ["es", "fr"]):
        check_each(check, usual_recipes() + CROWDED + [LONGEST_HEADING], paper, language)
        check_each(check, CROWDED, other, language)

    for paper, language in itertools.product(PAPERS, ["en", "es", "fr"]):
        check_each(check, CROWDED + [LONGEST_HEADING], paper, language, LONG_NAMES)
    check_other_fonts_are_noticed(make(*CROWDED[0], "a4"))
