#!/usr/bin/env python3
"""Checks that the paper changes only the layout."""
from xml.etree.ElementTree import tostring

from pages import CROWDED, SVG, check_each, usual_recipes


def blocks(page):
    """Returns all that's drawn, leaving out only where each block is put and how far it's shrunk."""
    return [[tostring(part) for part in block] for block in page.find(SVG + "g")]


def contents(made):
    return {"sheet": blocks(made.sheet), "key": blocks(made.key), "relations": made.relations}


for language, every in [("en", 1), ("es", 5), ("fr", 5)]:
    recipes = usual_recipes()[::every] + CROWDED
    on_a4, on_letter = (check_each(contents, recipes, paper, language) for paper in ["a4", "letter"])
    for recipe in recipes:
        for output, content in on_a4[recipe].items():
            assert content and content == on_letter[recipe][output], f"Letter changes the {output} of {recipe}"
