#!/usr/bin/env python3
"""Checks that the paper changes only the layout, and that A4 pages are what they were before Letter."""
import hashlib
from pathlib import Path
from xml.etree.ElementTree import tostring

from pages import CROWDED, SVG, check_each, usual_recipes

# Taken from the program as it was before it had --paper. Only a ticket that changes the pages' looks
# or the key's wording should change this.
A4_RECIPES = [(g, level, 7) for g in [3, 4] for level in ["easy", "medium", "hard"]] + CROWDED
A4_FINGERPRINT = "6ea3b4ee1f62ee37"


def blocks(page):
    """Returns all that's drawn, leaving out only where each block is put and how far it's shrunk."""
    return [[tostring(part) for part in block] for block in page.find(SVG + "g")]


def contents(made):
    return {"sheet": blocks(made.sheet), "key": blocks(made.key), "relations": made.relations}


def saved_bytes(_made):
    return b"".join(Path(name).read_bytes() for name in ["sheet.svg", "key.svg", "pairs.txt"])


for paper, language in [(None, None), ("a4", None), ("a4", "en")]:
    saved = b"".join(check_each(saved_bytes, A4_RECIPES, paper, language).values())
    assert hashlib.sha256(saved).hexdigest()[:16] == A4_FINGERPRINT, "what's made for A4 has changed"

for language, every in [("en", 1), ("es", 5), ("fr", 5)]:
    recipes = usual_recipes()[::every] + CROWDED
    on_a4, on_letter = (check_each(contents, recipes, paper, language) for paper in ["a4", "letter"])
    for recipe in recipes:
        for output, content in on_a4[recipe].items():
            assert content and content == on_letter[recipe][output], f"Letter changes the {output} of {recipe}"
