#!/usr/bin/env python3
"""Checks that the paper changes only the layout, and that pages are what they've always been."""
import hashlib
import itertools
from pathlib import Path
from xml.etree.ElementTree import tostring

from pages import CROWDED, SVG, check_each, usual_recipes

# Taken from the program as it was before it had --paper. Only a ticket that changes the pages' looks
# or the key's wording should change this.
A4_RECIPES = [(g, level, 7) for g in [3, 4] for level in ["easy", "medium", "hard"]] + CROWDED
A4_FINGERPRINT = "6ea3b4ee1f62ee37"

# The same for each language on both papers, from before the program had --girls and --boys.
FINGERPRINTS = {"en": "0496cb5dde6b24a1", "es": "72f0bcb12545c413", "fr": "aea232acd7a64501"}


def blocks(page):
    """Returns all that's drawn, leaving out only where each block is put and how far it's shrunk."""
    return [[tostring(part) for part in block] for block in page.find(SVG + "g")]


def contents(made):
    return {"sheet": blocks(made.sheet), "key": blocks(made.key), "relations": made.relations}


def saved_bytes(_made):
    return b"".join(Path(name).read_bytes() for name in ["sheet.svg", "key.svg", "pairs.txt"])


for paper, language in [(None, None), ("a4", None), ("a4", "en")]:
    saved = b"".join(check_each(saved_bytes, A4_RECIPES, paper, language).values())
    assert hashlib.sha256(saved).hexdigest()[:16] == A4_FINGERPRINT, "what's made for A4 has changed"

for language, fingerprint in FINGERPRINTS.items():
    saved = [check_each(saved_bytes, A4_RECIPES, paper, language).values() for paper in ["a4", "letter"]]
    found = hashlib.sha256(b"".join(itertools.chain(*saved))).hexdigest()[:16]
    assert found == fingerprint, f"what's made in {language} has changed"

for language, every in [("en", 1), ("es", 5), ("fr", 5)]:
    recipes = usual_recipes()[::every] + CROWDED
    on_a4, on_letter = (check_each(contents, recipes, paper, language) for paper in ["a4", "letter"])
    for recipe in recipes:
        for output, content in on_a4[recipe].items():
            assert content and content == on_letter[recipe][output], f"Letter changes the {output} of {recipe}"
