#!/usr/bin/env python3
"""Checks that sample outputs don't change by a byte.

Change a fingerprint only if you mean to change the pages' looks or wording.
"""
import hashlib
import os
import subprocess
from pathlib import Path

from pages import CROWDED, check_each

RECIPES = [(g, level, 7) for g in [3, 4] for level in ["easy", "medium", "hard"]] + CROWDED

# Each covers the sheets, keys and relations of those recipes, on both papers.
LANGUAGE_FINGERPRINTS = {"en": "0496cb5dde6b24a1", "es": "72f0bcb12545c413", "fr": "aea232acd7a64501"}

# Single pages, most of which depend on a special case of the layout, by the options that print it.
PAGE_FINGERPRINTS = {
    "--level easy --seed 22 --language fr": "da547c42e6830453",
    "--generations 4 --seed 48": "26e17b3c69aceb96",
    "--generations 4 --seed 48 --paper letter --boys MONTGOMERY,GUILLERMO,Maximilian "
    "--girls MARGARITA,GUADALUPE,WILHELMINA,GEORGINA,MONIQUE,CONSUELO,ROSARIO": "8af115c37cc0a716",
    "--level hard --seed 135 --language es --out /dev/null --key /dev/stdout": "2be085fdac9cf4c9",
    "--level easy --seed 3 --girls Écris --out /dev/null --key /dev/stdout": "b396efac6a406734",
}


def fingerprint(output):
    return hashlib.sha256(output).hexdigest()[:16]


def saved_bytes(_made):
    return b"".join(Path(name).read_bytes() for name in ["sheet.svg", "key.svg", "pairs.txt"])


def all_saved(paper, language):
    return b"".join(check_each(saved_bytes, RECIPES, paper, language).values())


for language, expected in LANGUAGE_FINGERPRINTS.items():
    saved = all_saved("a4", language) + all_saved("letter", language)
    assert fingerprint(saved) == expected, f"what's made in {language} has changed"

assert all_saved(None, None) == all_saved("a4", None) == all_saved("a4", "en"), "a default has changed"

for options, expected in PAGE_FINGERPRINTS.items():
    page = subprocess.check_output([os.environ["PROGRAM"], *options.split()])
    assert fingerprint(page) == expected, f"what's printed with {options} has changed"
