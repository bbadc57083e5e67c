#!/usr/bin/env python3
"""Measures pages as printer.py does, with the widest and tallest names that a teacher can give."""
import itertools
import string

from pages import CROWDED, check_each, usual_recipes
from printer import PAPERS, check

LETTERS = string.ascii_lowercase + "áéíóúüñàâæçèêëîïôœùûÿ"
LETTERS += LETTERS.upper()


def spelled_with(letters):
    """Returns more girls and boys than a tree has, all with different names of ten letters."""
    names = ["".join(name) for name in itertools.islice(itertools.product(letters, repeat=10), 32)]
    return names[:16], names[16:]


# Each letter fills whole names, but for the last, which tells them apart.
settings = itertools.cycle(itertools.product(PAPERS, ["en", "es", "fr"]))
for letter, (paper, language) in zip(LETTERS, settings):
    names = [letter * 9 + last for last in LETTERS[:32]]
    check_each(check, CROWDED[:1], paper, language, (names[:16], names[16:]))

# These are the widest letters, the tallest, and those that the program's estimates fall short of.
for letters, language in itertools.product(["ÆŒ", "ÔÑ", "OG", "il"], ["en", "es", "fr"]):
    check_each(check, usual_recipes()[::15] + CROWDED, "a4", language, spelled_with(letters))
