#!/usr/bin/env python3
"""Leaves out --seed, with the names that fewest puzzles suit, and with a very long list.

Each run has to give a puzzle that has the names, each once, and that its seed makes again.
"""
import itertools
import os
import re
import string
import subprocess
import xml.etree.ElementTree as ElementTree

from pages import Sheet

# The program's last names in alphabetical order, which are the last to be replaced.
WOMEN = "ZOE Yasmin Wendy Véra Uma Tess Sofía Ruth Rosa Priya Olive Nora Nadia Mei Mabel Lucy Layla".split()
MEN = "ZACK Yusuf Walter Víctor Tom Théo Simon Ravi Peter Pablo Óscar Omar Noah Max Marco Luis Léo".split()
SCHOOL = ["".join(name) for name in itertools.islice(itertools.product(string.ascii_lowercase, repeat=4), 50_000)]
CLASSES = [(WOMEN[:4], WOMEN[4:]), (MEN[4:], MEN[:4]), (WOMEN[:6], MEN[:6]), (SCHOOL[:25_000], SCHOOL[25_000:])]


def printed(options):
    return subprocess.run([os.environ["PROGRAM"], *options], check=True, stdout=subprocess.PIPE).stdout.decode()


for generations, level, given in itertools.product("34", ["easy", "medium", "hard"], CLASSES):
    options = ["-g", generations, "-l", level, "--girls", ",".join(given[0]), "--boys", ",".join(given[1])]
    page = printed(options)
    seed = re.search(r" · seed (\d+)", page)[1]
    where = f"with -g {generations} -l {level} -s {seed} and {given[0][0]}'s class"
    assert printed([*options, "--seed", seed]) == page, f"the seed makes another sheet, {where}"

    sheet = Sheet(ElementTree.fromstring(page))
    for sex, names in enumerate(given):
        listed = [name for name in sheet.sex if sheet.sex[name] == sex]
        assert len(listed) == list(sheet.tree.sex.values()).count(sex), f"a name is shared, {where}"
        assert listed[: len(names)] == names[: len(listed)], f"a name is missing, {where}"

    plain = {name.lower().translate(str.maketrans("éíó", "eio")) for name in sheet.sex}
    assert len(plain) == len(sheet.sex), f"two names look alike, {where}"
