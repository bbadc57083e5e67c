#!/usr/bin/env python3
"""Solves printed sheets as a pupil would, and then marks their keys."""
import itertools
import re

from pages import Sheet, Tree, check_each, of_class, usual_recipes, words_in


def mark(made):
    sheet, key = Sheet(made.sheet), made.key
    tree = sheet.tree
    assert not tree.written, "the sheet isn't blank"
    assert len(sheet.sex) == len(tree.sex), "names and places don't match up"
    for place, spouses in tree.spouse.items():
        for spouse in spouses:
            assert not tree.blood_line(place) & tree.blood_line(spouse), "blood relatives married"

    placed = {sheet.baby: tree.cradle}
    answers = list(itertools.islice(sheet.answers(dict(placed)), 2))
    assert answers == [Tree(key).written], f"the answers are {answers}"

    first, *steps = (words_in(step) for step in of_class(key, "step"))
    assert first.startswith(f"1. {sheet.baby} goes in {tree.cradle}."), first
    for step in steps:
        name, place = re.match(r"\d+\. (\w+) goes in (\w)\.", step).groups()
        cited = map(int, re.findall(r"(?:Remark|Added clue) (\d+)", step))
        assert sheet.places_left(name, placed, cited) == {place}, f"this doesn't follow: {step}"
        placed[name] = place
    assert placed == answers[0], "the key's steps don't reach its answer"


check_each(mark, usual_recipes())
