#!/usr/bin/env python3
"""Solves printed sheets as a pupil would, and then marks their keys."""
import itertools
import re

from pages import SVG, Sheet, Tree, check_each, of_class, sex_of, usual_recipes, words_in

# pages.py reads a sheet by these rules, so a guide that says anything else may mislead a pupil.
GUIDE = (
    "Ovals are for women and girls, and boxes for men and boys. "
    "Brothers and sisters hang from their parents' double line, with the oldest on the left. "
    "“My aunt” means one of my aunts, and I may have others. "
    "“My aunt's son” means a son of one of my aunts. "
    "Where a definition has two words, the first is for an oval and the second for a box."
)
WOMEN = {"mother", "daughter", "sister", "wife", "aunt", "niece"}
MEN = {"father", "son", "brother", "husband", "uncle", "nephew"}


def check_guide(sheet, page):
    """The guide, the definitions, the shapes and plain English all have to agree."""
    assert sheet.guide == GUIDE, f"the guide says: {sheet.guide}"
    for word, (routes, sexes) in sheet.meaning.items():
        stem = re.sub(r"great-|grand|-in-law|older |younger |second ", "", word)
        english = {0} if stem in WOMEN else {1} if stem in MEN else {0, 1}
        assert sexes == english, f"{word} is defined for the wrong sex"
        if word.startswith(("older", "younger")):
            side = "left" if word.startswith("older") else "right"
            assert routes == [[side]], f"the oldest is on the left, but not for {word}"

    for node in of_class(page, "remark"):
        speaker = of_class(node, "speaker")[0].text
        assert sex_of(node.find(f".//{SVG}rect")) == sheet.sex[speaker], f"{speaker}'s face is wrong"

    beside_names = {
        words_in(node).partition(":")[0]: sex_of(node.find(SVG + "rect"))
        for node in page.iter(SVG + "g")
        if node.find(SVG + "rect") is not None and re.match("Women and|Men and", words_in(node))
    }
    assert beside_names == {"Women and girls": 0, "Men and boys": 1}, beside_names


def mark(made):
    sheet, key = Sheet(made.sheet), made.key
    tree = sheet.tree
    check_guide(sheet, made.sheet)
    assert not tree.written, "the sheet isn't blank"
    assert len(sheet.sex) == len(tree.sex), "names and places don't match up"
    for place, spouses in tree.spouse.items():
        for spouse in spouses:
            assert not tree.blood_line(place) & tree.blood_line(spouse), "blood relatives married"

    placed = {sheet.baby: tree.cradle}
    answers = list(itertools.islice(sheet.answers(dict(placed)), 2))
    assert answers == [Tree(key).written], f"the answers are {answers}"

    first, *steps = (words_in(step) for step in of_class(key, "step"))
    assert first.startswith(f"1. {sheet.baby} goes in {tree.cradle}."), first
    for step in steps:
        name, place = re.match(r"\d+\. (\w+) goes in (\w)\.", step).groups()
        cited = map(int, re.findall(r"(?:Remark|Added clue) (\d+)", step))
        assert sheet.places_left(name, placed, cited) == {place}, f"this doesn't follow: {step}"
        placed[name] = place
    assert placed == answers[0], "the key's steps don't reach its answer"


check_each(mark, usual_recipes())
