#!/usr/bin/env python3
"""Solves printed sheets as a pupil would, and then marks their keys."""
import itertools
import re

from pages import SVG, Sheet, Tree, check_each, of_class, sex_of, usual_recipes, words_in

# pages.py reads a sheet by these rules, so a guide that says anything else may mislead a pupil.
GUIDE = (
    "Ovals are for women and girls, and boxes for men and boys. "
    "Brothers and sisters hang from their parents' double line, with the oldest on the left. "
    "“My aunt” means one of my aunts, and I may have others. "
    "“My aunt's son” means a son of one of my aunts. "
    "Where a definition has two words, the first is for an oval and the second for a box."
)
WOMEN = {"mother", "daughter", "sister", "wife", "aunt", "niece"}
MEN = {"father", "son", "brother", "husband", "uncle", "nephew"}


def check_guide(sheet, page):
    """The guide, the definitions, the shapes and plain English all have to agree."""
    assert sheet.guide == GUIDE, f"the guide says: {sheet.guide}"
    for word, (routes, sexes) in sheet.meaning.items():
        stem = re.sub(r"great-|grand|-in-law|older |younger |second ", "", word)
        english = {0} if stem in WOMEN else {1} if stem in MEN else {0, 1}
        assert sexes == english, f"{word} is defined for the wrong sex"
        if word.startswith(("older", "younger")):
            side = "left" if word.startswith("older") else "right"
            assert routes == [[side]], f"the oldest is on the left, but not for {word}"

    for node in of_class(page, "remark"):
        speaker = of_class(node, "speaker")[0].text
        assert sex_of(node.find(f".//{SVG}rect")) == sheet.sex[speaker], f"{speaker}'s face is wrong"

    beside_names = {
        words_in(node).partition(":")[0]: sex_of(node.find(SVG + "rect"))
        for node in page.iter(SVG + "g")
        if node.find(SVG + "rect") is not None and re.match("Women and|Men and", words_in(node))
    }
    assert beside_names == {"Women and girls": 0, "Men and boys": 1}, beside_names


def listed(items, conjunction="or"):
    *most, last = sorted(items)
    return f"{', '.join(most)} {conjunction} {last}" if most else last


def reason_from(sheet, number, name, placed):
    """Returns the places that one remark leaves for a name, and what the key should say of it."""
    remark = sheet.remarks[number]
    assert name in (remark.speaker, remark.subject), f"remark {number} isn't about {name}"
    statement = f"{remark.subject} is {remark.speaker}'s {remark.phrase}."
    if remark.is_added_clue:
        text = f"Added clue {number} tells two matching branches apart: {statement}"
    else:
        text = f"Remark {number} says {statement}"

    # Each way has the places of this name, the other name, the speaker and the subject.
    speaks = name == remark.speaker
    other = remark.subject if speaks else remark.speaker
    theirs = [placed[other]] if other in placed else sheet.empty_places(other, placed)
    ways = [(a, b, a, b) if speaks else (b, a, a, b) for a, b in remark.pairs]
    ways = [way for way in ways if sheet.tree.sex[way[0]] == sheet.sex[name] and way[1] in theirs]
    fitting = {way[0] for way in ways}
    left = fitting - set(placed.values())

    if other not in placed:
        choices = [
            f"{place} (with {other} in {listed(way[1] for way in ways if way[0] == place)})"
            for place in left
        ]
        text += " Neither is placed yet, but among the empty places"
        return left, f"{text} {name} can only be in {listed(choices)}."

    text += f" {other} is in {placed[other]}, so {name} is in {listed(fitting)}"
    if "'s " in remark.phrase:
        first, second = remark.phrase.split("'s ")
        middles = {
            middle
            for _, _, speaker, subject in ways
            for middle in sheet.called(speaker, first)
            if subject in sheet.called(middle, second)
        }
        text += f", by way of the {first} in {listed(middles)}"
    if taken := fitting - left:
        text += f". {listed(taken, 'and')} {'is' if len(taken) == 1 else 'are'} taken"
    return left, text + "."


def explain(sheet, name, placed, cited):
    """Returns the one place that the cited remarks leave for a name, and every word of why."""
    left, reasons = set(sheet.empty_places(name, placed)), []
    for number in cited:
        places, reason = reason_from(sheet, number, name, placed)
        left &= places
        reasons.append(reason)

    assert len(left) == 1, f"remarks {cited} leave {name} these places: {left}"
    [place] = left
    if not cited:
        reasons.append(f"It's the only {['oval', 'box'][sheet.sex[name]]} that's still empty.")
    elif len(cited) > 1:
        reasons.append(f"Only {place} fits {'both' if len(cited) == 2 else 'them all'}.")
    return place, " ".join(reasons)


def mark(made):
    sheet, key = Sheet(made.sheet), made.key
    tree = sheet.tree
    check_guide(sheet, made.sheet)
    assert Tree(key).drawing() == tree.drawing(), "the key's tree isn't the sheet's"
    assert not tree.written, "the sheet isn't blank"
    assert len(sheet.sex) == len(tree.sex), "names and places don't match up"
    for place, spouses in tree.spouse.items():
        for spouse in spouses:
            assert not tree.blood_line(place) & tree.blood_line(spouse), "blood relatives married"

    placed = {sheet.baby: tree.cradle}
    answers = list(itertools.islice(sheet.answers(dict(placed)), 2))
    assert answers == [Tree(key).written], f"the answers are {answers}"

    first, *steps = (words_in(step) for step in of_class(key, "step"))
    why = "The sheet names the baby, and marks the baby's place."
    assert first == f"1. {sheet.baby} goes in {tree.cradle}. {why}", first
    all_cited = set()
    for count, step in enumerate(steps, 2):
        name = step.split()[1]
        cited = [int(number) for number in re.findall(r"(?:Remark|Added clue) (\d+)", step)]
        assert name not in placed, f"{name} is placed twice"
        placed[name], why = explain(sheet, name, placed, cited)
        expected = f"{count}. {name} goes in {placed[name]}. {why}"
        assert step == expected, f"the key says\n{step}\nand not\n{expected}"
        all_cited.update(cited)
    assert placed == answers[0], "the key's steps don't reach its answer"
    assert all_cited == set(sheet.remarks), "the key doesn't cite every remark"
    return " ".join(steps)


marked = " ".join(check_each(mark, usual_recipes()).values())
for kind in ["fits both", "fits them all", "by way of", "is taken", "are taken", "Neither", "Added"]:
    assert kind in marked, f"no key said '{kind}', so try more seeds"
