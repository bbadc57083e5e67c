#!/usr/bin/env python3
"""Holds printed puzzles to what README.md and NOTES.md promise, and checks the lists of relations."""
import itertools
import re
from types import SimpleNamespace

from languages import ENGLISH
from pages import Sheet, Tree, check_each, of_class, usual_recipes, words_in

PEOPLE = {
    (3, "easy"): {8, 9, 10},
    (4, "easy"): {12, 13, 14},
    (3, "medium"): {10, 11, 12},
    (4, "medium"): {14, 15, 16},
    (3, "hard"): {12, 13, 14},
    (4, "hard"): {16, 17, 18},
}


def is_rare(phrase):
    return bool(re.search("in-law|great|second", phrase))


def row(tree, place):
    """Counts the generations from the top. Someone who married in is in their spouse's."""
    for person in {place} | tree.spouse[place]:
        for parent in tree.parents[person]:
            return row(tree, parent) + 1
    return 0


def branch(tree, place):
    """Describes what hangs from a place, leaving out only the order of siblings."""
    children = sorted(branch(tree, child) for child in tree.follow(place, "child"))
    return tree.sex[place], place == tree.cradle, len(tree.spouse[place]), children


def check_family(sheet, generations):
    tree = sheet.tree
    rows = {place: row(tree, place) for place in tree.sex}
    assert set(rows.values()) == set(range(generations))
    assert list(rows.values()).count(0) == 2, "the tree doesn't descend from one couple"
    reading_order = sorted(rows, key=lambda place: (rows[place], tree.x[place]))
    assert "ABCDEFGHJKLMNPQRST".startswith("".join(reading_order))

    for place, spouses in tree.spouse.items():
        assert [tree.sex[spouse] for spouse in spouses] in ([], [1 - tree.sex[place]])
        assert not (spouses and rows[place] == generations - 1), "the bottom row has a couple"
    assert any(sheet.called(place, "cousin") for place in rows), "there are no cousins"
    assert rows[tree.cradle] == generations - 1 and not tree.follow(tree.cradle, "right")


def check_added_clues(sheet, places):
    tree, told_apart = sheet.tree, set()
    for remark in sheet.remarks.values():
        assert remark.is_added_clue == bool(re.search("older|younger", remark.phrase))
        if remark.is_added_clue:
            told_apart.add(frozenset([places[remark.speaker], places[remark.subject]]))

    # Of several that are alike, it's enough to tell each from the next.
    swappable = set()
    for place in tree.sex:
        alike = [other for other in tree.follow(place, "right") if branch(tree, other) == branch(tree, place)]
        if alike:
            swappable.add(frozenset([place, min(alike, key=tree.x.get)]))
    assert told_apart == swappable, f"clues tell apart {told_apart}, and not {swappable}"


def check_remarks(sheet, places):
    remarks = sheet.remarks.values()
    assert list(sheet.remarks) == list(range(1, len(remarks) + 1)) and len(remarks) <= 18
    assert all(remark.speaker != sheet.baby for remark in remarks), "the baby speaks"
    assert any(remark.subject == sheet.baby for remark in remarks), "nobody mentions the baby"

    two_steps = [remark for remark in remarks if "'s " in remark.phrase]
    assert len(two_steps) >= 2
    for remark in two_steps:
        speaker, subject = places[remark.speaker], places[remark.subject]
        first, second = remark.phrase.split("'s ")
        middles = {each for each in sheet.called(speaker, first) if subject in sheet.called(each, second)}
        links = ["parent", "child", "sibling", "spouse"]
        household = set().union(*(sheet.tree.follow(speaker, link) for link in links))
        is_detour = subject in sheet.called(speaker, second) or middles | {subject} <= household
        assert not is_detour and not is_rare(remark.phrase), remark.phrase


def check_relations(sheet, places, text):
    pairs = []
    for line in filter(None, text.splitlines()):
        relative, name, chain = re.fullmatch(r"(\w+) is (\w+)'s (.+)\.", line).groups()
        assert places[relative] in sheet.called(places[name], chain), f"this is false: {line}"
        pairs.append((name, relative))
    assert pairs == list(itertools.permutations(sorted(places), 2)), "a pair is missing or repeated"


def check(made):
    sheet, places = Sheet(made.sheet), Tree(made.key).written
    for page in [made.sheet, made.key]:
        recipe = f" {made.generations} generations · {made.level} · seed {made.seed} "
        assert recipe in words_in(page), "the page doesn't say how to make it again"
    for word, meaning in sheet.meaning.items():
        assert meaning == ENGLISH[word], f"the definition of {word} is wrong"

    sheet.meaning = ENGLISH
    check_family(sheet, made.generations)
    check_added_clues(sheet, places)
    check_remarks(sheet, places)
    check_relations(sheet, places, made.relations)
    return SimpleNamespace(
        people=len(places),
        phrases=[remark.phrase for remark in sheet.remarks.values() if not remark.is_added_clue],
        steps=" ".join(map(words_in, of_class(made.key, "step"))),
    )


def check_level(generations, level, puzzles):
    """Some of what a level promises only shows over many puzzles."""
    phrases = [phrase for puzzle in puzzles for phrase in puzzle.phrases]
    steps = " ".join(puzzle.steps for puzzle in puzzles)
    kind = f"{level}, in {generations} generations"
    assert {puzzle.people for puzzle in puzzles} == PEOPLE[generations, level], kind
    assert any(map(is_rare, phrases)) == (level != "easy"), kind
    assert (sum("'s " in phrase for phrase in phrases) > len(phrases) / 2) == (level == "hard"), kind
    assert bool(re.search(r"says [^.]*\. Neither is placed", steps)) == (level == "hard"), kind

    with_several = sum(" Only " in puzzle.steps for puzzle in puzzles)
    assert (with_several > len(puzzles) / 5) == (level != "easy"), kind


results = check_each(check, usual_recipes())
for kind in PEOPLE:
    check_level(*kind, [puzzle for recipe, puzzle in results.items() if recipe[:2] == kind])
