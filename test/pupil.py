#!/usr/bin/env python3
"""Solves printed sheets as a pupil would, in each language, and then marks their keys."""
import itertools
import re

from languages import LANGUAGES
from pages import CROWDED, SVG, Sheet, Tree, check_each, of_class, sex_of, usual_recipes, words_in

WOMEN = {"mother", "daughter", "sister", "wife", "aunt", "niece"}
MEN = {"father", "son", "brother", "husband", "uncle", "nephew"}


def check_english_words(sheet):
    """The definitions have to agree with plain English. translator.py checks the other languages'."""
    for word, (routes, sexes) in sheet.meaning.items():
        stem = re.sub(r"great-|grand|-in-law|older |younger |second ", "", word)
        english = {0} if stem in WOMEN else {1} if stem in MEN else {0, 1}
        assert sexes == english, f"{word} is defined for the wrong sex"
        if word.startswith(("older", "younger")):
            side = "left" if word.startswith("older") else "right"
            assert routes == [[side]], f"the oldest is on the left, but not for {word}"


def check_guide(sheet, page):
    """The guide, the labels and the shapes all have to agree."""
    language = sheet.language
    assert sheet.guide == language.guide, f"the guide says: {sheet.guide}"
    for node in of_class(page, "remark"):
        speaker = of_class(node, "speaker")[0].text
        assert sex_of(node.find(f".//{SVG}rect")) == sheet.sex[speaker], f"{speaker}'s face is wrong"

    beside_names = {
        words_in(node).partition(language.colon)[0]: sex_of(node.find(SVG + "rect"))
        for node in page.iter(SVG + "g")
        if node.find(SVG + "rect") is not None and words_in(node).startswith(tuple(language.lists))
    }
    assert beside_names == dict(zip(language.lists, [0, 1])), beside_names


def check_grammar(sheet):
    language = sheet.language
    assert sheet.baby_title == language.baby[sheet.sex[sheet.baby]]
    for remark in sheet.remarks.values():
        subject = f"{sheet.baby_title} {sheet.baby}" if remark.subject == sheet.baby else remark.subject
        assert remark.said == language.remark(subject, remark.phrase, sheet.word_sex) + ".", remark.said


def listed(items, conjunction):
    *most, last = sorted(items)
    return f"{', '.join(most)} {conjunction} {last}" if most else last


def reason_from(sheet, number, name, placed):
    """Returns the places that one remark leaves for a name, and what the key should say of it."""
    remark, language = sheet.remarks[number], sheet.language
    assert name in (remark.speaker, remark.subject), f"remark {number} isn't about {name}"
    statement = language.statement(remark.subject, remark.speaker, remark.phrase, sheet.word_sex)
    text = (language.clue_says if remark.is_added_clue else language.remark_says).format(number, statement)

    def either(items):
        return listed(items, language.or_word)

    # Each way has the places of this name, the other name, the speaker and the subject.
    speaks = name == remark.speaker
    other = remark.subject if speaks else remark.speaker
    theirs = [placed[other]] if other in placed else sheet.empty_places(other, placed)
    ways = [(a, b, a, b) if speaks else (b, a, a, b) for a, b in remark.pairs]
    ways = [way for way in ways if sheet.tree.sex[way[0]] == sheet.sex[name] and way[1] in theirs]
    fitting = {way[0] for way in ways}
    left = fitting - set(placed.values())

    if other not in placed:
        choices = [
            language.partner.format(place, other, either(way[1] for way in ways if way[0] == place))
            for place in left
        ]
        return left, f"{text} {language.neither.format(name, either(choices))}"

    text += " " + language.follows.format(other, placed[other], name, either(fitting))
    if "'s " in remark.phrase:
        first, second = remark.phrase.split("'s ")
        middles = {
            middle
            for _, _, speaker, subject in ways
            for middle in sheet.called(speaker, first)
            if subject in sheet.called(middle, second)
        }
        text += language.by_way_of.format(language.the(first, sheet.word_sex), either(middles))
    if taken := fitting - left:
        text += ". " + language.taken[len(taken) > 1].format(listed(taken, language.and_word))
    return left, text + "."


def explain(sheet, name, placed, cited):
    """Returns the one place that the cited remarks leave for a name, and every word of why."""
    left, reasons = set(sheet.empty_places(name, placed)), []
    for number in cited:
        places, reason = reason_from(sheet, number, name, placed)
        left &= places
        reasons.append(reason)

    assert len(left) == 1, f"remarks {cited} leave {name} these places: {left}"
    [place] = left
    if not cited:
        reasons.append(sheet.language.only_empty[sheet.sex[name]])
    elif len(cited) > 1:
        reasons.append(sheet.language.only_fits[len(cited) > 2].format(place))
    return place, " ".join(reasons)


def mark(made):
    sheet, key = Sheet(made.sheet, made.language), made.key
    tree, language = sheet.tree, sheet.language
    if made.language == "en":
        check_english_words(sheet)
    check_grammar(sheet)
    check_guide(sheet, made.sheet)
    assert Tree(key).drawing() == tree.drawing(), "the key's tree isn't the sheet's"
    assert not tree.written, "the sheet isn't blank"
    assert len(sheet.sex) == len(tree.sex), "names and places don't match up"
    for place, spouses in tree.spouse.items():
        for spouse in spouses:
            assert not tree.blood_line(place) & tree.blood_line(spouse), "blood relatives married"

    placed = {sheet.baby: tree.cradle}
    answers = list(itertools.islice(sheet.answers(dict(placed)), 2))
    assert answers == [Tree(key).written], f"the answers are {answers}"

    first, *steps = (words_in(step) for step in of_class(key, "step"))
    why = language.is_baby[sheet.sex[sheet.baby]]
    assert first == f"1. {language.goes_in.format(sheet.baby, tree.cradle)} {why}", first
    all_cited = set()
    for count, step in enumerate(steps, 2):
        name = step.split()[1]
        cited = [int(number) for number in re.findall(language.citation, step)]
        assert name not in placed, f"{name} is placed twice"
        placed[name], why = explain(sheet, name, placed, cited)
        expected = f"{count}. {language.goes_in.format(name, placed[name])} {why}"
        assert step == expected, f"the key says\n{step}\nand not\n{expected}"
        all_cited.update(cited)
    assert placed == answers[0], "the key's steps don't reach its answer"
    assert all_cited == set(sheet.remarks), "the key doesn't cite every remark"
    return " ".join(steps)


for code, language in LANGUAGES.items():
    marked = " ".join(check_each(mark, usual_recipes() + CROWDED, language=code).values())
    for kind in [*language.only_fits, language.by_way_of, *language.taken, language.neither, language.clue_says]:
        assert re.search(kind.replace("{}", "[^.]+"), marked), f"no key said '{kind}', so try more seeds"

# French elides "de" before a teacher's name that starts with an accented vowel too.
accented = ["Éloïse", "Ælis", "Ÿsé", "Hélène"], ["Émile", "Œdipe", "Íñigo", "Yves"]
marked = " ".join(check_each(mark, CROWDED, language="fr", names=accented).values())
assert "d'Émile" in marked, "no key said d'Émile, so try more seeds"
