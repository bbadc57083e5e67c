#!/usr/bin/env python3
"""Holds the outputs that have a teacher's names against those without, in each language."""
import itertools
import re

from languages import LANGUAGES
from pages import CROWDED, LONG_NAMES, SVG, Sheet, Tree, check_each, of_class, usual_recipes, words_in

GIRLS = "Hélène Inès Yvonne Éloïse ana Anaïs ÁNGELES Ælis Ÿsé Úrsula Çelia Ève".split()
BOYS = "Raúl Émile Henri Íñigo Al Œdipe yves Óscar JUAN Luc Ñuño Maximilian".split()
CLASSES = [(GIRLS, BOYS), (GIRLS[:2], BOYS[:1]), (GIRLS[3:], []), ([], BOYS[:4]), LONG_NAMES]


def listed(sheet):
    return [[name for name in sheet.sex if sheet.sex[name] == sex] for sex in [0, 1]]


def with_new_names(text, new_names, language):
    def replaced(found):
        of, name = found[1], new_names.get(found[2])
        if not name:
            return found[0]
        return LANGUAGES[language].of(name) if of else name

    return re.sub(r"\b(de |d')?([A-Z]\w+)", replaced, text)


def texts(page):
    """Returns all the words on a page, in order, whatever lines they're broken into."""
    paragraphs = of_class(page, "paragraph")
    lines = {line for paragraph in paragraphs for line in paragraph}
    whole = [node for node in page.iter() if node in paragraphs or node.tag == SVG + "text"]
    return [words_in(node) for node in whole if node not in lines]


def compare(plain, made, given):
    language = plain.language
    crib = Sheet(plain.sheet, language)
    new_names = {old: new for olds, news in zip(listed(crib), given) for old, new in zip(olds, news)}
    assert made.relations == with_new_names(plain.relations, new_names, language), "the relations differ"
    for old, new in [(plain.sheet, made.sheet), (plain.key, made.key)]:
        assert Tree(new).drawing() == Tree(old).drawing(), "the trees differ"
        for was, now in zip(texts(old), texts(new), strict=True):
            expected = with_new_names(was, new_names, language) + (" · own names" if " · seed " in was else "")
            assert now == expected, f"it says\n{now}\nand not\n{expected}"

    sheet = Sheet(made.sheet, language)
    assert list(sheet.answers({sheet.baby: sheet.tree.cradle})) == [Tree(made.key).written]


def check(plain, classes):
    recipe = plain.generations, plain.level, plain.seed

    # The puzzle's own names will do too, if they all change hands.
    women, men = listed(Sheet(plain.sheet, plain.language))
    everyone = men + women
    for given in [next(classes), (everyone[: len(women)], everyone[len(women) :])]:
        check_each(lambda made: compare(plain, made, given), [recipe], plain.paper, plain.language, given)


def main():
    classes = itertools.cycle(CLASSES)
    for language, paper in [("en", "letter"), ("es", "a4"), ("fr", "a4")]:
        check_each(lambda plain: check(plain, classes), usual_recipes()[::5] + CROWDED, paper, language)


main()
