#!/usr/bin/env python3
"""Holds the Spanish and French outputs against the English ones, as a pupil with a crib would."""
import itertools
import re

from languages import ENGLISH, LANGUAGES
from pages import CROWDED, SVG, Sheet, Tree, check_each, of_class, usual_recipes, words_in

# Each kinship word for a woman and for a man, in English, Spanish and French.
TABLE = """
mother, father|madre, padre|mère, père
daughter, son|hija, hijo|fille, fils
sister, brother|hermana, hermano|sœur, frère
wife, husband|esposa, esposo|femme, mari
grandmother, grandfather|abuela, abuelo|grand-mère, grand-père
granddaughter, grandson|nieta, nieto|petite-fille, petit-fils
aunt, uncle|tía, tío|tante, oncle
niece, nephew|sobrina, sobrino|nièce, neveu
cousin, cousin|prima, primo|cousine, cousin
mother-in-law, father-in-law|suegra, suegro|belle-mère, beau-père
daughter-in-law, son-in-law|nuera, yerno|belle-fille, gendre
sister-in-law, brother-in-law|cuñada, cuñado|belle-sœur, beau-frère
great-grandmother, great-grandfather|bisabuela, bisabuelo|arrière-grand-mère, arrière-grand-père
great-granddaughter, great-grandson|bisnieta, bisnieto|arrière-petite-fille, arrière-petit-fils
great-aunt, great-uncle|tía abuela, tío abuelo|grand-tante, grand-oncle
great-niece, great-nephew|sobrina nieta, sobrino nieto|petite-nièce, petit-neveu
second cousin, second cousin|prima segunda, primo segundo|cousine issue de germains, cousin issu de germains
older sister, older brother|hermana mayor, hermano mayor|grande sœur, grand frère
younger sister, younger brother|hermana menor, hermano menor|petite sœur, petit frère
"""
ROWS = [[pair.split(", ") for pair in row.split("|")] for row in TABLE.strip().splitlines()]

# A language's words by the English word and a sex, which is 0 for a woman and 1 for a man.
WORDS = {
    code: {(row[0][sex], sex): row[column][sex] for row in ROWS for sex in [0, 1]}
    for code, column in [("es", 1), ("fr", 2)]
}


class Dictionary(Sheet):
    """Knows all of a language's words, each meaning what the English does, for one sex."""

    def __init__(self, tree, code):
        self.tree, self.words, self.choices = tree, WORDS[code], set()
        self.meaning = {word: (ENGLISH[english][0], {sex}) for (english, sex), word in self.words.items()}
        self.word_sex = {word: sex for (_, sex), word in self.words.items()}

    def translate(self, start, phrase, end):
        """Tries each cousin as a woman and then as a man, and returns the first phrase that's true."""
        forms = [
            [self.words[word, sex] for sex in [0, 1] if (word, sex) in self.words]
            for word in phrase.split("'s ")
        ]
        true = [words for words in itertools.product(*forms) if end in self.called(start, "'s ".join(words))]
        for at, form in enumerate(forms[:-1]):
            if len(form) == 2:
                self.choices.add("either" if len(true) > 1 else ["woman", "man"][form.index(true[0][at])])
        return "'s ".join(true[0])


def check_remarks(english, sheet, dictionary, places):
    assert list(sheet.remarks) == list(english.remarks)
    for old, new in zip(english.remarks.values(), sheet.remarks.values()):
        assert (new.speaker, new.subject, new.is_added_clue) == (old.speaker, old.subject, old.is_added_clue)
        expected = dictionary.translate(places[old.speaker], old.phrase, places[old.subject])
        assert new.phrase == expected, f"{new.said} isn't {expected}"


def check_definitions(sheet, dictionary):
    for word, place in itertools.product(sheet.meaning, sheet.tree.sex):
        assert sheet.called(place, word) == dictionary.called(place, word), f"{word} is defined wrongly"


def steps(made):
    """Returns each step's name and place, and the remarks that it cites."""
    citation = LANGUAGES[made.language].citation
    return [
        (re.match(r"\d+\. (\w+) \w+ \w+ (\w)\.", step).groups(), re.findall(citation, step))
        for step in map(words_in, of_class(made.key, "step"))
    ]


def check_relations(english, made, dictionary, places):
    def translated(found):
        relative, name, chain = found.groups()
        phrase = dictionary.translate(places[name], chain, places[relative])
        return LANGUAGES[made.language].statement(relative, name, phrase, dictionary.word_sex) + "."

    assert made.relations == re.sub(r"(\w+) is (\w+)'s (.+)\.", translated, english.relations)


def check_labels(made, sheet):
    """Reads all the text that pupil.py doesn't, so that none can be left in English."""
    language = sheet.language
    recipe = f"{made.generations} generations · {made.level} · seed {made.seed} · {made.language}"
    mark = language.baby_mark[sheet.sex[sheet.baby]]
    for page, title in zip([made.sheet, made.key], language.titles):
        read = {line for name in ["paragraph", "step"] for node in of_class(page, name) for line in node.iter()}
        labels = [text.text for text in page.iter(SVG + "text") if text not in read and not text.get("class")]
        assert [page.find(SVG + "title").text, *labels] == [title, title, recipe, mark], labels
        assert not re.search("’| [:!»]|« ", "".join(page.itertext())), "the punctuation is wrong"

    # The introduction, the two lists of names, the guide, the remarks and the definitions.
    assert len(of_class(made.sheet, "paragraph")) == 4 + len(sheet.remarks) + len(sheet.meaning) // 2


def check(made):
    english = originals[made.generations, made.level, made.seed]
    crib, sheet, places = Sheet(english.sheet), Sheet(made.sheet, made.language), Tree(english.key).written
    assert (sheet.tree.drawing(), sheet.sex, sheet.baby) == (crib.tree.drawing(), crib.sex, crib.baby)
    assert Tree(made.key).written == places, "the answers differ"
    assert steps(made) == steps(english), "the keys' steps differ"

    for_remarks, for_relations = (Dictionary(sheet.tree, made.language) for _ in range(2))
    check_remarks(crib, sheet, for_remarks, places)
    check_definitions(sheet, for_remarks)
    check_relations(english, made, for_relations, places)
    check_labels(made, sheet)
    return for_remarks.choices, for_relations.choices, set(sheet.meaning)


recipes = usual_recipes() + CROWDED + [(3, "hard", 135)]
originals = check_each(lambda made: made, recipes)
for code, words in WORDS.items():
    results = check_each(check, recipes, language=code).values()
    in_remarks, in_relations, defined = (set().union(*sets) for sets in zip(*results))
    assert in_remarks == in_relations == {"woman", "man", "either"}, "too few cousins, so try more seeds"
    assert defined == set(words.values()), "a word was never defined, so try more seeds"
