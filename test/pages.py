"""Runs the built program, and reads its pages as a person would, for the scripts beside this file.

It knows only what's on the page. It finds the family by following the drawn lines, and learns each
word from its printed definition. A script's argument sets how many seeds to try of each kind.
"""
import itertools
import os
import re
import subprocess
import sys
import xml.etree.ElementTree as ElementTree
from types import SimpleNamespace

from languages import LANGUAGES

SVG = "{http://www.w3.org/2000/svg}"


def of_class(node, name):
    return [each for each in node.iter() if each.get("class") == name]


def words_in(node):
    return " ".join(" ".join(node.itertext()).split())


def numbers(text):
    return [int(number) for number in re.findall(r"-?\d+", text)]


def sex_of(shape):
    return 0 if int(shape.get("rx")) >= int(shape.get("width")) // 2 else 1


class Tree:
    """The drawing. A place is known by its letter, and its sex is 0 for an oval or 1 for a box."""

    def __init__(self, page):
        self.sex, self.x, self.written, at = {}, {}, {}, {}
        for node in of_class(page, "place"):
            letter = of_class(node, "letter")[0].text
            x, y = numbers(node.get("transform"))
            at[x, y], self.x[letter] = letter, x
            self.sex[letter] = sex_of(node.find(SVG + "rect"))
            self.written.update((name.text, letter) for name in of_class(node, "name"))
            if of_class(node, "baby"):
                self.cradle = letter

        self.spouse = {place: set() for place in self.sex}
        self.parents = {place: set() for place in self.sex}
        couples = []
        for line in of_class(page, "marriage"):
            left, upper, right, _, lower, _ = numbers(line.get("d"))
            a, b = at[left, (upper + lower) // 2], at[right, (upper + lower) // 2]
            self.spouse[a].add(b)
            self.spouse[b].add(a)
            couples.append((left, right, lower, {a, b}))
        for line in of_class(page, "descent"):
            for stroke in line.get("d").split("M")[1:]:
                x, y, _, end_x, end_y = numbers(stroke)
                [couple] = [two for left, right, low, two in couples if left < x < right and y == low]
                self.parents[at[end_x, end_y]] = couple

    def follow(self, place, link):
        parents = self.parents
        siblings = {p for p in parents if p != place and parents[p] and parents[p] == parents[place]}
        return {
            "parent": parents[place],
            "child": {p for p in parents if place in parents[p]},
            "sibling": siblings,
            "spouse": self.spouse[place],
            "left": {p for p in siblings if self.x[p] < self.x[place]},
            "right": {p for p in siblings if self.x[p] > self.x[place]},
        }[link]

    def drawing(self):
        return self.sex, self.x, self.spouse, self.parents, self.cradle

    def blood_line(self, place):
        return {place}.union(*(self.blood_line(parent) for parent in self.parents[place]))


class Sheet:
    def __init__(self, page, language="en"):
        self.language = language = LANGUAGES[language]
        self.tree, self.sex, self.meaning, entries = Tree(page), {}, {}, {}
        for paragraph in map(words_in, of_class(page, "paragraph")):
            head, _, body = paragraph.partition(language.colon)
            if found := re.fullmatch(language.introduction.format(r"(.+) (\w+)"), paragraph):
                self.baby_title, self.baby = found.groups()
            elif head in language.lists:
                self.sex.update((name, language.lists.index(head)) for name in body.split(", "))
            elif paragraph.startswith(language.guide_lead):
                self.guide = paragraph.removeprefix(language.guide_lead)
            elif body and head.islower():
                entries[tuple(head.split(", "))] = body

        self.word_sex = {word: sex for pair in entries for sex, word in enumerate(pair)}
        for headwords, definition in entries.items():
            routes = language.routes(definition, entries)
            for sex, word in enumerate(headwords):
                self.meaning[word] = (routes, {sex} if len(headwords) == 2 else {0, 1})

        self.remarks = {}
        for node in of_class(page, "remark"):
            said = words_in(of_class(node, "paragraph")[0])
            subject, phrase = language.read_remark(said)
            pairs = {(a, b) for a in self.tree.sex for b in self.called(a, phrase) if a != b}
            [number] = numbers(of_class(node, "number")[0].text)
            self.remarks[number] = SimpleNamespace(
                said=said,
                speaker=of_class(node, "speaker")[0].text,
                subject=subject,
                phrase=phrase,
                pairs=pairs,
                is_added_clue=language.added_clue in of_class(node, "number")[0].text,
            )

    def called(self, start, phrase):
        places = {start}
        for word in phrase.split("'s "):
            routes, sexes = self.meaning[word]
            ends = set()
            for route in routes:
                reached = places
                for link in route:
                    reached = {to for place in reached for to in self.tree.follow(place, link)}
                ends |= reached
            places = {place for place in ends if self.tree.sex[place] in sexes}
        return places

    def empty_places(self, name, placed):
        return [p for p, sex in self.tree.sex.items() if sex == self.sex[name] and p not in placed.values()]

    def answers(self, placed):
        """Tries every way to finish the tree, always going on with the name that has fewest."""
        choices = {
            name: [p for p in self.empty_places(name, placed) if self.holds({**placed, name: p})]
            for name in self.sex
            if name not in placed
        }
        if not choices:
            yield placed
            return
        name = min(choices, key=lambda name: len(choices[name]))
        for place in choices[name]:
            yield from self.answers({**placed, name: place})

    def holds(self, placed):
        return all(
            (placed[remark.speaker], placed[remark.subject]) in remark.pairs
            for remark in self.remarks.values()
            if remark.speaker in placed and remark.subject in placed
        )


def make(generations, level, seed, paper=None, language=None, names=None):
    """`names` has a list of girls' names and a list of boys'. Either may be empty."""
    options = ["--generations", str(generations), "--level", level, "--seed", str(seed)]
    options += ["--paper", paper] if paper else []
    options += ["--language", language] if language else []
    for option, given in zip(["--girls", "--boys"], names or []):
        options += [option, ",".join(given)] if given else []
    outputs = ["-o", "sheet.svg", "-k", "key.svg", "-r", "pairs.txt"]
    subprocess.run([os.environ["PROGRAM"], *options, *outputs], check=True)
    with open("pairs.txt", encoding="utf-8") as pairs:
        return SimpleNamespace(
            generations=generations,
            level=level,
            seed=seed,
            paper=paper,
            language=language or "en",
            sheet=ElementTree.parse("sheet.svg").getroot(),
            key=ElementTree.parse("key.svg").getroot(),
            relations=pairs.read(),
        )


def usual_recipes():
    seeds = int(sys.argv[1]) if len(sys.argv) > 1 else 25
    return list(itertools.product([3, 4], ["easy", "medium", "hard"], range(seeds)))


# The first has the most remarks that there can be. On Letter, their sheets and keys are all shrunk.
CROWDED = [(4, "hard", 312), (4, "hard", 100_082)]

# Girls' and boys' names for the first of those, most of them long.
LONG_NAMES = (
    "Wilhelmina Margarita Guadalupe Alexandra Jo Madeleine Emmanuelle".split(),
    "Maximilian Mohammed Guillermo Alessandro Christophe Muhammad Abdoulaye Sebastián Al Montgomery".split(),
)


def check_each(check, recipes, paper=None, language=None, names=None):
    """Calls `check` on each recipe's pages, and returns what it returns, by recipe."""
    results = {}
    for recipe in recipes:
        try:
            results[recipe] = check(make(*recipe, paper, language, names))
        except Exception:
            where = f"on {paper or 'a4'} in {language or 'en'}" + (f" with {names}" if names else "")
            print("with --generations {} --level {} --seed {}".format(*recipe), where)
            raise
    return results
