#!/usr/bin/env python3
"""Checks that old seeds still give the puzzles that they first did, of every kind.

If this fails, sheets that were printed earlier can no longer get their keys. Only the puzzle counts,
so the pages' looks and the key's wording may change.
"""
import hashlib
import itertools

from pages import Sheet, Tree, check_each

SEEDS = [*range(20), 312, 999_999, 4_294_967_295]
FINGERPRINTS = {
    (3, "easy"): "a3a4b06531af0c5c",
    (3, "medium"): "318b2870ed4945b5",
    (3, "hard"): "c76c681ea24f71cf",
    (4, "easy"): "3315613dafa24c33",
    (4, "medium"): "40c467bb4efe1bf5",
    (4, "hard"): "4d667d1db11c3cbf",
}


def describe(made):
    sheet = Sheet(made.sheet)
    tree = sheet.tree
    places = [(p, tree.sex[p], sorted(tree.parents[p]), sorted(tree.spouse[p])) for p in sorted(tree.sex)]
    remarks = [(number, r.speaker, r.subject, r.phrase) for number, r in sorted(sheet.remarks.items())]
    return repr([places, sheet.baby, remarks, sorted(Tree(made.key).written.items())])


for generations, level in itertools.product([3, 4], ["easy", "medium", "hard"]):
    puzzles = check_each(describe, [(generations, level, seed) for seed in SEEDS])
    found = hashlib.sha256("\n".join(puzzles.values()).encode()).hexdigest()[:16]
    assert found == FINGERPRINTS[generations, level], f"{level} puzzles of {generations} generations changed"
