# Notes

## Rules that must always hold
1. A pupil who reads only my sheet, in whichever language, finds every remark true by the definitions
   printed there. Only one way of writing in the names fits, and it's the one in the key.
2. Where two branches could be swapped, an added clue tells me which is which.
3. Nobody in the tree is married to a blood relative.
4. The key explains every name, from the remarks that it cites and the names placed before it. Each of
   its sentences is true by the words of its own language, and I never have to guess.
5. The same seed and options give me the same puzzle, so I can print its key later. Old seeds keep
   their puzzles.
6. The paper, the language and my names never change the puzzle: its tree, its remarks and their
   numbers, its answers or the key's steps. So a key made for one paper or language marks a sheet made
   for another.
7. A sheet or a key fits on one page of the paper that I chose, with nothing cut off or overlapping.
   Every name is printed whole, and stays inside its place or bubble if it has one.
8. No two people in a puzzle have the same name, even once capitals and accents are ignored.
9. Every name that I type is checked, and goes unused only if the puzzle has nobody left for it.
10. Without `--seed`, luck never decides whether my names are accepted.

## Other rules

### Families and remarks
- A tree descends from one couple. Those who marry in have no parents or siblings in it.
- Every family has cousins, and nobody in the bottom row is married.
- The baby is a youngest child in the bottom row, and never speaks. The sheet gives the baby's name and
  marks the place.
- Aunts and uncles by marriage count, as the sheet says.
- A spouse's sibling's spouse isn't called a sister- or brother-in-law.
- Age comes up only in added clues.
- A two-step remark isn't about its own speaker. Just two kinds of detour are kept out:
  - The person in the middle and the person meant are each the speaker's parent, child, sibling or
    spouse, as in "my mother's husband".
  - The last word alone is already true of the person meant, as in "my brother's cousin".
- Any other two-step remark may come up, even where one word would do: "my uncle's wife" for an aunt,
  or "my grandson's sister" for a granddaughter.
- The key cites every remark. The last woman and the last man may be in none, and go in the place
  that's left.

### Spanish and French
- A cousin or a second cousin has a sex, even in the middle of a remark or a line of the relations.
  It's the one that makes the sentence true, and the woman's word where either would.
- A key cites the same remarks as the English one, even one that it could do without. It lists just the
  places that the translated remark allows.
- A definition names both sexes at every step, and never lets a man's word stand for both. To stay
  short it may use another kinship word, which the sheet then defines too.
- Before a, e, i, o or u, with or without an accent, and before æ or œ, French has `l'`, `d'` and `mon`.
  Before H, Y or Ÿ it keeps `de`. Apostrophes are straight. A no-break space comes before `:` and `!`,
  and inside « ».
- The pages call the pupil `tú` and `tu`.

### My names
- The letters that Spanish and French add to a name are á à â æ ç é è ê ë í î ï ñ ó ô œ ú ù û ü ÿ. A
  letter with a separately typed accent counts as one, and is written as one. Spaces, tabs and no-break
  spaces around a name are ignored.
- With `--seed`, I may repeat a name that goes unused, or give one that my names replace.
- Without `--seed`, a name that I give twice, in one list or across both, is refused even if it might
  go unused.
- A refusal writes nothing, and gives the option and just one of my names. Without `--seed`, that's the
  first to repeat an earlier one, reading the girls before the boys. It advises more names or another
  seed only if the clash is with someone who keeps the program's name.
- A name is set smaller only under a face or in a place on the key, and only if it's too long there.

### Pages and files
- Messages and the line with the seed are in English, whatever the language. That line adds ` · es` or
  ` · fr`, and then ` · own names` if I gave any, since its key needs the same names.
- Places are lettered in reading order, without I and O.
- A page is upright, and its SVG gives the paper's size: 210 by 297 mm for A4, or 8.5 by 11 inches for
  Letter.
- A page that would be too tall for its paper is shrunk evenly to fit. Text is never stretched.
- Outputs are written in the order sheet, key, relations, and replace files that are there. If one
  fails, the earlier ones stay.
- If two outputs would go to the same file, the first stays. That counts a printed sheet, wherever the
  shell sends it, and any link to the file. Likewise, a link to /dev/null counts as /dev/null.
