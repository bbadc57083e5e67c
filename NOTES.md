# Notes

## Open questions
None.

## Rules that must always hold
1. Every remark is true, by the definitions printed on my sheet.
2. Only one way of writing in the names fits the sheet, and it's the one in the key.
3. Where two branches could be swapped, an added clue tells me which is which.
4. Nobody in the tree is married to a blood relative.
5. The key explains every name, from the remarks that it cites and the names placed before it. I never
   have to guess.
6. The same seed and options give me the same puzzle, so I can print its key later. Old seeds keep
   their puzzles.
7. A sheet or a key fits on one page of the paper that I chose, with nothing cut off or overlapping.
8. The choice of paper never changes the puzzle or its answers, so a key made for A4 marks a sheet
   made for Letter.
9. The language never changes the tree or the answers, so a key in one language marks a sheet in
   another.
10. A pupil who reads only the Spanish or French sheet, by its own definitions, finds every remark
    true and just one placement.
11. Every sentence of a key is true by the words of its own language.
12. My names change nothing but names. The tree, the remarks, their numbers and the key's steps are
    those that the seed gives without them.
13. Every name is printed whole, stays inside its place or bubble if it has one, and runs into nothing
    else.
14. No two people in a puzzle have the same name. Two names are the same if they match once capitals and
    accents are ignored, with ç read as c, ñ as n, æ as ae and œ as oe.
15. Every name that I type is checked, and goes unused only if the puzzle has nobody left for it.
16. Without `--seed`, luck never decides whether my names are accepted.

## Other rules
- A tree descends from one couple. Those who marry in have no parents or siblings in it.
- Each couple is a wife and a husband. Nobody marries twice, so there are no half- or step-relatives.
- Every family has cousins, and nobody in the bottom row is married.
- The baby is a youngest child in the bottom row, never speaks, and is in at least one remark. The
  sheet gives the baby's name and marks the place.
- Every puzzle has at least two remarks with two steps, and at most 18 remarks. A hard one may have
  two steps in half of its remarks or fewer, since "most" holds only on average.
- The key cites every remark. The last woman and the last man may be in none, and go in the place
  that's left.
- A two-step remark uses only everyday words, and isn't about its own speaker. Just two kinds of
  detour are kept out:
  - The person in the middle and the person meant are each the speaker's parent, child, sibling or
    spouse, as in "my mother's husband".
  - The last word alone is already true of the person meant, as in "my brother's cousin".
- Any other two-step remark may come up, even where one word would do: "my uncle's wife" for an aunt,
  or "my grandson's sister" for a granddaughter.
- Age comes up only in added clues, and only between siblings whose branches could be swapped.
- Aunts and uncles by marriage count, as the sheet says.
- A spouse's sibling's spouse isn't called a sister- or brother-in-law.
- In Spanish and French a cousin or a second cousin has a sex, even in the middle of a remark or a
  line of the relations. It's the one that makes the sentence true, and the woman's word where either
  would. Every other word means what the English one does.
- A Spanish or French key places the names in the English key's order, and cites the same remarks,
  even one that it could do without. It lists just the places that the translated remark allows.
- A Spanish or French definition names both sexes at every step, and never lets a man's word stand
  for both. To stay short it may use another kinship word, which the sheet then defines too.
- Before a, e, i, o or u, with or without an accent, and before æ or œ, French has `l'`, `d'` and `mon`.
  Before H, Y or Ÿ it keeps `de`. Apostrophes are straight. A no-break space comes before `:` and `!`,
  and inside « ».
- The Spanish and French pages call the pupil `tú` and `tu`.
- Messages stay in English, and so does the line with the seed. That adds ` · es` or ` · fr`, and then
  ` · own names` if I gave any.
- The letters that Spanish and French add to a name are á à â æ ç é è ê ë í î ï ñ ó ô œ ú ù û ü ÿ. A
  letter with a separately typed accent counts as one, and is written as one. Tabs and no-break spaces
  around a name are ignored too.
- With `--seed`, I may repeat a name that goes unused, or give one that my names replace.
- A refusal names just one of my names. Without `--seed`, that's the first to repeat an earlier one,
  reading the girls before the boys.
- A name is set smaller only under a face or in a place on the key, and only if it's too long there.
- Places are lettered in reading order, without I and O.
- A page is upright, and its SVG gives the paper's size: 210 by 297 mm for A4, or 8.5 by 11 inches for
  Letter. Nothing comes within 6 mm of the edge.
- A page that would be too tall for its paper is shrunk evenly to fit.
- Text is never stretched to fit, so in a font wider than Helvetica, Arial or Liberation Sans, lines
  may overlap or run off the page.
- Outputs are written in the order sheet, key, relations, and replace files that are there. If one
  fails, the earlier ones stay.
- If two outputs would go to the same file, the first stays and the exit code is 2. That counts a
  printed sheet, wherever the shell sends it, and any link to the file. By the same count, any number
  may go to /dev/null.
