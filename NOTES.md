# Notes

## Open questions
- Does an aunt or an uncle by marriage count? Here they do, as in everyday English, and the sheet
  says so. A class that is taught otherwise has to go by the sheet.
- Is the tree still "blank" if the baby's place is marked? Here it is. No name is filled in, but the
  sheet gives the baby's name and marks the place, so that there's somewhere to start.
- Should every hard puzzle have mostly two-step remarks? Here that's only so on average, and in about
  one in five, half or fewer do. Insisting on it would change the puzzles that old seeds give.
- Should the pages fit US Letter paper too? Here they're A4 only, and on Letter, Chromium prints each
  on two sheets. A `--paper` option would mend that.
- Should the pages work without Helvetica, Arial or Liberation Sans? Here they don't: in a wider font,
  such as DejaVu Sans, lines overlap and run off the page. Fixing each line's width would mend that,
  but would stretch the text a little for everyone.
- Should a run that can't write every output write none? Here the earlier ones stay, so a new sheet
  can be left beside an old key. The run reports the failure, and the two show different seeds.

## Rules that must always hold
1. Every remark is true, by the definitions printed on my sheet.
2. Only one way of writing in the names fits the sheet, and it's the one in the key.
3. Where two branches could be swapped, an added clue tells me which is which.
4. Nobody in the tree is married to a blood relative.
5. The key explains every name, from the remarks that it cites and the names placed before it. I never
   have to guess.
6. The same seed and options give me the same puzzle, so I can print its key later.

## Other rules
- A tree descends from one couple. Those who marry in have no parents or siblings in it.
- Each couple is a wife and a husband. Nobody marries twice, so there are no half- or step-relatives.
- Every family has cousins, and nobody in the bottom row is married.
- The baby is a youngest child in the bottom row, never speaks, and is in at least one remark.
- Every puzzle has at least two remarks with two steps, and at most 18 remarks.
- The key cites every remark. The last woman and the last man may be in none, and go in the place
  that's left.
- A two-step remark uses only everyday words. It's never a detour, like "my mother's husband" or
  "my brother's cousin".
- Age comes up only in added clues, and only between siblings whose branches could be swapped.
- A spouse's sibling's spouse isn't called a sister- or brother-in-law.
- Places are lettered in reading order, without I and O.
- A page that would be too tall for A4 is shrunk to fit.
- Outputs are written in the order sheet, key, relations, and replace files that are there. If one
  fails, the earlier ones stay.
- If two outputs would go to the same file, the first stays and the exit code is 2. That counts a
  printed sheet, wherever the shell sends it, and any link to the file.
