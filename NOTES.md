# Notes

## Open questions
- Does an aunt or an uncle by marriage count? Here they do, as in everyday English, and the sheet
  says so. A class that is taught otherwise has to go by the sheet.
- Is the tree still "blank" if the baby's place is marked? Here it is. No name is filled in, but the
  sheet gives the baby's name and marks the place, so that there's somewhere to start.

## Rules that must always hold
1. Every remark is true, by the definitions printed on my sheet.
2. Only one way of writing in the names fits the sheet, and it's the one in the key.
3. Where two branches could be swapped, an added clue tells me which is which.
4. Nobody in the tree is married to a blood relative.
5. The key explains every name, from the remarks that it cites and the names placed before it. I never
   have to guess.
6. The same seed and options give me the same puzzle, so I can print its key later.
