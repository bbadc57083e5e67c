# Reviews

## 2027-01-09, after `--girls` and `--boys`
I found no bug.

### What I tried
- The 22 cases in examples.jsonl and ticket.jsonl. Each gives its output and exit code.
- About 33,000 puzzles with random seeds, over every level, size, language and paper. Four in five had
  own names: real ones, capitals, and random letters of the allowed ones. Copies of the scripts in test/
  measured every page. They also solved each sheet and marked its key, but for about 5,600 French ones,
  where pupil.py stopped at a correct `d'` before an accented vowel. With that rule added to my copy,
  7,000 more French ones passed. The most crowded page was shrunk to 75%.
- 18,000 more for time and for the levels. The slowest took 0.6 s. In another 200,000 medium ones, no
  name took more than three remarks to place.
- Two sheets and their keys in Chromium. One was seed 312 in French, on Letter, with long names.
- Names that are empty, too long, hyphenated, not UTF-8, in another script, or like markup or an option,
  and names with a separate accent, a line break or a byte order mark.
- Outputs to one file twice, a dangling link, a named pipe, a file opened with `>>`, a missing folder,
  and a full or closed standard output.

### For the owner to decide
1. **A common name is often refused.** `--seed 7 --girls Sofia` exits with 2, since the puzzle keeps a
   Sofia of its own. The ticket would allow that name. This is the open question in NOTES.md, and it
   isn't rare: of seeds 0 to 999, `--girls Nora` is refused for 177, and
   `--girls Lucy,Emma,Grace --boys Noah,Leo,Sam` for 258. Should the other person get a new name?
2. **Two people's names may differ only by an accent or a capital.** `--seed 7 --language es --girls Sofía`
   has both Sofía and Sofia, and says "Sofía es mi nuera" and "Sofia es mi hermana mayor". NOTES.md
   allows it, but the teacher didn't choose the second name and isn't warned, and a pupil could take the
   two for one. Chloé, Zoé, Léo, Théo, Óscar and Víctor also have plain twins among the program's
   names. Should these count as the same name?
3. **A second `--girls` or `--boys` replaces the first, with no warning.**
   `--seed 7 --girls Ana --girls Marta` exits with 0, and Ana isn't in the puzzle. The first list isn't
   checked either, so `--girls R2D2 --girls Marta` exits with 0, though the ticket refuses a wrong name
   even if it's unused. Many commands let the last option win, and `--seed` does too. Should the lists
   be joined, or the repeat refused?
4. **/dev/null counts as a file that two outputs can't share.** `--out /dev/null --key /dev/null
   --relations pairs.txt` exits with 2 and saves no relations. That follows NOTES.md, but nothing could
   be lost there. Should it be allowed?

## 2027-01-09, a second look
I found no bug.

### What I tried
- 1,500 sheets and their keys measured in Chromium, by the font's own letters and the drawn shapes,
  over every level, size, language and paper. Three in four had long or accented names, some in
  capitals. No text left its bubble or place, came near the edge, or met other text, a face or a number.
- Printing seed 312's sheet and key to PDF from Chromium, on both papers, with margins from none to an
  inch. Each took one page.
- The checks that the first review doesn't mention, on more seeds than the gate gives them: teacher.py on
  6,000 puzzles, translator.py on 2,400 and register.py on 360. So the relations, the added clues and
  the rules in NOTES.md were checked too.
- 326,000 English keys, with seeds from 600,000 up. None failed, none took over 0.3 s, and no name took
  more than three remarks to place.
- Names that look like the pages' own words: el, le, La, de, en, va, Baby and Écris. A list of 30,000
  names, one name in both lists, a list split by the shell, and the C locale.
- Odd spellings of options and seeds. Outputs to a folder, a loop of links, a linked folder, `>(…)`,
  /dev/fd/3, a private file, a name of 255 bytes, and one that isn't UTF-8.
- Forty runs at once, all saving to the same sheet and key. Three exited with 2 and said that the key
  "is named for two outputs", though each run named it once. I don't count that, since such runs
  replace one another's pages anyway.

### For the owner to decide
These follow on from the four above.

5. **Without `--seed`, the same command works or fails by chance.** The program picks a seed, and then
   refuses it if its puzzle keeps one of the teacher's names. `--girls Lucy,Emma,Grace --boys Noah,Leo,Sam`
   exited with 2 in 142 of 500 runs. The message is like "two people in this puzzle would be called
   Nora", and doesn't say that running it again may work. This is part of question 1, but here the
   teacher asked for no particular puzzle. Should the program pick another seed?
6. **In a wider font, nearly every page is spoiled.** README.md and NOTES.md name this gap. I changed
   the font of 150 puzzles to DejaVu Sans, as a computer without Helvetica, Arial or Liberation Sans
   might. Every sheet had text past the 6 mm margin, 143 had text running into other text, and 70 had a
   remark outside its bubble. Of the keys, 142 had such a fault. `--seed 694434 -g 4 -l hard -p letter`
   is one. Is it enough that README.md names the fonts?
7. **A name can be set very small.** The ticket allows a smaller name, and gives no least size. With
   `--seed 876612 -g 4 -l hard -p letter --language es --boys Al,Bo,Ed,Pau,Luc,MONTGOMERY`, the key's tree
   has MONTGOMERY at 5 points, or Montgomery at 6. With a whole class of long names in capitals it fell
   to 4.4, before any shrinking for a printer's margins. Should there be a least size?
