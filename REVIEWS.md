# Reviews

## 2027-01-09, after `--girls` and `--boys`
I found no bug.

### What I tried
- The 22 cases in examples.jsonl and ticket.jsonl. Each gives its output and exit code.
- About 33,000 puzzles with random seeds, over every level, size, language and paper. Four in five had
  own names: real ones, capitals, and random letters of the allowed ones. Copies of the scripts in test/
  measured every page. They also solved each sheet and marked its key, but for about 5,600 French ones,
  where pupil.py stopped at a correct `d'` before an accented vowel. With that rule added to my copy,
  7,000 more French ones passed. The most crowded page was shrunk to 75%.
- 18,000 more for time and for the levels. The slowest took 0.6 s. In another 200,000 medium ones, no
  name took more than three remarks to place.
- Two sheets and their keys in Chromium. One was seed 312 in French, on Letter, with long names.
- Names that are empty, too long, hyphenated, not UTF-8, in another script, or like markup or an option,
  and names with a separate accent, a line break or a byte order mark.
- Outputs to one file twice, a dangling link, a named pipe, a file opened with `>>`, a missing folder,
  and a full or closed standard output.

### For the owner to decide
1. **A common name is often refused.** `--seed 7 --girls Sofia` exits with 2, since the puzzle keeps a
   Sofia of its own. The ticket would allow that name. This is the open question in NOTES.md, and it
   isn't rare: of seeds 0 to 999, `--girls Nora` is refused for 177, and
   `--girls Lucy,Emma,Grace --boys Noah,Leo,Sam` for 258. Should the other person get a new name?
2. **Two people's names may differ only by an accent or a capital.** `--seed 7 --language es --girls Sofía`
   has both Sofía and Sofia, and says "Sofía es mi nuera" and "Sofia es mi hermana mayor". NOTES.md
   allows it, but the teacher didn't choose the second name and isn't warned, and a pupil could take the
   two for one. Chloé, Zoé, Léo, Théo, Óscar and Víctor also have plain twins among the program's
   names. Should these count as the same name?
3. **A second `--girls` or `--boys` replaces the first, with no warning.**
   `--seed 7 --girls Ana --girls Marta` exits with 0, and Ana isn't in the puzzle. The first list isn't
   checked either, so `--girls R2D2 --girls Marta` exits with 0, though the ticket refuses a wrong name
   even if it's unused. Many commands let the last option win, and `--seed` does too. Should the lists
   be joined, or the repeat refused?
4. **/dev/null counts as a file that two outputs can't share.** `--out /dev/null --key /dev/null
   --relations pairs.txt` exits with 2 and saves no relations. That follows NOTES.md, but nothing could
   be lost there. Should it be allowed?
