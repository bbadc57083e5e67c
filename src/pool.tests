import ./family { Sex }
import ./samples

fn said(from: Int, to: Int) -> List<Text> {
  phrases(Kinship(samples.four_generations()), from, to)
    .map(phrase => samples.in_english(phrase.words()))
}

test "an uncle can be named in one step or two" {
  expect said(7, 5) == ["uncle", "aunt's husband", "cousin's father"]
}

test "nobody takes the long way to their own wife, or speaks of themselves" {
  expect said(8, 7) == ["wife"]
  expect said(7, 7) == []
}

test "two steps may stand for a single word, unless it's their last" {
  expect said(7, 4).has("uncle's wife")
  expect said(0, 7).has("grandson's sister")
  expect said(7, 10).has("cousin") and not said(7, 10).has("brother's cousin")
}

test "just the detours that NOTES.md lists are kept out" {
  kinship = Kinship(samples.four_generations())
  everyday = Tie.all
    .filter(tie => tie.usage == :everyday)
    .flat_map(tie => Sex.all.map(sex => tie.word_for(sex)))

  household: List<Tie> = [:parent, :child, :sibling, :spouse]
  for from in 0..kinship.family.size() {
    for to in 0..kinship.family.size() {
      offered = phrases(kinship, from, to)
      ends_at_home = household.any(tie => kinship.is_called(from, Word { tie, sex: none }, to))
      for via in everyday {
        for word in everyday {
          phrase = Phrase { via, word }
          is_detour = (household.has(via.tie) and ends_at_home) or kinship.is_called(from, word, to)
          expect offered.has(phrase)
            == (kinship.describes(from, phrase, to) and from != to and not is_detour)
        }
      }
    }
  }
}
