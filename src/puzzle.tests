import ./maker { Recipe }
import ./samples {
  cal, fay, in_english, one_step, small_answer, small_party, small_puzzle, small_remarks,
}

test "remarks that pin everyone make a puzzle" { expect small_puzzle().answer == small_answer }

test "remarks that leave a choice make no puzzle" {
  expect Puzzle.solved(small_party(), small_remarks()[..3], :expert) is none
  expect Puzzle.solved(small_party(), [], :expert) is none
}

test "a false remark makes no puzzle" {
  lie = Remark { speaker: fay, subject: cal, phrase: one_step(:parent, :male) }
  expect Puzzle.solved(small_party(), small_remarks() + [lie], :expert) is none
}

test "a cousin's father is the father of a male cousin if only he makes it true" {
  english = maker.make(Recipe { seed: 135, generations: 3, level: :hard })
  expect in_english(english.remarks[2].phrase.words()) == "cousin's father"
  expect english.translated(:en).remarks == english.remarks
  expect Language.es.remark("Isaac", english.translated(:es).remarks[2].phrase)
    == "Isaac es el padre de mi primo"
}

test "a translation has the same remarks, all true, with a sex for every word" (recipe: Recipe) {
  set_time_limit(120s)
  english = maker.make(recipe)
  for language in [Language.es, Language.fr] {
    puzzle = english.translated(language)
    expect puzzle.answer == english.answer and puzzle.steps == english.steps
    expect puzzle.party.fits(puzzle.remarks, puzzle.answer)
    expect puzzle.remarks.map(remark => (remark.people(), in_english(remark.phrase.words())))
      == english.remarks.map(remark => (remark.people(), in_english(remark.phrase.words())))
    expect puzzle.remarks.all(remark => remark.phrase.words().all(word => word.sex is not none))
  }
}
