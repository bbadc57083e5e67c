import ./maker { Recipe }
import ./party { SharedName }
import ./samples { cal, fay, one_step, small_answer, small_party, small_puzzle, small_remarks }

test "remarks that pin everyone make a puzzle" { expect small_puzzle().answer == small_answer }

test "remarks that leave a choice make no puzzle" {
  expect Puzzle.solved(small_party(), small_remarks()[..3], :expert) is none
  expect Puzzle.solved(small_party(), [], :expert) is none
}

test "a false remark makes no puzzle" {
  lie = Remark { speaker: fay, subject: cal, phrase: one_step(:parent, :male) }
  expect Puzzle.solved(small_party(), small_remarks() + [lie], :expert) is none
}

test "a cousin's father is the father of a male cousin if only he makes it true" {
  english = maker.make(Recipe { seed: 135, generations: 3, level: :hard })
  expect english.remarks[2].phrase.text() == "cousin's father"
  expect english.translated(:en).remarks == english.remarks
  expect Language.es.remark("Isaac", english.translated(:es).remarks[2].phrase)
    == "Isaac es el padre de mi primo"
}

test "a translation has the same remarks, all true, with a sex for every word" (recipe: Recipe) {
  set_time_limit(120s)
  english = maker.make(recipe)
  for language in [Language.es, Language.fr] {
    puzzle = english.translated(language)
    expect puzzle.answer == english.answer and puzzle.steps == english.steps
    expect puzzle.party.fits(puzzle.remarks, puzzle.answer)
    expect puzzle.remarks.map(remark => (remark.people(), remark.phrase.text()))
      == english.remarks.map(remark => (remark.people(), remark.phrase.text()))
    expect puzzle.remarks.all(remark => remark.phrase.words().all(word => word.sex is not none))
  }
}

fn names_after(own: OwnNames) -> Text {
  small_puzzle().renamed(own).party.guests.map(guest => guest.name).join(" ")
}

test "a teacher's names replace the first of each sex, and aren't sorted" {
  expect names_after(OwnNames {}) == "Ann Bea Cal Dot Eve Fay Gus Hal"
  expect names_after(OwnNames { girls: ["Zoe", "Jo", "Mia"] }) == "Zoe Jo Cal Mia Eve Fay Gus Hal"
  expect names_after(OwnNames { girls: ["Zoe"], boys: ["Tom", "Al", "Ed", "Unused"] })
    == "Zoe Bea Tom Dot Eve Fay Al Ed"
}

test "a name may be repeated or already in the puzzle, if only one person ends up with it" {
  expect names_after(OwnNames { girls: ["Ann"] }) == "Ann Bea Cal Dot Eve Fay Gus Hal"
  expect names_after(OwnNames { girls: ["Cal", "Ann"], boys: ["Bea"] })
    == "Cal Ann Bea Dot Eve Fay Gus Hal"
  expect names_after(OwnNames { boys: ["Al", "Ali", "Ed", "Al", "ÁL", "Fay"] })
    == "Ann Bea Al Dot Eve Fay Ali Ed"
}

test "two people can't have names that differ only in capitals or accents" {
  boys: List<Text> = each(["Al", "AL"], ["Al", "Ed", "Ál"], ["FAY"], ["Ève"], ["Cæsar", "Caesar"])
  expect small_puzzle().renamed(OwnNames { boys }) fails SharedName { .. }
}
