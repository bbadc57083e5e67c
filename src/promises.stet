// What README.md and NOTES.md promise of every puzzle. Only claims use this. Its numbers and words
// are copied from those pages, and not from the maker, so that the maker can't drift from them.
import ./family { Family }
import ./maker { Level, Recipe }
import ./party { Remark }
import ./puzzle { Puzzle }
import ./words { Word }

pub spec fn are_kept(recipe: Recipe, puzzle: Puzzle) -> Bool {
  has_right_family(recipe, puzzle.party.kinship.family)
    and puzzle.remarks.size <= 18
    and puzzle.remarks.count(remark => remark.phrase.via is not none) >= 2
    and (any remark in puzzle.remarks { remark.subject == puzzle.party.baby })
    and (every remark in puzzle.remarks { suits(recipe.level, remark) })
}

pub spec fn has_right_family(recipe: Recipe, family: Family) -> Bool {
  places = family.places
  has_right_size(recipe, places.size)
    and (every place in places { place.generation < recipe.generations })
    and (any place in places { place.generation == recipe.generations - 1 })
}

spec fn has_right_size(recipe: Recipe, people: Int) -> Bool {
  match recipe.level {
    :easy => if recipe.generations == 3 { 8 <= people <= 10 } else { 12 <= people <= 14 }
    :medium => if recipe.generations == 3 { 10 <= people <= 12 } else { 14 <= people <= 16 }
    :hard => if recipe.generations == 3 { 12 <= people <= 14 } else { 16 <= people <= 18 }
  }
}

// An easy remark, and any with two steps, has only everyday words. An added clue is about age.
pub spec fn suits(level: Level, remark: Remark) -> Bool {
  word = remark.phrase.word
  if remark.phrase.via is some(via) { return is_everyday(via) and is_everyday(word) }
  level != :easy or is_everyday(word) or word.tie is :older_sibling | :younger_sibling
}

spec fn is_everyday(word: Word) -> Bool {
  word.tie is :parent | :child | :sibling | :spouse | :grandparent | :grandchild | :aunt_or_uncle
    | :niece_or_nephew | :cousin
}
