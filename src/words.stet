// The kinship words, and what each means to the program. language.stet spells them, and
// glossary.stet writes their definitions.
import ./family { Sex }

// One move across the tree.
pub type Link = parent | child | sibling | spouse | older_sibling | younger_sibling

// Any remark may use an everyday word. A rare one is too much for a beginner or for a remark with
// two steps. Age only comes up in an added clue.
pub type Usage = everyday | rare | age

pub table Tie       | usage: Usage {
  parent            | :everyday
  child             | :everyday
  sibling           | :everyday
  spouse            | :everyday
  grandparent       | :everyday
  grandchild        | :everyday
  aunt_or_uncle     | :everyday
  niece_or_nephew   | :everyday
  cousin            | :everyday
  parent_in_law     | :rare
  child_in_law      | :rare
  sibling_in_law    | :rare
  great_grandparent | :rare
  great_grandchild  | :rare
  great_aunt        | :rare
  great_niece       | :rare
  second_cousin     | :rare
  older_sibling     | :age
  younger_sibling   | :age
}

// Returns the ways to get from a person to this kind of relative.
pub fn Tie.routes(self) -> List<List<Link>> {
  match self {
    :parent => [[:parent]]
    :child => [[:child]]
    :sibling => [[:sibling]]
    :spouse => [[:spouse]]
    :grandparent => [[:parent, :parent]]
    :grandchild => [[:child, :child]]
    :aunt_or_uncle => [[:parent, :sibling], [:parent, :sibling, :spouse]]
    :niece_or_nephew => [[:sibling, :child], [:spouse, :sibling, :child]]
    :cousin => [[:parent, :sibling, :child]]
    :parent_in_law => [[:spouse, :parent]]
    :child_in_law => [[:child, :spouse]]
    :sibling_in_law => [[:spouse, :sibling], [:sibling, :spouse]]
    :great_grandparent => [[:parent, :parent, :parent]]
    :great_grandchild => [[:child, :child, :child]]
    :great_aunt => [[:parent, :parent, :sibling], [:parent, :parent, :sibling, :spouse]]
    :great_niece => [[:sibling, :child, :child], [:spouse, :sibling, :child, :child]]
    :second_cousin => [[:parent, :parent, :sibling, :child, :child]]
    :older_sibling => [[:older_sibling]]
    :younger_sibling => [[:younger_sibling]]
  }
}

// A word such as "cousin" doesn't tell the relative's sex, so its `sex` is none.
pub data Word { tie: Tie, sex: Sex? }

// Puzzles are made with English's words. `Puzzle.translated` gives a cousin a sex later.
pub fn Tie.word_for(self, sex: Sex) -> Word {
  Word { tie: self, sex: if self is :cousin | :second_cousin { none } else { sex } }
}

// What follows "my" in a remark: "aunt", or "cousin's father".
pub data Phrase { via: Word? = none, word: Word }

pub fn Phrase.words(self) -> List<Word> {
  if @via is some(via) { [via, @word] } else { [@word] }
}

expect Tie.cousin.word_for(:male) == Tie.cousin.word_for(:female)
