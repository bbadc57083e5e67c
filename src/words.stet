// The kinship words. The routes here give both what a word means to the program and the definition
// that's printed for it, so the two can't drift apart.
import ./family { Sex }

// One move across the tree.
pub type Link = parent | child | sibling | spouse | older_sibling | younger_sibling

// Any remark may use an everyday word. A rare one is too much for a beginner or for a remark with
// two steps. Age only comes up in an added clue.
pub type Usage = everyday | rare | age

pub table Tie       | female: Str           | male: Str           | usage: Usage {
  parent            | "mother"              | "father"            | :everyday
  child             | "daughter"            | "son"               | :everyday
  sibling           | "sister"              | "brother"           | :everyday
  spouse            | "wife"                | "husband"           | :everyday
  grandparent       | "grandmother"         | "grandfather"       | :everyday
  grandchild        | "granddaughter"       | "grandson"          | :everyday
  aunt_or_uncle     | "aunt"                | "uncle"             | :everyday
  niece_or_nephew   | "niece"               | "nephew"            | :everyday
  cousin            | "cousin"              | "cousin"            | :everyday
  parent_in_law     | "mother-in-law"       | "father-in-law"     | :rare
  child_in_law      | "daughter-in-law"     | "son-in-law"        | :rare
  sibling_in_law    | "sister-in-law"       | "brother-in-law"    | :rare
  great_grandparent | "great-grandmother"   | "great-grandfather" | :rare
  great_grandchild  | "great-granddaughter" | "great-grandson"    | :rare
  great_aunt        | "great-aunt"          | "great-uncle"       | :rare
  great_niece       | "great-niece"         | "great-nephew"      | :rare
  second_cousin     | "second cousin"       | "second cousin"     | :rare
  older_sibling     | "older sister"        | "older brother"     | :age
  younger_sibling   | "younger sister"      | "younger brother"   | :age
}

// Returns the ways to get from a person to this kind of relative.
pub fn Tie.routes(self) -> List<List<Link>> {
  match self {
    :parent => [[:parent]]
    :child => [[:child]]
    :sibling => [[:sibling]]
    :spouse => [[:spouse]]
    :grandparent => [[:parent, :parent]]
    :grandchild => [[:child, :child]]
    :aunt_or_uncle => [[:parent, :sibling], [:parent, :sibling, :spouse]]
    :niece_or_nephew => [[:sibling, :child], [:spouse, :sibling, :child]]
    :cousin => [[:parent, :sibling, :child]]
    :parent_in_law => [[:spouse, :parent]]
    :child_in_law => [[:child, :spouse]]
    :sibling_in_law => [[:spouse, :sibling], [:sibling, :spouse]]
    :great_grandparent => [[:parent, :parent, :parent]]
    :great_grandchild => [[:child, :child, :child]]
    :great_aunt => [[:parent, :parent, :sibling], [:parent, :parent, :sibling, :spouse]]
    :great_niece => [[:sibling, :child, :child], [:spouse, :sibling, :child, :child]]
    :second_cousin => [[:parent, :parent, :sibling, :child, :child]]
    :older_sibling => [[:older_sibling]]
    :younger_sibling => [[:younger_sibling]]
  }
}

// A single link is defined by how the tree is drawn, and every other word by those links.
pub fn Tie.definition(self) -> Text {
  if @routes() is [[link]] { return link.in_the_drawing() }
  @routes().map(route => "your " + route.map(link => link.noun()).join("'s ")).join(", or ")
}

fn Link.noun(self) -> Text { @name.replace("_", " ") }

table Link.in_the_drawing(self) -> Str {
  :parent          => "a parent, one of the couple that your line goes up to"
  :child           => "a child, someone who has you as a parent"
  :sibling         => "a sibling, someone else with the same parents as you"
  :spouse          => "a spouse, the person joined to you by a double line"
  :older_sibling   => "a sibling who is drawn anywhere to your left"
  :younger_sibling => "a sibling who is drawn anywhere to your right"
}

// Returns the words that a definition is for, as in "aunt, uncle".
pub fn Tie.headwords(self) -> Text {
  if @female == @male { @female } else { "{@female}, {@male}" }
}

// A word such as "cousin" doesn't tell the relative's sex, so its `sex` is none.
pub data Word { tie: Tie, sex: Sex? }

pub fn Tie.word_for(self, sex: Sex) -> Word {
  Word { tie: self, sex: if @female == @male { none } else { sex } }
}

pub fn Word.text(self) -> Str {
  if @sex == :male { @tie.male } else { @tie.female }
}

// What follows "my" in a remark: "aunt", or "cousin's father".
pub data Phrase { via: Word? = none, word: Word }

pub fn Phrase.words(self) -> List<Word> {
  if @via is some(via) { [via, @word] } else { [@word] }
}

pub fn Phrase.text(self) -> Text { chain_text(@words()) }

pub fn chain_text(chain: [Word]) -> Text { chain.map(word => word.text()).join("'s ") }

expect Tie.aunt_or_uncle.definition() == "your parent's sibling, or your parent's sibling's spouse"
expect Tie.spouse.definition() == "a spouse, the person joined to you by a double line"
expect Tie.cousin.word_for(:male) == Tie.cousin.word_for(:female)

expect Phrase { via: Tie.cousin.word_for(:female), word: Tie.parent.word_for(:male) }.text()
  == "cousin's father"
