// The definitions that a sheet prints, in each language.
import ./family { Family, Sex }
import ./language { Language }
import ./meaning
import ./words { Link, Tie, Word }

// English spells out a word's routes. Spanish and French name both sexes at every step, so a whole
// route would be too long to follow, and they go by way of everyday words instead.
fn defines_by_shortcuts(language: Language) -> Bool { language is :es | :fr }

// This is empty for a word that the drawing defines.
fn shortcuts(tie: Tie) -> List<List<Tie>> {
  match tie {
    :parent | :child | :sibling | :spouse | :older_sibling | :younger_sibling => []
    :grandparent => [[:parent, :parent]]
    :grandchild => [[:child, :child]]
    :aunt_or_uncle => [[:parent, :sibling], [:parent, :sibling, :spouse]]
    :niece_or_nephew => [[:sibling, :child], [:spouse, :sibling, :child]]
    :cousin => [[:aunt_or_uncle, :child]]
    :parent_in_law => [[:spouse, :parent]]
    :child_in_law => [[:child, :spouse]]
    :sibling_in_law => [[:spouse, :sibling], [:sibling, :spouse]]
    :great_grandparent => [[:grandparent, :parent]]
    :great_grandchild => [[:grandchild, :child]]
    :great_aunt => [[:parent, :aunt_or_uncle]]
    :great_niece => [[:niece_or_nephew, :child]]
    :second_cousin => [[:parent, :cousin, :child]]
  }
}

// Whether some walk along these ties, by relatives of either sex, ends at `to`.
spec fn leads(family: Family, from: Int, way: [Tie], to: Int) -> Bool {
  last = way.last() else return from == to
  any middle in 0..family.places.size {
    leads(family, from, way[..way.size - 1], middle)
      and meaning.is_relative(family, middle, last, to)
  }
}

// So a Spanish or French definition takes in just the relatives that the English word does.
pub proof fn shortcuts_mean_the_word(family: Family, from: Int, tie: Tie, to: Int) {
  require family.has(from) and family.has(to) and not shortcuts(tie).is_empty()
  claim (any way in shortcuts(tie) { leads(family, from, way, to) })
      == meaning.is_relative(family, from, tie, to) by {
    cases tie
  }
}

// Whether a pupil has to know `needed` to understand `tie` from the definitions.
pub fn relies_on(language: Language, tie: Tie, needed: Tie) -> Bool {
  tie == needed
    or (defines_by_shortcuts(language)
      and shortcuts(tie).any(way => way.any(step => relies_on(language, step, needed))))
}

// Returns the words that a definition is for, as in "tía, tío:".
pub fn headwords(language: Language, tie: Tie) -> Text {
  (female, male) = language.nouns(tie)
  if female == male { "{female}{language.colon}" } else { "{female}, {male}{language.colon}" }
}

// A single link is defined by how the tree is drawn, and every other word by the ways to it.
pub fn definition(language: Language, tie: Tie) -> Text {
  if tie.routes() is [[link]] { return in_the_drawing(language, link) }
  ways = if defines_by_shortcuts(language) {
    shortcuts(tie).map(way => of_either_sex(language, way))
  } else {
    tie.routes().map(route => link_by_link(route))
  }

  ways.join(or_else(language))
}

table or_else(language: Language) -> Str {
  :en => ", or "
  :es => ", o bien "
  :fr => ", ou bien "
}

// Returns "your parent's sibling's child". A link's name is an English word for either sex.
fn link_by_link(route: [Link]) -> Text {
  var relative = Language.en.your(route[0].name, none)
  for link in route[1..] { relative = "{Language.en.of(relative)} {link.name}" }
  relative
}

// Returns "la hija o el hijo de tu tía o de tu tío", since "tu tío" alone would leave out an aunt.
fn of_either_sex(language: Language, way: [Tie]) -> Text {
  steps = List.filled_by(way.size, at => {
    choices = Sex.all.map(sex => {
      word = Word { tie: way[at], sex }
      relative = if at == 0 { language.your(language.noun(word), sex) } else { language.the(word) }
      if at == way.size - 1 { relative } else { language.of(relative) }
    })

    choices.join(" {language.or_word} ")
  })

  steps.reversed().join(" ")
}

table in_the_drawing(language: Language, link: Link) -> Str {
  :en | :parent          => "a parent, one of the couple that your line goes up to"
  :en | :child           => "a child, someone who has you as a parent"
  :en | :sibling         => "a sibling, someone else with the same parents as you"
  :en | :spouse          => "a spouse, the person joined to you by a double line"
  :en | :older_sibling   => "a sibling who is drawn anywhere to your left"
  :en | :younger_sibling => "a sibling who is drawn anywhere to your right"
  :es | :parent          => "una persona de la pareja a la que sube tu línea"
  :es | :child           => "alguien que te tiene como madre o padre"
  :es | :sibling         => "otra persona con la misma madre y el mismo padre que tú"
  :es | :spouse          => "la persona unida a ti por una línea doble"
  :es | :older_sibling   => "una hermana o un hermano más a la izquierda que tú"
  :es | :younger_sibling => "una hermana o un hermano más a la derecha que tú"
  :fr | :parent          => "une personne du couple vers lequel monte ta ligne"
  :fr | :child           => "une personne dont tu es la mère ou le père"
  :fr | :sibling         => "une autre personne qui a la même mère et le même père que toi"
  :fr | :spouse          => "la personne reliée à toi par une ligne double"
  :fr | :older_sibling   => "une sœur ou un frère plus à gauche que toi"
  :fr | :younger_sibling => "une sœur ou un frère plus à droite que toi"
}
