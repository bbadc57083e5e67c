// The definitions that a sheet prints, in each language.
import ./family { Family, Sex }
import ./language { Language }
import ./meaning
import ./words { Tie, Word }

// Spanish and French name both sexes at every step, so a whole route would be too long to follow.
// They go by way of everyday words instead. This is empty for a word that the drawing defines.
fn shortcuts(tie: Tie) -> List<List<Tie>> {
  match tie {
    :parent | :child | :sibling | :spouse | :older_sibling | :younger_sibling => []
    :grandparent => [[:parent, :parent]]
    :grandchild => [[:child, :child]]
    :aunt_or_uncle => [[:parent, :sibling], [:parent, :sibling, :spouse]]
    :niece_or_nephew => [[:sibling, :child], [:spouse, :sibling, :child]]
    :cousin => [[:aunt_or_uncle, :child]]
    :parent_in_law => [[:spouse, :parent]]
    :child_in_law => [[:child, :spouse]]
    :sibling_in_law => [[:spouse, :sibling], [:sibling, :spouse]]
    :great_grandparent => [[:grandparent, :parent]]
    :great_grandchild => [[:grandchild, :child]]
    :great_aunt => [[:parent, :aunt_or_uncle]]
    :great_niece => [[:niece_or_nephew, :child]]
    :second_cousin => [[:parent, :cousin, :child]]
  }
}

// Whether some walk along these ties, by relatives of either sex, ends at `to`.
spec fn leads(family: Family, from: Int, way: [Tie], to: Int) -> Bool {
  last = way.last() else return from == to
  any middle in 0..family.places.size {
    leads(family, from, way[..way.size - 1], middle)
      and meaning.is_relative(family, middle, last, to)
  }
}

// So a Spanish or French definition takes in just the relatives that the English word does.
pub proof fn shortcuts_mean_the_word(family: Family, from: Int, tie: Tie, to: Int) {
  require family.has(from) and family.has(to) and not shortcuts(tie).is_empty()
  claim (any way in shortcuts(tie) { leads(family, from, way, to) })
      == meaning.is_relative(family, from, tie, to) by {
    cases tie
  }
}

// Whether a pupil has to know `needed` to understand `tie` from the definitions.
pub fn relies_on(language: Language, tie: Tie, needed: Tie) -> Bool {
  tie == needed
    or (language.tells_every_sex()
      and shortcuts(tie).any(way => way.any(step => relies_on(language, step, needed))))
}

// Returns the words that a definition is for, as in "tía, tío:".
pub fn headwords(language: Language, tie: Tie) -> Text {
  both = Sex.all.map(sex => language.noun(Word { tie, sex })).join(", ")
  match language {
    :en => "{tie.headwords()}:"
    :es => "{both}:"
    :fr => "{both}\u{a0}:"
  }
}

pub fn definition(language: Language, tie: Tie) -> Text {
  ways = shortcuts(tie)
  match language {
    :en => tie.definition()
    :es if ways.is_empty() => drawn_in_spanish(tie)
    :fr if ways.is_empty() => drawn_in_french(tie)
    :es => ways.map(way => of_either_sex(language, way)).join(", o bien ")
    :fr => ways.map(way => of_either_sex(language, way)).join(", ou bien ")
  }
}

// Returns "la hija o el hijo de tu tía o de tu tío", since "tu tío" alone would leave out an aunt.
fn of_either_sex(language: Language, way: [Tie]) -> Text {
  steps = List.filled_by(way.size, at => {
    choices = Sex.all.map(sex => {
      word = Word { tie: way[at], sex }
      relative = if at == 0 { language.your(word) } else { language.the(word) }
      if at == way.size - 1 { relative } else { language.of(relative) }
    })

    choices.join(" {language.or_word} ")
  })

  steps.reversed().join(" ")
}

fn drawn_in_spanish(tie: Tie) -> Str {
  match tie {
    :parent => "una persona de la pareja a la que sube tu línea"
    :child => "alguien que te tiene como madre o padre"
    :sibling => "otra persona con la misma madre y el mismo padre que tú"
    :spouse => "la persona unida a ti por una línea doble"
    :older_sibling => "una hermana o un hermano más a la izquierda que tú"
    :younger_sibling => "una hermana o un hermano más a la derecha que tú"
    else => panic("any other word has a shortcut")
  }
}

fn drawn_in_french(tie: Tie) -> Str {
  match tie {
    :parent => "une personne du couple vers lequel monte ta ligne"
    :child => "une personne dont tu es la mère ou le père"
    :sibling => "une autre personne qui a la même mère et le même père que toi"
    :spouse => "la personne reliée à toi par une ligne double"
    :older_sibling => "une sœur ou un frère plus à gauche que toi"
    :younger_sibling => "une sœur ou un frère plus à droite que toi"
    else => panic("any other word has a shortcut")
  }
}
