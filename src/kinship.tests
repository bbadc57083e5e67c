import random
import ./family { Sex }
import ./grow
import ./language { Language }
import ./samples

fn said(from: Int, to: Int) -> Text {
  Kinship(samples.four_generations()).words(from, to).map(word => Language.en.noun(word)).join(", ")
}

expect said(7, 4) == "aunt" and said(7, 5) == "uncle" and said(5, 9) == "nephew"
expect said(7, 10) == "cousin" and said(12, 13) == "second cousin"
expect said(12, 1) == "great-grandfather" and said(12, 6) == "great-uncle"
expect said(3, 4) == "sister-in-law" and said(8, 3) == "mother-in-law"
expect said(2, 6) == "brother, younger brother"
expect said(3, 5) == "" and said(7, 11) == "" and said(7, 7) == ""

// Returns the same tree with this sex in one place, by changing everyone's if it has to.
fn with_sex_at(family: Family, place: Int, sex: Sex) -> Family {
  if family.places[place].sex == sex { return family }
  var opposite = Family(family.places[0].sex.opposite())
  for original in family.places[1..] {
    match original.origin {
      :child_of(parent) => _ = opposite.add_child(parent, original.sex.opposite())
      :spouse_of(partner) => opposite.add_spouse(partner)
      :founder => panic("there's one founder")
    }
  }

  opposite
}

// Each row has two places in the sample, and what English calls a woman and a man in the second.
const english: List<(Int, Int, Text, Text)> = [
  (7, 2, "mother", "father"),
  (2, 7, "daughter", "son"),
  (7, 9, "sister, younger sister", "brother, younger brother"),
  (9, 7, "sister, older sister", "brother, older brother"),
  (7, 8, "wife", "husband"),
  (7, 0, "grandmother", "grandfather"),
  (0, 7, "granddaughter", "grandson"),
  (7, 4, "aunt", "uncle"),
  (4, 7, "niece", "nephew"),
  (7, 10, "cousin", "cousin"),
  (8, 2, "mother-in-law", "father-in-law"),
  (2, 8, "daughter-in-law", "son-in-law"),
  (3, 4, "sister-in-law", "brother-in-law"),
  (12, 0, "great-grandmother", "great-grandfather"),
  (0, 12, "great-granddaughter", "great-grandson"),
  (12, 4, "great-aunt", "great-uncle"),
  (4, 12, "great-niece", "great-nephew"),
  (12, 13, "second cousin", "second cousin"),
]

test "each word goes to the relative and the sex that English gives it to" {
  var tried = Set<Tie>()
  for (from, to, for_a_woman, for_a_man) in english {
    for (sex, expected) in [(Sex.female, for_a_woman), (Sex.male, for_a_man)] {
      kinship = Kinship(with_sex_at(samples.four_generations(), to, sex))
      found = kinship.words(from, to)
      expect found.map(word => Language.en.noun(word)).join(", ") == expected
      for word in found {
        expect kinship.is_called(from, word, to)
        expect kinship.is_called(from, word.tie.word_for(sex.opposite()), to)
          == (for_a_woman == for_a_man)
        _ = tried.add(word.tie)
      }
    }
  }

  expect tried.size == Tie.all.size
}

test "two steps go through a relative whom the first word fits" {
  kinship = Kinship(samples.four_generations())
  father = Tie.parent.word_for(:male)
  cousins_father = Phrase { via: Tie.cousin.word_for(:female), word: father }
  expect kinship.family.places_where(to => kinship.describes(7, cousins_father, to)) == [5]

  sisters_father = Phrase { via: Tie.sibling.word_for(:female), word: father }
  expect kinship.describes(9, sisters_father, 2)
  expect not kinship.describes(7, sisters_father, 2)  // She only has a brother.
}

test "a cousin gets the sex that makes a chain true, and is a woman where either would" {
  kinship = Kinship(samples.four_generations())
  (cousin, father) = (Tie.cousin.word_for(:female), Tie.parent.word_for(:male))
  (woman, man) = (Word { tie: :cousin, sex: :female }, Word { tie: :cousin, sex: :male })
  expect kinship.with_sexes(7, [cousin], 10) == [man]
  expect kinship.with_sexes(7, [cousin, father], 5) == [man, father]
  expect kinship.with_sexes(10, [cousin, father], 2) == [woman, father]
  expect kinship.with_sexes(7, [cousin, cousin], 9) == [man, man]

  // There's a woman among these cousins, but only the man has a sister.
  sister = Tie.sibling.word_for(:female)
  expect kinship.with_sexes(10, [cousin, sister], 7) == [man, sister]
}

// The model finds relatives as a genealogist does, by counting the generations from each of two
// people up to their nearest common ancestor. It knows nothing of routes.

// Lists the generations above a person, starting with their own, each as its people.
fn ancestry(family: Family, place: Int) -> List<List<Int>> {
  var rows: List<List<Int>> = [[place]], at = place
  while family.places[at].origin is :child_of(parent) {
    rows.push([parent, partner(family, parent) else panic("parents are married")])
    at = parent
  }

  rows
}

fn partner(family: Family, place: Int) -> Int? {
  if family.places[place].origin is :spouse_of(other) { return other }
  family.places.find_where(other => other.origin == :spouse_of(place))
}

fn degrees(family: Family, from: Int?, to: Int?) -> (Int, Int)? {
  for up, mine in ancestry(family, try from) {
    for down, theirs in ancestry(family, try to) {
      if mine.any(ancestor => theirs.has(ancestor)) { return (up, down) }
    }
  }

  none
}

fn model(family: Family, from: Int, tie: Tie, to: Int) -> Bool {
  blood = degrees(family, from, to) else (-1, -1)
  to_their_spouse = degrees(family, from, partner(family, to)) else (-1, -1)
  from_my_spouse = degrees(family, partner(family, from), to) else (-1, -1)
  match tie {
    :parent => blood == (1, 0)
    :child => blood == (0, 1)
    :sibling => blood == (1, 1)
    :spouse => partner(family, from) == to
    :grandparent => blood == (2, 0)
    :grandchild => blood == (0, 2)
    :aunt_or_uncle => blood == (2, 1) or to_their_spouse == (2, 1)
    :niece_or_nephew => blood == (1, 2) or from_my_spouse == (1, 2)
    :cousin => blood == (2, 2)
    :parent_in_law => from_my_spouse == (1, 0)
    :child_in_law => to_their_spouse == (0, 1)
    :sibling_in_law => from_my_spouse == (1, 1) or to_their_spouse == (1, 1)
    :great_grandparent => blood == (3, 0)
    :great_grandchild => blood == (0, 3)
    :great_aunt => blood == (3, 1) or to_their_spouse == (3, 1)
    :great_niece => blood == (1, 3) or from_my_spouse == (1, 3)
    :second_cousin => blood == (3, 3)
    :older_sibling => blood == (1, 1) and to < from
    :younger_sibling => blood == (1, 1) and to > from
  }
}

test "every pair is related as a genealogist would say" (seed: u32, generations: grow.Generations) {
  var rng = random.new(seed)
  kinship = Kinship(grow.family(edit rng, generations, 12, 18))
  for from in 0..kinship.family.size() {
    for to in 0..kinship.family.size() {
      expect kinship.ties[from][to] == Tie.all.filter(tie => model(kinship.family, from, tie, to))
    }
  }
}
