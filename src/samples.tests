// Families and puzzles that several modules' tests share.
import ./family { Family, Sex }
import ./kinship { Kinship }
import ./language { Language }
import ./party { Guest, Party, Remark }
import ./puzzle { Puzzle }
import ./words { Phrase, Tie, Word }

//            0F = 1M
//       ________|________
//    2M = 3F   4F = 5M   6M
//     __|__       |
//  7F = 8M  9M  10M = 11F
//     |            _|_
//    12F         13F 14F
pub fn four_generations() -> Family {
  var family = Family(:female)
  family.add_spouse(0)
  family.add_spouse(family.add_child(0, :male))
  family.add_spouse(family.add_child(0, :female))
  _ = family.add_child(0, :male)
  family.add_spouse(family.add_child(2, :female))
  _ = family.add_child(2, :male)
  family.add_spouse(family.add_child(4, :male))
  for parent in [7, 10, 10] { _ = family.add_child(parent, :female) }
  family
}

pub const ann = 0
pub const bea = 1
pub const cal = 2
pub const dot = 3
pub const eve = 4
pub const fay = 5
pub const gus = 6
pub const hal = 7

//        Dot 0 = Hal 1
//        ______|_______
//   Cal 2 = Ann 3    Fay 4
//    ____|_______
//  Eve 5  Bea 6  Gus 7, the baby
pub fn small_party() -> Party {
  var family = Family(:female)
  family.add_spouse(0)
  family.add_spouse(family.add_child(0, :male))
  _ = family.add_child(0, :female)
  _ = family.add_child(2, :female)
  _ = family.add_child(2, :female)
  _ = family.add_child(2, :male)
  guests = ["Ann", "Bea", "Cal", "Dot", "Eve", "Fay", "Gus", "Hal"].map(name => {
    Guest { name, sex: if name is "Cal" | "Gus" | "Hal" { :male } else { :female } }
  })

  Party { kinship: Kinship(family), guests, baby: gus, cradle: 7 }
}

pub const small_answer: List<Int> = [3, 6, 2, 0, 5, 4, 7, 1]

// The last of these is the added clue that tells Eve from Bea.
pub fn small_remarks() -> List<Remark> {
  fathers_mother = Phrase { via: Tie.parent.word_for(:male), word: Tie.parent.word_for(:female) }
  [
    Remark { speaker: fay, subject: gus, phrase: one_step(:niece_or_nephew, :male) },
    Remark { speaker: fay, subject: cal, phrase: one_step(:sibling, :male) },
    Remark { speaker: bea, subject: dot, phrase: fathers_mother },
    Remark { speaker: eve, subject: bea, phrase: one_step(:younger_sibling, :female) },
  ]
}

pub fn one_step(tie: Tie, sex: Sex) -> Phrase { Phrase { word: tie.word_for(sex) } }

pub fn small_puzzle() -> Puzzle {
  Puzzle.solved(small_party(), small_remarks(), :expert) else panic("the remarks pin everyone")
}

// Spells a chain of words, as in "cousin's father".
pub fn in_english(chain: [Word]) -> Text { chain.map(word => Language.en.noun(word)).join("'s ") }
