import ./maker { Recipe }
import ./samples
import ./tree { letter }
import ./words { Phrase, Tie }

fn small_key(language: Language) -> List<Text> {
  puzzle = samples.small_puzzle().translated(language)
  all(language, puzzle).map(each => "{each.verdict} {each.reasons.join(" ")}")
}

test "a small puzzle is explained from start to finish" {
  expect small_key(:en) == [
    "Gus goes in H. The sheet names the baby, and marks the baby's place.",
    "Fay goes in E. Remark 1 says Gus is Fay's nephew. Gus is in H, so Fay is in E.",
    "Cal goes in C. Remark 2 says Cal is Fay's brother. Fay is in E, so Cal is in C.",
    "Hal goes in B. It's the only box that's still empty.",
    "Bea goes in G. Added clue 4 tells two matching branches apart: Bea is Eve's younger sister. "
      + "Neither is placed yet, but among the empty places Bea can only be in G (with Eve in F).",
    "Eve goes in F. Added clue 4 tells two matching branches apart: Bea is Eve's younger sister. "
      + "Bea is in G, so Eve is in F.",
    "Dot goes in A. Remark 3 says Dot is Bea's father's mother. Bea is in G, so Dot is in A, by way "
      + "of the father in C.",
    "Ann goes in D. It's the only oval that's still empty.",
  ]
}

test "a place that fits but is taken is crossed out" {
  party = samples.small_party()
  var board = Board(party, :expert)
  board.placed[samples.eve] = 5
  sister = Remark {
    speaker: samples.bea,
    subject: samples.gus,
    phrase: samples.one_step(:sibling, :male),
  }

  expect inference(:en, party, board, sister, samples.bea)
    == "Gus is in H, so Bea is in F or G. F is taken."
}

test "a step of several remarks closes with the place that fits them" {
  party = samples.small_party()
  remarks = [
    Remark {
      speaker: samples.fay,
      subject: samples.gus,
      phrase: samples.one_step(:niece_or_nephew, :male),
    },
    Remark {
      speaker: samples.fay,
      subject: samples.cal,
      phrase: samples.one_step(:sibling, :male),
    },
  ]
  step = Step { guest: samples.fay, place: 4, cited: [0, 1] }
  expect reasons(:en, party, Board(party, :expert), remarks, step).last() == "Only E fits both."
}

test "only a relative who leads to the person is named" {
  party = samples.small_party()
  var board = Board(party, :expert)
  board.placed[samples.eve] = 5

  // Dot has a granddaughter in F too, but that's Eve herself.
  phrase = Phrase { via: Tie.grandchild.word_for(:female), word: Tie.sibling.word_for(:female) }
  remark = Remark { speaker: samples.dot, subject: samples.eve, phrase }
  expect inference(:en, party, board, remark, samples.dot)
    == "Eve is in F, so Dot is in A, by way of the granddaughter in G."
}

test "every guest is explained once, in their own place" (recipe: Recipe) {
  set_time_limit(120s)
  puzzle = maker.make(recipe)
  explanations = all(:en, puzzle)
  for at, guest in puzzle.party.guests {
    [own] = explanations.filter(each => each.guest == at) else panic("not explained once")
    expect own.verdict == "{guest.name} goes in {letter(puzzle.answer[at])}."
    expect not own.reasons.is_empty()
  }
}

test "a small puzzle is explained in Spanish" {
  expect small_key(:es) == [
    "Gus va en H. La hoja da el nombre del bebé y marca su lugar.",
    "Fay va en E. Según la frase 1, Gus es el sobrino de Fay. Gus está en H, así que Fay está en E.",
    "Cal va en C. Según la frase 2, Cal es el hermano de Fay. Fay está en E, así que Cal está en C.",
    "Hal va en B. Es el único rectángulo que queda vacío.",
    "Bea va en G. La pista añadida 4 distingue dos ramas iguales: Bea es la hermana menor de Eve. "
      + "Ninguno de los dos nombres está colocado aún, pero entre los lugares vacíos Bea solo puede estar en G (con Eve en F).",
    "Eve va en F. La pista añadida 4 distingue dos ramas iguales: Bea es la hermana menor de Eve. "
      + "Bea está en G, así que Eve está en F.",
    "Dot va en A. Según la frase 3, Dot es la madre del padre de Bea. Bea está en G, así que Dot está "
      + "en A, pasando por el padre en C.",
    "Ann va en D. Es el único óvalo que queda vacío.",
  ]
}

test "a small puzzle is explained in French" {
  expect small_key(:fr) == [
    "Gus va en H. La feuille donne le prénom du bébé et marque sa place.",
    "Fay va en E. D'après la phrase 1, Gus est le neveu de Fay. Gus est en H, donc Fay est en E.",
    "Cal va en C. D'après la phrase 2, Cal est le frère de Fay. Fay est en E, donc Cal est en C.",
    "Hal va en B. C'est le seul rectangle encore vide.",
    "Bea va en G. L'indice ajouté 4 distingue deux branches identiques\u{a0}: Bea est la petite sœur "
      + "d'Eve. Aucun des deux prénoms n'est encore placé, mais parmi les places vides, Bea ne peut être qu'en G (avec "
      + "Eve en F).",
    "Eve va en F. L'indice ajouté 4 distingue deux branches identiques\u{a0}: Bea est la petite sœur "
      + "d'Eve. Bea est en G, donc Eve est en F.",
    "Dot va en A. D'après la phrase 3, Dot est la mère du père de Bea. Bea est en G, donc Dot est en "
      + "A, en passant par le père en C.",
    "Ann va en D. C'est le seul ovale encore vide.",
  ]
}

test "a key lists just the places that the translated remark allows" {
  puzzle = maker.make(Recipe { seed: 135, generations: 3, level: :hard })
  expect Language.all.flat_map(language => all(language, puzzle.translated(language))[10].reasons)
    == [
      "Remark 3 says Isaac is Tess's cousin's father. Tess is in K, so Isaac is in F or G, by way of "
        + "the cousin in L or M. F is taken.",
      "Según la frase 3, Isaac es el padre del primo de Tess. Tess está en K, así que Isaac está en G, "
        + "pasando por el primo en M.",
      "D'après la phrase 3, Isaac est le père du cousin de Tess. Tess est en K, donc Isaac est en G, en "
        + "passant par le cousin en M.",
    ]
}
