// The sentences of a key, in each language. explain.stet works out which to say, and of whom.
import ./family { Sex }
import ./language { Language }
import ./tree { letter }
import ./words { Word }

pub fn goes_in(language: Language, name: Str, place: Int) -> Text {
  match language {
    :en => "{name} goes in {letter(place)}."
    :es | :fr => "{name} va en {letter(place)}."
  }
}

pub table baby_is_marked(language: Language, baby: Sex) -> Str {
  :en | _       => "The sheet names the baby, and marks the baby's place."
  :es | :female => "La hoja da el nombre de la bebé y marca su lugar."
  :es | :male   => "La hoja da el nombre del bebé y marca su lugar."
  :fr | _       => "La feuille donne le prénom du bébé et marque sa place."
}

pub table only_one_empty(language: Language, sex: Sex) -> Str {
  :en | :female => "It's the only oval that's still empty."
  :en | :male   => "It's the only box that's still empty."
  :es | :female => "Es el único óvalo que queda vacío."
  :es | :male   => "Es el único rectángulo que queda vacío."
  :fr | :female => "C'est le seul ovale encore vide."
  :fr | :male   => "C'est le seul rectangle encore vide."
}

pub fn remark_says(language: Language, number: Int, statement: Str) -> Text {
  match language {
    :en => "Remark {number} says {statement}."
    :es => "Según la frase {number}, {statement}."
    :fr => "D'après la phrase {number}, {statement}."
  }
}

pub fn clue_says(language: Language, number: Int, statement: Str) -> Text {
  match language {
    :en => "Added clue {number} tells two matching branches apart: {statement}."
    :es => "La pista añadida {number} distingue dos ramas iguales: {statement}."
    :fr => "L'indice ajouté {number} distingue deux branches identiques\u{a0}: {statement}."
  }
}

// `ways` holds each place for `name`, with the places that it leaves for `other`.
pub fn neither_is_placed(
  language: Language,
  name: Str,
  other: Str,
  ways: [(Int, List<Int>)],
) -> Text {
  pairs = ways.map(((place, partners)) => match language {
    :en => "{letter(place)} (with {other} in {either(language, partners)})"
    :es => "{letter(place)} (con {other} en {either(language, partners)})"
    :fr => "{letter(place)} (avec {other} en {either(language, partners)})"
  })

  choices = list(pairs, language.or_word)
  match language {
    :en => "Neither is placed yet, but among the empty places {name} can only be in {choices}."
    :es => "Ninguno de los dos nombres está colocado aún, pero entre los lugares vacíos {name} solo puede estar en {choices}."
    :fr => "Aucun des deux prénoms n'est encore placé, mais parmi les places vides, {name} ne peut être qu'en {choices}."
  }
}

// This has no period, since `by_way_of` may follow it.
pub fn follows_from(language: Language, other: Str, known: Int, name: Str, places: [Int]) -> Text {
  choices = either(language, places)
  match language {
    :en => "{other} is in {letter(known)}, so {name} is in {choices}"
    :es => "{other} está en {letter(known)}, así que {name} está en {choices}"
    :fr => "{other} est en {letter(known)}, donc {name} est en {choices}"
  }
}

pub fn by_way_of(language: Language, via: Word, middles: [Int]) -> Text {
  (relative, choices) = (language.the(via), either(language, middles))
  match language {
    :en => "by way of {relative} in {choices}"
    :es => "pasando por {relative} en {choices}"
    :fr => "en passant par {relative} en {choices}"
  }
}

pub fn are_taken(language: Language, places: [Int]) -> Text {
  letters = list(places.map(place => letter(place)), language.and_word)
  match language {
    :en if places.size == 1 => "{letters} is taken."
    :en => "{letters} are taken."
    :es if places.size == 1 => "El lugar {letters} está ocupado."
    :es => "Los lugares {letters} están ocupados."
    :fr if places.size == 1 => "La place {letters} est prise."
    :fr => "Les places {letters} sont prises."
  }
}

pub fn only_one_fits(language: Language, place: Int, remark_count: Int) -> Text {
  match language {
    :en if remark_count == 2 => "Only {letter(place)} fits both."
    :en => "Only {letter(place)} fits them all."
    :es if remark_count == 2 => "Solo el lugar {letter(place)} cumple las dos frases."
    :es => "Solo el lugar {letter(place)} cumple todas estas frases."
    :fr if remark_count == 2 => "Seule la place {letter(place)} convient aux deux phrases."
    :fr => "Seule la place {letter(place)} convient à toutes ces phrases."
  }
}

fn either(language: Language, places: [Int]) -> Text {
  list(places.map(place => letter(place)), language.or_word)
}

// Joins items as in "A, B or C". No place is lettered I or O, so Spanish never needs "e" or "u".
fn list(items: [Text], conjunction: Str) -> Text {
  require not items.is_empty()

  last = items.size - 1
  if last == 0 { items[0] } else { "{items[..last].join(", ")} {conjunction} {items[last]}" }
}
