import ./names

fn her(tie: Tie) -> Word { Word { tie, sex: :female } }

fn his(tie: Tie) -> Word { Word { tie, sex: :male } }

test "a remark is worded as each language has it" {
  said = Language.all.map(language => language.remark("Olive", Phrase { word: her(:sibling) }))
  expect said == ["Olive is my sister", "Olive es mi hermana", "Olive est ma sœur"]

  two_steps = Phrase { via: his(:child), word: his(:grandparent) }
  expect Language.all.map(language => language.remark("Arthur", two_steps)) == [
    "Arthur is my son's grandfather",
    "Arthur es el abuelo de mi hijo",
    "Arthur est le grand-père de mon fils",
  ]
}

test "an English cousin needs no sex" {
  phrase = Phrase { via: Tie.cousin.word_for(:female), word: his(:parent) }
  expect Language.en.remark("Isaac", phrase) == "Isaac is my cousin's father"
}

test "a statement runs from the last word back to the owner, with del and du" {
  chain = [his(:spouse), his(:cousin), her(:spouse)]
  expect Language.all.map(language => language.statement("Zoe", "Uma", chain)) == [
    "Zoe is Uma's husband's cousin's wife",
    "Zoe es la esposa del primo del esposo de Uma",
    "Zoe est la femme du cousin du mari d'Uma",
  ]
}

test "French has l', d' and mon before a vowel" {
  expect Language.fr.remark("Ada", Phrase { word: her(:great_grandparent) })
    == "Ada est mon arrière-grand-mère"
  expect Language.fr.statement("Ada", "Isaac", [his(:aunt_or_uncle), her(:great_grandchild)])
    == "Ada est l'arrière-petite-fille de l'oncle d'Isaac"
}

test "French keeps de before H and Y, and a name is never taken for an article" {
  for name in Sex.all.flat_map(sex => copy names.of(sex)) {
    expect name.is_ascii()
    expect Language.es.of(name) == "de {name}"
    expect Language.fr.of(name)
      == if name[0] is 'A' | 'E' | 'I' | 'O' | 'U' { "d'{name}" } else { "de {name}" }
  }
}

test "French has d' before an accented vowel, in either case" {
  name = each("Émile", "émile", "Ángel", "Íñigo", "Óscar", "Úrsula", "Ève", "Œdipe", "Ælis", "el")
  expect Language.fr.statement("Luc", name, [his(:child)]) == "Luc est le fils d'{name}"
  expect Language.es.of(name) == "de {name}"
}

test "French keeps de before any other letter, and before a name that's spelled like an article" {
  name = each("Hélène", "Yvonne", "Ÿves", "Çelik", "Ñuño", "le")
  expect each(Language.es, Language.fr).of(name) == "de {name}"
}

test "each kinship word has its Spanish and French forms, for a woman and for a man" {
  rows = Tie.all.map(tie => {
    pairs = [Language.es, Language.fr].map(language => {
      "{language.noun(her(tie))}, {language.noun(his(tie))}"
    })

    "|{Language.en.noun(her(tie))}|{pairs[0]}|{pairs[1]}|"
  })

  expect rows.join("\n") == """
    |mother|madre, padre|mère, père|
    |daughter|hija, hijo|fille, fils|
    |sister|hermana, hermano|sœur, frère|
    |wife|esposa, esposo|femme, mari|
    |grandmother|abuela, abuelo|grand-mère, grand-père|
    |granddaughter|nieta, nieto|petite-fille, petit-fils|
    |aunt|tía, tío|tante, oncle|
    |niece|sobrina, sobrino|nièce, neveu|
    |cousin|prima, primo|cousine, cousin|
    |mother-in-law|suegra, suegro|belle-mère, beau-père|
    |daughter-in-law|nuera, yerno|belle-fille, gendre|
    |sister-in-law|cuñada, cuñado|belle-sœur, beau-frère|
    |great-grandmother|bisabuela, bisabuelo|arrière-grand-mère, arrière-grand-père|
    |great-granddaughter|bisnieta, bisnieto|arrière-petite-fille, arrière-petit-fils|
    |great-aunt|tía abuela, tío abuelo|grand-tante, grand-oncle|
    |great-niece|sobrina nieta, sobrino nieto|petite-nièce, petit-neveu|
    |second cousin|prima segunda, primo segundo|cousine issue de germains, cousin issu de germains|
    |older sister|hermana mayor, hermano mayor|grande sœur, grand frère|
    |younger sister|hermana menor, hermano menor|petite sœur, petit frère|
    """
}
