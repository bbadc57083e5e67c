fn entry(language: Language, tie: Tie) -> Text {
  "{headwords(language, tie)} {definition(language, tie)}"
}

test "an English word is defined by its routes, or by the drawing" {
  expect definition(:en, :aunt_or_uncle)
    == "your parent's sibling, or your parent's sibling's spouse"
  expect definition(:en, :spouse) == "a spouse, the person joined to you by a double line"
}

test "a definition names both sexes at every step" {
  expect Language.all.map(language => entry(language, :cousin)) == [
    "cousin: your parent's sibling's child",
    "prima, primo: la hija o el hijo de tu tía o de tu tío",
    "cousine, cousin\u{a0}: la fille ou le fils de ta tante ou de ton oncle",
  ]

  expect entry(:es, :aunt_or_uncle)
    == "tía, tío: la hermana o el hermano de tu madre o de tu padre, o bien la esposa o el esposo "
      + "de la hermana o del hermano de tu madre o de tu padre"
}

test "a definition has each man's word as often as the woman's, and no plural" {
  (language, tie) = (each(Language.es, Language.fr), each(Tie.all))
  said = definition(language, tie).replace(",", "").replace("'", " ").words().list()
  for step in Tie.all {
    (hers, his) = (
      language.noun(Word { tie: step, sex: :female }),
      language.noun(Word { tie: step, sex: :male }),
    )
    expect said.count(word => word == hers) == said.count(word => word == his)
    expect not said.has("{his}s")
  }
}

test "a word relies on those that define it, and on theirs" {
  expect Tie.all.filter(needed => relies_on(:es, :second_cousin, needed))
    == [:parent, :child, :sibling, :spouse, :aunt_or_uncle, :cousin, :second_cousin]
  expect not relies_on(:en, :second_cousin, :cousin)
}
