test "names are kept as they were typed, and in that order" {
  expect parse(:male, "Raúl,al,ÍÑIGO,Maximilian,al") == ["Raúl", "al", "ÍÑIGO", "Maximilian", "al"]
}

test "spaces around a name are ignored, and don't count as letters" {
  expect parse(:female, " Ana ,  Wilhelmina\t,\u{a0}Jo") == ["Ana", "Wilhelmina", "Jo"]
}

test "a name's length is in letters, however its accents were typed" {
  expect parse(:female, "éééééééééé") == ["éééééééééé"]
  expect parse(:female, "e\u{301}".repeat(10)) == ["éééééééééé"]
  expect parse(:female, each("é", "e\u{301}")) fails NotAName { sex: :female, name: "é" }
}

test "the letters are A to Z and those of Spanish and French, in either case" {
  lower = "abcdefghijklmnopqrstuvwxyz" + "áéíóúüñ" + "àâæçéèêëîïôœùûüÿ"
  allowed = (lower + unicode.upper(lower)).char_list()
  for code in 0..0x500 {
    letter = Char.of(u32(code)) else panic("it's below the surrogates")
    expect is_name("A{letter}a") == allowed.has(letter)
  }
}

test "any other name is refused, wherever it comes in the list" {
  name = each("", "J", "Christopher", "R2D2", "Jean-Luc", "Ana María", "O'Neil", "Björn", "<b>")
  typed = each("{name}", "{name},Juan", "Juan, {name} ,Al", "Juan,{name}")
  _ = parse(:male, typed) catch refused {
    expect refused == NotAName { sex: :male, name }
    return
  }

  panic("it was accepted")
}

// Each letter that a name may have, in lower case, with what it's read as.
fn readings() -> List<(Char, Text)> {
  basic = "abcdefghijklmnopqrstuvwxyz".char_list().map(letter => (letter, "{letter}"))
  added = [
    ("áàâ", "a"),
    ("æ", "ae"),
    ("ç", "c"),
    ("éèêë", "e"),
    ("íîï", "i"),
    ("ñ", "n"),
    ("óô", "o"),
    ("œ", "oe"),
    ("úùûü", "u"),
    ("ÿ", "y"),
  ]
  basic + added.flat_map(
    ((letters, reading)) => letters.char_list().map(letter => (letter, copy reading))
  )
}

test "two letters are the same just if they're read alike, in either case" {
  for (letter, reading) in readings() {
    for typed in [letter, unicode.upper_char(letter)] {
      expect are_same("L{typed}a", "L{reading}a")
      for (other, other_reading) in readings() {
        expect are_same("L{typed}a", "L{other}a") == (reading == other_reading)
      }
    }
  }
}

test "any other difference makes a different name" {
  (first, second) =
    each(("Sara", "Sarah"), ("Ana", "Anna"), ("Ana", "AnaB"), ("Amy", "May"), ("Zoé", "Zoey"))
  expect not are_same(first, second) and not are_same(second, first)
}

test "no two of the program's names are the same" {
  all = female + male
  for name in all { expect all.count(other => are_same(name, other)) == 1 }
}
