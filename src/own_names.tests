import ./names
import ./samples

test "names are kept as they were typed, and in that order" {
  expect parse(:male, "Raúl,al,ÍÑIGO,Maximilian,al") == ["Raúl", "al", "ÍÑIGO", "Maximilian", "al"]
}

test "spaces around a name are ignored, and don't count as letters" {
  expect parse(:female, " Ana ,  Wilhelmina\t,\u{a0}Jo") == ["Ana", "Wilhelmina", "Jo"]
}

test "a name's length is in letters, however its accents were typed" {
  expect parse(:female, "éééééééééé") == ["éééééééééé"]
  expect parse(:female, "e\u{301}".repeat(10)) == ["éééééééééé"]
  expect parse(:female, each("é", "e\u{301}")) fails NotAName { sex: :female, name: "é" }
}

test "the letters are A to Z and those of Spanish and French, in either case" {
  lower = "abcdefghijklmnopqrstuvwxyz" + "áéíóúüñ" + "àâæçéèêëîïôœùûüÿ"
  allowed = (lower + unicode.upper(lower)).char_list()
  for code in 0..0x500 {
    letter = Char.of(u32(code)) else panic("it's below the surrogates")
    expect is_name("A{letter}a") == allowed.has(letter)
  }
}

test "any other name is refused, wherever it comes in the list" {
  name = each("", "J", "Christopher", "R2D2", "Jean-Luc", "Ana María", "O'Neil", "Björn", "<b>")
  typed = each("{name}", "{name},Juan", "Juan, {name} ,Al", "Juan,{name}")
  _ = parse(:male, typed) catch refused {
    expect refused == NotAName { sex: :male, name }
    return
  }

  panic("it was accepted")
}

// Each letter that a name may have, in lower case, with what it's read as.
fn readings() -> List<(Char, Text)> {
  basic = "abcdefghijklmnopqrstuvwxyz".char_list().map(letter => (letter, "{letter}"))
  added = [
    ("áàâ", "a"),
    ("æ", "ae"),
    ("ç", "c"),
    ("éèêë", "e"),
    ("íîï", "i"),
    ("ñ", "n"),
    ("óô", "o"),
    ("œ", "oe"),
    ("úùûü", "u"),
    ("ÿ", "y"),
  ]
  basic + added.flat_map(
    ((letters, reading)) => letters.char_list().map(letter => (letter, copy reading))
  )
}

test "two letters are the same just if they're read alike, in either case" {
  for (letter, reading) in readings() {
    for typed in [letter, unicode.upper_char(letter)] {
      expect are_same("L{typed}a", "L{reading}a")
      for (other, other_reading) in readings() {
        expect are_same("L{typed}a", "L{other}a") == (reading == other_reading)
      }
    }
  }
}

test "any other difference makes a different name" {
  (first, second) =
    each(("Sara", "Sarah"), ("Ana", "Anna"), ("Ana", "AnaB"), ("Amy", "May"), ("Zoé", "Zoey"))
  expect not are_same(first, second) and not are_same(second, first)
}

test "no two of the program's names are the same" {
  all = names.of(:female) + names.of(:male)
  for name in all { expect all.count(other => are_same(name, other)) == 1 }
}

fn names_after(own: OwnNames) -> Text {
  own.rename(samples.small_puzzle()).party.guests.map(guest => guest.name).join(" ")
}

test "a teacher's names replace the first of each sex, and aren't sorted" {
  expect names_after(OwnNames {}) == "Ann Bea Cal Dot Eve Fay Gus Hal"
  expect names_after(OwnNames { girls: ["Zoe", "Jo", "Mia"] }) == "Zoe Jo Cal Mia Eve Fay Gus Hal"
  expect names_after(OwnNames { girls: ["Zoe"], boys: ["Tom", "Al", "Ed", "Unused"] })
    == "Zoe Bea Tom Dot Eve Fay Al Ed"
}

test "a name may be repeated or already in the puzzle, if only one person ends up with it" {
  expect names_after(OwnNames { girls: ["Ann"] }) == "Ann Bea Cal Dot Eve Fay Gus Hal"
  expect names_after(OwnNames { girls: ["Cal", "Ann"], boys: ["Bea"] })
    == "Cal Ann Bea Dot Eve Fay Gus Hal"
  expect names_after(OwnNames { boys: ["Al", "Ali", "Ed", "Al", "ÁL", "Fay"] })
    == "Ann Bea Al Dot Eve Fay Ali Ed"
}

test "two people can't have names that differ only in capitals or accents" {
  boys: List<Text> = each(["Al", "AL"], ["Al", "Ed", "Ál"], ["FAY"], ["Ève"], ["Cæsar", "Caesar"])
  expect OwnNames { boys }.rename(samples.small_puzzle()) fails SharedName { .. }
}
