// First names: the program's, and those that a teacher gives.
import text_search
import unicode
import ./family { Sex }

// These are short enough for a place on the tree, and hard to mistake for one another.
const female: List<Text> = [
  "Ada", "Amara", "Bella", "Carmen", "Chloe", "Daisy", "Elena", "Esme", "Fatima", "Freya", "Grace",
  "Hana", "Ingrid", "Ivy", "Jade", "Keiko", "Layla", "Lucy", "Mabel", "Mei", "Nadia", "Nora",
  "Olive", "Priya", "Rosa", "Ruth", "Sofia", "Tess", "Uma", "Vera", "Wendy", "Yasmin", "Zoe",
]

const male: List<Text> = [
  "Ahmed", "Arthur", "Ben", "Bruno", "Carlos", "David", "Diego", "Emil", "Felix", "George", "Hugo",
  "Isaac", "Jamal", "Jonas", "Kenji", "Kofi", "Leo", "Luis", "Marco", "Max", "Noah", "Omar",
  "Oscar", "Pablo", "Peter", "Ravi", "Simon", "Theo", "Tom", "Victor", "Walter", "Yusuf", "Zack",
]

pub fn of(sex: Sex) -> [Text] {
  if sex == :female { female } else { male }
}

// Leaves out capitals and accents, and spells æ and œ as ae and oe.
fn plain(name: Str) -> Text { text_search.fold(name) }

// Whether a pupil would take these for one name.
pub fn are_same(first: Str, second: Str) -> Bool { plain(first) == plain(second) }

// A teacher's names, in the order that they were typed.
pub data OwnNames { girls: List<Text> = [], boys: List<Text> = [] }

pub fn OwnNames.is_empty(self) -> Bool { @girls.is_empty() and @boys.is_empty() }

pub fn OwnNames.of(self, sex: Sex) -> [Text] {
  if sex == :female { @girls } else { @boys }
}

// Whether no name is given twice, in one list or across both.
pub spec fn OwnNames.all_differ(self) -> Bool {
  all = @girls + @boys
  every later in 0..all.size {
    every earlier in 0..later { plain(all[earlier]) != plain(all[later]) }
  }
}

// Returns the first name that's the same as an earlier one, and its list. The girls come first.
pub fn OwnNames.first_repeat(self) -> (Sex, Text)? {
  claim (result is none) == @all_differ()

  all = @girls + @boys
  var seen = Set<Text>()
  for at, name in all {
    invariant every earlier in 0..at { seen.has(plain(all[earlier])) }
    invariant every spelling in seen {
      any earlier in 0..at { plain(all[earlier]) == spelling }
    }

    if not seen.add(plain(name)) {
      return (if at < @girls.size { :female } else { :male }, name)
    }
  }

  none
}

// `sex` says which of the teacher's lists it's in.
pub data NotAName { sex: Sex, name: Text }

// Reads names that are separated by commas.
pub fn parse(sex: Sex, typed: Str) -> List<Text> {
  var found = List<Text>()
  for part in typed.split(',') {
    // Some keyboards send an accent after its letter. The two are still one letter.
    name = unicode.nfc(unicode.trim(part))
    if not is_name(name) { fail NotAName { sex, name } }
    found.push(name)
  }

  found
}

// The letters that Spanish and French add.
const added_letters = "áàâæçéèêëíîïñóôœúùûüÿÁÀÂÆÇÉÈÊËÍÎÏÑÓÔŒÚÙÛÜŸ"

fn is_name(text: Str) -> Bool {
  letters = text.char_list()
  2 <= letters.size <= 10 and letters.all(letter => {
    letter is 'a'..='z' | 'A'..='Z' or added_letters.char_list().has(letter)
  })
}
