// A teacher's own names: reading them, giving them to a puzzle's guests, refusing those that two
// guests would share, and finding a seed that suits them.
import text_search
import unicode
import ./family { Sex }
import ./grow { Generations }
import ./maker { Level, Recipe }
import ./party { Guest, Party }
import ./puzzle { Puzzle }

// The names are in the order that they were typed.
pub data OwnNames { girls: List<Text> = [], boys: List<Text> = [] }

// These are the two refusals. In each, `sex` says which of the teacher's lists the name is in.
pub data NotAName { sex: Sex, name: Text }

pub data SharedName {
  sex: Sex,
  name: Text,
  is_kept: Bool = false,  // whether it's shared with someone who keeps the program's name
}

pub fn OwnNames.is_empty(self) -> Bool { @girls.is_empty() and @boys.is_empty() }

// Reads names that are separated by commas.
pub fn parse(sex: Sex, typed: Str) -> List<Text> {
  var found = List<Text>()
  for part in typed.split(',') {
    // Some keyboards send an accent after its letter. The two are still one letter.
    name = unicode.nfc(unicode.trim(part))
    if not is_name(name) { fail NotAName { sex, name } }
    found.push(name)
  }

  found
}

// The letters that Spanish and French add.
const added_letters = "áàâæçéèêëíîïñóôœúùûüÿÁÀÂÆÇÉÈÊËÍÎÏÑÓÔŒÚÙÛÜŸ"

fn is_name(text: Str) -> Bool {
  letters = text.char_list()
  2 <= letters.size <= 10 and letters.all(letter => {
    letter is 'a'..='z' | 'A'..='Z' or added_letters.char_list().has(letter)
  })
}

// Leaves out capitals and accents, and spells æ and œ as ae and oe.
fn plain(name: Str) -> Text { text_search.fold(name) }

// Whether a pupil would take these for one name.
fn are_same(first: Str, second: Str) -> Bool { plain(first) == plain(second) }

// Whether no name is given twice, in one list or across both.
spec fn OwnNames.all_differ(self) -> Bool {
  all = @girls + @boys
  every later in 0..all.size {
    every earlier in 0..later { plain(all[earlier]) != plain(all[later]) }
  }
}

// Returns the first name that's the same as an earlier one. The girls come first.
fn OwnNames.first_repeat(self) -> SharedName? {
  claim (result is none) == @all_differ()

  all = @girls + @boys
  var seen = Set<Text>()
  for at, name in all {
    invariant every earlier in 0..at { seen.has(plain(all[earlier])) }
    invariant every spelling in seen {
      any earlier in 0..at { plain(all[earlier]) == spelling }
    }

    if not seen.add(plain(name)) {
      return SharedName { sex: if at < @girls.size { :female } else { :male }, name }
    }
  }

  none
}

// The names go to the first guests of each sex. Returns none if they run out before this guest.
fn OwnNames.name_for(self, party: Party, guest: Int) -> Text? {
  sex = party.guests[guest].sex
  earlier = party.guests[..guest].count(other => other.sex == sex)
  if sex == :female { @girls.get(earlier) } else { @boys.get(earlier) }
}

// Returns the party with these names in it, whether or not they clash. Nobody moves.
fn OwnNames.given_to(self, party: Party) -> Party {
  claim puzzle.differ_only_in_names(party, result)
  claim every at, guest in party.guests {
    given = if guest.sex == :female { @girls } else { @boys }
    position = party.guests[..at].count(earlier => earlier.sex == guest.sex)
    result.guests[at].name == if position < given.size { given[position] } else { guest.name }
  }

  guests = List.filled_by(party.guests.size, at => {
    Guest { name, sex } = party.guests[at]
    Guest { name: @name_for(party, at) else name, sex }
  })

  Party { ..party, guests }
}

spec fn names_differ(party: Party) -> Bool {
  every a in 0..party.guests.size {
    every b in 0..party.guests.size {
      a == b or not are_same(party.guests[a].name, party.guests[b].name)
    }
  }
}

// Returns the first of the names that two guests would share.
fn OwnNames.clash_in(self, party: Party) -> SharedName? {
  claim if result is none and names_differ(party) { names_differ(@given_to(party)) }
  claim if result is not none { not names_differ(@given_to(party)) }

  renamed = @given_to(party).guests
  for at, guest in renamed {
    invariant every done in 0..at {
      every other in 0..renamed.size {
        other == done
          or renamed[done].name == party.guests[done].name
          or not are_same(renamed[done].name, renamed[other].name)
      }
    }

    name = @name_for(party, at) else continue
    others = namesakes(renamed, at)
    if not others.is_empty() {
      is_kept = others.any(other => @name_for(party, other) is none)
      return SharedName { sex: guest.sex, name, is_kept }
    }
  }

  none
}

// Returns the other guests who have this one's name.
fn namesakes(guests: [Guest], guest: Int) -> List<Int> {
  claim every other in 0..guests.size {
    result.has(other) == (other != guest and are_same(guests[guest].name, guests[other].name))
  }

  claim every other in result { 0 <= other < guests.size }

  var found = List<Int>()
  for at, other in guests {
    if at != guest and are_same(guests[guest].name, other.name) { found.push(at) }
  }

  found
}

// Returns the same puzzle, with these names in it. It fails if two guests would have the same name,
// since a pupil couldn't tell which of them a remark means.
fn OwnNames.rename(self, original: Puzzle) -> Puzzle {
  claim if succeeds {
    result.party == @given_to(original.party)
      and puzzle.differ_only_in_names(original.party, result.party)
      and result.remarks == original.remarks
      and result.steps == original.steps
      and result.answer == original.answer
  }

  claim if succeeds and names_differ(original.party) { names_differ(result.party) }
  claim if fails { not names_differ(@given_to(original.party)) }

  if @clash_in(original.party) is some(shared) { fail shared }
  original.with_party(@given_to(original.party))
}

// Makes a puzzle with the names in it, from the seed or else from a random one that suits them.
// Returns it with the recipe that makes it again.
pub fn make_puzzle(
  own: OwnNames,
  generations: Generations,
  level: Level,
  seed: u32?,
) -> (Recipe, Puzzle) {
  // Without a seed, the names alone decide whether they're accepted.
  claim if seed is none { succeeds == own.all_differ() }
  claim if succeeds {
    (recipe, made) = result
    recipe.generations == generations
      and recipe.level == level
      and (seed is none or seed == recipe.seed)
      and identical(made, own.rename(maker.make(recipe)))
  }

  if seed is some(chosen) {
    recipe = Recipe { seed: chosen, generations, level }
    return (recipe, own.rename(maker.make(recipe)))
  }

  if own.first_repeat() is some(repeated) { fail repeated }

  // Any limit on the tries would let luck refuse the names. The worst lists suit about one seed in
  // a hundred.
  loop {
    recipe = Recipe.at_random(generations, level)
    if own.is_likely_to_clash(recipe) { continue }
    made = own.rename(maker.make(recipe)) catch _ { continue }
    return (recipe, made)
  }
}

// Spots most seeds that won't do, without the slow work of choosing their remarks. A seed with no
// first party may still make a good puzzle, so only making it will tell.
fn OwnNames.is_likely_to_clash(self, recipe: Recipe) -> Bool {
  party = maker.first_party(recipe) else return false
  @clash_in(party) is not none
}
