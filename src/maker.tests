import ./language { Language }

// Counts the answers by trying every one, with none of the board's reasoning.
fn count_answers(party: Party, remarks: [Remark]) -> Int {
  // Taking each guest soon after someone they share a remark with ends most tries early.
  var order: List<Int> = [party.baby]
  while order.size < party.size() {
    waiting = List.filled_by(party.size(), guest => guest).filter(guest => not order.has(guest))
    order.push(
      waiting.max_by(guest => {
        remarks.count(remark => remark.mentions(guest) and order.has(remark.other(guest)))
      }) else panic("someone is waiting")
    )
  }

  var places = List.filled(party.size(), -1)
  count_from(party, remarks, order, edit places)
}

fn count_from(party: Party, remarks: [Remark], waiting: [Int], edit places: List<Int>) -> Int {
  guest = waiting.first() else return 1
  var total = 0
  for at, place in party.kinship.family.places {
    if places.has(at) or place.sex != party.guests[guest].sex { continue }
    if (guest == party.baby) != (at == party.cradle) { continue }
    places[guest] = at
    holds = remarks.all(remark => {
      (from, to) = (places[remark.speaker], places[remark.subject])
      from < 0 or to < 0 or party.kinship.describes(from, remark.phrase, to)
    })

    if holds {
      total += count_from(party, remarks, waiting[1..], edit places)
    }

    places[guest] = -1
  }

  total
}

test "one answer fits, and more would without any added clue" (recipe: Recipe) {
  set_time_limit(120s)
  puzzle = make(recipe)
  expect count_answers(puzzle.party, puzzle.remarks) == 1
  for clue in puzzle.remarks.filter(remark => remark.is_added_clue()) {
    plain = Remark {
      ..clue,
      phrase: Phrase { word: Tie.sibling.word_for(puzzle.party.guests[clue.subject].sex) },
    }

    // Even knowing that the two are siblings, a solver couldn't tell which is which.
    rest = puzzle.remarks.map(remark => if remark == clue { plain } else { remark })
    expect count_answers(puzzle.party, rest) > 1
  }
}

test "each step follows from what it cites, and every remark is cited" (recipe: Recipe) {
  set_time_limit(120s)
  puzzle = make(recipe)
  var board = Board(puzzle.party, recipe.level.solver)
  for step in puzzle.steps {
    cited = step.cited.map(at => puzzle.remarks[at])
    expect board.placed[step.guest] is none
    expect board.options(puzzle.party, cited, step.guest) == [step.place]
    board.placed[step.guest] = step.place
  }

  expect board.answer() == puzzle.answer
  expect Set.of(puzzle.steps.flat_map(step => step.cited)).size == puzzle.remarks.size
}

test "a puzzle is what its recipe asks for" (recipe: Recipe) {
  set_time_limit(120s)
  puzzle = make(recipe)
  party = puzzle.party
  expect party.kinship.family.generations() == recipe.generations
  expect party.guests.map(guest => guest.name).is_sorted()
  expect Set.of(party.guests.map(guest => guest.name)).size == party.size()
  expect puzzle.remarks.count(remark => remark.has_two_steps()) >= 2
  expect puzzle.remarks.all(remark => remark.speaker != party.baby)
  if recipe.level == :easy {
    expect puzzle.remarks.all(remark => remark.phrase.words().all(word => word.tie.usage != :rare))
  }
}

test "some puzzles have whole branches that could be swapped" {
  expect any seed in 0..20 {
    puzzle = make(Recipe { seed: u32(seed), generations: 3, level: :hard })
    puzzle.remarks.any(remark => {
      remark.is_added_clue()
        and not puzzle.party.kinship.family.children(puzzle.answer[remark.speaker]).is_empty()
    })
  }
}

// If this fails, sheets that were printed earlier can no longer get their keys from their seeds.
test "a seed keeps its puzzle" {
  puzzle = make(Recipe { seed: 7, generations: 3, level: :medium })
  guests = puzzle.party.guests
  said = puzzle.remarks.map(remark => {
    "{guests[remark.speaker].name}: {Language.en.remark(guests[remark.subject].name, remark.phrase)}"
  })

  expect said == [
    "Amara: Ahmed is my husband",
    "Theo: Amara is my daughter-in-law",
    "Carlos: Mabel is my aunt's niece",
    "Amara: Fatima is my niece's grandmother",
    "Ahmed: Olive is my daughter",
    "Hugo: Carlos is my younger brother",
    "Mei: Sofia is my older sister",
  ]
  expect puzzle.answer == [4, 5, 10, 3, 0, 8, 9, 7, 11, 6, 1, 2]
}

// The search for a seed that suits a teacher's names is only quick if this holds.
test "the first party is often the puzzle's" {
  (generations, level) = (each(3, 4), each(Level.all))
  expect any seed in 0..10 {
    recipe = Recipe { seed: u32(seed), generations, level }
    first_party(recipe) == make(recipe).party
  }
}
