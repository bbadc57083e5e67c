// Makes a puzzle: grows a family, names it, and chooses remarks until everyone is pinned to a
// place.
import random { Rng }
import ./board { Board, Solver }
import ./family { Family, Sex }
import ./grow { Generations }
import ./kinship { Kinship }
import ./layout
import ./names
import ./party { Guest, Party, Remark }
import ./pool
import ./promises
import ./puzzle { Puzzle }
import ./swaps
import ./tree
import ./words { Phrase, Tie }

// `people` is the fewest in three generations. A vague remark can't place anyone by itself.
pub table Level | people: Int | solver: Solver | two_steps: F64 | vague: F64 | rare_words: Bool {
  easy          | 8           | :beginner      | 0.2            | 0.0        | false
  medium        | 10          | :beginner      | 0.4            | 0.4        | true
  hard          | 12          | :expert        | 0.65           | 0.85       | true
}

// All that decides which puzzle is made.
pub data Recipe { seed: u32, generations: Generations, level: Level }

pub fn Recipe.text(self) -> Text { "{@generations} generations · {@level.name} · seed {@seed}" }

// A random seed is short enough to copy from a printed sheet.
const random_seeds = 1_000_000

pub fn Recipe.at_random(generations: Generations, level: Level) -> Recipe {
  Recipe { seed: u32(Random.below(random_seeds)), generations, level }
}

const fewest_two_step_remarks = 2
const most_remarks_per_guest = 3
const most_remarks = 18  // More would crowd the page.

pub fn make(recipe: Recipe) -> Puzzle {
  claim promises.are_kept(recipe, result)

  var rng = random.new(recipe.seed)
  loop {
    if attempt(edit rng, recipe) is some(puzzle) { return puzzle }
  }
}

// Returns the party that `make` tries first, which is its puzzle's unless that attempt fails. It's
// none if the first family is too wide for the page, and `make` would go on to grow another.
pub fn first_party(recipe: Recipe) -> Party? {
  var rng = random.new(recipe.seed)
  gather(edit rng, recipe).map(((party, _)) => party)
}

// Returns none if this family didn't give a good puzzle.
fn attempt(edit rng: Rng, recipe: Recipe) -> Puzzle? {
  claim if result is some(puzzle) { promises.are_kept(recipe, puzzle) }

  (party, guest_at) = try gather(edit rng, recipe)
  solver = recipe.level.solver
  var choices = true_remarks(party, guest_at, recipe.level)
  rng.shuffle(edit choices)
  var remarks = added_clues(edit rng, party, guest_at), board = Board(party, solver)
  loop {
    _ = board.fill(party, remarks)
    if board.is_full() { break }
    remarks.push(try choose(edit rng, recipe.level, party, board, remarks, choices))
  }

  rng.shuffle(edit remarks)
  drop_spare(party, solver, edit remarks)
  if remarks.size > most_remarks { return none }
  if remarks.count(remark => remark.has_two_steps()) < fewest_two_step_remarks { return none }

  if not remarks.any(remark => remark.subject == party.baby) { return none }

  remarks.sort_by(remark => remark.is_added_clue())
  Puzzle.solved(party, remarks, solver) else panic("true remarks that fill the board make a puzzle")
}

// Grows a family and invites it. Returns none if it's too wide for the page.
fn gather(edit rng: Rng, recipe: Recipe) -> (Party, List<Int>)? {
  claim if result is some((party, _)) { promises.has_right_family(recipe, party.kinship.family) }

  fewest = recipe.level.people + 4 * (recipe.generations - 3)
  family = grow.family(edit rng, recipe.generations, fewest, fewest + 2)
  if layout.columns(family) > tree.most_columns { return none }
  invite(edit rng, family)
}

// Names everyone. Returns the party, in alphabetical order, and the guest who is in each place.
fn invite(edit rng: Rng, take family: Family) -> (Party, List<Int>) {
  claim result.0.kinship.family == old family

  var named = List<(Guest, Int)>()
  for sex in Sex.all {
    places = family.places_where(place => family.places[place].sex == sex)
    chosen = rng.sample(names.of(sex), places.size)
    for at, place in places { named.push((Guest { name: chosen[at], sex }, place)) }
  }

  named.sort_by(((guest, _)) => guest.name[..])
  var guest_at = List.filled(named.size, 0)
  for guest, (_, place) in named { guest_at[place] = guest }

  cradle = grow.baby(edit rng, family)
  guests = named.map(((guest, _)) => guest)
  (Party { kinship: Kinship(family), guests, baby: guest_at[cradle], cradle }, guest_at)
}

// One of each two siblings who could be swapped says which of them is older.
fn added_clues(edit rng: Rng, party: Party, guest_at: [Int]) -> List<Remark> {
  claim every clue in result { clue.is_added_clue() and not clue.has_two_steps() }

  var clues = List<Remark>()
  for (older, younger) in swaps.look_alikes(party.kinship.family, party.cradle) {
    (from, tie, to) = if rng.chance(0.5) {
      (older, Tie.younger_sibling, younger)
    } else {
      (younger, Tie.older_sibling, older)
    }

    phrase = Phrase { word: tie.word_for(party.kinship.family.places[to].sex) }
    clues.push(Remark { speaker: guest_at[from], subject: guest_at[to], phrase })
  }

  clues
}

fn true_remarks(party: Party, guest_at: [Int], level: Level) -> List<Remark> {
  claim every remark in result { promises.suits(level, remark) }

  var remarks = List<Remark>()
  for from, speaker in guest_at {
    if speaker == party.baby { continue }
    for to, subject in guest_at {
      for phrase in pool.phrases(party.kinship, from, to) {
        if level.rare_words or phrase.word.tie.usage == :everyday {
          remarks.push(Remark { speaker, subject, phrase })
        }
      }
    }
  }

  remarks
}

// Returns a remark that narrows down someone's place, or none if no fresh one does.
fn choose(
  edit rng: Rng,
  level: Level,
  party: Party,
  board: Board,
  remarks: [Remark],
  choices: [Remark],
) -> Remark? {
  claim if result is some(remark) { choices.has(remark) }

  options = List.filled_by(party.size(), guest => board.options(party, remarks, guest))
  helpful = choices.filter(
    remark => is_fresh(remark, remarks) and remark.people().any(guest => {
      options[guest].any(place => not board.allows(party, remark, guest, place))
    })
  )

  // A remark about someone who is placed comes first, since it can be followed with a finger.
  wants_two_steps = rng.chance(level.two_steps)
  wants_vague = rng.chance(level.vague)
  helpful.min_by(remark => {
    unplaced = remark.people().filter(guest => board.placed[guest] is none)
    is_vague = unplaced.all(guest => board.options(party, [remark], guest).size > 1)
    settles_nobody = unplaced.all(guest => {
      options[guest].count(place => board.allows(party, remark, guest, place)) > 1
    })

    is_wrong_length = remark.has_two_steps() != wants_two_steps
    (unplaced.size, is_vague != wants_vague, is_wrong_length, settles_nobody)
  })
}

// Keeps the talk varied: no phrase or pair of people comes up twice, and nobody does all the
// talking.
fn is_fresh(remark: Remark, earlier: [Remark]) -> Bool {
  earlier.count(other => other.speaker == remark.speaker) < most_remarks_per_guest
    and not earlier.any(other => {
      other.phrase == remark.phrase
        or (other.mentions(remark.speaker) and other.mentions(remark.subject))
    })
}

// Later remarks often make an earlier one needless. Drops each that the board can be filled
// without.
fn drop_spare(party: Party, solver: Solver, edit remarks: List<Remark>) {
  claim every remark in remarks { (old remarks).has(remark) }

  for at in reverse 0..remarks.size {
    rest = remarks[..at] + remarks[at + 1..]
    var board = Board(party, solver)
    _ = board.fill(party, rest)
    if board.is_full() { remarks = rest }
  }
}
