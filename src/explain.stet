// Puts each step of the solution into words.
import ./board { Board, Step }
import ./party { Party, Remark }
import ./puzzle { Puzzle }
import ./tree { letter, shape_name }

pub data Explanation { guest: Int, verdict: Text, reasons: List<Text> }

// Returns an explanation for every guest, in the order that they can be placed.
pub fn all(puzzle: Puzzle) -> List<Explanation> {
  party = puzzle.party

  // An expert's board narrows down no less than a beginner's, and just as far with the remarks that
  // a beginner would cite.
  var board = Board(party, :expert)
  var explanations: List<Explanation> = [
    Explanation {
      guest: party.baby,
      verdict: verdict(party, party.baby, party.cradle),
      reasons: ["The sheet names the baby, and marks the baby's place."],
    },
  ]
  for step in puzzle.steps {
    explanations.push(Explanation {
      guest: step.guest,
      verdict: verdict(party, step.guest, step.place),
      reasons: reasons(party, board, puzzle.remarks, step),
    })

    board.placed[step.guest] = step.place
  }

  explanations
}

fn verdict(party: Party, guest: Int, place: Int) -> Text {
  "{party.guests[guest].name} goes in {letter(place)}."
}

fn reasons(party: Party, board: Board, remarks: [Remark], step: Step) -> List<Text> {
  if step.cited.is_empty() {
    return ["It's the only {shape_name(party.guests[step.guest].sex)} that's still empty."]
  }

  var found = step.cited.map(at => {
    remark = remarks[at]
    "{citation(party, remark, at + 1)} {inference(party, board, remark, step.guest)}"
  })

  if step.cited.size > 1 {
    found.push(
      "Only {letter(step.place)} fits {if step.cited.size == 2 { "both" } else { "them all" }}."
    )
  }

  found
}

fn citation(party: Party, remark: Remark, number: Int) -> Text {
  (speaker, subject) = (party.guests[remark.speaker].name, party.guests[remark.subject].name)
  statement = "{subject} is {speaker}'s {remark.phrase.text()}"
  if remark.is_added_clue() {
    "Added clue {number} tells two matching branches apart: {statement}."
  } else {
    "Remark {number} says {statement}."
  }
}

// Says which places one remark leaves for the guest, and why.
fn inference(party: Party, board: Board, remark: Remark, guest: Int) -> Text {
  (name, other) = (party.guests[guest].name, party.guests[remark.other(guest)])
  options = board.options(party, [remark], guest)
  known = board.placed[remark.other(guest)] else {
    pairs = options.map(place => {
      partners = party.kinship.family.places_where(partner => {
        board.is_open(party, remark.other(guest), partner)
          and is_true_at(party, remark, guest, place, partner)
      })

      "{letter(place)} (with {other.name} in {either(partners)})"
    })

    return "Neither is placed yet, but among the empty places {name} can only be in {list(pairs, "or")}."
  }

  // A solver sees these first, and then crosses out the ones that are taken.
  fitting = party.kinship.family.places_where(place => {
    party.kinship.family.places[place].sex == party.guests[guest].sex
      and is_true_at(party, remark, guest, place, known)
  })

  taken = fitting.filter(place => not options.has(place))
  var text = "{other.name} is in {letter(known)}, so {name} is in {either(fitting)}"
  if remark.phrase.via is some(via) {
    middles = party.kinship.family.places_where(middle => fitting.any(place => {
      (from, to) = if guest == remark.speaker { (place, known) } else { (known, place) }
      party.kinship.is_called(from, via, middle)
        and party.kinship.is_called(middle, remark.phrase.word, to)
    }))

    text.add(", by way of the {via.text()} in {either(middles)}")
  }

  if not taken.is_empty() {
    verb = if taken.size == 1 { "is" } else { "are" }
    text.add(". {list(taken.map(place => letter(place)), "and")} {verb} taken")
  }

  text + "."
}

// Whether the remark is true with the guest in `place`, and its other person in `partner`.
fn is_true_at(party: Party, remark: Remark, guest: Int, place: Int, partner: Int) -> Bool {
  (from, to) = if guest == remark.speaker { (place, partner) } else { (partner, place) }
  from != to and party.kinship.describes(from, remark.phrase, to)
}

fn either(places: [Int]) -> Text { list(places.map(place => letter(place)), "or") }

// Joins items as in "A, B or C".
fn list(items: [Text], conjunction: Str) -> Text {
  require not items.is_empty()

  last = items.size - 1
  if last == 0 { items[0] } else { "{items[..last].join(", ")} {conjunction} {items[last]}" }
}
