// Puts each step of the solution into words.
import ./board { Board, Step }
import ./language { Language }
import ./party { Party, Remark }
import ./puzzle { Puzzle }
import ./reasoning

pub data Explanation { guest: Int, verdict: Text, reasons: List<Text> }

// Returns an explanation for every guest, in the order that they can be placed.
pub fn all(language: Language, puzzle: Puzzle) -> List<Explanation> {
  party = puzzle.party

  // An expert's board narrows down no less than a beginner's, and just as far with the remarks that
  // a beginner would cite.
  var board = Board(party, :expert)
  var explanations: List<Explanation> = [
    Explanation {
      guest: party.baby,
      verdict: reasoning.goes_in(language, party.guests[party.baby].name, party.cradle),
      reasons: [reasoning.baby_is_marked(language, party.guests[party.baby].sex)],
    },
  ]
  for step in puzzle.steps {
    explanations.push(Explanation {
      guest: step.guest,
      verdict: reasoning.goes_in(language, party.guests[step.guest].name, step.place),
      reasons: reasons(language, party, board, puzzle.remarks, step),
    })

    board.placed[step.guest] = step.place
  }

  explanations
}

fn reasons(
  language: Language,
  party: Party,
  board: Board,
  remarks: [Remark],
  step: Step,
) -> List<Text> {
  if step.cited.is_empty() {
    return [reasoning.only_one_empty(language, party.guests[step.guest].sex)]
  }

  var found = step.cited.map(at => {
    remark = remarks[at]
    "{citation(language, party, remark, at + 1)} {inference(language, party, board, remark, step.guest)}"
  })

  if step.cited.size > 1 {
    found.push(reasoning.only_one_fits(language, step.place, step.cited.size))
  }

  found
}

fn citation(language: Language, party: Party, remark: Remark, number: Int) -> Text {
  (speaker, subject) = (party.guests[remark.speaker].name, party.guests[remark.subject].name)
  statement = language.statement(subject, speaker, remark.phrase.words())
  if remark.is_added_clue() {
    reasoning.clue_says(language, number, statement)
  } else {
    reasoning.remark_says(language, number, statement)
  }
}

// Says which places one remark leaves for the guest, and why.
fn inference(language: Language, party: Party, board: Board, remark: Remark, guest: Int) -> Text {
  (name, other) = (party.guests[guest].name, party.guests[remark.other(guest)])
  options = board.options(party, [remark], guest)
  known = board.placed[remark.other(guest)] else {
    ways = options.map(place => {
      partners = party.kinship.family.places_where(partner => {
        board.is_open(party, remark.other(guest), partner)
          and is_true_at(party, remark, guest, place, partner)
      })

      (place, partners)
    })

    return reasoning.neither_is_placed(language, name, other.name, ways)
  }

  // A solver sees these first, and then crosses out the ones that are taken.
  fitting = party.kinship.family.places_where(place => {
    party.kinship.family.places[place].sex == party.guests[guest].sex
      and is_true_at(party, remark, guest, place, known)
  })

  taken = fitting.filter(place => not options.has(place))
  var text = reasoning.follows_from(language, other.name, known, name, fitting)
  if remark.phrase.via is some(via) {
    middles = party.kinship.family.places_where(middle => fitting.any(place => {
      (from, to) = if guest == remark.speaker { (place, known) } else { (known, place) }
      party.kinship.is_called(from, via, middle)
        and party.kinship.is_called(middle, remark.phrase.word, to)
    }))

    text.add(", {reasoning.by_way_of(language, via, middles)}")
  }

  if taken.is_empty() { "{text}." } else { "{text}. {reasoning.are_taken(language, taken)}" }
}

// Whether the remark is true with the guest in `place`, and its other person in `partner`.
fn is_true_at(party: Party, remark: Remark, guest: Int, place: Int, partner: Int) -> Bool {
  (from, to) = if guest == remark.speaker { (place, partner) } else { (partner, place) }
  from != to and party.kinship.describes(from, remark.phrase, to)
}
