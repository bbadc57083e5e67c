// A partly filled tree, and the reasoning that places one more name on it. That reasoning is kept
// to what a pupil can do in their head: it never tries a guess to see where it leads.
import ./party { Party, Remark }

// A beginner waits until one of a remark's two people has a place, and counts from there. An expert
// also asks where two unplaced people could go. Both do so for an added clue, which needs it.
pub type Solver = beginner | expert

// `placed` holds the place of each guest who has one so far.
pub data Board { placed: List<Int?>, solver: Solver }

pub spec fn Board.agrees_with(self, answer: [Int]) -> Bool {
  @placed.size == answer.size
    and every guest in 0..answer.size { @placed[guest] is none or @placed[guest] == answer[guest] }
}

// Returns the board with only the baby on it.
pub fn Board.new(party: Party, solver: Solver) -> Board {
  claim result.placed.size == party.size()
  claim every guest in 0..party.size() {
    if guest == party.baby {
      result.placed[guest] == party.cradle
    } else {
      result.placed[guest] is none
    }
  }

  var placed = List<Int?>()
  placed.grow_to(party.size(), none)
  placed[party.baby] = party.cradle
  Board { placed, solver }
}

pub fn Board.is_taken(self, place: Int) -> Bool { @placed.any(entry => entry == place) }

// Whether the guest could be in this place, before any remark is read.
pub fn Board.is_open(self, party: Party, guest: Int, place: Int) -> Bool {
  if @placed[guest] is some(known) { return place == known }
  party.kinship.family.places[place].sex == party.guests[guest].sex and not @is_taken(place)
}

fn Board.can_use(self, remark: Remark, guest: Int) -> Bool {
  remark.mentions(guest)
    and (@solver == :expert or remark.is_added_clue() or @placed[remark.other(guest)] is not none)
}

// Whether, as far as the solver can see, the remark could be true with the guest in this place.
pub fn Board.allows(self, party: Party, remark: Remark, guest: Int, place: Int) -> Bool {
  if not @can_use(remark, guest) { return true }
  any other in 0..party.size() {
    other != place
      and @is_open(party, remark.other(guest), other)
      and if guest == remark.speaker {
        party.kinship.describes(place, remark.phrase, other)
      } else {
        party.kinship.describes(other, remark.phrase, place)
      }
  }
}

// Whether the answer goes with the board, and with those of the remarks that mention the guest.
spec fn Board.is_possible_for(
  self,
  party: Party,
  remarks: [Remark],
  guest: Int,
  answer: [Int],
) -> Bool {
  0 <= guest < answer.size
    and party.is_seating(answer)
    and @agrees_with(answer)
    and every remark in remarks { not remark.mentions(guest) or party.is_true(remark, answer) }
}

// Returns the places that these remarks leave for the guest.
pub fn Board.options(self, party: Party, remarks: [Remark], guest: Int) -> List<Int> {
  // No place is ruled out that the guest could have, going by the remarks about them.
  claim every answer: List<Int> {
    if @is_possible_for(party, remarks, guest, answer) { result.has(answer[guest]) }
  }

  var found = List<Int>()
  for place in 0..party.size() {
    invariant every answer: List<Int> {
      if @is_possible_for(party, remarks, guest, answer) {
        answer[guest] >= place or found.has(answer[guest])
      }
    }

    if @is_open(party, guest, place)
        and remarks.all(remark => @allows(party, remark, guest, place)) {
      found.push(place)
    }
  }

  found
}

// The remarks at the indexes in `cited` leave only this place for the guest.
pub data Step { guest: Int, place: Int, cited: List<Int> }

// Whether the step cites only remarks that are by its guest or about them. Citing the whole sheet
// would leave one place for anybody, and explain nothing.
pub spec fn Step.cites_from(self, remarks: [Remark]) -> Bool {
  every at in @cited {
    0 <= at < remarks.size and (remarks[at].speaker == @guest or remarks[at].subject == @guest)
  }
}

// Whether an answer keeps to the sheet's rules, and makes every remark that the step cites true.
pub spec fn Step.citations_hold(self, party: Party, remarks: [Remark], answer: [Int]) -> Bool {
  party.is_seating(answer) and every at in @cited {
    0 <= at < remarks.size and party.is_true(remarks[at], answer)
  }
}

pub spec fn Step.is_in(self, answer: [Int]) -> Bool {
  0 <= @guest < answer.size and answer[@guest] == @place
}

// Whether the board and the cited remarks alone leave no other place for the step's guest.
spec fn Board.forces(self, party: Party, remarks: [Remark], step: Step) -> Bool {
  step.cites_from(remarks) and every answer: List<Int> {
    if step.citations_hold(party, remarks, answer) and @agrees_with(answer) { step.is_in(answer) }
  }
}

// Returns the easiest step that can be taken now, or none if the board is full or stuck.
pub fn Board.next_step(self, party: Party, remarks: [Remark]) -> Step? {
  claim if result is some(step) {
    0 <= step.guest < @placed.size and @placed[step.guest] is none and @forces(party, remarks, step)
  }

  var steps = List<Step>()
  for guest, known in @placed {
    invariant every step in steps {
      0 <= step.guest < @placed.size
        and @placed[step.guest] is none
        and @forces(party, remarks, step)
    }

    if known is none and @options(party, remarks, guest) is [place] {
      steps.push(@step_to(party, remarks, guest, place))
    }
  }

  steps.min_by(step => step.cited.sum(at => @effort(remarks[at], step.guest)))
}

// Cites remarks that together place the guest, with none to spare. The hardest are dropped first.
fn Board.step_to(self, party: Party, remarks: [Remark], guest: Int, place: Int) -> Step {
  proved require 0 <= guest < @placed.size
  proved require every answer: List<Int> {
    if @is_possible_for(party, remarks, guest, answer) { answer[guest] == place }
  }

  claim result.guest == guest and @forces(party, remarks, result)

  var cited = List.filled_by(remarks.size, at => at).filter(at => remarks[at].mentions(guest))
  for spare in cited.sorted_by(at => -@effort(remarks[at], guest)) {
    invariant @forces(party, remarks, Step { guest, place, cited })

    rest = cited.filter(at => at != spare)
    if @options(party, rest.map(at => remarks[at]), guest) == [place] { cited = rest }
  }

  Step { guest, place, cited }
}

// A remark is much harder to use while its other person has no place yet.
fn Board.effort(self, remark: Remark, guest: Int) -> Int {
  words = if remark.has_two_steps() { 3 } else { 2 }
  if @placed[remark.other(guest)] is none { words + 5 } else { words }
}

// Whether a step follows from this board, the steps before it and the remarks that it cites.
pub spec fn Board.leads_to(self, party: Party, remarks: [Remark], steps: [Step], at: Int) -> Bool {
  require 0 <= at < steps.size

  steps[at].cites_from(remarks) and every answer: List<Int> {
    if steps[at].citations_hold(party, remarks, answer)
        and @agrees_with(answer)
        and (every earlier in 0..at { steps[earlier].is_in(answer) }) {
      steps[at].is_in(answer)
    }
  }
}

// Whether there's one step for each guest who is placed on the later board and not on this one.
pub spec fn Board.adds_up_to(self, steps: [Step], later: Board) -> Bool {
  @placed.size == later.placed.size and every guest in 0..@placed.size {
    count = steps.count(step => step.guest == guest)
    if @placed[guest] is none and later.placed[guest] is not none {
      count == 1
    } else {
      count == 0 and later.placed[guest] == @placed[guest]
    }
  }
}

// Takes every step that the remarks allow, and returns them in order.
pub fn Board.fill(edit self, party: Party, remarks: [Remark]) -> List<Step> {
  claim @placed.size == old @placed.size
  claim every answer: List<Int> {
    if party.is_solution(remarks, answer) and (old self).agrees_with(answer) {
      @agrees_with(answer) and every step in result { step.is_in(answer) }
    }
  }

  claim every at in 0..result.size { (old self).leads_to(party, remarks, result, at) }
  claim (old self).adds_up_to(result, self)

  var steps = List<Step>()
  while @next_step(party, remarks) is some(step) {
    // The board knows nothing but what it started with and the steps so far.
    invariant every answer: List<Int> {
      if (old self).agrees_with(answer) and (every taken in steps { taken.is_in(answer) }) {
        @agrees_with(answer)
      }
    }

    @placed[step.guest] = step.place
    steps.push(step)
  }

  steps
}

pub fn Board.is_full(self) -> Bool { @placed.all(entry => entry is not none) }

// Returns each guest's place, once they all have one.
pub fn Board.answer(self) -> List<Int>? {
  claim if result is some(answer) {
    answer.size == @placed.size
      and every guest in 0..answer.size { @placed[guest] == answer[guest] }
  }

  var places = List<Int>()
  for entry in @placed { places.push(try entry) }
  places
}
