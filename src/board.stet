// A partly filled tree, and the reasoning that places one more name on it. That reasoning is kept
// to what a pupil can do in their head: it never tries a guess to see where it leads.
import ./party { Party, Remark }

// A beginner waits until one of a remark's two people has a place, and counts from there. An expert
// also asks where two unplaced people could go. Both do so for an added clue, which needs it.
pub type Solver = beginner | expert

// `placed` holds the place of each guest who has one so far.
pub data Board { placed: List<Int?>, solver: Solver }

pub spec fn Board.agrees_with(self, answer: [Int]) -> Bool {
  @placed.size == answer.size
    and every guest in 0..answer.size { @placed[guest] is none or @placed[guest] == answer[guest] }
}

// Returns the board with only the baby on it.
pub fn Board.new(party: Party, solver: Solver) -> Board {
  claim result.placed.size == party.size()
  claim every guest in 0..party.size() {
    result.placed[guest] is none or (guest == party.baby and result.placed[guest] == party.cradle)
  }

  var placed = List<Int?>()
  placed.grow_to(party.size(), none)
  placed[party.baby] = party.cradle
  Board { placed, solver }
}

pub fn Board.is_taken(self, place: Int) -> Bool { @placed.any(entry => entry == place) }

// Whether the guest could be in this place, before any remark is read.
pub fn Board.is_open(self, party: Party, guest: Int, place: Int) -> Bool {
  if @placed[guest] is some(known) { return place == known }
  party.kinship.family.places[place].sex == party.guests[guest].sex and not @is_taken(place)
}

fn Board.can_use(self, remark: Remark, guest: Int) -> Bool {
  remark.mentions(guest)
    and (@solver == :expert or remark.is_added_clue() or @placed[remark.other(guest)] is not none)
}

// Whether, as far as the solver can see, the remark could be true with the guest in this place.
pub fn Board.allows(self, party: Party, remark: Remark, guest: Int, place: Int) -> Bool {
  if not @can_use(remark, guest) { return true }
  any other in 0..party.size() {
    other != place
      and @is_open(party, remark.other(guest), other)
      and if guest == remark.speaker {
        party.kinship.describes(place, remark.phrase, other)
      } else {
        party.kinship.describes(other, remark.phrase, place)
      }
  }
}

// Returns the places that these remarks leave for the guest.
pub fn Board.options(self, party: Party, remarks: [Remark], guest: Int) -> List<Int> {
  // No place is ruled out that the guest has in any answer.
  claim every answer: List<Int> {
    if party.is_solution(remarks, answer) and @agrees_with(answer) and 0 <= guest < answer.size {
      result.has(answer[guest])
    }
  }

  var found = List<Int>()
  for place in 0..party.size() {
    invariant every answer: List<Int> {
      if party.is_solution(remarks, answer) and @agrees_with(answer) and 0 <= guest < answer.size {
        answer[guest] >= place or found.has(answer[guest])
      }
    }

    if @is_open(party, guest, place)
        and remarks.all(remark => @allows(party, remark, guest, place)) {
      found.push(place)
    }
  }

  found
}

// The remarks at the indexes in `cited` leave only this place for the guest.
pub data Step { guest: Int, place: Int, cited: List<Int> }

// Returns the easiest step that can be taken now, or none if the board is full or stuck.
pub fn Board.next_step(self, party: Party, remarks: [Remark]) -> Step? {
  claim every answer: List<Int> {
    if party.is_solution(remarks, answer) and @agrees_with(answer) and result is some(step) {
      answer.get(step.guest) == step.place
    }
  }

  var steps = List<Step>()
  for guest, known in @placed {
    if known is none and @options(party, remarks, guest) is [place] {
      steps.push(Step { guest, place, cited: @needed_remarks(party, remarks, guest) })
    }
  }

  steps.min_by(step => step.cited.sum(at => @effort(remarks[at], step.guest)))
}

// Returns remarks that together place the guest, with none to spare. The hardest are dropped first.
fn Board.needed_remarks(self, party: Party, remarks: [Remark], guest: Int) -> List<Int> {
  var cited = List.filled_by(remarks.size, at => at).filter(at => remarks[at].mentions(guest))
  for spare in cited.sorted_by(at => -@effort(remarks[at], guest)) {
    rest = cited.filter(at => at != spare)
    if @options(party, rest.map(at => remarks[at]), guest).size == 1 { cited = rest }
  }

  cited
}

// A remark is much harder to use while its other person has no place yet.
fn Board.effort(self, remark: Remark, guest: Int) -> Int {
  words = if remark.has_two_steps() { 3 } else { 2 }
  if @placed[remark.other(guest)] is none { words + 5 } else { words }
}

// Takes every step that the remarks allow, and returns them in order.
pub fn Board.fill(edit self, party: Party, remarks: [Remark]) -> List<Step> {
  claim @placed.size == old @placed.size
  claim every answer: List<Int> {
    if party.is_solution(remarks, answer) and (old self).agrees_with(answer) {
      @agrees_with(answer) and every step in result { answer.get(step.guest) == step.place }
    }
  }

  var steps = List<Step>()
  while @next_step(party, remarks) is some(step) {
    @placed[step.guest] = step.place
    steps.push(step)
  }

  steps
}

pub fn Board.is_full(self) -> Bool { @placed.all(entry => entry is not none) }

// Returns each guest's place, once they all have one.
pub fn Board.answer(self) -> List<Int>? {
  claim if result is some(answer) {
    answer.size == @placed.size
      and every guest in 0..answer.size { @placed[guest] == answer[guest] }
  }

  var places = List<Int>()
  for entry in @placed { places.push(try entry) }
  places
}
