// A finished puzzle. The only way to make one is to solve it from what the sheet shows, so whatever
// chose the remarks needn't be trusted.
import ./board { Board, Solver, Step }
import ./language { Language }
import ./meaning
import ./party { Party, Remark }
import ./words { Phrase }

pub type Puzzle {
  pub readonly party: Party,
  pub readonly remarks: List<Remark>,
  pub readonly steps: List<Step>,
  pub readonly answer: List<Int>,
}
  // Every remark is true.
  claim @party.is_solution(@remarks, @answer)
  // No other answer fits.
  claim every other: List<Int> {
    if @party.is_solution(@remarks, other) { other == @answer }
  }
  // Each step of the key puts its guest where the answer has them.
  claim every step in @steps { @answer.get(step.guest) == step.place }
  // Everyone but the baby has one step.
  claim every guest in 0..@answer.size {
    @steps.count(step => step.guest == guest) == if guest == @party.baby { 0 } else { 1 }
  }
  // No step is a guess. It follows from the steps before it and the remarks that it cites, each of
  // which is by its guest or about them.
  claim every at, step in @steps {
    step.cites_from(@remarks) and every other: List<Int> {
      if step.citations_hold(@party, @remarks, other)
          and (every earlier in 0..at { @steps[earlier].is_in(other) }) {
        step.is_in(other)
      }
    }
  }

// Returns none unless the remarks lead step by step to one answer, in which they're all true.
pub fn Puzzle.solved(take party: Party, take remarks: List<Remark>, solver: Solver) -> Puzzle? {
  claim if result is some(puzzle) { puzzle.party == old party and puzzle.remarks == old remarks }

  var board = Board(party, solver)
  steps = board.fill(party, remarks)
  answer = try board.answer()
  if not party.fits(remarks, answer) { return none }
  Puzzle { party, remarks, steps, answer }
}

// Returns the same puzzle, for guests who have other names.
pub fn Puzzle.with_party(self, party: Party) -> Puzzle {
  proved require differ_only_in_names(@party, party)

  Puzzle { ..self, party }
}

pub spec fn differ_only_in_names(party: Party, other: Party) -> Bool {
  other.kinship == party.kinship
    and other.baby == party.baby
    and other.cradle == party.cradle
    and other.guests.size == party.guests.size
    and every at, guest in party.guests { other.guests[at].sex == guest.sex }
}

// Returns the same puzzle, with remarks that mean what they will in this language. A cousin with a
// sex says more than one without, so the steps still leave one place each.
pub fn Puzzle.translated(self, language: Language) -> Puzzle {
  claim result.party == @party and result.answer == @answer and result.steps == @steps
  claim result.remarks.size == @remarks.size and every at, remark in @remarks {
    if language == :en {
      result.remarks[at] == remark
    } else {
      adds_sexes(remark, result.remarks[at])
    }
  }

  if not language.tells_every_sex() { return self }
  Puzzle { ..self, remarks: @remarks.map(remark => @with_sexes(remark)) }
}

// Whether `sexed` is the same remark, with a sex for each word that had none.
spec fn adds_sexes(remark: Remark, sexed: Remark) -> Bool {
  sexed.speaker == remark.speaker
    and sexed.subject == remark.subject
    and meaning.adds_a_sex(remark.phrase.word, sexed.phrase.word)
    and if remark.phrase.via is some(via) {
      sexed.phrase.via is some(sexed_via) and meaning.adds_a_sex(via, sexed_via)
    } else {
      sexed.phrase.via is none
    }
}

fn Puzzle.with_sexes(self, remark: Remark) -> Remark {
  claim adds_sexes(remark, result)
  claim if @party.is_true(remark, @answer) { @party.is_true(result, @answer) }
  claim every other: List<Int> {
    if @party.is_true(result, other) { @party.is_true(remark, other) }
  }

  (from, to) = (@answer[remark.speaker], @answer[remark.subject])
  chain = @party.kinship.with_sexes(from, remark.phrase.words(), to)
  via = if remark.has_two_steps() { chain[0] } else { none }
  Remark { ..remark, phrase: Phrase { via, word: chain[chain.size - 1] } }
}
