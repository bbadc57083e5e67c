// What a puzzle tells its solver, and what it means for an answer to fit.
import ./family { Sex }
import ./kinship { Kinship }
import ./meaning
import ./words { Phrase }

// A guest is known by their index, which says nothing about their place.
pub data Guest { name: Text, sex: Sex }

// `baby` is a guest, and `cradle` is the place that's marked for them.
pub data Party { kinship: Kinship, guests: List<Guest>, baby: Int, cradle: Int }

// The speaker says "SUBJECT is my PHRASE".
pub data Remark { speaker: Int, subject: Int, phrase: Phrase }

pub fn Party.size(self) -> Size { @guests.size }

pub fn Remark.people(self) -> [Int; 2] { [@speaker, @subject] }

pub fn Remark.has_two_steps(self) -> Bool { @phrase.via is not none }

pub fn Remark.mentions(self, guest: Int) -> Bool { guest == @speaker or guest == @subject }

// An added clue tells apart two siblings whose branches could be swapped.
pub fn Remark.is_added_clue(self) -> Bool { @phrase.word.tie.usage == :age }

// Returns the other person in a remark that mentions `guest`.
pub fn Remark.other(self, guest: Int) -> Int {
  if guest == @speaker { @subject } else { @speaker }
}

// Whether an answer, which gives each guest's place, follows the sheet's rules before any remark is
// read: a name in each place, women in ovals and men in boxes, and the baby in the marked one.
pub spec fn Party.is_seating(self, answer: [Int]) -> Bool {
  family = @kinship.family
  answer.size == @guests.size
    and answer.size == family.places.size
    and (every guest, place in answer {
      family.has(place) and family.places[place].sex == @guests[guest].sex
    })
    and (every a in 0..answer.size {
      every b in 0..answer.size { a == b or answer[a] != answer[b] }
    })
    and 0 <= @baby < answer.size
    and answer[@baby] == @cradle
}

// Whether the remark is true in English, with the guests in these places. Nobody means themselves.
pub spec fn Party.is_true(self, remark: Remark, answer: [Int]) -> Bool {
  0 <= remark.speaker < answer.size
    and 0 <= remark.subject < answer.size
    and remark.speaker != remark.subject
    and meaning.is_true(
      @kinship.family,
      answer[remark.speaker],
      remark.phrase,
      answer[remark.subject],
    )
}

pub spec fn Party.is_solution(self, remarks: [Remark], answer: [Int]) -> Bool {
  @is_seating(answer) and every remark in remarks { @is_true(remark, answer) }
}

// Whether the sheet allows an answer, which gives each guest's place.
pub fn Party.fits(self, remarks: [Remark], answer: [Int]) -> Bool {
  claim result == @is_solution(remarks, answer)

  places = @kinship.family.places
  answer.size == @guests.size
    and places.size == @guests.size
    and (every guest in 0..answer.size {
      0 <= answer[guest] < places.size and places[answer[guest]].sex == @guests[guest].sex
    })
    and (every guest in 0..answer.size {
      every other in 0..answer.size { guest == other or answer[guest] != answer[other] }
    })
    and answer.get(@baby) == @cradle
    and (remarks.all(remark => {
      0 <= remark.speaker < answer.size
        and 0 <= remark.subject < answer.size
        and remark.speaker != remark.subject
        and @kinship.describes(answer[remark.speaker], remark.phrase, answer[remark.subject])
    }))
}
