// Works out how each pair in a family is related.
import ./family { Family }
import ./words { Link, Phrase, Tie, Word }

// `ties[from][to]` lists what `to` is to `from`.
pub type Kinship { pub readonly family: Family, ties: List<List<List<Tie>>> }

pub fn Kinship.new(take family: Family) -> Kinship {
  var ties = List.filled(family.size(), List.filled(family.size(), List<Tie>()))
  for tie in Tie.all {
    for route in tie.routes() {
      for from in 0..family.size() {
        for to in follow(family, from, route) { _ = ties[from][to].push_unique(tie) }
      }
    }
  }

  Kinship { family, ties }
}

fn follow(family: Family, start: Int, route: [Link]) -> List<Int> {
  var reached: List<Int> = [start]
  for link in route {
    reached = family.places_where(to => reached.any(from => is_linked(family, from, link, to)))
  }

  reached
}

fn is_linked(family: Family, from: Int, link: Link, to: Int) -> Bool {
  match link {
    :parent => family.is_parent(to, from)
    :child => family.is_parent(from, to)
    :sibling => family.are_siblings(from, to)
    :spouse => family.are_married(from, to)
    :older_sibling => family.are_siblings(from, to) and to < from
    :younger_sibling => family.are_siblings(from, to) and to > from
  }
}

// Returns each word that `from` could use for `to`.
pub fn Kinship.words(self, from: Int, to: Int) -> List<Word> {
  @ties[from][to].map(tie => tie.word_for(@family.places[to].sex))
}

pub fn Kinship.is_called(self, from: Int, word: Word, to: Int) -> Bool {
  @ties[from][to].has(word.tie) and (word.sex is none or word.sex == @family.places[to].sex)
}

// Whether `from` could truly say that `to` is "my" `phrase`.
pub fn Kinship.describes(self, from: Int, phrase: Phrase, to: Int) -> Bool {
  via = phrase.via else return @is_called(from, phrase.word, to)
  any middle in 0..@family.size() {
    @is_called(from, via, middle) and @is_called(middle, phrase.word, to)
  }
}
