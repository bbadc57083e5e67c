// Works out how each pair in a family is related.
import ./family { Family }
import ./meaning
import ./words { Link, Phrase, Tie, Word }

// `ties[from][to]` lists what `to` is to `from`.
pub type Kinship { pub readonly family: Family, ties: List<List<List<Tie>>> }
  claim @ties.size == @family.places.size and every row in @ties { row.size == @ties.size }
  // The table has every tie that holds, and no other.
  claim every from in 0..@ties.size {
    every to in 0..@ties.size {
      every tie: Tie {
        @ties[from][to].has(tie) == meaning.is_relative(@family, from, tie, to)
      }
    }
  }

pub fn Kinship.new(take family: Family) -> Kinship {
  claim result.family == old family

  var ties = List<List<List<Tie>>>()
  for from in 0..family.size() { ties.push(ties_from(family, from)) }
  Kinship { family, ties }
}

// Returns what each place is to `from`.
fn ties_from(family: Family, from: Int) -> List<List<Tie>> {
  require 0 <= from < family.size()
  claim result.size == family.places.size
  claim every to in 0..result.size {
    every tie: Tie {
      result[to].has(tie) == meaning.is_relative(family, from, tie, to)
    }
  }

  by_tie = Tie.all.map(tie => relatives(family, from, tie))
  List.filled_by(family.size(), to => Tie.all.filter(tie => by_tie[Int(tie)].has(to)))
}

fn relatives(family: Family, from: Int, tie: Tie) -> List<Int> {
  require 0 <= from < family.size()
  claim every to in result { family.has(to) }
  claim every to in 0..family.places.size {
    result.has(to) == meaning.is_relative(family, from, tie, to)
  } by {
    routes_mean_the_word(family, from, tie, to)
  }

  ends = tie.routes().map(route => follow(family, from, route))
  family.places_where(to => ends.any(reached => reached.has(to)))
}

fn follow(family: Family, start: Int, route: [Link]) -> List<Int> {
  require 0 <= start < family.size()
  claim every to in result { family.has(to) }
  claim every to in 0..family.places.size { result.has(to) == leads(family, start, route, to) }

  var reached: List<Int> = [start]
  for at, link in route {
    // `reached` holds just the places that the links so far lead to.
    invariant every to in 0..family.places.size {
      reached.has(to) == leads(family, start, route[..at], to)
    }

    reached = family.places_where(to => reached.any(from => is_linked(family, from, link, to)))
  }

  reached
}

// Whether some walk along the route's links ends at `to`.
spec fn leads(family: Family, from: Int, route: [Link], to: Int) -> Bool {
  require family.has(to)

  last = route.last() else return from == to
  any middle in 0..family.places.size {
    leads(family, from, route[..route.size - 1], middle) and is_linked(family, middle, last, to)
  }
}

// The program finds relatives by the routes, and an English sheet's definitions spell them out. So
// this ties both to the words' meanings.
proof fn routes_mean_the_word(family: Family, from: Int, tie: Tie, to: Int) {
  require family.has(from) and family.has(to)
  claim (any route in tie.routes() { leads(family, from, route, to) })
      == meaning.is_relative(family, from, tie, to) by {
    cases tie
  }
}

fn is_linked(family: Family, from: Int, link: Link, to: Int) -> Bool {
  match link {
    :parent => family.is_parent(to, from)
    :child => family.is_parent(from, to)
    :sibling => family.are_siblings(from, to)
    :spouse => family.are_married(from, to)
    :older_sibling => family.are_siblings(from, to) and to < from
    :younger_sibling => family.are_siblings(from, to) and to > from
  }
}

// Returns each word that `from` could use for `to`.
pub fn Kinship.words(self, from: Int, to: Int) -> List<Word> {
  claim every word in result { meaning.is_called(@family, from, word, to) }

  @ties[from][to].map(tie => tie.word_for(@family.places[to].sex))
}

pub fn Kinship.is_called(self, from: Int, word: Word, to: Int) -> Bool {
  claim result == meaning.is_called(@family, from, word, to)

  @ties[from][to].has(word.tie) and (word.sex is none or word.sex == @family.places[to].sex)
}

// Whether `from` could truly say that `to` is "my" `phrase`.
pub fn Kinship.describes(self, from: Int, phrase: Phrase, to: Int) -> Bool {
  claim result == meaning.is_true(@family, from, phrase, to)

  via = phrase.via else return @is_called(from, phrase.word, to)
  any middle in 0..@family.size() {
    @is_called(from, via, middle) and @is_called(middle, phrase.word, to)
  }
}

// Whether the chain's words lead from `from` to `to`, one relative at a time.
fn Kinship.joins(self, from: Int, chain: [Word], to: Int) -> Bool {
  claim result == meaning.is_true_chain(@family, from, chain, to)

  first = chain.first() else return from == to
  any middle in 0..@family.size() {
    @is_called(from, first, middle) and @joins(middle, chain[1..], to)
  }
}

// Gives each cousin in a true chain a sex that keeps it true. Where either would, it's a woman.
pub fn Kinship.with_sexes(self, from: Int, chain: [Word], to: Int) -> List<Word> {
  claim result.size == chain.size
    and every at, word in chain { meaning.adds_a_sex(word, result[at]) }
  claim if meaning.is_true_chain(@family, from, chain, to) {
    meaning.is_true_chain(@family, from, result, to)
  }

  var sexed = copy chain
  for at, word in chain {
    // The words so far have a sex, and the rest are as they were.
    invariant sexed.size == chain.size and every each in 0..chain.size {
      if each < at {
        meaning.adds_a_sex(chain[each], sexed[each])
      } else {
        sexed[each] == chain[each]
      }
    }

    if word.sex is none {
      spec either = sexed
      sexed[at].sex = :female
      spec hers = sexed
      if not @joins(from, sexed, to) {
        sexed[at].sex = :male
        proof a_woman_or_a_man(@family, from, either, hers, sexed, at, to)
      }
    }
  }

  sexed
}

// Whoever makes a chain true is a woman or a man. The three chains differ only in the sex at `at`.
proof fn a_woman_or_a_man(
  family: Family,
  from: Int,
  either: [Word],
  hers: [Word],
  his: [Word],
  at: Int,
  to: Int,
) {
  require 0 <= at < either.size and hers.size == either.size and his.size == either.size
  require every each, word in either { each == at or (hers[each] == word and his[each] == word) }
  require hers[at] == Word { ..either[at], sex: :female }
    and his[at] == Word { ..either[at], sex: :male }
  claim if meaning.is_true_chain(family, from, either, to) {
    meaning.is_true_chain(family, from, hers, to) or meaning.is_true_chain(family, from, his, to)
  }

  if at > 0 {
    prove every middle in 0..family.places.size {
      if meaning.is_true_chain(family, middle, either[1..], to) {
        meaning.is_true_chain(family, middle, hers[1..], to)
          or meaning.is_true_chain(family, middle, his[1..], to)
      }
    } by {
      a_woman_or_a_man(family, middle, either[1..], hers[1..], his[1..], at - 1, to)
    }
  }
}
