// Lists how each pair in a puzzle's family is related, for a teacher to ask further questions from.
import ./kinship { Kinship }
import ./language { Language }
import ./puzzle { Puzzle }
import ./words { Word }

pub fn list(language: Language, puzzle: Puzzle) -> Text {
  (guests, kinship) = (puzzle.party.guests, puzzle.party.kinship)
  var sections = List<Text>()
  for from, guest in guests {
    chains = shortest_chains(kinship, puzzle.answer[from])
    var section = ""
    for to, relative in guests {
      if to == from { continue }
      var chain = chains[puzzle.answer[to]] else panic("everyone is joined to the tree")
      if language.tells_every_sex() {
        chain = kinship.with_sexes(puzzle.answer[from], chain, puzzle.answer[to])
      }

      section.add("{language.statement(relative.name, guest.name, chain)}.\n")
    }

    sections.push(section)
  }

  sections.join("\n")
}

// Returns the plainest chain of words from `start` to each place, such as "cousin's wife".
fn shortest_chains(kinship: Kinship, start: Int) -> List<List<Word>?> {
  size = kinship.family.size()
  var best = List<List<Word>?>(), has_changed = true
  best.grow_to(size, none)
  best[start] = List<Word>()
  while has_changed {
    has_changed = false
    for from in 0..size {
      so_far = best[from] else continue
      for to in 0..size {
        for word in kinship.words(from, to).filter(word => word.tie.usage != :age) {
          chain = so_far + [word]
          if best[to] is some(known) and length(known) <= length(chain) { continue }
          best[to] = chain
          has_changed = true
        }
      }
    }
  }

  best
}

// Fewer words come first, then a shorter walk across the tree, and then everyday words.
fn length(chain: [Word]) -> (Int, Int, Int) {
  walk = chain.sum(word => longest_walk(word))
  (chain.size, walk, chain.count(word => word.tie.usage == :rare))
}

// A word that may reach someone by marriage, such as "uncle", is vaguer, so it counts as longer.
fn longest_walk(word: Word) -> Int {
  word.tie.routes().map(route => route.size).max() else panic("every word has a route")
}
