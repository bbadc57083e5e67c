// The true remarks that a puzzle may choose from.
import ./kinship { Kinship }
import ./words { Phrase, Tie, Word }

// Returns the things that `from` might call `to`, in one step or two. None of them is about age.
pub fn phrases(kinship: Kinship, from: Int, to: Int) -> List<Phrase> {
  claim every phrase in result {
    if phrase.via is some(via) {
      via.tie.usage == :everyday and phrase.word.tie.usage == :everyday
    } else {
      phrase.word.tie.usage != :age
    }
  }

  if from == to { return [] }
  var found =
    kinship.words(from, to).filter(word => word.tie.usage != :age).map(word => Phrase { word })
  for middle in 0..kinship.family.size() {
    if is_household(kinship, from, middle) and is_household(kinship, from, to) { continue }
    for via in everyday_words(kinship, from, middle) {
      for word in everyday_words(kinship, middle, to) {
        // "My brother's cousin" is just "my cousin" with a step that goes nowhere.
        if not kinship.is_called(from, word, to) { _ = found.push_unique(Phrase { via, word }) }
      }
    }
  }

  found
}

fn everyday_words(kinship: Kinship, from: Int, to: Int) -> List<Word> {
  kinship.words(from, to).filter(word => word.tie.usage == :everyday)
}

// Two steps that stay among these people are dull, like "my mother's husband".
fn is_household(kinship: Kinship, from: Int, to: Int) -> Bool {
  kinship.words(from, to).any(word => word.tie is :parent | :child | :sibling | :spouse)
}
