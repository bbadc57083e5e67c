// The languages that a puzzle can be put into: their kinship words, and the grammar that joins
// them.
import unicode
import ./family { Sex }
import ./words { Phrase, Tie, Word }

pub table Language | is_word: Str | and_word: Str | or_word: Str | colon: Str {
  en               | "is"         | "and"         | "or"         | ":"
  es               | "es"         | "y"           | "o"          | ":"
  fr               | "est"        | "et"          | "ou"         | "\u{a0}:"
}

// English is alone in having one word for a cousin of either sex.
pub fn Language.tells_every_sex(self) -> Bool { self != :en }

table in_english(tie: Tie) -> (Str, Str) {
  :parent            => ("mother", "father")
  :child             => ("daughter", "son")
  :sibling           => ("sister", "brother")
  :spouse            => ("wife", "husband")
  :grandparent       => ("grandmother", "grandfather")
  :grandchild        => ("granddaughter", "grandson")
  :aunt_or_uncle     => ("aunt", "uncle")
  :niece_or_nephew   => ("niece", "nephew")
  :cousin            => ("cousin", "cousin")
  :parent_in_law     => ("mother-in-law", "father-in-law")
  :child_in_law      => ("daughter-in-law", "son-in-law")
  :sibling_in_law    => ("sister-in-law", "brother-in-law")
  :great_grandparent => ("great-grandmother", "great-grandfather")
  :great_grandchild  => ("great-granddaughter", "great-grandson")
  :great_aunt        => ("great-aunt", "great-uncle")
  :great_niece       => ("great-niece", "great-nephew")
  :second_cousin     => ("second cousin", "second cousin")
  :older_sibling     => ("older sister", "older brother")
  :younger_sibling   => ("younger sister", "younger brother")
}

table in_spanish(tie: Tie) -> (Str, Str) {
  :parent            => ("madre", "padre")
  :child             => ("hija", "hijo")
  :sibling           => ("hermana", "hermano")
  :spouse            => ("esposa", "esposo")
  :grandparent       => ("abuela", "abuelo")
  :grandchild        => ("nieta", "nieto")
  :aunt_or_uncle     => ("tía", "tío")
  :niece_or_nephew   => ("sobrina", "sobrino")
  :cousin            => ("prima", "primo")
  :parent_in_law     => ("suegra", "suegro")
  :child_in_law      => ("nuera", "yerno")
  :sibling_in_law    => ("cuñada", "cuñado")
  :great_grandparent => ("bisabuela", "bisabuelo")
  :great_grandchild  => ("bisnieta", "bisnieto")
  :great_aunt        => ("tía abuela", "tío abuelo")
  :great_niece       => ("sobrina nieta", "sobrino nieto")
  :second_cousin     => ("prima segunda", "primo segundo")
  :older_sibling     => ("hermana mayor", "hermano mayor")
  :younger_sibling   => ("hermana menor", "hermano menor")
}

table in_french(tie: Tie) -> (Str, Str) {
  :parent            => ("mère", "père")
  :child             => ("fille", "fils")
  :sibling           => ("sœur", "frère")
  :spouse            => ("femme", "mari")
  :grandparent       => ("grand-mère", "grand-père")
  :grandchild        => ("petite-fille", "petit-fils")
  :aunt_or_uncle     => ("tante", "oncle")
  :niece_or_nephew   => ("nièce", "neveu")
  :cousin            => ("cousine", "cousin")
  :parent_in_law     => ("belle-mère", "beau-père")
  :child_in_law      => ("belle-fille", "gendre")
  :sibling_in_law    => ("belle-sœur", "beau-frère")
  :great_grandparent => ("arrière-grand-mère", "arrière-grand-père")
  :great_grandchild  => ("arrière-petite-fille", "arrière-petit-fils")
  :great_aunt        => ("grand-tante", "grand-oncle")
  :great_niece       => ("petite-nièce", "petit-neveu")
  :second_cousin     => ("cousine issue de germains", "cousin issu de germains")
  :older_sibling     => ("grande sœur", "grand frère")
  :younger_sibling   => ("petite sœur", "petit frère")
}

// Returns the word for a woman, and the word for a man.
pub fn Language.nouns(self, tie: Tie) -> (Str, Str) {
  match self {
    :en => in_english(tie)
    :es => in_spanish(tie)
    :fr => in_french(tie)
  }
}

pub fn Language.noun(self, word: Word) -> Str {
  (female, male) = @nouns(word.tie)
  if female == male { return female }

  // Guessing a cousin's sex could make the sentence false.
  sex = word.sex else panic("a word with two forms has been given a sex")
  if sex == :female { female } else { male }
}

// French drops a vowel before one of these, but not before H or Y.
fn starts_with_vowel(text: Str) -> Bool {
  "aáàâæeéèêëiíîïoóôœuúùûü".char_list().has(unicode.lower_char(text.char_list()[0]))
}

pub fn Language.the(self, word: Word) -> Text {
  noun = @noun(word)
  match self {
    :en => "the {noun}"
    :es => if word.sex == :female { "la {noun}" } else { "el {noun}" }
    :fr if starts_with_vowel(noun) => "l'{noun}"
    :fr => if word.sex == :female { "la {noun}" } else { "le {noun}" }
  }
}

fn Language.my(self, noun: Str, sex: Sex?) -> Text {
  match self {
    :en => "my {noun}"
    :es => "mi {noun}"
    :fr => if takes_ma(noun, sex) { "ma {noun}" } else { "mon {noun}" }
  }
}

pub fn Language.your(self, noun: Str, sex: Sex?) -> Text {
  match self {
    :en => "your {noun}"
    :es => "tu {noun}"
    :fr => if takes_ma(noun, sex) { "ta {noun}" } else { "ton {noun}" }
  }
}

// Even a woman is "mon" or "ton" before a vowel.
fn takes_ma(noun: Str, sex: Sex?) -> Bool { sex == :female and not starts_with_vowel(noun) }

// Marks a name or a relative as the owner, as in "Emil's", "del primo", "du cousin" and "d'Arthur".
pub fn Language.of(self, owner: Str) -> Text {
  match self {
    :en => "{owner}'s"
    :es => if owner.strip_prefix("el ") is some(noun) { "del {noun}" } else { "de {owner}" }
    :fr if starts_with_vowel(owner) => "d'{owner}"
    :fr => if owner.strip_prefix("le ") is some(noun) { "du {noun}" } else { "de {owner}" }
  }
}

// Returns a sentence without its period, such as "Max is Emil's sister-in-law's husband".
pub fn Language.statement(self, subject: Str, owner: Str, chain: [Word]) -> Text {
  var relative: Text = owner
  for word in chain {
    relative = match self {
      :en => "{@of(relative)} {@noun(word)}"
      :es | :fr => "{@the(word)} {@of(relative)}"
    }
  }

  "{subject} {@is_word} {relative}"
}

// The same in the owner's own words, such as "Max is my cousin's husband".
pub fn Language.remark(self, subject: Str, phrase: Phrase) -> Text {
  chain = phrase.words()
  @statement(subject, @my(@noun(chain[0]), chain[0].sex), chain[1..])
}
