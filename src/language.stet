// The languages that a puzzle can be put into: their kinship words, and the grammar that joins
// them.
import unicode
import ./words { Phrase, Tie, Word }

pub table Language | and_word: Str | or_word: Str {
  en               | "and"         | "or"
  es               | "y"           | "o"
  fr               | "et"          | "ou"
}

// English is alone in having one word for a cousin of either sex.
pub fn Language.tells_every_sex(self) -> Bool { self != :en }

table in_spanish(tie: Tie) -> (Str, Str) {
  :parent            => ("madre", "padre")
  :child             => ("hija", "hijo")
  :sibling           => ("hermana", "hermano")
  :spouse            => ("esposa", "esposo")
  :grandparent       => ("abuela", "abuelo")
  :grandchild        => ("nieta", "nieto")
  :aunt_or_uncle     => ("tía", "tío")
  :niece_or_nephew   => ("sobrina", "sobrino")
  :cousin            => ("prima", "primo")
  :parent_in_law     => ("suegra", "suegro")
  :child_in_law      => ("nuera", "yerno")
  :sibling_in_law    => ("cuñada", "cuñado")
  :great_grandparent => ("bisabuela", "bisabuelo")
  :great_grandchild  => ("bisnieta", "bisnieto")
  :great_aunt        => ("tía abuela", "tío abuelo")
  :great_niece       => ("sobrina nieta", "sobrino nieto")
  :second_cousin     => ("prima segunda", "primo segundo")
  :older_sibling     => ("hermana mayor", "hermano mayor")
  :younger_sibling   => ("hermana menor", "hermano menor")
}

table in_french(tie: Tie) -> (Str, Str) {
  :parent            => ("mère", "père")
  :child             => ("fille", "fils")
  :sibling           => ("sœur", "frère")
  :spouse            => ("femme", "mari")
  :grandparent       => ("grand-mère", "grand-père")
  :grandchild        => ("petite-fille", "petit-fils")
  :aunt_or_uncle     => ("tante", "oncle")
  :niece_or_nephew   => ("nièce", "neveu")
  :cousin            => ("cousine", "cousin")
  :parent_in_law     => ("belle-mère", "beau-père")
  :child_in_law      => ("belle-fille", "gendre")
  :sibling_in_law    => ("belle-sœur", "beau-frère")
  :great_grandparent => ("arrière-grand-mère", "arrière-grand-père")
  :great_grandchild  => ("arrière-petite-fille", "arrière-petit-fils")
  :great_aunt        => ("grand-tante", "grand-oncle")
  :great_niece       => ("petite-nièce", "petit-neveu")
  :second_cousin     => ("cousine issue de germains", "cousin issu de germains")
  :older_sibling     => ("grande sœur", "grand frère")
  :younger_sibling   => ("petite sœur", "petit frère")
}

pub fn Language.noun(self, word: Word) -> Str {
  (female, male) = match self {
    :en => return word.text()
    :es => in_spanish(word.tie)
    :fr => in_french(word.tie)
  }

  // Guessing a cousin's sex could make the sentence false.
  sex = word.sex else panic("Spanish and French words have been given a sex")
  if sex == :female { female } else { male }
}

// French drops a vowel before one of these, but not before H or Y.
fn starts_with_vowel(text: Str) -> Bool {
  "aáàâæeéèêëiíîïoóôœuúùûü".char_list().has(unicode.lower_char(text.char_list()[0]))
}

pub fn Language.the(self, word: Word) -> Text {
  noun = @noun(word)
  match self {
    :en => "the {noun}"
    :es => if word.sex == :female { "la {noun}" } else { "el {noun}" }
    :fr if starts_with_vowel(noun) => "l'{noun}"
    :fr => if word.sex == :female { "la {noun}" } else { "le {noun}" }
  }
}

fn Language.my(self, word: Word) -> Text {
  noun = @noun(word)
  match self {
    :en => "my {noun}"
    :es => "mi {noun}"
    :fr => if takes_ma(word) { "ma {noun}" } else { "mon {noun}" }
  }
}

pub fn Language.your(self, word: Word) -> Text {
  noun = @noun(word)
  match self {
    :en => "your {noun}"
    :es => "tu {noun}"
    :fr => if takes_ma(word) { "ta {noun}" } else { "ton {noun}" }
  }
}

// Even a woman is "mon" or "ton" before a vowel.
fn takes_ma(word: Word) -> Bool {
  word.sex == :female and not starts_with_vowel(Language.fr.noun(word))
}

// Puts "of" before a name or a relative, as in "del primo", "du cousin" and "d'Arthur".
pub fn Language.of(self, owner: Str) -> Text {
  match self {
    :en => "of {owner}"
    :es => if owner.strip_prefix("el ") is some(noun) { "del {noun}" } else { "de {owner}" }
    :fr if starts_with_vowel(owner) => "d'{owner}"
    :fr => if owner.strip_prefix("le ") is some(noun) { "du {noun}" } else { "de {owner}" }
  }
}

// Returns a sentence without its period, such as "Max is Emil's sister-in-law's husband".
pub fn Language.statement(self, subject: Str, owner: Str, chain: [Word]) -> Text {
  verb = match self {
    :en => return "{subject} is {owner}'s {words.chain_text(chain)}"
    :es => "es"
    :fr => "est"
  }

  var relative: Text = owner
  for word in chain { relative = "{@the(word)} {@of(relative)}" }
  "{subject} {verb} {relative}"
}

// The same in the owner's own words, such as "Max is my cousin's husband".
pub fn Language.remark(self, subject: Str, phrase: Phrase) -> Text {
  if self == :en { return "{subject} is my {phrase.text()}" }
  chain = phrase.words()
  @statement(subject, @my(chain[0]), chain[1..])
}
