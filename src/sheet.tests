import ./maker { Recipe }
import ./names
import ./samples
import ./words { Phrase, Word }

fn small_edition(language: Language, has_own_names: Bool = false) -> Edition {
  recipe = Recipe { seed: 0, generations: 3, level: :easy }
  Edition { recipe, language, paper: :a4, has_own_names }
}

fn small_sheet(language: Language) -> Text {
  draw(small_edition(language), samples.small_party(), samples.small_remarks())
}

test "the sheet has an empty place for each guest, and a bubble for each remark" {
  svg = small_sheet(:en)
  expect svg.count("class='place'") == 8 and svg.count("class='remark'") == 4
  expect svg.contains("Baby Gus is my nephew.") and svg.contains("Dot is my father&#39;s mother.")
  expect svg.count("added clue") == 1
  expect svg.count("Hal") == 1  // No remark mentions him, so he's only in the list of names.
}

test "the sheet defines the words that it uses" {
  expect ties_to_define(:en, samples.small_remarks())
    == [:parent, :child, :sibling, :spouse, :niece_or_nephew, :younger_sibling]
}

test "a sheet is in Spanish or French, but for the line with the seed" {
  (language, sayings) = each(
    (
      Language.es,
      ["El bebé Gus es mi sobrino.", "Dot es la madre de mi padre.", "4 · pista añadida"],
    ),
    (Language.fr, ["Bébé Gus est mon neveu.", "Dot est la mère de mon père.", "4 · indice ajouté"]),
  )
  svg = small_sheet(language)
  expect sayings.all(saying => svg.contains(saying))
  expect svg.contains(">3 generations · easy · seed 0 · {language.name}<")
  expect not svg.contains("the ")
}

test "a Spanish or French sheet also defines the words that its definitions use" {
  phrase = Phrase { word: Word { tie: :cousin, sex: :male } }
  remark = Remark { speaker: samples.fay, subject: samples.gus, phrase }
  expect ties_to_define(each(Language.es, Language.fr), [remark])
    == [:parent, :child, :sibling, :spouse, :aunt_or_uncle, :cousin]
}

// Returns what's between the first `opening` in the text and the next `closing`.
fn between(text: Str, opening: Str, closing: Str) -> Str {
  (_, some(rest)) = text.cut_text(opening) else panic("it's not there")
  rest.cut_text(closing).0
}

fn number_between(text: Str, opening: Str, closing: Str) -> Int {
  between(text, opening, closing).to_int() else panic("it's not a number")
}

// test/printer.py measures real sheets, but those seldom have the longest remarks.
test "any phrase about the longest name stays in its bubble, clear of the number" {
  set_time_limit(120s)
  var party = samples.small_party()
  party.guests[party.baby].name = (names.of(:female) + names.of(:male)).max_by(
    name => lettering.text_width(name, 1)
  ) else panic("there are names")

  // A teacher's name may have a line to itself, or leave just enough room to fill the first one.
  own_name = each(none, "ÆÆÆÆÆÆÆÆÆÆ", "Montgomery")
  if own_name is some(name) { party.guests[party.baby].name = name }

  edition = small_edition(each(Language.all), has_own_names: own_name is not none)
  all_words = Tie.all.flat_map(tie => Sex.all.map(sex => Word { tie, sex }))
  everyday = all_words.filter(word => word.tie.usage == :everyday)
  phrases = all_words.map(word => Phrase { word })
    + everyday.flat_map(via => everyday.map(word => Phrase { via, word }))

  remark_count = each(1, 11)  // These take two bubbles to a row, and three.
  for phrase in phrases {
    remark = Remark { speaker: samples.fay, subject: party.baby, phrase }
    drawn = bubbles(edition, party, List.filled(remark_count, remark)).body.text()
    outline = between(drawn, "class='outline'", "z'")
    right_edge = number_between(outline, " H", " ") + number_between(outline, " q", " ")
    bottom_edge = number_between(outline, " V", " ") + 10
    start = between(drawn, "</text>\n<g transform='translate(", ")")
      .words()
      .filter_map(word => word.to_int())
    speech = between(drawn, "class='paragraph'", "</g>")
    size = number_between(speech, "font-size='", "'")
    lines = speech.split_text("<text ").list()[1..]
    expect start[1] >= 0 and not lines.is_empty()
    tag_left = number_between(between(drawn, "class='outline'", "class='number'"), "<rect x='", "'")
    for line in lines {
      length = lettering.text_width(between(line, ">", " </text>").replace("&#39;", "'"), size)
      expect F64(start[0]) + length <= F64(right_edge)
      baseline = start[1] + number_between(line, "y='", "'")
      expect baseline + size / 4 <= bottom_edge

      // The number's tag reaches 8 pixels down into the bubble.
      expect baseline - size * 3 / 4 > 8 or F64(start[0]) + length <= F64(tag_left)
    }
  }
}

// With Keiko, "de" only just fits on the first line.
test "the French introduction's first line ends in de if the baby's name leaves room" {
  (name, ending) = each(("Keiko", "chaque place de </text>"), ("Chloe", "chaque place </text>"))
  var party = samples.small_party()
  party.guests[party.baby].name = name
  expect opening_paragraph(:fr, party).body.text().contains(ending)
}
