import ./names
import ./samples
import ./words { Phrase }

fn small_sheet() -> Text {
  recipe = Recipe { seed: 0, generations: 3, level: :easy }
  draw(:a4, recipe, samples.small_party(), samples.small_remarks())
}

test "the sheet has an empty place for each guest, and a bubble for each remark" {
  svg = small_sheet()
  expect svg.count("class='place'") == 8 and svg.count("class='remark'") == 4
  expect svg.contains("Baby Gus is my nephew.") and svg.contains("Dot is my father&#39;s mother.")
  expect svg.count("added clue") == 1
  expect svg.count("Hal") == 1  // No remark mentions him, so he's only in the list of names.
}

test "the sheet defines the words that it uses" {
  expect ties_to_define(samples.small_remarks())
    == [:parent, :child, :sibling, :spouse, :niece_or_nephew, :younger_sibling]
}

// Returns what's between the first `opening` in the text and the next `closing`.
fn between(text: Str, opening: Str, closing: Str) -> Str {
  (_, some(rest)) = text.cut_text(opening) else panic("it's not there")
  rest.cut_text(closing).0
}

fn number_between(text: Str, opening: Str, closing: Str) -> Int {
  between(text, opening, closing).to_int() else panic("it's not a number")
}

// test/printer.py measures real sheets, but those seldom have the longest remarks.
test "any phrase about the longest name stays in its bubble" {
  set_time_limit(120s)
  var party = samples.small_party()
  party.guests[party.baby].name = (names.of(:female) + names.of(:male)).max_by(
    name => page.text_width(name, 1)
  ) else panic("there are names")

  all_words = Tie.all.flat_map(tie => Sex.all.map(sex => tie.word_for(sex)))
  everyday = all_words.filter(word => word.tie.usage == :everyday)
  phrases = all_words.map(word => Phrase { word })
    + everyday.flat_map(via => everyday.map(word => Phrase { via, word }))

  remark_count = each(1, 11)  // These take two bubbles to a row, and three.
  for phrase in phrases {
    remark = Remark { speaker: samples.fay, subject: party.baby, phrase }
    drawn = bubbles(party, List.filled(remark_count, remark)).body.text()
    outline = between(drawn, "class='outline'", "z'")
    right_edge = number_between(outline, " H", " ") + number_between(outline, " q", " ")
    start = between(drawn, "</text>\n<g transform='translate(", ")")
      .words()
      .filter_map(word => word.to_int())
    speech = between(drawn, "class='paragraph'", "</g>")
    size = number_between(speech, "font-size='", "'")
    lines = speech.split_text("<text ").list()[1..]
    expect start[1] >= 0 and not lines.is_empty()
    for line in lines {
      length = page.text_width(between(line, ">", " </text>").replace("&#39;", "'"), size)
      expect F64(start[0]) + length <= F64(right_edge)
      expect start[1] + number_between(line, "y='", "'") + size / 4 <= bubble_height
    }
  }
}
