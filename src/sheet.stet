// The pupil's page: the empty tree, the names, the speech bubbles and the definitions. It's drawn
// from the party and the remarks alone, and never sees the answer.
import markup
import ./edition { Edition }
import ./family { Sex }
import ./glossary
import ./heading
import ./introduction
import ./language { Language }
import ./lettering
import ./page { Block }
import ./party { Guest, Party, Remark }
import ./tree
import ./words { Tie }

table title(language: Language) -> Str {
  :en => "Fill In the Family Tree"
  :es => "El árbol genealógico"
  :fr => "L'arbre généalogique"
}

pub fn draw(edition: Edition, party: Party, remarks: [Remark]) -> Text {
  language = edition.language
  page.document(edition.paper, title(language), [
    page.stack([heading.draw(title(language), edition), opening_paragraph(language, party)], 6),
    tree.draw(language, party, (_, _) => ""),
    page.stack(Sex.all.map(sex => name_list(edition, party, sex)), 6),
    bubbles(edition, party, remarks),
    definitions(language, remarks, size: if edition.recipe.generations == 3 { 13 } else { 11 }),
  ])
}

table baby_title(language: Language, sex: Sex) -> Str {
  :en | _       => "Baby"
  :es | :female => "La bebé"
  :es | :male   => "El bebé"
  :fr | _       => "Bébé"
}

// Returns a name as it starts a sentence: "Olive", or "Baby Ruth".
fn called(language: Language, party: Party, guest: Int) -> Text {
  Guest { name, sex } = party.guests[guest]
  if guest == party.baby { "{baby_title(language, sex)} {name}" } else { name }
}

fn opening_paragraph(language: Language, party: Party) -> Block {
  (news, task) = introduction.wording(language, called(language, party, party.baby))
  page.paragraph(task, 14, page.width, lead: news)
}

table list_label(language: Language, sex: Sex) -> Str {
  :en | :female => "Women and girls:"
  :en | :male   => "Men and boys:"
  :es | :female => "Mujeres y niñas:"
  :es | :male   => "Hombres y niños:"
  :fr | :female => "Femmes et filles\u{a0}:"
  :fr | :male   => "Hommes et garçons\u{a0}:"
}

const list_indent = 38  // This clears the oval or box that starts a list.

// A teacher's names may be in capitals, and G, O and Q are a little wider than their estimates.
// That adds up along a line, so such a list stops this far short of the margin.
const allowance_for_capitals = 16

fn list_width(edition: Edition) -> Int {
  page.width - list_indent - if edition.has_own_names { allowance_for_capitals } else { 0 }
}

fn name_list(edition: Edition, party: Party, sex: Sex) -> Block {
  names = party.guests.filter(guest => guest.sex == sex).map(guest => guest.name)
  label = list_label(edition.language, sex)
  list = page.paragraph(names.join(", "), 14, list_width(edition), lead: label)
  Block { height: list.height, body: "{tree.shape(sex, 15, 9, 28, 16)}{list.at(list_indent, 0)}" }
}

const face_width = 52
const speaker_room = 58  // A name may be a little wider than its face, and still clear the bubbles.
const bubble_gap = 10
const least_bubble_height = 52
const speech_padding_across = 34  // the room on both sides of a remark, inside its bubble and out
const speech_padding_down = 14    // the room above and below it, together

table added_clue(language: Language) -> Str {
  :en => "added clue"
  :es => "pista añadida"
  :fr => "indice ajouté"
}

fn bubbles(edition: Edition, party: Party, remarks: [Remark]) -> Block {
  language = edition.language
  per_row = if remarks.size <= 10 { 2 } else { 3 }
  size = if per_row == 2 { 15 } else { 13 }
  width = page.width / per_row
  speeches = remarks.map(remark => {
    sentence = language.remark(called(language, party, remark.subject), remark.phrase)
    page.paragraph("{sentence}.", size, width - face_width - speech_padding_across)
  })

  var parts = List<Html>(), top = 0
  for first in 0..remarks.size by per_row {
    end = min(first + per_row, remarks.size)
    height = bubble_height(edition, speeches[first..end])
    for at in first..end {
      drawn = bubble(language, party, remarks[at], at + 1, speeches[at], width, height)
      parts.push(drawn.at((at - first) * width, top))
    }

    top += height + bubble_gap
  }

  Block { height: top - bubble_gap, body: "{parts}" }
}

// A row grows for a remark of three lines, since a long first line would run into the number. An
// English one with the program's names is too short for that, so those sheets save the room.
fn rows_may_grow(edition: Edition) -> Bool { edition.language != :en or edition.has_own_names }

fn bubble_height(edition: Edition, row: [Block]) -> Int {
  if not rows_may_grow(edition) { return least_bubble_height }
  tallest = row.map(speech => speech.height).max() else panic("a row has a remark")
  max(least_bubble_height, tallest + speech_padding_down)
}

// Draws the speaker, and beside them what they say.
fn bubble(
  language: Language,
  party: Party,
  remark: Remark,
  number: Int,
  speech: Block,
  width: Int,
  height: Int,
) -> Block {
  (left, right) = (face_width + 4, width - 10)
  (fill, tag) = if remark.is_added_clue() {
    ("#fdeef2", "{number} · {added_clue(language)}")
  } else {
    ("white", "{number}")
  }

  tag_width = (lettering.text_width(tag, 11).ceil().to_int() else panic("it's a few letters")) + 12
  body: Html = """
    <g class='remark'>{face(party.guests[remark.speaker])}
    <path class='outline' d='M{left + 10} 0 H{right - 10} q10 0 10 10 V{height - 10} q0 10 -10 10 H{left + 10} q-10 0 -10 -10 V29 l-11 -6 l11 -5 V10 q0 -10 10 -10z'
      fill='{fill}' stroke='{page.ink}' stroke-width='1.2' stroke-linejoin='round'/>
    <rect x='{right - 8 - tag_width}' y='-7' width='{tag_width}' height='15' rx='7.5' fill='{page.accent}'/>
    <text class='number' x='{right - 8 - tag_width / 2}' y='4.5' text-anchor='middle' font-size='11'
      font-weight='bold' fill='white'>{tag}</text>
    {speech.at(left + 11, (height - speech.height) / 2)}</g>
    """
  Block { height, body }
}

// Every face is the same age, so that none gives away a generation.
fn face(guest: Guest) -> Html {
  size = lettering.size_to_fit(guest.name, 12, speaker_room)
  """
    <g transform='translate(24 18)'>{tree.shape(guest.sex, 0, 0, 32, 30)}
    <circle cx='-6' cy='-3' r='1.8'/><circle cx='6' cy='-3' r='1.8'/>
    <path d='M-6 4 q6 7 12 0' fill='none' stroke='{page.ink}' stroke-width='1.4' stroke-linecap='round'/>
    <text class='speaker' y='29' text-anchor='middle' font-size='{size}' font-weight='bold'>{guest.name}</text></g>
    """
}

// Returns the guide's lead-in, and its text.
fn how_to_read(language: Language) -> (Str, Text) {
  match language {
    :en => (
      "What the words mean.",
      "Ovals are for women and girls, and boxes for men and boys. Brothers and sisters "
        + "hang from their parents' double line, with the oldest on the left. “My aunt” means one of my "
        + "aunts, and I may have others. “My aunt's son” means a son of one of my aunts. Where a "
        + "definition has two words, the first is for an oval and the second for a box.",
    )
    :es => (
      "Qué significan las palabras.",
      "Los óvalos son para mujeres y niñas, y los rectángulos, para hombres y niños. Hermanas y "
        + "hermanos cuelgan de la línea doble de su madre y su padre, de mayor a menor, de izquierda a "
        + "derecha. «Mi tía» es una de mis tías, y puedo tener otras. Así, «el hijo de mi tía» es un "
        + "hijo de una de mis tías, y puede ser uno de varios. Las palabras en negrita van primero en "
        + "femenino (óvalo) y luego en masculino (rectángulo).",
    )
    :fr => (
      "Le sens des mots.",
      "Les ovales sont pour les femmes et les filles, les rectangles pour les hommes et les garçons. "
        + "Sœurs et frères sont sous la ligne double de leur mère et de leur père, par âge, avec la "
        + "personne la plus âgée à gauche. «\u{a0}Ma tante\u{a0}» est une de mes tantes, et je peux en "
        + "avoir d'autres. Ainsi, «\u{a0}le fils de ma tante\u{a0}» est un fils d'une de mes tantes, "
        + "et il peut y en avoir plusieurs. Les mots en gras sont d'abord au féminin (ovale), puis au "
        + "masculin (rectangle).",
    )
  }
}

fn definitions(language: Language, remarks: [Remark], size: Int) -> Block {
  entries = ties_to_define(language, remarks).map(tie => {
    lead = glossary.headwords(language, tie)
    page.paragraph(glossary.definition(language, tie), size, page.half_width, lead)
  })

  rule = Block { height: 1, body: "<path d='M0 0 H{page.width}' stroke='{page.faint_ink}'/>" }
  (lead, advice) = how_to_read(language)
  guide = page.paragraph(advice, size, page.width, lead)
  page.stack([rule, guide, page.two_columns(entries, 3)], 7)
}

// Returns the words that the remarks use, and those that all the others are defined by.
fn ties_to_define(language: Language, remarks: [Remark]) -> List<Tie> {
  used = remarks.flat_map(remark => remark.phrase.words())
  Tie.all.filter(tie => {
    tie is :parent | :child | :sibling | :spouse
      or used.any(word => glossary.relies_on(language, word.tie, tie))
  })
}
