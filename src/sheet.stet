// The pupil's page: the empty tree, the names, the speech bubbles and the definitions. It's drawn
// from the party and the remarks alone, and never sees the answer.
import markup
import ./family { Sex }
import ./heading
import ./maker { Recipe }
import ./page { Block, Paper }
import ./party { Guest, Party, Remark }
import ./tree
import ./words { Tie }

const title = "Fill In the Family Tree"

pub fn draw(paper: Paper, recipe: Recipe, party: Party, remarks: [Remark]) -> Text {
  page.document(paper, title, [
    page.stack([heading.draw(:en, title, recipe), introduction(party)], 6),
    tree.draw(:en, party, _ => ""),
    page.stack(Sex.all.map(sex => name_list(party, sex)), 6),
    bubbles(party, remarks),
    definitions(remarks, size: if recipe.generations == 3 { 13 } else { 11 }),
  ])
}

fn introduction(party: Party) -> Block {
  page.paragraph(
    "The whole family is at the party, and everything they say is true. Write one name in each "
      + "place on the tree. Only one way fits.",
    14,
    page.width,
    lead: "Baby {party.guests[party.baby].name} has arrived!",
  )
}

fn name_list(party: Party, sex: Sex) -> Block {
  label = if sex == :female { "Women and girls:" } else { "Men and boys:" }
  names = party.guests.filter(guest => guest.sex == sex).map(guest => guest.name)
  list = page.paragraph(names.join(", "), 14, page.width - 38, lead: label)
  Block { height: list.height, body: "{tree.shape(sex, 15, 9, 28, 16)}{list.at(38, 0)}" }
}

const face_width = 52
const bubble_gap = 10
const bubble_height = 52

fn bubbles(party: Party, remarks: [Remark]) -> Block {
  per_row = if remarks.size <= 10 { 2 } else { 3 }
  size = if per_row == 2 { 15 } else { 13 }
  width = page.width / per_row
  var parts = List<Html>()
  for at, remark in remarks {
    drawn = bubble(party, remark, at + 1, width, size)
    parts.push(drawn.at(at % per_row * width, at / per_row * (bubble_height + bubble_gap)))
  }

  rows = remarks.size.ceil_div(per_row)
  Block { height: rows * (bubble_height + bubble_gap) - bubble_gap, body: "{parts}" }
}

// Draws the speaker, and beside them what they say.
fn bubble(party: Party, remark: Remark, number: Int, width: Int, size: Int) -> Block {
  (left, right) = (face_width + 4, width - 10)
  baby = if remark.subject == party.baby { "Baby " } else { "" }
  sentence = "{baby}{party.guests[remark.subject].name} is my {remark.phrase.text()}."
  speech = page.paragraph(sentence, size, right - left - 20)
  (fill, tag) = if remark.is_added_clue() {
    ("#fdeef2", "{number} · added clue")
  } else {
    ("white", "{number}")
  }

  tag_width = (page.text_width(tag, 11).ceil().to_int() else panic("it's a few letters")) + 12
  body: Html = """
    <g class='remark'>{face(party.guests[remark.speaker])}
    <path class='outline' d='M{left + 10} 0 H{right - 10} q10 0 10 10 V{bubble_height - 10} q0 10 -10 10 H{left + 10} q-10 0 -10 -10 V29 l-11 -6 l11 -5 V10 q0 -10 10 -10z'
      fill='{fill}' stroke='{page.ink}' stroke-width='1.2' stroke-linejoin='round'/>
    <rect x='{right - 8 - tag_width}' y='-7' width='{tag_width}' height='15' rx='7.5' fill='{page.accent}'/>
    <text class='number' x='{right - 8 - tag_width / 2}' y='4.5' text-anchor='middle' font-size='11'
      font-weight='bold' fill='white'>{tag}</text>
    {speech.at(left + 11, (bubble_height - speech.height) / 2)}</g>
    """
  Block { height: bubble_height, body }
}

// Every face is the same age, so that none gives away a generation.
fn face(guest: Guest) -> Html {
  """
    <g transform='translate(24 18)'>{tree.shape(guest.sex, 0, 0, 32, 30)}
    <circle cx='-6' cy='-3' r='1.8'/><circle cx='6' cy='-3' r='1.8'/>
    <path d='M-6 4 q6 7 12 0' fill='none' stroke='{page.ink}' stroke-width='1.4' stroke-linecap='round'/>
    <text class='speaker' y='29' text-anchor='middle' font-size='12' font-weight='bold'>{guest.name}</text></g>
    """
}

const how_to_read =
  "Ovals are for women and girls, and boxes for men and boys. Brothers and sisters "
    + "hang from their parents' double line, with the oldest on the left. “My aunt” means one of my "
    + "aunts, and I may have others. “My aunt's son” means a son of one of my aunts. Where a "
    + "definition has two words, the first is for an oval and the second for a box."

fn definitions(remarks: [Remark], size: Int) -> Block {
  entries = ties_to_define(remarks).map(tie => {
    page.paragraph(tie.definition(), size, page.half_width, lead: "{tie.headwords()}:")
  })

  rule = Block { height: 1, body: "<path d='M0 0 H{page.width}' stroke='{page.faint_ink}'/>" }
  guide = page.paragraph(how_to_read, size, page.width, lead: "What the words mean.")
  page.stack([rule, guide, page.two_columns(entries, 3)], 7)
}

// Returns the words that the remarks use, and those that all the others are defined by.
fn ties_to_define(remarks: [Remark]) -> List<Tie> {
  Tie.all.filter(tie => {
    tie is :parent | :child | :sibling | :spouse
      or remarks.any(remark => remark.phrase.words().any(word => word.tie == tie))
  })
}
