// Draws the family tree.
import markup
import ./family { Family, Sex }
import ./language { Language }
import ./layout
import ./page { Block }
import ./party { Party }

// With more columns than this, a place is too narrow to write a name in.
pub const most_columns = 9

const widest_column = 124
const place_height = 44
const row_height = 88
const top = 10

// I and O are left out, since the key would seem to say "I" and "zero".
const letters = "ABCDEFGHJKLMNPQRSTUVWXYZ"

pub fn letter(place: Int) -> Str { letters[place..place + 1] }

table baby_label(language: Language, sex: Sex) -> Str {
  :en | _       => "the baby"
  :es | :female => "la bebé"
  :es | :male   => "el bebé"
  :fr | _       => "le bébé"
}

table tint(sex: Sex) -> Str {
  :female => "#fff4dc"
  :male   => "#e4f4f1"
}

// Draws the oval or the box that stands for this sex, around a center.
pub fn shape(sex: Sex, x: Int, y: Int, width: Int, height: Int) -> Html {
  (rx, ry) = if sex == :female { (width / 2, height / 2) } else { (3, 3) }
  """
    <rect x='{x - width / 2}' y='{y - height / 2}' width='{width}' height='{height}'
      rx='{rx}' ry='{ry}' fill='{tint(sex)}' stroke='{page.ink}' stroke-width='1.4'/>
    """
}

// `filling` draws what's written in a place, around 0, 0. It's given the place, and how wide a line
// of text can be there.
pub fn draw(language: Language, party: Party, filling: fn(Int, Int) -> Html) -> Block {
  family = party.kinship.family
  columns = layout.columns(family)
  column = min(page.width / columns, widest_column)
  left = (page.width - column * columns) / 2
  xs = layout.centers(family).map(center => {
    left + ((center * F64(column)).to_int() else panic("it's on the page"))
  })

  ys = family.places.map(place => top + place.generation * row_height + place_height / 2)
  width = column * 5 / 6
  room = width * 9 / 10  // An oval is narrower at the top and bottom of the letters.

  var parts = List<Html>()
  for at, place in family.places {
    if place.origin is :spouse_of(partner) { parts.push(couple_lines(family, xs, ys, partner, at)) }
  }

  for at, place in family.places {
    mark = if at == party.cradle { baby_mark(baby_label(language, place.sex)) } else { "" }
    parts.push("""
      <g class='place' transform='translate({xs[at]} {ys[at]})'>
      {shape(place.sex, 0, 0, width, place_height)}{letter_badge(at, width)}{mark}{filling(at, room)}</g>

      """)
  }

  Block {
    height: top + (family.generations() - 1) * row_height + place_height + 20,
    body: "{parts}",
  }
}

// Draws a couple's double line, and a line from there to each child. The places cover the ends.
fn couple_lines(family: Family, xs: [Int], ys: [Int], born_in: Int, married_in: Int) -> Html {
  (from, to, y) = (xs[born_in], xs[married_in], ys[born_in])
  bar = y + row_height / 2 - 2
  descents = family.children(born_in).map(child => {
    "M{(from + to) / 2} {y + 3} V{bar} H{xs[child]} V{ys[child]}"
  })

  """
    <g fill='none' stroke='{page.ink}' stroke-width='1.6' stroke-linejoin='round'>
    <path class='marriage' d='M{from} {y - 3} H{to} M{from} {y + 3} H{to}'/>
    <path class='descent' d='{descents.join(" ")}'/></g>

    """
}

fn letter_badge(place: Int, width: Int) -> Html {
  (x, y) = (8 - width / 2, 2 - place_height / 2)
  """
    <circle cx='{x}' cy='{y}' r='9' fill='{page.ink}'/>
    <text class='letter' x='{x}' y='{y + 4}' text-anchor='middle' font-size='11' font-weight='bold'
      fill='white'>{letter(place)}</text>
    """
}

fn baby_mark(label: Str) -> Html {
  """
    <g class='baby' transform='translate(0 {place_height / 2 + 4})' fill='{page.accent}'>
    <path d='M-26 13 c-11 -7 -4 -15 0 -9 c4 -6 11 2 0 9z'/>
    <text x='-17' y='12' font-size='12' font-weight='bold'>{label}</text></g>
    """
}
