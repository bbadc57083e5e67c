// The teacher's page: the tree with its names filled in, and the reason for each.
import markup
import ./edition { Edition }
import ./explain { Explanation }
import ./heading
import ./language { Language }
import ./lettering
import ./page { Block }
import ./puzzle { Puzzle }
import ./tree

table title(language: Language) -> Str {
  :en => "Answer Key"
  :es => "Solución"
  :fr => "Corrigé"
}

const text_size = 12
const indent = 26

pub fn draw(edition: Edition, puzzle: Puzzle) -> Text {
  language = edition.language
  var steps = List<Block>()
  for at, explanation in explain.all(language, puzzle) { steps.push(step(at + 1, explanation)) }

  page.document(edition.paper, title(language), [
    heading.draw(title(language), edition),
    tree.draw(language, puzzle.party, (place, room) => name_in(puzzle, place, room)),
    page.two_columns(steps, 9),
  ])
}

fn name_in(puzzle: Puzzle, place: Int, room: Int) -> Html {
  guest = puzzle.answer.find(place) else panic("an answer fills every place")
  name = puzzle.party.guests[guest].name
  size = lettering.size_to_fit(name, 14, room)
  """
    <text class='name' y='5' text-anchor='middle' font-size='{size}' font-weight='bold'
      fill='{page.accent}'>{name}</text>
    """
}

fn step(number: Int, explanation: Explanation) -> Block {
  var paragraphs = List<Block>()
  for at, reason in explanation.reasons {
    lead = if at == 0 { explanation.verdict } else { "" }
    paragraphs.push(page.paragraph(reason, text_size, page.half_width - indent, lead))
  }

  text = page.stack(paragraphs, 2)
  body: Html = """
    <g class='step'><text x='{indent - 6}' y='{text_size}' text-anchor='end' font-size='{text_size}'
      fill='{page.faint_ink}'>{number}.</text>{text.at(indent, 0)}</g>
    """
  Block { height: text.height, body }
}
