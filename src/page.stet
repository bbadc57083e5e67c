// Sets text, and stacks blocks of drawing on a page. Lengths are in CSS pixels.
import markup
import ./introduction
import ./lettering { text_width }

// A paper's size in pixels, and as it's printed.
pub table Paper | width: Int | height: Int | printed_width: Str | printed_height: Str {
  a4            | 794        | 1123        | "210mm"            | "297mm"
  letter        | 816        | 1056        | "8.5in"            | "11in"
}

const margin = 37
const least_gap = 14
const most_gap = 44

// Blocks are drawn for the narrower paper and centered on either, so their lines break alike on
// both.
pub const width = Paper.a4.width - 2 * margin

pub const ink = "#2b2a3a"
pub const faint_ink = "#66657a"
pub const accent = "#b23a5b"

// A drawing whose top left corner is at 0, 0.
pub data Block { height: Int, body: Html }

pub fn Block.at(self, x: Int, y: Int) -> Html { "<g transform='translate({x} {y})'>{@body}</g>\n" }

pub fn stack(blocks: [Block], gap: Int) -> Block {
  var parts = List<Html>(), height = 0
  for at, block in blocks {
    if at > 0 { height += gap }
    parts.push(block.at(0, height))
    height += block.height
  }

  Block { height, body: "{parts}" }
}

const column_gap = 24
pub const half_width = (width - column_gap) / 2

// Runs the blocks down two columns of `half_width`, as evenly as they'll go.
pub fn two_columns(blocks: [Block], gap: Int) -> Block {
  height_of = List.filled_by(blocks.size + 1, cut => {
    max(stack(blocks[..cut], gap).height, stack(blocks[cut..], gap).height)
  })

  height = height_of.min() else panic("there's a cut before the first block")
  cut = height_of.find_last_where(each => each == height) else panic("it came from this list")
  left = stack(blocks[..cut], gap).at(0, 0)
  right = stack(blocks[cut..], gap).at(half_width + column_gap, 0)
  Block { height, body: "{left}{right}" }
}

// Returns an SVG file of one page, with the blocks spread down it. If they're too tall, they
// shrink.
pub fn document(paper: Paper, title: Str, blocks: [Block]) -> Text {
  room = paper.height - 2 * margin
  spare = room - stack(blocks, 0).height
  content = stack(blocks, (spare / max(blocks.size - 1, 1)).clamp(least_gap, most_gap))
  scale = min(1.0, F64(room) / F64(content.height))
  left = (F64(paper.width) - F64(width) * scale) / 2.0
  svg: Html = """
    <svg xmlns='http://www.w3.org/2000/svg' width='{paper.printed_width}' height='{paper.printed_height}'
      viewBox='0 0 {paper.width} {paper.height}' fill='{ink}'
      font-family='Helvetica, Arial, "Liberation Sans", sans-serif'>
    <title>{title}</title>
    <rect width='{paper.width}' height='{paper.height}' fill='white'/>
    <g transform='translate({left.to_fixed(1)} {margin}) scale({scale.to_fixed(3)})'>
    {content.body}</g>
    </svg>

    """
  svg.xml()
}

// Sets `text` in lines no wider than `room`, after a lead-in that's in bold.
pub fn paragraph(text: Str, size: Int, room: Int, lead: Str = "", color: Str = ink) -> Block {
  leading = size * 13 / 10
  var lines = List<Html>(), bold_left = lead.words().count()
  for at, line in wrap("{lead} {text}", bold_left, size, room) {
    bold_count = min(bold_left, line.size)
    bold_left -= bold_count
    bold = line[..bold_count].map(word => word + " ").join("")
    plain = line[bold_count..].map(word => word + " ").join("")
    opening: Html = if bold.is_empty() { "" } else { "<tspan font-weight='bold'>{bold}</tspan>" }
    lines.push("<text y='{at * leading + size}'>{opening}{plain}</text>")
  }

  Block {
    height: lines.size * leading,
    body: "<g class='paragraph' font-size='{size}' fill='{color}'>{lines}</g>",
  }
}

// Returns the words of each line. The first `bold_count` words are in bold.
fn wrap(text: Str, bold_count: Int, size: Int, room: Int) -> List<List<Text>> {
  var lines = List<List<Text>>(), used = 0.0
  for at, word in text.words().list() {
    factor = if at < bold_count { lettering.lead_in_factor } else { 1.0 }
    length = text_width(introduction.as_measured(word), size) * factor
    used += text_width(" ", size) + length
    if lines.is_empty() or used > F64(room) {
      lines.push([])
      used = length
    }

    lines[lines.size - 1].push(word)
  }

  lines
}
