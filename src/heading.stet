// The top of a page: bunting, a title, and the options that make this puzzle again.
import markup
import ./edition { Edition }
import ./page { Block }

const flag_colors: List<Text> = ["#e8839b", "#f6c85f", "#7cc7b8", "#8fb3e8"]
const flags_per_string = 8
const flag_spacing = 30

pub fn draw(title: Str, edition: Edition) -> Block {
  body: Html = """
    {bunting()}
    <text y='60' font-size='28' font-weight='bold' font-family='Georgia, "Liberation Serif", serif'>{title}</text>
    <text x='{page.width}' y='60' text-anchor='end' font-size='11' fill='{page.faint_ink}'>{edition.seed_line()}</text>

    """
  Block { height: 66, body }
}

fn bunting() -> Html {
  span = flags_per_string * flag_spacing
  var parts = List<Html>()
  for start in 0..page.width by span {
    for flag in 0..flags_per_string {
      along = flag * flag_spacing + flag_spacing / 2
      sag = 48 * along * (span - along) / (span * span)
      tilt = 12 * (span - 2 * along) / span
      parts.push("""
        <path d='M-10 0 H10 L0 18z' transform='translate({start + along} {sag}) rotate({tilt})'
          fill='{flag_colors[flag % flag_colors.size]}'/>
        """)
    }

    parts.push(
      "<path d='M{start} 0 q{span / 2} 24 {span} 0' fill='none' stroke='{page.faint_ink}'/>"
    )
  }

  "{parts}"
}
