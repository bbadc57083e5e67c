// Measures text in Helvetica, since SVG can't wrap it or shrink it to fit. The fonts that a page
// asks for have to have the same widths.

// Estimates the width of regular text, and mostly errs on the wide side.
pub fn text_width(text: Str, size: Int) -> F64 {
  F64(text.char_list().sum(letter => hundredths_of_an_em(letter).0) * size) / 100.0
}

// A paragraph's bold lead-in needs only an estimate, so it's taken to be this much wider than
// regular text. Measuring it by the bold column would move the line breaks.
pub const lead_in_factor = 1.12

// Returns the font size for a name in bold: `size`, or less if that would be wider than `room`.
pub fn size_to_fit(name: Str, size: Int, room: Int) -> F64 {
  length = name.char_list().sum(letter => hundredths_of_an_em(letter).1)
  tenths = min(size * 10, room * 1000 / length)
  F64(tenths) / 10.0
}

// Returns a letter's regular width and its bold one. The regular ones are rough, and changing any
// would move line breaks, so an accented letter may differ from its plain one. The bold ones are
// Helvetica Bold's, rounded up, since a name has to fit its place.
fn hundredths_of_an_em(letter: Char) -> (Int, Int) {
  match letter {
    'i' | 'j' | 'l' | '\'' => (23, 28)
    'I' | 'í' | ' ' | '\u{a0}' | '.' | ',' => (28, 28)
    'f' | 't' | ':' | '!' => (28, 34)
    '-' | '(' | ')' => (34, 34)
    'r' => (34, 39)
    '“' | '”' => (34, 50)
    'c' | 'k' | 's' | 'v' | 'x' | 'y' | 'z' => (50, 56)
    'î' | 'ï' | 'Í' | 'Î' | 'Ï' => (56, 28)
    'a' | 'á' | 'à' | 'â' | 'e' | 'é' | 'è' | 'ê' | 'ë' | 'ç' | 'ÿ' => (56, 56)
    'É' | 'È' | 'Ê' | 'Ë' => (67, 67)
    'J' => (76, 56)
    'F' | 'L' | 'T' | 'Z' => (76, 62)
    'E' | 'P' | 'S' | 'V' | 'X' | 'Y' | 'Ÿ' => (76, 67)
    'A' | 'Á' | 'À' | 'Â' | 'B' | 'C' | 'Ç' | 'D' | 'H' | 'K' => (76, 73)
    'N' | 'Ñ' | 'R' | 'U' | 'Ú' | 'Ù' | 'Û' | 'Ü' => (76, 73)
    'w' | 'G' | 'O' | 'Q' => (76, 78)
    'Ó' | 'Ô' => (78, 78)
    'M' => (84, 84)
    'm' => (84, 89)
    'æ' => (95, 89)
    'W' | 'œ' => (95, 95)
    'Æ' | 'Œ' => (100, 100)
    else => (56, 62)  // the other small letters, the digits and the rest of the punctuation
  }
}
