import ./family { Sex }
import ./names

test "text wraps between words, and loses none" {
  expect wrap("Ann is my cousin's father", 0, 10, 60)
    == [["Ann", "is", "my"], ["cousin's"], ["father"]]
  expect wrap("great-granddaughter", 0, 10, 20) == [["great-granddaughter"]]
  expect wrap("", 0, 10, 60).is_empty()
}

test "a lead-in stays bold across lines" {
  source = paragraph("a child", 10, 50, lead: "daughter, son:").body.text()
  expect source.count("font-weight='bold'") == 2
}

test "two columns share the height" {
  blocks = [30, 10, 10, 10].map(height => Block { height, body: "" })
  expect two_columns(blocks, 0).height == 30
  expect two_columns([], 5).height == 0
}

test "only what's too tall for the page shrinks" {
  (paper, room) = each((Paper.a4, 1049), (Paper.letter, 982))
  expect document(paper, "", [Block { height: room, body: "" }]).contains("scale(1.000)")
  expect document(paper, "", [Block { height: room + 1, body: "" }]).contains("scale(0.999)")
  expect document(paper, "", [Block { height: 2 * room, body: "" }]).contains("scale(0.500)")
}

test "the blocks are centered across Letter paper, shrunk or not" {
  expect document(:letter, "", [Block { height: 982, body: "" }]).contains("translate(48.0 37)")
  expect document(:letter, "", [Block { height: 1964, body: "" }]).contains("translate(228.0 37)")
}

test "a name is set smaller only if it's too wide, and no more than it has to be" {
  expect size_to_fit("Jo", 14, 59) == 14.0
  expect size_to_fit("Montgomery", 14, 92) == 14.0
  expect size_to_fit("Montgomery", 14, 59) == 9.7
  expect size_to_fit("ÆÆÆÆÆÆÆÆÆÆ", 14, 59) == 5.9
}

test "the program's names are never set smaller, under a face or in the narrowest place" {
  for name in names.of(each(Sex.all)) {
    expect size_to_fit(name, 12, 58) == 12.0 and size_to_fit(name, 14, 59) == 14.0
  }
}
