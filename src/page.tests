test "text wraps between words, and loses none" {
  expect wrap("Ann is my cousin's father", 0, 10, 60)
    == [["Ann", "is", "my"], ["cousin's"], ["father"]]
  expect wrap("great-granddaughter", 0, 10, 20) == [["great-granddaughter"]]
  expect wrap("", 0, 10, 60).is_empty()
}

test "a lead-in stays bold across lines" {
  source = paragraph("a child", 10, 50, lead: "daughter, son:").body.text()
  expect source.count("font-weight='bold'") == 2
}

test "two columns share the height" {
  blocks = [30, 10, 10, 10].map(height => Block { height, body: "" })
  expect two_columns(blocks, 0).height == 30
  expect two_columns([], 5).height == 0
}

test "only what's too tall for the page shrinks" {
  (paper, room) = each((Paper.a4, 1049), (Paper.letter, 982))
  expect document(paper, "", [Block { height: room, body: "" }]).contains("scale(1.000)")
  expect document(paper, "", [Block { height: room + 1, body: "" }]).contains("scale(0.999)")
  expect document(paper, "", [Block { height: 2 * room, body: "" }]).contains("scale(0.500)")
}

test "the blocks are centered across Letter paper, shrunk or not" {
  expect document(:letter, "", [Block { height: 982, body: "" }]).contains("translate(48.0 37)")
  expect document(:letter, "", [Block { height: 1964, body: "" }]).contains("translate(228.0 37)")
}
