import ./samples

fn said(from: Int, to: Int) -> List<Text> {
  phrases(Kinship(samples.four_generations()), from, to).map(phrase => phrase.text())
}

test "an uncle can be named in one step or two" {
  expect said(7, 5) == ["uncle", "aunt's husband", "cousin's father"]
}

test "nobody takes the long way to their own wife, or speaks of themselves" {
  expect said(8, 7) == ["wife"]
  expect said(7, 7) == []
}
