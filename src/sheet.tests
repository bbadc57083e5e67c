import ./samples

fn small_sheet() -> Text {
  recipe = Recipe { seed: 0, generations: 3, level: :easy }
  draw(recipe, samples.small_party(), samples.small_remarks())
}

test "the sheet has an empty place for each guest, and a bubble for each remark" {
  svg = small_sheet()
  expect svg.count("class='place'") == 8 and svg.count("class='remark'") == 4
  expect svg.contains("Baby Gus is my nephew.") and svg.contains("Dot is my father&#39;s mother.")
  expect svg.count("added clue") == 1
  expect svg.count("Hal") == 1  // No remark mentions him, so he's only in the list of names.
}

test "the sheet defines the words that it uses" {
  expect ties_to_define(samples.small_remarks())
    == [:parent, :child, :sibling, :spouse, :niece_or_nephew, :younger_sibling]
}
