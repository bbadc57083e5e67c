import ./maker { Recipe }
import ./samples

test "a small puzzle is explained from start to finish" {
  puzzle =
    Puzzle.solved(samples.small_party(), samples.small_remarks(), :expert) else panic("stuck")
  lines = all(puzzle).map(each => "{each.verdict} {each.reasons.join(" ")}")
  expect lines == [
    "Gus goes in H. The sheet names the baby, and marks the baby's place.",
    "Fay goes in E. Remark 1 says Gus is Fay's nephew. Gus is in H, so Fay is in E.",
    "Cal goes in C. Remark 2 says Cal is Fay's brother. Fay is in E, so Cal is in C.",
    "Hal goes in B. It's the only box that's still empty.",
    "Bea goes in G. Added clue 4 tells two matching branches apart: Bea is Eve's younger sister. "
      + "Neither is placed yet, but among the empty places Bea can only be in G (with Eve in F).",
    "Eve goes in F. Added clue 4 tells two matching branches apart: Bea is Eve's younger sister. "
      + "Bea is in G, so Eve is in F.",
    "Dot goes in A. Remark 3 says Dot is Bea's father's mother. Bea is in G, so Dot is in A, by way "
      + "of the father in C.",
    "Ann goes in D. It's the only oval that's still empty.",
  ]
}

test "a place that fits but is taken is crossed out" {
  party = samples.small_party()
  var board = Board(party, :expert)
  board.placed[samples.eve] = 5
  sister = Remark {
    speaker: samples.bea,
    subject: samples.gus,
    phrase: samples.one_step(:sibling, :male),
  }

  expect inference(party, board, sister, samples.bea)
    == "Gus is in H, so Bea is in F or G. F is taken."
}

test "every guest is explained once, in their own place" (recipe: Recipe) {
  set_time_limit(120s)
  puzzle = maker.make(recipe)
  explanations = all(puzzle)
  for at, guest in puzzle.party.guests {
    [own] = explanations.filter(each => each.guest == at) else panic("not explained once")
    expect own.verdict == "{guest.name} goes in {letter(puzzle.answer[at])}."
    expect not own.reasons.is_empty()
  }
}
