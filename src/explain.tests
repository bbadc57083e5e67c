import ./maker { Recipe }
import ./samples
import ./words { Phrase, Tie }

test "a small puzzle is explained from start to finish" {
  puzzle =
    Puzzle.solved(samples.small_party(), samples.small_remarks(), :expert) else panic("stuck")
  lines = all(puzzle).map(each => "{each.verdict} {each.reasons.join(" ")}")
  expect lines == [
    "Gus goes in H. The sheet names the baby, and marks the baby's place.",
    "Fay goes in E. Remark 1 says Gus is Fay's nephew. Gus is in H, so Fay is in E.",
    "Cal goes in C. Remark 2 says Cal is Fay's brother. Fay is in E, so Cal is in C.",
    "Hal goes in B. It's the only box that's still empty.",
    "Bea goes in G. Added clue 4 tells two matching branches apart: Bea is Eve's younger sister. "
      + "Neither is placed yet, but among the empty places Bea can only be in G (with Eve in F).",
    "Eve goes in F. Added clue 4 tells two matching branches apart: Bea is Eve's younger sister. "
      + "Bea is in G, so Eve is in F.",
    "Dot goes in A. Remark 3 says Dot is Bea's father's mother. Bea is in G, so Dot is in A, by way "
      + "of the father in C.",
    "Ann goes in D. It's the only oval that's still empty.",
  ]
}

test "a place that fits but is taken is crossed out" {
  party = samples.small_party()
  var board = Board(party, :expert)
  board.placed[samples.eve] = 5
  sister = Remark {
    speaker: samples.bea,
    subject: samples.gus,
    phrase: samples.one_step(:sibling, :male),
  }

  expect inference(party, board, sister, samples.bea)
    == "Gus is in H, so Bea is in F or G. F is taken."
}

test "a step of several remarks closes with the place that fits them" {
  party = samples.small_party()
  remarks = [
    Remark {
      speaker: samples.fay,
      subject: samples.gus,
      phrase: samples.one_step(:niece_or_nephew, :male),
    },
    Remark {
      speaker: samples.fay,
      subject: samples.cal,
      phrase: samples.one_step(:sibling, :male),
    },
  ]
  step = Step { guest: samples.fay, place: 4, cited: [0, 1] }
  expect reasons(party, Board(party, :expert), remarks, step).last() == "Only E fits both."
}

test "only a relative who leads to the person is named" {
  party = samples.small_party()
  var board = Board(party, :expert)
  board.placed[samples.eve] = 5

  // Dot has a granddaughter in F too, but that's Eve herself.
  phrase = Phrase { via: Tie.grandchild.word_for(:female), word: Tie.sibling.word_for(:female) }
  remark = Remark { speaker: samples.dot, subject: samples.eve, phrase }
  expect inference(party, board, remark, samples.dot)
    == "Eve is in F, so Dot is in A, by way of the granddaughter in G."
}

test "every guest is explained once, in their own place" (recipe: Recipe) {
  set_time_limit(120s)
  puzzle = maker.make(recipe)
  explanations = all(puzzle)
  for at, guest in puzzle.party.guests {
    [own] = explanations.filter(each => each.guest == at) else panic("not explained once")
    expect own.verdict == "{guest.name} goes in {letter(puzzle.answer[at])}."
    expect not own.reasons.is_empty()
  }
}
