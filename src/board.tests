import ./samples { bea, cal, dot, eve, fay, small_answer, small_party, small_remarks }

test "a remark narrows down both of its people" {
  party = small_party()
  board = Board(party, :expert)
  brother = small_remarks()[1..2]
  expect board.options(party, [], fay) == [0, 3, 4, 5, 6]
  expect board.options(party, brother, cal) == [2]

  // Eve's and Bea's places have a brother too, but his place is taken.
  expect board.options(party, brother, fay) == [4]
}

test "a beginner only counts from someone who is placed" {
  party = small_party()
  var board = Board(party, :beginner)
  brother = small_remarks()[1..2]
  expect board.options(party, brother, cal) == [1, 2]

  board.placed[fay] = 4
  expect board.options(party, brother, cal) == [2]
}

test "the board fills, easiest step first" {
  party = small_party()
  var board = Board(party, :expert)
  steps = board.fill(party, small_remarks())
  expect board.placed == small_answer.map(place => some(place))
  expect steps[0] == Step { guest: fay, place: 4, cited: [0] }
  expect steps.last()?.cited == []  // The last name takes the last place.
}

test "sisters that could be swapped stay unplaced" {
  party = small_party()
  var board = Board(party, :expert)
  _ = board.fill(party, small_remarks()[..3])
  expect not board.is_full()
  expect board.placed[dot] == 0 and board.placed[eve] is none and board.placed[bea] is none
}
