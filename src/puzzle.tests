import ./samples { cal, fay, one_step, small_answer, small_party, small_remarks }

test "remarks that pin everyone make a puzzle" {
  expect Puzzle.solved(small_party(), small_remarks(), :expert)?.answer == small_answer
}

test "remarks that leave a choice make no puzzle" {
  expect Puzzle.solved(small_party(), small_remarks()[..3], :expert) is none
  expect Puzzle.solved(small_party(), [], :expert) is none
}

test "a false remark makes no puzzle" {
  lie = Remark { speaker: fay, subject: cal, phrase: one_step(:parent, :male) }
  expect Puzzle.solved(small_party(), small_remarks() + [lie], :expert) is none
}
