import ./samples { ann, bea, dot, eve, gus, hal, small_answer, small_party, small_remarks }

fn swapped(first: Int, second: Int) -> List<Int> {
  var answer = copy small_answer
  answer.swap(first, second)
  answer
}

test "an answer has to make every remark true" {
  expect small_party().fits(small_remarks(), small_answer)
  expect not small_party().fits(small_remarks(), swapped(ann, dot))
  expect not small_party().fits(small_remarks(), swapped(eve, bea))
  expect small_party().fits(small_remarks()[..3], swapped(eve, bea))
}

test "an answer gives each guest a place of their own, of the right shape" {
  party = small_party()
  expect party.fits([], swapped(ann, dot))
  expect not party.fits([], swapped(ann, hal))
  expect not party.fits([], swapped(gus, hal))  // The baby's place is marked.
  expect not party.fits([], [3, 3, 2, 0, 5, 4, 7, 1])
  expect not party.fits([], [3, 8, 2, 0, 5, 4, 7, 1])
  expect not party.fits([], small_answer[..7])
}
