import ./family { Sex }
import ./samples

// Builds three generations: a married son for each list, who has those children.
fn sons_with(broods: List<List<Sex>>) -> Family {
  var family = Family(:female)
  family.add_spouse(0)
  for _ in broods { family.add_spouse(family.add_child(0, :male)) }
  for at, brood in broods {
    for sex in brood { _ = family.add_child(2 + 2 * at, sex) }
  }

  family
}

test "sisters are alike unless one is the baby" {
  expect look_alikes(samples.four_generations(), 12) == [(13, 14)]
  expect look_alikes(samples.four_generations(), 14) == []
}

test "whole branches are alike whatever order their children come in" {
  family = sons_with([[:male, :female], [:male], [:female, :male]])
  expect look_alikes(family, 10) == [(2, 6)]
  expect look_alikes(family, 12) == []
}

test "branches differ if their children do" {
  expect look_alikes(sons_with([[:male], [:female], [], [:male]]), 12) == []
}

test "three alike need two clues, and so may their children" {
  family = sons_with([[:male, :male], [:male, :male], [:male, :male], [:female]])
  expect look_alikes(family, 16) == [(2, 4), (4, 6), (10, 11), (12, 13), (14, 15)]
}
