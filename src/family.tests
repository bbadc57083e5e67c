// A couple (0, 1) with a married son (2, 3) and a daughter (4). The son has a daughter (5).
fn small_family() -> Family {
  var family = Family(:female)
  family.add_spouse(0)
  son = family.add_child(0, :male)
  family.add_spouse(son)
  _ = family.add_child(0, :female)
  _ = family.add_child(son, :female)
  family
}

test "a child belongs to both of a couple" {
  family = small_family()
  expect family.children(0) == [2, 4] and family.children(1) == [2, 4]
  expect family.children(3) == [5] and family.children(4).is_empty()
}

test "a marriage goes both ways" {
  family = small_family()
  expect family.spouse(2) == 3 and family.spouse(3) == 2
  expect family.spouse(4) is none
}

test "nobody is their own sibling, or a sibling by marriage" {
  family = small_family()
  expect family.are_siblings(2, 4) and family.are_siblings(4, 2)
  expect not family.are_siblings(2, 2) and not family.are_siblings(3, 4)
  expect not family.are_siblings(0, 1)
}
