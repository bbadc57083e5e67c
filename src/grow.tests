fn sample(seed: u32, generations: Generations) -> Family {
  var rng = random.new(seed)
  family(edit rng, generations, 12, 14)
}

test "a family has the size and depth that were asked for" (seed: u32, generations: Generations) {
  drawn = sample(seed, generations)
  expect 12 <= drawn.size() <= 14
  expect drawn.places.map(place => place.generation).is_sorted()
  expect drawn.places.last()?.generation == generations - 1
}

test "all but the founders have two parents, or married in" (seed: u32, generations: Generations) {
  drawn = sample(seed, generations)
  for at, place in drawn.places {
    parents = drawn.places_where(other => drawn.is_parent(other, at))
    spouses = drawn.places_where(other => drawn.are_married(other, at))
    expect spouses.size <= 1
    match place.origin {
      :child_of(_) => expect parents.size == 2 and drawn.are_married(parents[0], parents[1])
      :founder | :spouse_of(_) => expect parents.is_empty() and spouses.size == 1
    }
  }
}

test "the baby is an unmarried youngest child in the bottom row" (
  seed: u32,
  generations: Generations,
) {
  drawn = sample(seed, generations)
  var rng = random.new(seed)
  place = baby(edit rng, drawn)
  expect drawn.places[place].generation == generations - 1
  expect drawn.spouse(place) is none
  expect drawn.places_where(other => drawn.are_siblings(place, other)).all(other => other < place)
}
