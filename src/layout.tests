import random
import ./grow
import ./samples

test "a couple is centered over its children" {
  family = samples.small_party().kinship.family
  expect columns(family) == 4
  expect centers(family) == [1.5, 2.5, 1.0, 2.0, 3.5, 0.5, 1.5, 2.5]
}

// The added clues depend on this, since they read age from left to right.
test "each row keeps its order, a column or more apart" (seed: u32, generations: grow.Generations) {
  var rng = random.new(seed)
  family = grow.family(edit rng, generations, 12, 18)
  across = centers(family)
  for at, place in family.places {
    expect 0.5 <= across[at] <= F64(columns(family)) - 0.5
    if at > 0 and family.places[at - 1].generation == place.generation {
      expect across[at] - across[at - 1] >= 1.0
    }
  }
}
