// Draws families at random.
import random { Rng }
import ./family { Family, Sex }

pub type Generations = Int where 3 <= it <= 4

// Someone who is born into the family, with all who descend from them.
type Branch { sex: Sex, is_married: Bool, children: List<Branch> }

const marriage_chance = 0.75
const parenthood_chance = 0.9

// Chance alone seldom makes two whole branches alike, and they're the best part of a puzzle.
const look_alike_chance = 0.3

// Returns a family of `fewest` to `most` people that has cousins in it. Its places run from the top
// row to the bottom, and from left to right in each.
pub fn family(edit rng: Rng, generations: Generations, fewest: Int, most: Int) -> Family {
  claim fewest <= result.places.size <= most and result.generations() == generations

  loop {
    sex = draw_sex(edit rng)
    child_count = rng.between(2, 4)
    children = draw_children(edit rng, child_count, generations - 2)
    if children.count(child => not child.children.is_empty()) < 2 { continue }

    drawn = flatten(Branch { sex, is_married: true, children })
    if fewest <= drawn.size() <= most and drawn.generations() == generations { return drawn }
  }
}

// Chooses the baby: someone in the bottom row who has no younger sibling.
pub fn baby(edit rng: Rng, family: Family) -> Int {
  youngest = family.places_where(place => {
    family.places[place].generation == family.generations() - 1
      and (place == family.size() - 1 or not family.are_siblings(place, place + 1))
  })

  rng.choice(youngest) else panic("the last place is a youngest child in the bottom row")
}

fn draw_sex(edit rng: Rng) -> Sex {
  if rng.chance(0.5) { :female } else { :male }
}

fn draw_children(edit rng: Rng, count: Int, rows_below: Int) -> List<Branch> {
  var children = List<Branch>()
  for _ in 0..count {
    child = if children.last() is some(elder)
        and elder.is_married
        and rng.chance(look_alike_chance) {
      copy elder
    } else {
      draw_branch(edit rng, rows_below)
    }

    children.push(child)
  }

  children
}

fn draw_branch(edit rng: Rng, rows_below: Int) -> Branch {
  sex = draw_sex(edit rng)
  is_married = rows_below > 0 and rng.chance(marriage_chance)
  child_count = if is_married and rng.chance(parenthood_chance) { rng.between(1, 3) } else { 0 }
  Branch { sex, is_married, children: draw_children(edit rng, child_count, rows_below - 1) }
}

fn flatten(founder: Branch) -> Family {
  var flat = Family(founder.sex), waiting = Deque<(Int, List<Branch>)>()
  flat.add_spouse(0)
  waiting.push_back((0, founder.children))
  while waiting.pop_front() is some((parent, children)) {
    for child in children {
      place = flat.add_child(parent, child.sex)

      // allow(slow-guard): it looks through a few dozen places for an earlier spouse.
      if child.is_married { flat.add_spouse(place) }
      waiting.push_back((place, child.children))
    }
  }

  flat
}
