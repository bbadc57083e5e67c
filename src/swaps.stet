// Finds the branches that could be swapped. No remark about aunts or cousins can tell those apart,
// since swapping them leaves everyone related just as before.
import ./family { Family }

// Returns pairs of siblings, the older first, whose branches have the same shape. Three alike make
// two pairs, the oldest with the middle one and the middle one with the youngest.
pub fn look_alikes(family: Family, cradle: Int) -> List<(Int, Int)> {
  shapes = List.filled_by(family.size(), place => shape(family, cradle, place))
  var pairs = List<(Int, Int)>()
  for older in 0..family.size() {
    alike = family.places_where(other => {
      other > older and family.are_siblings(older, other) and shapes[other] == shapes[older]
    })

    if alike.first() is some(younger) { pairs.push((older, younger)) }
  }

  pairs
}

// Describes a branch, leaving out the order of its children. The baby's place is marked on the
// sheet, so the branch that holds it is like no other.
fn shape(family: Family, cradle: Int, place: Int) -> Text {
  if place == cradle { return "baby" }
  is_married = family.spouse(place) is not none
  children = family.children(place).map(child => shape(family, cradle, child)).sorted()
  "{family.places[place].sex.name} {is_married} ({children.join(", ")})"
}
