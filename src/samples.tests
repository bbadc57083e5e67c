// Families that several modules' tests share.
import ./family { Family }

//            0F = 1M
//       ________|________
//    2M = 3F   4F = 5M   6M
//     __|__       |
//  7F = 8M  9M  10M = 11F
//     |            _|_
//    12F         13F 14F
pub fn four_generations() -> Family {
  var family = Family(:female)
  family.add_spouse(0)
  family.add_spouse(family.add_child(0, :male))
  family.add_spouse(family.add_child(0, :female))
  _ = family.add_child(0, :male)
  family.add_spouse(family.add_child(2, :female))
  _ = family.add_child(2, :male)
  family.add_spouse(family.add_child(4, :male))
  for parent in [7, 10, 10] { _ = family.add_child(parent, :female) }
  family
}
