// The first names that the program gives its guests.
import ./family { Sex }

// These are short enough for a place on the tree, and hard to mistake for one another.
const female: List<Text> = [
  "Ada", "Amara", "Bella", "Carmen", "Chloe", "Daisy", "Elena", "Esme", "Fatima", "Freya", "Grace",
  "Hana", "Ingrid", "Ivy", "Jade", "Keiko", "Layla", "Lucy", "Mabel", "Mei", "Nadia", "Nora",
  "Olive", "Priya", "Rosa", "Ruth", "Sofia", "Tess", "Uma", "Vera", "Wendy", "Yasmin", "Zoe",
]

const male: List<Text> = [
  "Ahmed", "Arthur", "Ben", "Bruno", "Carlos", "David", "Diego", "Emil", "Felix", "George", "Hugo",
  "Isaac", "Jamal", "Jonas", "Kenji", "Kofi", "Leo", "Luis", "Marco", "Max", "Noah", "Omar",
  "Oscar", "Pablo", "Peter", "Ravi", "Simon", "Theo", "Tom", "Victor", "Walter", "Yusuf", "Zack",
]

pub fn of(sex: Sex) -> [Text] {
  if sex == :female { female } else { male }
}
