// The shape of a family: its places, and who is whose child or spouse. It has no names.

pub type Sex = female | male

pub fn Sex.opposite(self) -> Sex {
  if self == :female { :male } else { :female }
}

// How a place joins the tree. Someone who marries in has no parents in it.
pub type Origin = founder | child_of(Int) | spouse_of(Int)

pub data Place { sex: Sex, generation: Size, origin: Origin }

// A place is known by its index. Siblings are listed oldest first.
pub type Family { pub readonly places: List<Place> }
  claim every at in 0..@places.size { is_joined(@places, at) }

// Each place hangs from an earlier one: a child one generation below it, and a spouse beside it.
spec fn is_joined(places: [Place], at: Int) -> Bool {
  match places[at].origin {
    :founder => true
    :child_of(parent) => 0 <= parent < at and places[at].generation == places[parent].generation + 1
    :spouse_of(other) => 0 <= other < at and places[at].generation == places[other].generation
  }
}

// Starts a family with its founder, in place 0.
pub fn Family.new(sex: Sex) -> Family {
  Family { places: [Place { sex, generation: 0, origin: :founder }] }
}

pub fn Family.size(self) -> Size { @places.size }

pub fn Family.generations(self) -> Int {
  @places.map(place => place.generation + 1).max() else panic("a family has a founder")
}

// Adds the youngest child of `parent` and their spouse, and returns the child's place.
pub fn Family.add_child(edit self, parent: Int, sex: Sex) -> Int {
  require 0 <= parent < @places.size

  generation = @places[parent].generation + 1
  @places.push(Place { sex, generation, origin: :child_of(parent) })
  @places.size - 1
}

// Marries `partner` to someone from outside the family.
pub fn Family.add_spouse(edit self, partner: Int) {
  require 0 <= partner < @places.size

  sex = @places[partner].sex.opposite()
  generation = @places[partner].generation
  @places.push(Place { sex, generation, origin: :spouse_of(partner) })
}

pub fn Family.are_married(self, a: Int, b: Int) -> Bool {
  @places[a].origin == :spouse_of(b) or @places[b].origin == :spouse_of(a)
}

pub fn Family.is_parent(self, parent: Int, child: Int) -> Bool {
  @places[child].origin is :child_of(born_to)
    and (parent == born_to or @places[parent].origin == :spouse_of(born_to))
}

pub fn Family.are_siblings(self, a: Int, b: Int) -> Bool {
  a != b and @places[a].origin is :child_of(_) and @places[a].origin == @places[b].origin
}

pub fn Family.places_where(self, is_wanted: fn(Int) -> Bool) -> List<Int> {
  var found = List<Int>()
  for place in 0..@size() {
    if is_wanted(place) { found.push(place) }
  }

  found
}

pub fn Family.spouse(self, place: Int) -> Int? {
  @places_where(other => @are_married(place, other)).first()
}

// Returns the children of `place`, oldest first.
pub fn Family.children(self, place: Int) -> List<Int> {
  @places_where(child => @is_parent(place, child))
}

// A line of descent lists someone, then one of their parents, then one of that parent's, and so on.
spec fn is_line_of_descent(family: Family, line: [Int]) -> Bool {
  line.size > 0
    and (every place in line { 0 <= place < family.places.size })
    and (every at in 1..line.size { family.is_parent(line[at], line[at - 1]) })
}

// Two people are blood relatives if their lines of descent meet, even at one of the two.
pub proof fn nobody_marries_a_blood_relative(family: Family, hers: [Int], his: [Int]) {
  require is_line_of_descent(family, hers) and is_line_of_descent(family, his)
  require family.are_married(hers[0], his[0])
  claim hers[hers.size - 1] != his[his.size - 1]

  // Whoever married in has no parents, so the lines could only meet at that person.
  generations_count_down(family, hers, hers.size - 1)

  // But a couple shares a generation, and any ancestor of either is in an earlier one.
  generations_count_down(family, his, his.size - 1)
}

proof fn generations_count_down(family: Family, line: [Int], at: Int) {
  require is_line_of_descent(family, line) and 0 <= at < line.size
  claim family.places[line[at]].generation == family.places[line[0]].generation - at

  if at > 0 { generations_count_down(family, line, at - 1) }
}
