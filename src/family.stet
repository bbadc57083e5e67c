// The shape of a family: its places, and who is whose child or spouse. It has no names.

pub type Sex = female | male

pub fn Sex.opposite(self) -> Sex {
  if self == :female { :male } else { :female }
}

// How a place joins the tree. Someone who marries in has no parents in it.
pub type Origin = founder | child_of(Int) | spouse_of(Int)

pub data Place { sex: Sex, generation: Size, origin: Origin }

// A place is known by its index. Siblings are listed oldest first.
pub type Family { pub readonly places: List<Place> }
  claim every at in 0..@places.size { is_joined(@places, at) }
  // No two people marry in to the same partner.
  claim every a in 0..@places.size {
    every b in 0..a {
      not @places[a].has_married_in() or @places[a].origin != @places[b].origin
    }
  }

fn Place.has_married_in(self) -> Bool { @origin is :spouse_of(_) }

// Each place but the first hangs from an earlier one that didn't marry in: a child one generation
// below it, and a spouse beside it.
spec fn is_joined(places: [Place], at: Int) -> Bool {
  match places[at].origin {
    :founder => at == 0
    :child_of(parent) => 0 <= parent < at
      and not places[parent].has_married_in()
      and places[at].generation == places[parent].generation + 1
    :spouse_of(other) => 0 <= other < at
      and not places[other].has_married_in()
      and places[at].generation == places[other].generation
      and places[at].sex != places[other].sex
  }
}

// Starts a family with its founder, in place 0.
pub fn Family.new(sex: Sex) -> Family {
  Family { places: [Place { sex, generation: 0, origin: :founder }] }
}

pub fn Family.size(self) -> Size { @places.size }

pub fn Family.generations(self) -> Int {
  claim every place in @places { place.generation < result }
  claim any place in @places { place.generation == result - 1 }

  @places.map(place => place.generation + 1).max() else panic("a family has a founder")
}

// Adds the youngest child of `parent` and their spouse, and returns the child's place.
pub fn Family.add_child(edit self, parent: Int, sex: Sex) -> Int {
  require 0 <= parent < @places.size and not @places[parent].has_married_in()

  generation = @places[parent].generation + 1
  @places.push(Place { sex, generation, origin: :child_of(parent) })
  @places.size - 1
}

// Marries `partner` to someone from outside the family.
pub fn Family.add_spouse(edit self, partner: Int) {
  require 0 <= partner < @places.size and not @places[partner].has_married_in()
  require @places.all(place => place.origin != :spouse_of(partner))

  sex = @places[partner].sex.opposite()
  generation = @places[partner].generation
  @places.push(Place { sex, generation, origin: :spouse_of(partner) })
}

pub fn Family.are_married(self, a: Int, b: Int) -> Bool {
  @places[a].origin == :spouse_of(b) or @places[b].origin == :spouse_of(a)
}

pub fn Family.is_parent(self, parent: Int, child: Int) -> Bool {
  @places[child].origin is :child_of(born_to)
    and (parent == born_to or @places[parent].origin == :spouse_of(born_to))
}

pub fn Family.are_siblings(self, a: Int, b: Int) -> Bool {
  a != b and @places[a].origin is :child_of(_) and @places[a].origin == @places[b].origin
}

pub fn Family.places_where(self, is_wanted: fn(Int) -> Bool) -> List<Int> {
  claim every place in result { @has(place) }
  claim every place in 0..@places.size { result.has(place) == is_wanted(place) }

  var found = List<Int>()
  for place in 0..@size() {
    if is_wanted(place) { found.push(place) }
  }

  found
}

pub fn Family.spouse(self, place: Int) -> Int? {
  @places_where(other => @are_married(place, other)).first()
}

// Returns the children of `place`, oldest first.
pub fn Family.children(self, place: Int) -> List<Int> {
  @places_where(child => @is_parent(place, child))
}

pub spec fn Family.has(self, place: Int) -> Bool { 0 <= place < @places.size }

pub proof fn a_couple_is_one_wife_and_one_husband(family: Family, a: Int, b: Int) {
  require family.has(a) and family.has(b) and family.are_married(a, b)
  claim family.are_married(b, a) and family.places[a].sex != family.places[b].sex
  claim every other in 0..family.places.size { not family.are_married(a, other) or other == b }
}

// So nobody has a step-parent, or a third parent.
pub proof fn parents_are_a_couple(family: Family, child: Int, parent: Int, other: Int) {
  require family.has(child) and family.has(parent) and family.has(other)
  require family.is_parent(parent, child)
  claim family.is_parent(other, child) == (other == parent or family.are_married(parent, other))
}

// This is the sheet's "someone else with the same parents as you". Nobody is a half-sibling.
pub proof fn siblings_share_their_parents(family: Family, a: Int, b: Int) {
  require family.has(a) and family.has(b)
  claim family.are_siblings(a, b)
    == (a != b and any parent in 0..family.places.size {
      family.is_parent(parent, a) and family.is_parent(parent, b)
    })

  claim if family.are_siblings(a, b) {
    every parent in 0..family.places.size {
      family.is_parent(parent, a) == family.is_parent(parent, b)
    }
  }
}

// A line of descent lists someone, then one of their parents, then one of that parent's, and so on.
spec fn is_line_of_descent(family: Family, line: [Int]) -> Bool {
  line.size > 0
    and (every place in line { family.has(place) })
    and (every at in 1..line.size { family.is_parent(line[at], line[at - 1]) })
}

// Two people are blood relatives if their lines of descent meet, even at one of the two.
pub proof fn nobody_marries_a_blood_relative(family: Family, hers: [Int], his: [Int]) {
  require is_line_of_descent(family, hers) and is_line_of_descent(family, his)
  require family.are_married(hers[0], his[0])
  claim hers[hers.size - 1] != his[his.size - 1]

  // Whoever married in has no parents, so the lines could only meet at that person.
  generations_count_down(family, hers, hers.size - 1)

  // But a couple shares a generation, and any ancestor of either is in an earlier one.
  generations_count_down(family, his, his.size - 1)
}

proof fn generations_count_down(family: Family, line: [Int], at: Int) {
  require is_line_of_descent(family, line) and 0 <= at < line.size
  claim family.places[line[at]].generation == family.places[line[0]].generation - at

  if at > 0 { generations_count_down(family, line, at - 1) }
}
