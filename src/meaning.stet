// What each kinship word means in English. Only claims use this. It's written apart from the routes
// in words.stet, which it judges, so don't work either one out from the other.
import ./family { Family }
import ./words { Phrase, Tie, Word }

// Whether `me` could truly say that `them` is "my" `phrase`.
pub spec fn is_true(family: Family, me: Int, phrase: Phrase, them: Int) -> Bool {
  via = phrase.via else return is_called(family, me, phrase.word, them)
  any middle in 0..family.places.size {
    is_called(family, me, via, middle) and is_called(family, middle, phrase.word, them)
  }
}

// The same for any number of words, as in "wife's cousin's wife".
pub spec fn is_true_chain(family: Family, me: Int, chain: [Word], them: Int) -> Bool {
  first = chain.first() else return me == them
  any middle in 0..family.places.size {
    is_called(family, me, first, middle) and is_true_chain(family, middle, chain[1..], them)
  }
}

// Whether `sexed` is the same word, but for giving a sex to one that had none.
pub spec fn adds_a_sex(word: Word, sexed: Word) -> Bool {
  sexed.tie == word.tie and sexed.sex is not none and (word.sex is none or word.sex == sexed.sex)
}

pub spec fn is_called(family: Family, me: Int, word: Word, them: Int) -> Bool {
  family.has(me)
    and family.has(them)
    and is_relative(family, me, word.tie, them)
    and (word.sex is none or word.sex == family.places[them].sex)
}

// Whether `them` is this kind of relative to `me`.
pub spec fn is_relative(family: Family, me: Int, tie: Tie, them: Int) -> Bool {
  opaque
  if not (family.has(me) and family.has(them)) { return false }
  match tie {
    :parent => family.is_parent(them, me)
    :child => family.is_parent(me, them)
    :sibling => family.are_siblings(me, them)
    :spouse => family.are_married(me, them)
    :grandparent => is_grandparent(family, them, me)
    :grandchild => is_grandparent(family, me, them)
    :aunt_or_uncle => is_aunt_or_uncle(family, them, me)
    :niece_or_nephew => is_aunt_or_uncle(family, me, them)
    :cousin => are_cousins(family, me, them)
    :parent_in_law => is_parent_in_law(family, them, me)
    :child_in_law => is_parent_in_law(family, me, them)
    :sibling_in_law =>
      is_married_to_sibling(family, me, them) or is_married_to_sibling(family, them, me)
    :great_grandparent => is_great_grandparent(family, them, me)
    :great_grandchild => is_great_grandparent(family, me, them)
    :great_aunt => is_great_aunt_or_uncle(family, them, me)
    :great_niece => is_great_aunt_or_uncle(family, me, them)
    :second_cousin => are_second_cousins(family, me, them)
    :older_sibling => family.are_siblings(me, them) and them < me
    :younger_sibling => family.are_siblings(me, them) and them > me
  }
}

spec fn is_grandparent(family: Family, elder: Int, child: Int) -> Bool {
  require family.has(elder) and family.has(child)

  any parent in 0..family.places.size {
    family.is_parent(parent, child) and family.is_parent(elder, parent)
  }
}

spec fn is_great_grandparent(family: Family, elder: Int, child: Int) -> Bool {
  require family.has(elder) and family.has(child)

  any parent in 0..family.places.size {
    family.is_parent(parent, child) and is_grandparent(family, elder, parent)
  }
}

spec fn is_married_to_sibling(family: Family, in_law: Int, person: Int) -> Bool {
  require family.has(in_law) and family.has(person)

  any sibling in 0..family.places.size {
    family.are_siblings(person, sibling) and family.are_married(sibling, in_law)
  }
}

spec fn is_parent_in_law(family: Family, elder: Int, person: Int) -> Bool {
  require family.has(elder) and family.has(person)

  any spouse in 0..family.places.size {
    family.are_married(person, spouse) and family.is_parent(elder, spouse)
  }
}

// One by marriage counts too.
spec fn is_aunt_or_uncle(family: Family, elder: Int, child: Int) -> Bool {
  require family.has(elder) and family.has(child)

  any parent in 0..family.places.size {
    family.is_parent(parent, child)
      and (family.are_siblings(parent, elder) or is_married_to_sibling(family, elder, parent))
  }
}

spec fn is_great_aunt_or_uncle(family: Family, elder: Int, child: Int) -> Bool {
  require family.has(elder) and family.has(child)

  any parent in 0..family.places.size {
    family.is_parent(parent, child) and is_aunt_or_uncle(family, elder, parent)
  }
}

// Cousins are the children of siblings.
spec fn are_cousins(family: Family, a: Int, b: Int) -> Bool {
  require family.has(a) and family.has(b)

  any hers in 0..family.places.size {
    any his in 0..family.places.size {
      family.is_parent(hers, a) and family.is_parent(his, b) and family.are_siblings(hers, his)
    }
  }
}

// Second cousins are the children of cousins.
spec fn are_second_cousins(family: Family, a: Int, b: Int) -> Bool {
  require family.has(a) and family.has(b)

  any hers in 0..family.places.size {
    any his in 0..family.places.size {
      family.is_parent(hers, a) and family.is_parent(his, b) and are_cousins(family, hers, his)
    }
  }
}
