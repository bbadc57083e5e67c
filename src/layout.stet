// Where each place goes across the page, in columns. Each branch has a run of columns to itself, so
// its lines never cross another's.
import ./family { Family }

pub fn columns(family: Family) -> Int { branch_width(family, 0) }

fn branch_width(family: Family, head: Int) -> Int {
  own = if family.spouse(head) is none { 1 } else { 2 }
  max(own, children_width(family, head))
}

fn children_width(family: Family, head: Int) -> Int {
  family.children(head).sum(child => branch_width(family, child))
}

// Returns the middle of each place, in columns from the left edge.
pub fn centers(family: Family) -> List<F64> {
  var found = List.filled(family.size(), 0.0)
  center_branch(family, 0, F64(columns(family)) / 2.0, edit found)
  found
}

fn center_branch(family: Family, head: Int, middle: F64, edit found: List<F64>) {
  if family.spouse(head) is some(spouse) {
    found[head] = middle - 0.5
    found[spouse] = middle + 0.5
  } else {
    found[head] = middle
  }

  var left = middle - F64(children_width(family, head)) / 2.0
  for child in family.children(head) {
    width = F64(branch_width(family, child))
    center_branch(family, child, left + width / 2.0, edit found)
    left += width
  }
}
