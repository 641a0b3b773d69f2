// Collapses the branches that no change supports.
import ./collation { Place }
import ./costs { Costs }
import ./fewest { is_tree }
import ./shape { Shape }

// Returns a tree that needs just as few changes, but would need more without any one of its
// branches.
//
// Where either of two copies' branches could go, the one that's nearer the start of `shape` does,
// but an outsider's goes last, since it's known not to be an ancestor.
pub fn collapse(shape: Shape, places: [Place], outsider: Size? = none) -> Shape {
  claim result.is_tree_of(shape.homes.size)
  claim every i, home in shape.homes { home != 0 or result.homes.get(i) == 0 }

  // A change can often sit either on a copy's own branch or on the one before it. The inner
  // branches go first, so that the change stays with the copy that shows it. Otherwise a neighbor
  // with a gap there would seem to share it.
  neighbors = shape.neighbors()
  var left =
    collapse_where(shape, places, (a, b) => neighbors[a].size > 1 and neighbors[b].size > 1)
  if outsider is some(witness) {
    tip = left.homes[witness]
    left = collapse_where(left, places, (a, b) => a != tip and b != tip)
  }

  collapse_where(left, places, (_, _) => true)
}

// Tries the branch above each node in turn. Collapsing a branch only takes choices away, so one
// that had to be kept can't become needless later.
fn collapse_where(shape: Shape, places: [Place], may_go: fn(Size, Size) -> Bool) -> Shape {
  claim result.is_tree_of(shape.homes.size)
  claim every i, home in shape.homes { home != 0 or result.homes.get(i) == 0 }

  var costs = Costs(shape, places)
  var parents: List<Size> = [0], new_numbers: List<Size> = [0], old_numbers: List<Size> = [0]
  var focus: Size = 0  // This is a new number.
  for node in 1..shape.parents.size {
    // This keeps the proof's search short, for importers, who don't get proofs/found.
    invariant is_tree(parents) and focus < parents.size and parents[0] == 0

    // So does this.
    invariant new_numbers.first() == 0 and every number in new_numbers { number < parents.size }

    while focus != new_numbers[shape.parents[node]] {
      costs.move_focus(old_numbers[focus], old_numbers[parents[focus]])
      focus = parents[focus]
    }

    if may_go(shape.parents[node], node)
        and costs.forced_changes(old_numbers[focus], node).is_empty() {
      costs.absorb(old_numbers[focus], node)
    } else {
      costs.move_focus(old_numbers[focus], node)
      parents.push(focus)
      old_numbers.push(node)
      focus = parents.size - 1
    }

    new_numbers.push(focus)
  }

  Shape { parents, homes: shape.homes.map(node => new_numbers[node]) }
}
