// Finds what the evidence leaves open, where other answers need just as few changes.
import ./collation { Collation, Place }
import ./costs { Costs }
import ./shape { Shape }

// What's open and what's settled at one node.
pub data Ties {
  // Each place at which several wordings are equally cheap, with those wordings.
  open: List<(Size, List<Size>)>,
  // The places at which the node has to differ from its parent.
  forced: List<Size>,
  // The copies that are elsewhere, but could stand at this node or hang from it at no more cost.
  fitting: List<Size>,
}

// Where a copy meets the others, and the places that change between there and the copy.
type Footing { node: Size, own_changes: Set<Size> }

pub fn find_ties(shape: Shape, collation: Collation) -> List<Ties> {
  claim result.size == shape.parents.size

  var costs = Costs(shape, collation.places)
  var found = List.filled(shape.parents.size, Ties { open: [], forced: [], fitting: [] })
  visit_nodes(shape, edit costs, (focused, node) => {
    if node > 0 {
      found[node].forced = focused.forced_changes(node, shape.parents[node])
    }

    for at in 0..collation.places.size {
      cheapest = focused.cheapest(node, at)
      if cheapest.size > 1 { found[node].open.push((at, cheapest)) }
    }
  })

  footings = List.filled_by(shape.homes.size, witness => {
    (home, node) = (shape.homes[witness], shape.joining_point(witness))
    Footing {
      node,
      own_changes: if node == home { Set() } else { Set.of(found[max(home, node)].forced) },
    }
  })

  visit_nodes(shape, edit costs, (focused, node) => {
    for witness, footing in footings {
      if node == shape.homes[witness] or node == footing.node { continue }
      if fits(focused, node, witness, footing, collation.places) {
        found[node].fitting.push(witness)
      }
    }
  })

  found
}

// Makes each node the focus in turn. The focus starts and ends at node 0.
fn visit_nodes(shape: Shape, edit costs: Costs, visit: fn(Costs, Size)) {
  visit(costs, 0)
  for node in 1..shape.parents.size {
    costs.move_focus(shape.parents[node], node)
    visit(costs, node)

    var focus: Size = node
    while focus != (shape.parents.get(node + 1) else 0) {
      costs.move_focus(focus, shape.parents[focus])
      focus = shape.parents[focus]
    }
  }
}

// A copy takes its own changes with it, so those places cost no more wherever it goes.
fn fits(costs: Costs, focus: Size, witness: Size, footing: Footing, places: [Place]) -> Bool {
  for at, place in places {
    wording = place.readings[witness] else continue
    if not costs.is_cheapest(focus, at, wording) and not footing.own_changes.has(at) {
      return false
    }
  }

  true
}
