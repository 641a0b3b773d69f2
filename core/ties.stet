// Finds what the evidence leaves open, where other answers need just as few changes.
import ./collation { Collation, Place }
import ./costs { Costs }
import ./shape { Shape }

// What's open and what's settled at one node.
pub data Ties {
  // Each place at which several wordings are equally cheap, with those wordings.
  open: List<(Size, List<Size>)>,
  // The places at which the node has to differ from its parent.
  forced: List<Size>,
  // The copies that stand elsewhere, but whose wording this node could have.
  fitting: List<Size>,
}

pub fn find_ties(shape: Shape, collation: Collation) -> List<Ties> {
  var costs = Costs(shape, collation.places)
  var found = List<Ties>(), focus: Size = 0
  for node, parent in shape.parents {
    while focus != parent {
      costs.move_focus(focus, shape.parents[focus])
      focus = shape.parents[focus]
    }

    var ties = Ties { open: [], forced: [], fitting: [] }
    if node > 0 {
      ties.forced = costs.forced_changes(parent, node)
      costs.move_focus(parent, node)
      focus = node
    }

    for at in 0..collation.places.size {
      cheapest = costs.cheapest(node, at)
      if cheapest.size > 1 { ties.open.push((at, cheapest)) }
    }

    for witness, home in shape.homes {
      if home != node and fits(costs, node, witness, collation.places) {
        ties.fitting.push(witness)
      }
    }

    found.push(ties)
  }

  found
}

fn fits(costs: Costs, focus: Size, witness: Size, places: [Place]) -> Bool {
  for at, place in places {
    if place.readings[witness] is some(own) and not costs.is_cheapest(focus, at, own) {
      return false
    }
  }

  true
}
