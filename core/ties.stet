// Finds what the evidence leaves open at each place, where other wordings need just as few changes.
// Each place is judged by itself, so its weight makes no difference.
import ./collation { Place }
import ./costs { Costs }
import ./shape { Shape }

// What's open and what's settled at one node.
pub data Ties {
  // Each place at which several wordings are equally cheap, with those wordings.
  open: List<(Size, List<Size>)>,
  // The places at which the node has to differ from its parent.
  forced: List<Size>,
}

// `costs` has to be of this shape and these places.
pub fn find_ties(shape: Shape, places: [Place], edit costs: Costs) -> List<Ties> {
  claim result.size == shape.parents.size

  var found = List.filled(shape.parents.size, Ties { open: [], forced: [] })
  costs.each_focus(shape, (focused, node) => {
    if node > 0 {
      found[node].forced = focused.forced_changes(node, shape.parents[node])
    }

    for at in 0..places.size {
      cheapest = focused.cheapest(node, at)
      if cheapest.size > 1 { found[node].open.push((at, cheapest)) }
    }
  })

  found
}
