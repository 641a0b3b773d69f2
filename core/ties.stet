// Finds what the evidence leaves open, where other answers need just as few changes.
import ./collation { Collation, Place }
import ./costs { Costs }
import ./shape { Shape }

// What's open and what's settled at one node.
pub data Ties {
  // Each place at which several wordings are equally cheap, with those wordings.
  open: List<(Size, List<Size>)>,
  // The places at which the node has to differ from its parent.
  forced: List<Size>,
  // The copies that are elsewhere, but could stand at this node or hang from it at no more cost.
  fitting: List<Size>,
}

// How a copy is judged at other nodes. It fits one if the weight of its misfits there, which are
// the places where its wording isn't among the cheapest, is within the allowance.
type Footing {
  // Where it meets the others.
  node: Size,
  // If it's alone at a tip, its own wordings aren't counted, since they'd cost the same anywhere.
  is_lone: Bool = false,
  // What the rest cost where it is now.
  allowance: Int = 0,
  // The copy sways the cheapest wordings near it. So for some nodes, this has how much more its
  // misfits weigh once it's taken off.
  corrections: Map<Size, Int> = Map(),
}

// `weights` has one for each place.
pub fn find_ties(shape: Shape, collation: Collation, weights: [Int]) -> List<Ties> {
  claim result.size == shape.parents.size

  var costs = Costs(shape, collation.places)
  var found = List.filled(shape.parents.size, Ties { open: [], forced: [], fitting: [] })
  visit_nodes(shape, edit costs, (focused, node) => {
    if node > 0 {
      found[node].forced = focused.forced_changes(node, shape.parents[node])
    }

    for at in 0..collation.places.size {
      cheapest = focused.cheapest(node, at)
      if cheapest.size > 1 { found[node].open.push((at, cheapest)) }
    }
  })

  footings = find_footings(shape, edit costs, collation.places, weights)
  visit_nodes(shape, edit costs, (focused, node) => {
    for witness, footing in footings {
      if node == shape.homes[witness] or node == footing.node { continue }
      if fits(focused, node, witness, footing, collation.places, weights) {
        found[node].fitting.push(witness)
      }
    }
  })

  found
}

// Makes each node the focus in turn. The focus starts and ends at node 0.
fn visit_nodes(shape: Shape, edit costs: Costs, visit: fn(Costs, Size)) {
  visit(costs, 0)
  for node in 1..shape.parents.size {
    costs.move_focus(shape.parents[node], node)
    visit(costs, node)

    var focus: Size = node
    while focus != (shape.parents.get(node + 1) else 0) {
      costs.move_focus(focus, shape.parents[focus])
      focus = shape.parents[focus]
    }
  }
}

// A copy that's alone at a tip takes its branch with it, so it may have misfits elsewhere that
// weigh as much as those it has now. Any other copy may have none.
fn find_footings(
  shape: Shape,
  edit costs: Costs,
  places: [Place],
  weights: [Int],
) -> List<Footing> {
  neighbors = shape.neighbors()
  var footings = List.filled_by(shape.homes.size, it => Footing { node: shape.joining_point(it) })
  visit_nodes(shape, edit costs, (focused, node) => {
    for witness, tip in shape.homes {
      edit footing = footings[witness]
      if node != footing.node or node == tip { continue }
      footing.is_lone = true
      for at, place in places {
        wording = place.shared_reading(witness) else continue
        if not focused.is_cheapest(node, at, wording) { footing.allowance += weights[at] }
        focused.each_swayed(node, tip, at, neighbors, (other, before, after) => {
          more = Int(after[wording] > 0) - Int(before[wording] > 0)
          if more != 0 {
            footing.corrections.get_or_insert(other, 0) += more * weights[at]
          }
        })
      }

      footing.allowance += footing.corrections.get(node) else 0
    }
  })

  footings
}

fn fits(
  costs: Costs,
  focus: Size,
  witness: Size,
  footing: Footing,
  places: [Place],
  weights: [Int],
) -> Bool {
  var left = footing.allowance - (footing.corrections.get(focus) else 0)
  for at, place in places {
    wording = place.readings[witness] else continue
    if footing.is_lone and place.has_own_wording(witness) { continue }
    if not costs.is_cheapest(focus, at, wording) { left -= weights[at] }
    if left < 0 { return false }
  }

  true
}
