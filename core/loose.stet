// Finds the loose copies, which would fit elsewhere on the tree at no more cost.
//
// A copy that's alone at a tip takes its branch with it, so it fits any node that it could be
// copied from as cheaply, with each change costing its place's weight. Any other copy has no branch
// to spend changes on, so it only fits a node that could have all of its wording.
import ./collation { Place }
import ./costs { Costs }
import ./shape { Shape }

// A copy that's alone at a tip.
type LoneCopy {
  witness: Size,
  // The node at the other end of its branch, and what it costs to be copied from there.
  source: Size,
  present_cost: Int = 0,
  // `Costs` counts the copy where it is now, and so it sways the cheapest wordings near it. For
  // those nodes, this has how much more the copy's misfits weigh on the tree without it.
  sway: Map<Size, Int> = Map(),
}

// Returns the other nodes that each copy fits, in rising order. `weights` has one for each place,
// and `costs` has to be of this shape and these places.
pub fn find_other_fits(
  shape: Shape,
  places: [Place],
  weights: [Int],
  edit costs: Costs,
) -> List<List<Size>> {
  lone_copies = find_lone_copies(shape, places, weights, edit costs)
  var fits = List.filled(shape.homes.size, List<Size>())
  costs.each_focus(shape, (focused, node) => {
    for witness, home in shape.homes {
      if node == home { continue }
      is_fit = match lone_copies[witness] {
        some(lone) => node != lone.source and lone.is_as_cheap_from(node, focused, places, weights)
        none => could_stand_at(node, witness, focused, places)
      }

      if is_fit { fits[witness].push(node) }
    }
  })

  fits
}

fn could_stand_at(focus: Size, witness: Size, costs: Costs, places: [Place]) -> Bool {
  for at, place in places {
    wording = place.readings[witness] else continue
    if not costs.is_cheapest(focus, at, wording) { return false }
  }

  true
}

fn LoneCopy.is_as_cheap_from(
  self,
  focus: Size,
  costs: Costs,
  places: [Place],
  weights: [Int],
) -> Bool {
  @cost_from(focus, costs, places, weights, limit: @present_cost) <= @present_cost
}

// What it would cost to be copied from the focus. That's the weight of the copy's misfits, the
// places where its wording isn't among the cheapest there. Its own wordings are left out, since
// they'd cost the same anywhere. It stops adding once it's past `limit`.
fn LoneCopy.cost_from(
  self,
  focus: Size,
  costs: Costs,
  places: [Place],
  weights: [Int],
  limit: Int = Int.max_value(),
) -> Int {
  var cost = @sway.get(focus) else 0
  for at, place in places {
    wording = place.shared_reading(@witness) else continue
    if not costs.is_cheapest(focus, at, wording) { cost += weights[at] }
    if cost > limit { break }
  }

  cost
}

// Has an item for each copy, which is none unless it's alone at a tip.
fn find_lone_copies(
  shape: Shape,
  places: [Place],
  weights: [Int],
  edit costs: Costs,
) -> List<LoneCopy?> {
  neighbors = shape.neighbors()
  sources = List.filled_by(shape.homes.size, witness => shape.joining_point(witness))
  var found = List<LoneCopy?>.filled(shape.homes.size, none)
  costs.each_focus(shape, (focused, node) => {
    for witness, tip in shape.homes {
      if node != sources[witness] or node == tip { continue }
      var lone = LoneCopy { witness, source: node }
      for at, place in places {
        wording = place.shared_reading(witness) else continue
        focused.each_swayed(node, tip, at, neighbors, (other, with_copy, without) => {
          more_misfits = Int(without[wording] > 0) - Int(with_copy[wording] > 0)
          if more_misfits != 0 {
            lone.sway.get_or_insert(other, 0) += more_misfits * weights[at]
          }
        })
      }

      lone.present_cost = lone.cost_from(node, focused, places, weights)
      found[witness] = lone
    }
  })

  found
}
