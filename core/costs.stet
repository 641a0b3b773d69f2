// Works out what each wording would cost at each node, for all places at once.
import ./collation { Place }
import ./shape { Shape }

// Each node has a row, with a cost for every wording of every place. Only the differences between
// the costs of one place matter.
//
// One node is the focus. Its row counts the whole tree, and every other row counts only what lies
// beyond that node, as seen from the focus. Moving the focus along a branch changes just two rows.
pub type Costs {
  // Place i has the items `starts[i]..starts[i + 1]` of a row.
  starts: List<Size>,
  rows: List<List<Int>>,
}

// The focus starts at node 0.
pub fn Costs.new(shape: Shape, places: [Place]) -> Costs {
  var starts: List<Size> = [0]
  for at, place in places { starts.push(starts[at] + place.wordings.size) }
  var costs = Costs {
    rows: List.filled(shape.parents.size, List.filled(starts[places.size], 0)),
    starts,
  }

  // Overruling a copy costs more than a change on every branch would, so it's never chosen.
  forbidden = shape.parents.size + 1
  for witness, home in shape.homes {
    edit row = costs.rows[home]
    for at, place in places {
      reading = place.readings[witness] else continue
      for wording in 0..place.wordings.size {
        if wording != reading { row[costs.starts[at] + wording] += forbidden }
      }
    }
  }

  for node in reverse 1..shape.parents.size { costs.count_in(shape.parents[node], node, 1) }
  costs
}

// Adds to a node's row what its neighbor's side of the tree would cost, or with a sign of -1, takes
// that out again.
fn Costs.count_in(edit self, node: Size, neighbor: Size, sign: Int) {
  @rows.edit_two(node, neighbor, (row, beyond) => {
    for at in 1..@starts.size {
      (start, end) = (@starts[at - 1], @starts[at])
      least = beyond[start..end].min() else continue
      for i in start..end { row[i] += sign * Int(beyond[i] > least) }
    }
  })
}

pub fn Costs.move_focus(edit self, focus: Size, neighbor: Size) {
  @count_in(focus, neighbor, -1)
  @count_in(neighbor, focus, 1)
}

// Makes each node the focus in turn. The focus starts and ends at node 0.
pub fn Costs.each_focus(edit self, shape: Shape, visit: fn(Costs, Size)) {
  visit(self, 0)
  for node in 1..shape.parents.size {
    @move_focus(shape.parents[node], node)
    visit(self, node)

    var focus: Size = node
    while focus != (shape.parents.get(node + 1) else 0) {
      @move_focus(focus, shape.parents[focus])
      focus = shape.parents[focus]
    }
  }
}

// Makes the neighbor part of the focus, by collapsing the branch between them.
pub fn Costs.absorb(edit self, focus: Size, neighbor: Size) {
  @count_in(focus, neighbor, -1)
  for i, cost in replace(edit @rows[neighbor], []) { @rows[focus][i] += cost }
}

// The wordings that the focus can have at a place, if the tree is to need the fewest changes.
pub fn Costs.cheapest(self, focus: Size, at: Size) -> List<Size> {
  costs = @at_place(focus, at)
  least = costs.min() else return []
  List<Size>.filled_by(costs.size, wording => wording).filter(wording => costs[wording] == least)
}

pub fn Costs.is_cheapest(self, focus: Size, at: Size, wording: Size) -> Bool {
  costs = @at_place(focus, at)
  costs.all(cost => cost >= costs[wording])
}

// The places at which the focus and its neighbor differ however the ancestors are worded, as long
// as that takes the fewest changes.
pub fn Costs.forced_changes(self, focus: Size, neighbor: Size) -> List<Size> {
  var places = List<Size>()
  for at in 0..@starts.size - 1 {
    if must_differ(@at_place(focus, at), @at_place(neighbor, at)) { places.push(at) }
  }

  places
}

// Visits each node whose costs at a place would change if a tip beside the focus were taken off.
// `visit` gets the node, and its margins for the whole tree, with the tip and without.
pub fn Costs.each_swayed(
  self,
  focus: Size,
  tip: Size,
  at: Size,
  neighbors: [List<Size>],
  visit: fn(Size, [Int], [Int]),
) {
  (whole, own) = (@at_place(focus, at), @at_place(tip, at))
  var waiting: List<(Size, Size, List<Int>, List<Int>)> = [
    (tip, focus, margins(whole), margins(counted_in(whole, own, -1))),
  ]
  while waiting.pop() is some((from, node, before, after)) {
    if before == after { continue }
    visit(node, before, after)
    for next in neighbors[node] {
      if next == from { continue }
      beyond = @at_place(next, at)
      waiting.push((node, next, passed_on(before, beyond), passed_on(after, beyond)))
    }
  }
}

// Does what `move_focus` does, for one place. Returns the neighbor's margins.
fn passed_on(whole: [Int], beyond: [Int]) -> List<Int> {
  margins(counted_in(beyond, counted_in(whole, beyond, -1), 1))
}

// Does what `count_in` does, for one place. Returns the new costs.
fn counted_in(costs: [Int], beyond: [Int], sign: Int) -> List<Int> {
  least = beyond.min() else return []
  List.filled_by(costs.size, i => costs[i] + sign * Int(beyond[i] > least))
}

// How much more than the cheapest each wording costs. A neighbor's side only shifts a cost by 1, so
// every margin from 2 up acts as 2.
fn margins(take costs: List<Int>) -> List<Int> {
  least = costs.min() else return []
  for edit cost in costs { cost = min(cost - least, 2) }
  costs
}

fn Costs.at_place(self, node: Size, at: Size) -> [Int] { @rows[node][@starts[at]..@starts[at + 1]] }

fn must_differ(whole: [Int], beyond: [Int]) -> Bool {
  least = whole.min() else return false
  least_beyond = beyond.min() else return false

  // The focus's row already allows one change for a wording that the neighbor doesn't favor.
  for wording, cost in whole {
    if cost == least and beyond[wording] <= least_beyond + 1 { return false }
  }

  true
}
