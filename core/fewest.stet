// Finds the wordings that need the fewest changes at one place, on a tree of any shape.
//
// The tree is a list of parents, in which node 0 is the top and each other node comes after its
// parent. Which node is on top makes no difference to the number of changes.

// Returns a wording for each node, out of `0..choices`, that keeps those that are known.
//
// In a tie, a node follows its parent, or else takes the lowest number. So a change comes as late
// as it can, and isn't passed on to copies that have a gap there.
pub fn cheapest_wordings(parents: [Size], known: [Size?], choices: Size) -> List<Size> {
  require known.size == parents.size, choices > 0

  objections = count_objections(parents, known, choices)
  var chosen = List<Size>()
  for node in 0..parents.size {
    inherited = if node > 0 { some(chosen[parents[node]]) } else { none }
    chosen.push(choose(objections[node], known[node], inherited))
  }

  chosen
}

// Counts, for each node and wording, the children that don't favor that wording. Each would cost
// exactly one more change, either on its branch or below it.
fn count_objections(parents: [Size], known: [Size?], choices: Size) -> List<List<Int>> {
  var objections = List.filled(parents.size, List.filled(choices, 0))
  for node in reverse 1..parents.size {
    favored = favorites(objections[node], known[node])
    add_objections(edit objections[parents[node]], favored)
  }

  objections
}

// A node favors the wordings that are cheapest for itself and all that's below it.
fn favorites(objections: [Int], known: Size?) -> List<Bool> {
  if known is some(wording) {
    return List.filled_by(objections.size, other => other == wording)
  }

  fewest = objections[least_opposed(objections)]
  objections.map(count => count == fewest)
}

fn add_objections(edit objections: List<Int>, favored: [Bool]) {
  for wording, is_favored in favored {
    if not is_favored { objections[wording] += 1 }
  }
}

fn choose(objections: [Int], known: Size?, inherited: Size?) -> Size {
  if known is some(wording) { return wording }
  best = least_opposed(objections)

  // Following the parent saves a change, which pays for one more objection.
  if inherited is some(wording) and objections[wording] - 1 <= objections[best] { return wording }
  best
}

fn least_opposed(objections: [Int]) -> Size {
  objections.find_min_by(count => count) else panic("there's a wording to choose")
}
