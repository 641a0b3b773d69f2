// Finds the wordings that need the fewest changes at one place, on a tree of any shape.
//
// The tree is a list of parents, in which node 0 is the top and each other node comes after its
// parent. Which node is on top makes no difference to the number of changes.

part proofs/fewest

pub spec fn is_tree(parents: [Size]) -> Bool {
  every node in 1..parents.size { parents[node] < node }
}

// Says that each node has one of the wordings `0..choices`, and that the known ones are kept.
pub spec fn is_allowed(wordings: [Size], known: [Size?], choices: Int) -> Bool {
  wordings.size == known.size and every node in 0..known.size {
    wordings[node] < choices and (known[node] is none or known[node] == wordings[node])
  }
}

// Counts the nodes, among the first `end`, whose wording isn't their parent's.
pub spec fn changes(parents: [Size], wordings: [Size], end: Int) -> Int {
  if end <= 1 { return 0 }
  changes(parents, wordings, end - 1)
    + Int(wordings.get(end - 1) != inherited_by(parents, wordings, end - 1))
}

spec fn inherited_by(parents: [Size], wordings: [Size], node: Int) -> Size? {
  if 0 < node < parents.size { wordings.get(parents[node]) } else { none }
}

pub spec fn is_cheapest(parents: [Size], known: [Size?], choices: Int, wordings: [Size]) -> Bool {
  is_allowed(wordings, known, choices) and every other: [Size] {
    if is_allowed(other, known, choices) {
      changes(parents, wordings, parents.size) <= changes(parents, other, parents.size)
    }
  }
}

// Says that a node differs from its parent in every choice that needs the fewest changes.
pub spec fn must_change(parents: [Size], known: [Size?], choices: Int, node: Int) -> Bool {
  every wordings: [Size] {
    if is_cheapest(parents, known, choices, wordings) {
      0 < node < parents.size and wordings.get(node) != wordings.get(parents[node])
    }
  }
}

// Returns a wording for each node, out of `0..choices`, that keeps those that are known.
//
// In a tie, a node follows its parent, or else takes the lowest number. So a change comes as late
// as it can, and isn't passed on to copies that have a gap there.
pub fn cheapest_wordings(parents: [Size], known: [Size?], choices: Size) -> List<Size> {
  require known.size == parents.size, choices > 0
  require every node in 1..parents.size { parents[node] < node }
  require every wording in known { (wording else 0) < choices }

  claim is_allowed(result, known, choices)
  claim every other: [Size] {
    if is_allowed(other, known, choices) {
      changes(parents, result, parents.size) <= changes(parents, other, parents.size)
    }
  }

  objections = count_objections(parents, known, choices)
  var chosen = List<Size>()
  for node in 0..parents.size {
    inherited = if node > 0 { some(chosen[parents[node]]) } else { none }
    chosen.push(choose(objections[node], known[node], inherited))
  }

  prove every other: [Size] {
    if is_allowed(other, known, choices) {
      changes(parents, chosen, parents.size) <= changes(parents, other, parents.size)
    }
  } by {
    good_choices_are_cheapest(parents, known, choices, objections, chosen, other)
  }

  chosen
}

// Says, for each node, whether its branch can't do without a change here.
pub fn find_forced(parents: [Size], known: [Size?], choices: Size) -> List<Bool> {
  require known.size == parents.size, choices > 0
  require every node in 1..parents.size { parents[node] < node }
  require every wording in known { (wording else 0) < choices }

  claim result.size == parents.size
  claim every node, is_forced in result {
    if is_forced { must_change(parents, known, choices, node) }
  }

  objections = count_objections(parents, known, choices)
  proof cheapest_choices_are_good(parents, known, choices, objections, [])

  var possible = List<List<Bool>>(), forced = List<Bool>()
  for node in 0..parents.size {
    invariant possible.size == node and forced.size == node
    invariant every done, row in possible {
      row.size == choices and covers(parents, known, choices, done, row)
    }

    (own, may_follow) = if node == 0 {
      (favorites(objections[0], known[0]), true)
    } else {
      possible_below(possible[parents[node]], objections[node], known[node])
    }

    possible.push(own)
    forced.push(not may_follow)
  }

  forced
}

// Given the wordings that a node's parent may have, returns those that it may have, and whether the
// two may have the same.
fn possible_below(above: [Bool], objections: [Int], known: Size?) -> (List<Bool>, Bool) {
  proved require above.size == objections.size

  claim result.0.size == above.size
  claim every inherited in 0..above.size {
    every wording in 0..above.size {
      if above[inherited] and is_good_choice(objections, known, inherited, wording) {
        result.0[wording] and (result.1 or wording != inherited)
      }
    }
  }

  favored = favorites(objections, known)
  least = objections[least_opposed(objections)]
  kept = List.filled_by(above.size, wording => {
    above[wording] and (favored[wording] or known is none and objections[wording] - 1 <= least)
  })

  var may_change = false
  for wording, is_possible in above {
    if is_possible and not favored[wording] { may_change = true }
  }

  (
    List.filled_by(above.size, wording => kept[wording] or may_change and favored[wording]),
    kept.has(true),
  )
}

// Counts, for each node and wording, the children that don't favor that wording. Each would cost
// exactly one more change, either on its branch or below it.
fn count_objections(parents: [Size], known: [Size?], choices: Size) -> List<List<Int>> {
  proved require known.size == parents.size and is_tree(parents) and choices > 0

  claim is_tally(parents, known, choices, result, 1)

  var objections = List.filled(parents.size, List.filled(choices, 0))
  for node in reverse 1..parents.size {
    invariant is_tally(parents, known, choices, objections, max(node, 1))

    favored = favorites(objections[node], known[node])
    add_objections(edit objections[parents[node]], favored)
  }

  objections
}

// A node favors the wordings that are cheapest for itself and all that's below it.
fn favorites(objections: [Int], known: Size?) -> List<Bool> {
  claim result.size == objections.size
  claim every wording in 0..result.size { result[wording] == favors(objections, known, wording) }

  if known is some(wording) {
    return List.filled_by(objections.size, other => other == wording)
  }

  fewest = objections[least_opposed(objections)]
  objections.map(count => count == fewest)
}

fn add_objections(edit objections: List<Int>, favored: [Bool]) {
  proved require favored.size == objections.size

  claim objections.size == favored.size
  claim every i in 0..favored.size { objections[i] == (old objections)[i] + Int(not favored[i]) }

  for wording, is_favored in favored {
    if not is_favored { objections[wording] += 1 }
  }
}

fn choose(objections: [Int], known: Size?, inherited: Size?) -> Size {
  proved require (known else 0) < objections.size

  claim is_good_choice(objections, known, inherited, result)

  if known is some(wording) { return wording }
  best = least_opposed(objections)

  // Following the parent saves a change, which pays for one more objection.
  if inherited is some(wording) and objections[wording] - 1 <= objections[best] { return wording }
  best
}

fn least_opposed(objections: [Int]) -> Size {
  claim result < objections.size and every count in objections { objections[result] <= count }

  objections.find_min_by(count => count) else panic("there's a wording to choose")
}
