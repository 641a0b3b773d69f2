type Wording = Int where 0 <= it < 3

fn count_changes(parents: [Size], wordings: [Size]) -> Int {
  List
    .filled_by(parents.size, node => node)
    .count(node => wordings[node] != wordings[parents[node]])
}

fn nth_wordings(known: [Size?], attempt: Int) -> List<Size> {
  List<Size>.filled_by(known.size, node => known[node] else (attempt / 3.pow(node) % 3))
}

fn fewest_by_trying_all(parents: [Size], known: [Size?]) -> Int {
  var fewest = parents.size
  for attempt in 0..3.pow(parents.size) {
    fewest = min(fewest, count_changes(parents, nth_wordings(known, attempt)))
  }

  fewest
}

test "no wordings are cheaper" (nodes: [(u8, Wording?); 7]) {
  parents = List<Size>.filled_by(7, node => Int(nodes[node].0) % max(node, 1))
  known = List<Size?>.filled_by(7, node => nodes[node].1)
  chosen = cheapest_wordings(parents, known, 3)
  for node, wording in known { expect wording is none or wording == chosen[node] }
  expect count_changes(parents, chosen) == fewest_by_trying_all(parents, known)
}

test "a fork of many branches follows the most of them" {
  expect cheapest_wordings([0, 0, 0, 0, 0], [none, 0, 2, 2, 1], 3) == [2, 0, 2, 2, 1]
}

test "in a tie, a node follows its parent" {
  expect cheapest_wordings([0, 0, 1], [1, none, 0], 2) == [1, 1, 0]
}

test "a change is forced just where all the cheapest wordings have one" (
  nodes: [(u8, Wording?); 6],
) {
  parents = List<Size>.filled_by(6, node => Int(nodes[node].0) % max(node, 1))
  known = List<Size?>.filled_by(6, node => nodes[node].1)
  fewest = fewest_by_trying_all(parents, known)
  cheapest = List
    .filled_by(3.pow(6), attempt => nth_wordings(known, attempt))
    .filter(wordings => count_changes(parents, wordings) == fewest)
  expect find_forced(parents, known, 3)
    == List.filled_by(6, node => cheapest.all(it => it[node] != it[parents[node]]))
}
