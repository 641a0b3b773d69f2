type Wording = Int where 0 <= it < 3

fn count_changes(parents: [Size], wordings: [Size]) -> Int {
  List
    .filled_by(parents.size, node => node)
    .count(node => wordings[node] != wordings[parents[node]])
}

fn fewest_by_trying_all(parents: [Size], known: [Size?]) -> Int {
  var fewest = parents.size
  for attempt in 0..3.pow(parents.size) {
    wordings =
      List<Size>.filled_by(parents.size, node => known[node] else (attempt / 3.pow(node) % 3))
    fewest = min(fewest, count_changes(parents, wordings))
  }

  fewest
}

test "no wordings are cheaper" (nodes: [(u8, Wording?); 7]) {
  parents = List<Size>.filled_by(7, node => Int(nodes[node].0) % max(node, 1))
  known = List<Size?>.filled_by(7, node => nodes[node].1)
  chosen = cheapest_wordings(parents, known, 3)
  for node, wording in known { expect wording is none or wording == chosen[node] }
  expect count_changes(parents, chosen) == fewest_by_trying_all(parents, known)
}

test "a fork of many branches follows the most of them" {
  expect cheapest_wordings([0, 0, 0, 0, 0], [none, 0, 2, 2, 1], 3) == [2, 0, 2, 2, 1]
}

test "in a tie, a node follows its parent" {
  expect cheapest_wordings([0, 0, 1], [1, none, 0], 2) == [1, 1, 0]
}
