// A tree whose nodes may have any number of branches, and may hold any number of copies.

part proofs/shape

import ./fewest { is_tree }

// Node 0 is on top, and is its own parent. The nodes are in depth-first order, so each is followed
// by all that are below it.
pub data Shape {
  parents: List<Size>,
  // The node that each copy stands at.
  homes: List<Size>,
}

pub spec fn Shape.is_tree_of(self, copies: Int) -> Bool {
  @parents.size > 0
    and is_tree(@parents)
    and @homes.size == copies
    and every home in @homes { home < @parents.size }
}

// Says that no other copy stands with this one.
pub spec fn Shape.is_alone(self, witness: Int) -> Bool {
  0 <= witness < @homes.size
    and every other, home in @homes { other == witness or home != @homes[witness] }
}

// Says that the top is where a copy meets the others.
pub spec fn Shape.joins_at_top(self, witness: Int) -> Bool {
  if not (0 <= witness < @homes.size and @homes[witness] < @parents.size) { return false }
  home = @homes[witness]
  if home == 0 {
    return not @is_alone(witness) or @parents[1..].count(parent => parent == 0) != 1
  }

  @is_alone(witness)
    and @parents[home] == 0
    and every node in 1..@parents.size { @parents[node] != home }
}

// Hangs a tree from the node `top`, and numbers its nodes afresh.
pub fn hang(neighbors: [List<Size>], homes: [Size], top: Size) -> Shape {
  claim result.is_tree_of(homes.size)
  claim is_hung(result, neighbors, homes, top)

  var parents = List<Size>(), numbers = List<Size?>.filled(neighbors.size, none)
  var waiting: List<(Size, Size)> = [(top, 0)]
  spec var visited: List<Size> = []
  while waiting.pop() is some((node, parent)) {
    invariant is_walk(neighbors, top, visited, parents, waiting)
    invariant is_numbering(numbers, visited, top)

    number = parents.size
    numbers[node] = number
    parents.push(parent)
    spec visited = visited + [node]
    spec from_top = waiting.count(it => it.1 == 0)
    for i, neighbor in reverse neighbors[node] {
      invariant are_next(neighbors, visited, waiting, top)
      invariant if number > 0 {
        waiting.count(it => it.1 == 0) == from_top
      } else {
        neighbors[node].has(top) or waiting.count(it => it.1 == 0) == neighbors[node].size - i
      }

      if numbers[neighbor] is none { waiting.push((neighbor, number)) }
    }
  }

  Shape { parents, homes: homes.map(node => numbers[node] else panic("the tree is connected")) }
}

pub fn Shape.neighbors(self) -> List<List<Size>> {
  claim are_mutual(result)
  claim if is_tree(@parents) {
    every node, others in result { not others.has(node) }
  }

  var neighbors = List.filled(@parents.size, List<Size>())
  for node in 1..@parents.size {
    neighbors[node].push(@parents[node])
    neighbors[@parents[node]].push(node)
  }

  neighbors
}

// Says that a node's wording is only known if a copy there has it.
pub spec fn Shape.knows_only(self, known: [Size?], readings: [Size?]) -> Bool {
  known.size == @parents.size and readings.size == @homes.size and every node, wording in known {
    wording is none or any i, home in @homes { home == node and readings[i] == wording }
  }
}

// Turns each copy's reading at a place into the wording that's known for each node.
pub fn Shape.known_wordings(self, readings: [Size?]) -> List<Size?> {
  proved require @is_tree_of(readings.size)

  claim every i, reading in readings { reading is none or result[@homes[i]] == reading }
  claim @knows_only(result, readings)

  var known = List<Size?>.filled(@parents.size, none)
  for witness, reading in readings {
    wording = reading else continue
    home = @homes[witness]
    if known[home] is some(other) and other != wording { panic("copies at one node agree") }
    known[home] = wording
  }

  known
}

// A node with at most half of the copies beyond any one of its branches.
pub fn Shape.middle(self) -> Size {
  var below = List.filled(@parents.size, 0)
  for home in @homes { below[home] += 1 }
  for node in reverse 1..@parents.size {
    if below[node] * 2 > @homes.size { return node }
    below[@parents[node]] += below[node]
  }

  0
}

pub fn Shape.hung_from(self, top: Size) -> Shape { hang(@neighbors(), @homes, top) }

// Hangs the tree from the node at which a copy meets the others.
pub fn Shape.hung_beside(self, witness: Size) -> Shape {
  proved require is_tree(@parents)

  claim result.is_tree_of(@homes.size) and result.joins_at_top(witness)

  @hung_from(@joining_point(witness))
}

// The node at which a copy meets the others. That's its own, unless it's alone at a tip.
pub fn Shape.joining_point(self, witness: Size) -> Size {
  home = @homes[witness]
  neighbors = @neighbors()[home]
  if neighbors.size == 1 and @homes.count(other => other == home) == 1 {
    neighbors[0]
  } else {
    home
  }
}
