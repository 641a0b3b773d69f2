part of shape

// What `hang` keeps true as it walks. `visited` has the old number of each node that it has
// reached.

spec fn is_beside(neighbors: [List<Size>], node: Int, other: Size) -> Bool {
  0 <= node < neighbors.size and neighbors[node].has(other)
}

spec fn are_mutual(neighbors: [List<Size>]) -> Bool {
  every a: Size {
    every b: Size { is_beside(neighbors, a, b) == is_beside(neighbors, b, a) }
  }
}

// Says that `numbers` leads back through `visited`, and that the top comes first, and only first.
spec fn is_numbering(numbers: [Size?], visited: [Size], top: Size) -> Bool {
  (every node, number in numbers {
    if number is some(new) { new < visited.size and visited[new] == node }
  })
    and (every new, node in visited { (node == top) == (new == 0) })
    and (visited.is_empty() or top < numbers.size and numbers[top] == 0)
}

spec fn are_links(neighbors: [List<Size>], visited: [Size], parents: [Size]) -> Bool {
  visited.size == parents.size and every new in 1..parents.size {
    parents[new] < new and is_beside(neighbors, visited[parents[new]], visited[new])
  }
}

spec fn are_next(
  neighbors: [List<Size>],
  visited: [Size],
  waiting: [(Size, Size)],
  top: Size,
) -> Bool {
  every next in waiting {
    next.0 != top and next.1 < visited.size and is_beside(neighbors, visited[next.1], next.0)
  }
}

// Says that each step taken or waiting follows a branch, and that each of the top's has one.
spec fn is_walk(
  neighbors: [List<Size>],
  top: Size,
  visited: [Size],
  parents: [Size],
  waiting: [(Size, Size)],
) -> Bool {
  if parents.is_empty() { return visited.is_empty() and waiting == [(top, 0)] }
  from_top = parents[1..].count(it => it == 0) + waiting.count(it => it.1 == 0)
  are_links(neighbors, visited, parents)
    and are_next(neighbors, visited, waiting, top)
    and top < neighbors.size
    and (neighbors[top].has(top) or from_top == neighbors[top].size)
}

// Says that the same copies stand together, that the top has all its branches, and that a tip
// beside the top is still one.
spec fn is_hung(shape: Shape, neighbors: [List<Size>], homes: [Size], top: Size) -> Bool {
  shape.is_tree_of(homes.size)
    and (every i, home in homes { (shape.homes[i] == 0) == (home == top) })
    and (every i, a in homes {
      every j, b in homes { (shape.homes[i] == shape.homes[j]) == (a == b) }
    })
    and top < neighbors.size
    and (neighbors[top].has(top) or shape.parents[1..].count(it => it == 0) == neighbors[top].size)
    and every i, home in homes {
      if are_mutual(neighbors)
          and home != top
          and home < neighbors.size
          and neighbors[home] == [top] {
        shape.parents[shape.homes[i]] == 0
          and every node in 1..shape.parents.size { shape.parents[node] != shape.homes[i] }
      }
    }
}
