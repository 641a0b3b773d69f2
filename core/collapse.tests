import ./samples { collated }

// A and B are on one side of the inner branch, and C and D on the other.
const two_pairs = Shape { parents: [0, 0, 0, 0, 3, 3], homes: [1, 2, 4, 5] }

fn collapsed(rows: [Str]) -> Shape { collapse(two_pairs, collated(rows).places) }

test "branches that each have a change all stay" {
  expect collapsed(["A xbaaa", "B xabaa", "C yaaba", "D yaaab"]) == two_pairs
}

test "an inner branch with no change goes" {
  expect collapsed(["A baaa", "B abaa", "C aaba", "D aaab"])
    == Shape { parents: [0, 0, 0, 0, 0], homes: [1, 2, 3, 4] }
}

test "a copy with no change of its own stands at the fork" {
  expect collapsed(["A xa", "B xa", "C ya", "D yb"])
    == Shape { parents: [0, 0, 1], homes: [0, 0, 1, 2] }
}

test "a gap doesn't share its neighbor's change" {
  expect collapsed(["A x", "B x", "C y", "D ?"]) == Shape { parents: [0, 0], homes: [0, 0, 1, 0] }
}

test "of two branches that could each hold the only change, one stays" {
  expect collapsed(["A x", "B ?", "C ?", "D y"]).parents.size == 2
}
