part of fewest

// Why the wordings that are chosen are the cheapest.
//
// For any wordings at all, the number of changes is the sum of a `share` for each node. No choice
// gives a node a smaller share than `choose` does, whatever its parent has.

spec fn favors(objections: [Int], known: Size?, wording: Int) -> Bool {
  if known is some(own) { return wording == own }
  0 <= wording < objections.size and every count in objections { objections[wording] <= count }
}

spec fn objects(known: [Size?], table: [List<Int>], child: Int, wording: Int) -> Bool {
  0 <= child < known.size and child < table.size and not favors(table[child], known[child], wording)
}

// Counts the node's children, from `from` on, that don't favor a wording.
spec fn tally(
  parents: [Size],
  known: [Size?],
  table: [List<Int>],
  from: Int,
  node: Int,
  wording: Int,
) -> Int {
  decreases parents.size - from

  if not 0 <= from < parents.size { return 0 }
  Int(parents[from] == node and objects(known, table, from, wording))
    + tally(parents, known, table, from + 1, node, wording)
}

spec fn is_tally(
  parents: [Size],
  known: [Size?],
  choices: Int,
  table: [List<Int>],
  from: Int,
) -> Bool {
  table.size == parents.size
    and (every node in 0..table.size { table[node].size == choices })
    and every node in 0..table.size {
      every wording in 0..choices {
        table[node][wording] == tally(parents, known, table, from, node, wording)
      }
    }
}

// A node's share is its children's objections, and its own change, less its own objection, which is
// already in its parent's share.
spec fn share(objections: [Int], known: Size?, inherited: Size?, wording: Int) -> Int {
  (objections.get(wording) else 0)
    + if inherited is some(above) {
      Int(wording != above) - Int(not favors(objections, known, above))
    } else {
      0
    }
}

spec fn is_good_choice(objections: [Int], known: Size?, inherited: Size?, wording: Int) -> Bool {
  0 <= wording < objections.size
    and if known is some(own) {
      wording == own
    } else {
      every count in objections { share(objections, known, inherited, wording) <= count }
    }
}

// The objections, from children at `from` or later, to the wordings of the first `end` nodes.
spec fn received(
  parents: [Size],
  known: [Size?],
  table: [List<Int>],
  wordings: [Size],
  from: Int,
  end: Int,
) -> Int {
  if not 0 < end <= wordings.size { return 0 }
  received(parents, known, table, wordings, from, end - 1)
    + tally(parents, known, table, from, end - 1, wordings[end - 1])
}

// The objections that the first `end` nodes have to their parents' wordings.
spec fn made(
  parents: [Size],
  known: [Size?],
  table: [List<Int>],
  wordings: [Size],
  end: Int,
) -> Int {
  if end <= 1 { return 0 }
  made(parents, known, table, wordings, end - 1) + Int(
    inherited_by(parents, wordings, end - 1) is some(above)
      and objects(known, table, end - 1, above)
  )
}

proof fn received_from_one(
  parents: [Size],
  known: [Size?],
  table: [List<Int>],
  wordings: [Size],
  from: Int,
  end: Int,
) {
  require 1 <= from <= parents.size, 0 <= end <= wordings.size

  claim received(parents, known, table, wordings, from, end)
    == if from == parents.size {
      0
    } else {
      received(parents, known, table, wordings, from + 1, end)
        + Int(parents[from] < end and objects(known, table, from, wordings[parents[from]]))
    }

  if end > 0 {
    received_from_one(parents, known, table, wordings, from, end - 1)
  }
}

// Each objection is made once and received once.
proof fn objections_balance(
  parents: [Size],
  known: [Size?],
  table: [List<Int>],
  wordings: [Size],
  from: Int,
) {
  require is_tree(parents), wordings.size == parents.size, 1 <= from <= parents.size
  decreases parents.size - from

  claim made(parents, known, table, wordings, from)
      + received(parents, known, table, wordings, from, parents.size)
    == made(parents, known, table, wordings, parents.size)

  received_from_one(parents, known, table, wordings, from, parents.size)
  if from < parents.size {
    objections_balance(parents, known, table, wordings, from + 1)
  }
}

// The sum of the first `end` nodes' shares.
spec fn shares(
  parents: [Size],
  known: [Size?],
  table: [List<Int>],
  wordings: [Size],
  end: Int,
) -> Int {
  received(parents, known, table, wordings, 1, end)
    + changes(parents, wordings, end)
    - made(parents, known, table, wordings, end)
}

spec fn are_good_choices(
  parents: [Size],
  known: [Size?],
  table: [List<Int>],
  chosen: [Size],
) -> Bool {
  known.size == chosen.size and table.size == chosen.size and every i in 0..chosen.size {
    is_good_choice(table[i], known[i], inherited_by(parents, chosen, i), chosen[i])
  }
}

proof fn good_choices_have_least_shares(
  parents: [Size],
  known: [Size?],
  choices: Int,
  table: [List<Int>],
  chosen: [Size],
  other: [Size],
  end: Int,
) {
  require known.size == parents.size, is_tree(parents), is_tally(parents, known, choices, table, 1)
  require is_allowed(chosen, known, choices), is_allowed(other, known, choices)
  require are_good_choices(parents, known, table, chosen), 0 <= end <= parents.size

  claim shares(parents, known, table, chosen, end) <= shares(parents, known, table, other, end)
  claim shares(parents, known, table, chosen, end) < shares(parents, known, table, other, end)
    or every i in 0..end {
      is_good_choice(table[i], known[i], inherited_by(parents, other, i), other[i])
    }

  if end > 0 {
    node = end - 1
    good_choices_have_least_shares(parents, known, choices, table, chosen, other, node)
  }
}

proof fn good_choices_are_cheapest(
  parents: [Size],
  known: [Size?],
  choices: Int,
  table: [List<Int>],
  chosen: [Size],
  other: [Size],
) {
  require known.size == parents.size, is_tree(parents), is_tally(parents, known, choices, table, 1)
  require is_allowed(chosen, known, choices), are_good_choices(parents, known, table, chosen)

  claim if is_allowed(other, known, choices) {
    changes(parents, chosen, parents.size) <= changes(parents, other, parents.size)
  }

  claim if is_allowed(other, known, choices) {
    changes(parents, chosen, parents.size) < changes(parents, other, parents.size)
      or are_good_choices(parents, known, table, other)
  }

  if parents.size > 0 and is_allowed(other, known, choices) {
    good_choices_have_least_shares(parents, known, choices, table, chosen, other, parents.size)
    objections_balance(parents, known, table, chosen, 1)
    objections_balance(parents, known, table, other, 1)
  }
}

// The converse: a choice that isn't good has a larger share, so it can't be among the cheapest.

spec fn a_good_choice(objections: [Int], known: Size?, inherited: Size?) -> Size {
  claim if (known else 0) < objections.size <= 1 << 56 {
    is_good_choice(objections, known, inherited, result)
  }

  if known is some(own) { return own }
  if inherited is some(above) and favors(objections, known, above) { return above }
  Size.of(first_least(objections, objections.size)) else 0
}

spec fn first_least(counts: [Int], end: Int) -> Int {
  claim if 0 < end <= counts.size {
    0 <= result < end and every i in 0..end { counts[result] <= counts[i] }
  }

  if not 1 < end <= counts.size { return 0 }
  best = first_least(counts, end - 1)
  if counts[end - 1] < counts[best] { end - 1 } else { best }
}

// `chosen` has good choices for the first nodes. This completes it, to compare the others with.
proof fn cheapest_choices_are_good(
  parents: [Size],
  known: [Size?],
  choices: Size,
  table: [List<Int>],
  chosen: [Size],
) {
  require known.size == parents.size, is_tree(parents), is_tally(parents, known, choices, table, 1)
  require every wording in known { (wording else 0) < choices }
  require chosen.size <= parents.size
  require every i, wording in chosen {
    is_good_choice(table[i], known[i], inherited_by(parents, chosen, i), wording)
  }

  decreases parents.size - chosen.size

  claim every other: [Size] {
    if is_cheapest(parents, known, choices, other) {
      are_good_choices(parents, known, table, other)
    }
  }

  node = chosen.size
  if node < parents.size {
    next = a_good_choice(table[node], known[node], inherited_by(parents, chosen, node))
    cheapest_choices_are_good(parents, known, choices, table, chosen + [next])
  } else {
    prove every other: [Size] {
      if is_cheapest(parents, known, choices, other) {
        are_good_choices(parents, known, table, other)
      }
    } by {
      good_choices_are_cheapest(parents, known, choices, table, chosen, other)
    }
  }
}

// Says that every cheapest choice gives a node one of the wordings that are marked possible.
spec fn covers(parents: [Size], known: [Size?], choices: Int, node: Int, possible: [Bool]) -> Bool {
  every wordings: [Size] {
    if is_cheapest(parents, known, choices, wordings) {
      0 <= node < wordings.size and wordings[node] < possible.size and possible[wordings[node]]
    }
  }
}
