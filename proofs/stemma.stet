part of stemma

// Carries what's proved of the numbered copies over to the copies as the caller gave them.
//
// The count is the fewest for three reasons. Any texts at a place can be numbered without adding a
// change, so the cheapest numbers give the cheapest texts. The changes that the branches list can
// be counted place by place instead. And a total is least when each of its parts is. The cost is
// the least for the same reasons.

// Says that the versions name the first `end` copies, each at its home, and no others.
spec fn lists_copies(versions: [Version], shape: Shape, collation: Collation, end: Int) -> Bool {
  end <= shape.homes.size
    and end <= collation.names.size
    and (every number in 0..end {
      shape.homes[number] < versions.size
        and versions[shape.homes[number]].copies.has(collation.names[number])
    })
    and every node, version in versions {
      version.copies.all_distinct(name => name) and every name in version.copies {
        any number in 0..end {
          collation.names[number] == name and shape.homes[number] == node
        }
      }
    }
}

spec fn differ_only_at(after: [Version], before: [Version], at: Int) -> Bool {
  after.size == before.size and every node in 0..after.size {
    after[node].copies == before[node].copies
      and after[node].wording.size == before[node].wording.size
      and every other in 0..after[node].wording.size {
        other == at or after[node].wording[other] == before[node].wording[other]
      }
  }
}

// Says that some copy has wording at a place, but none that stands at this node.
spec fn is_unread(shape: Shape, place: Place, node: Int) -> Bool {
  not place.wordings.is_empty() and every number, reading in place.readings {
    reading is none or shape.homes.get(number) != node
  }
}

// Says that a place was added to the supplied ones wherever it belongs, in the first `end`
// versions.
spec fn notes_gaps(
  after: [Version],
  before: [Version],
  shape: Shape,
  place: Place,
  at: Size,
  end: Int,
) -> Bool {
  after.size == before.size and every node in 0..after.size {
    if node < end and not before[node].copies.is_empty() and is_unread(shape, place, node) {
      after[node].supplied == before[node].supplied + [at]
    } else {
      after[node].supplied == before[node].supplied
    }
  }
}

// Says that these are a node's supplied places before `end`, in rising order.
spec fn lists_gaps(
  supplied: [Size],
  shape: Shape,
  collation: Collation,
  node: Size,
  end: Int,
) -> Bool {
  end <= collation.places.size
    and (every i in 1..supplied.size { supplied[i - 1] < supplied[i] })
    and (every at in supplied { at < end })
    and every at in 0..end {
      supplied.has(at) == (shape.homes.has(node) and is_unread(shape, collation.places[at], node))
    }
}

// Each version's wording at one place.
spec fn column(versions: [Version], at: Int) -> [Text?] {
  opaque

  claim result.size == versions.size
  claim every node in 0..versions.size { result[node] == text_at(versions[node].wording, at) }

  versions.map(version => text_at(version.wording, at))
}

// Says that each copy's home has that copy's wording at a place.
spec fn keeps_readings(shape: Shape, place: Place, texts: [Text?]) -> Bool {
  texts.size == shape.parents.size
    and shape.homes.size == place.readings.size
    and every number in 0..shape.homes.size {
      if place.readings[number] is some(reading) {
        reading < place.wordings.size
          and text_at(texts, shape.homes[number]) == place.wordings[reading]
      }
    }
}

spec fn is_worded(shape: Shape, place: Place, texts: [Text?]) -> Bool {
  opaque

  are_cheapest_texts(shape, place, texts)
    and every text in texts { (text is none) == place.wordings.is_empty() }
}

spec fn are_cheapest_texts(shape: Shape, place: Place, texts: [Text?]) -> Bool {
  keeps_readings(shape, place, texts) and every other: [Text?] {
    if keeps_readings(shape, place, other) {
      text_changes(shape.parents, texts) <= text_changes(shape.parents, other)
    }
  }
}

// Says that a place changes on a node's branch, in all of its cheapest wordings.
spec fn supports(shape: Shape, place: Place, node: Int) -> Bool {
  every texts: [Text?] {
    if are_cheapest_texts(shape, place, texts) { is_changed(shape.parents, texts, node) }
  }
}

spec fn is_supported(shape: Shape, collation: Collation, node: Int) -> Bool {
  any place in collation.places { supports(shape, place, node) }
}

spec fn is_changed(parents: [Size], texts: [Text?], node: Int) -> Bool {
  0 <= node < parents.size and text_at(texts, parents[node]) != text_at(texts, node)
}

spec fn text_changes(parents: [Size], texts: [Text?]) -> Int {
  range_list(1, parents.size).count(node => is_changed(parents, texts, node))
}

// A text that no copy has becomes the commonest wording, which can only save changes.
spec fn number_of(place: Place, text: Text?) -> Size {
  place.wordings.find_where(wording => text == wording) else 0
}

proof fn no_texts_are_cheaper(
  shape: Shape,
  place: Place,
  known: [Size?],
  chosen: [Size],
  texts: [Text?],
  other: [Text?],
) {
  require shape.is_tree_of(place.readings.size),
    place.is_numbered(shape.homes.size),
    place.wordings.size > 0
  require shape.knows_only(known, place.readings), keeps_readings(shape, place, other)
  require is_allowed(chosen, known, place.wordings.size), texts.size == chosen.size
  require every node, number in chosen { texts[node] == place.wordings[number] }
  require every numbers: [Size] {
    if is_allowed(numbers, known, place.wordings.size) {
      fewest.changes(shape.parents, chosen, chosen.size)
        <= fewest.changes(shape.parents, numbers, chosen.size)
    }
  }

  claim text_changes(shape.parents, texts) <= text_changes(shape.parents, other)

  numbers = other.map(text => number_of(place, text))
  prove is_allowed(numbers, known, place.wordings.size)
  merging_adds_no_change(shape.parents, chosen, texts, chosen.size)
  merging_adds_no_change(shape.parents, numbers, other, chosen.size)
}

proof fn forced_in_text_too(shape: Shape, place: Place, known: [Size?]) {
  require shape.is_tree_of(place.readings.size), place.is_numbered(shape.homes.size)
  require place.wordings.size > 0, shape.knows_only(known, place.readings)
  require every i, reading in place.readings { reading is none or known[shape.homes[i]] == reading }

  claim every node in 0..shape.parents.size {
    if must_change(shape.parents, known, place.wordings.size, node) { supports(shape, place, node) }
  }

  prove every texts: [Text?] {
    if are_cheapest_texts(shape, place, texts) {
      every node in 0..shape.parents.size {
        if must_change(shape.parents, known, place.wordings.size, node) {
          is_changed(shape.parents, texts, node)
        }
      }
    }
  } by {
    cheapest_as_numbers_too(shape, place, known, texts)
  }
}

proof fn cheapest_as_numbers_too(shape: Shape, place: Place, known: [Size?], texts: [Text?]) {
  require shape.is_tree_of(place.readings.size), place.is_numbered(shape.homes.size)
  require place.wordings.size > 0, shape.knows_only(known, place.readings)
  require every i, reading in place.readings { reading is none or known[shape.homes[i]] == reading }
  require are_cheapest_texts(shape, place, texts)

  claim is_cheapest(
    shape.parents,
    known,
    place.wordings.size,
    texts.map(text => number_of(place, text)),
  )

  numbers = texts.map(text => number_of(place, text))
  merging_adds_no_change(shape.parents, numbers, texts, texts.size)
  prove every other: [Size] {
    if is_allowed(other, known, place.wordings.size) {
      text_changes(shape.parents, texts) <= fewest.changes(shape.parents, other, texts.size)
    }
  } by {
    other_texts = other.map(number => place.wordings.get(number))
    prove keeps_readings(shape, place, other_texts)
    merging_adds_no_change(shape.parents, other, other_texts, texts.size)
  }
}

// If the texts change only where the numbers do, they have no more changes, and the other way
// round.
proof fn merging_adds_no_change(parents: [Size], numbers: [Size], texts: [Text?], end: Int) {
  require is_tree(parents),
    numbers.size == parents.size,
    texts.size == parents.size,
    end <= parents.size

  claim if every node in 1..end {
    if is_changed(parents, texts, node) { numbers[node] != numbers[parents[node]] }
  } {
    range_list(1, end).count(node => is_changed(parents, texts, node))
      <= fewest.changes(parents, numbers, end)
  }

  claim if every node in 1..end {
    if numbers[node] != numbers[parents[node]] { is_changed(parents, texts, node) }
  } {
    fewest.changes(parents, numbers, end)
      <= range_list(1, end).count(node => is_changed(parents, texts, node))
  }

  if end > 1 { merging_adds_no_change(parents, numbers, texts, end - 1) }
}

spec fn follows(branches: [Branch], parents: [Size]) -> Bool {
  branches.size == parents.size - 1
    and every i, branch in branches { branch.from == parents[i + 1] and branch.to == i + 1 }
}

proof fn copies_keep_their_words(
  versions: [Version],
  shape: Shape,
  collation: Collation,
  witnesses: [Witness],
) {
  require collation.is_of(witnesses), lists_copies(versions, shape, collation, collation.names.size)
  require every version in versions { version.wording.size == collation.places.size }
  require every at, place in collation.places { is_worded(shape, place, column(versions, at)) }

  claim every version in versions { could_read(version, version.wording, witnesses) }
  claim every version in versions { has_only_common_gaps(version, witnesses) }
}

proof fn supplied_in_the_copies(
  versions: [Version],
  shape: Shape,
  collation: Collation,
  witnesses: [Witness],
) {
  require collation.is_of(witnesses), lists_copies(versions, shape, collation, collation.names.size)
  require shape.is_tree_of(collation.names.size)
  require every version in versions { version.wording.size == collation.places.size }
  require every at, place in collation.places { is_worded(shape, place, column(versions, at)) }
  require every node, version in versions {
    lists_gaps(version.supplied, shape, collation, node, collation.places.size)
  }

  claim every version in versions { lists_supplied(version, witnesses) }
}

// The first `listed` changes are all those before the place `end`.
proof fn differences_are_counted(
  branch: Branch,
  wordings: [List<Text?>],
  weights: [Int],
  listed: Int,
  end: Int,
) {
  require 0 <= listed <= branch.changes.size, end >= 0
  require every j in 0..listed {
    every i in 0..j { branch.changes[i].place < branch.changes[j].place }
  }

  require every i in 0..listed {
    branch.changes[i].place < end and differs(branch, wordings, branch.changes[i].place)
  }

  require every at in 0..end {
    if differs(branch, wordings, at) {
      any i in 0..listed { branch.changes[i].place == at }
    }
  }

  decreases end

  claim listed == range_list(0, end).count(at => differs(branch, wordings, at))
  claim total_weight(branch.changes[..listed], weights)
    == branch_cost(branch, wordings, weights, end)

  if end > 0 {
    differences_are_counted(
      branch,
      wordings,
      weights,
      listed - Int(differs(branch, wordings, end - 1)),
      end - 1,
    )
  }
}

proof fn changes_add_up(
  branches: [Branch],
  versions: [Version],
  witnesses: [Witness],
  weights: [Int],
  places: Int,
) {
  require every branch in branches { is_accurate(branch, versions) }
  require every version in versions {
    version.wording.size == places and has_only_common_gaps(version, witnesses)
  }

  claim branches.sum(branch => branch.changes.size)
    == changes_needed(branches, versions.map(it => it.wording), places)
  claim branches.sum(branch => total_weight(branch.changes, weights))
    == cost_needed(branches, versions.map(it => it.wording), weights, places)

  wordings = versions.map(it => it.wording)
  prove every branch in branches {
    branch.changes.size == range_list(0, places).count(at => differs(branch, wordings, at))
      and total_weight(branch.changes, weights) == branch_cost(branch, wordings, weights, places)
  } by {
    differences_are_counted(branch, wordings, weights, branch.changes.size, places)
  }
}

proof fn count_by_node(
  branches: [Branch],
  parents: [Size],
  wordings: [List<Text?>],
  texts: [Text?],
  at: Int,
  end: Int,
) {
  require follows(branches, parents), 0 <= end <= branches.size
  require texts.size == wordings.size,
    every node in 0..texts.size { texts[node] == text_at(wordings[node], at) }

  claim branches[..end].count(branch => differs(branch, wordings, at))
    == range_list(1, end + 1).count(node => is_changed(parents, texts, node))

  if end > 0 {
    count_by_node(branches, parents, wordings, texts, at, end - 1)
  }
}

spec fn changes_at(branches: [Branch], wordings: [List<Text?>], at: Int) -> Int {
  branches.count(branch => differs(branch, wordings, at))
}

// If no place is cheaper, then the total is only as cheap if each place is.
proof fn compare_totals(branches: [Branch], own: [List<Text?>], other: [List<Text?>], end: Int) {
  require every at in 0..end {
    changes_at(branches, own, at) <= changes_at(branches, other, at)
  }

  spec least = range_list(0, end).sum(at => changes_at(branches, own, at))
  spec total = range_list(0, end).sum(at => changes_at(branches, other, at))
  claim least <= total
  claim least < total or every at in 0..end {
    changes_at(branches, own, at) == changes_at(branches, other, at)
  }

  if end > 0 { compare_totals(branches, own, other, end - 1) }
}

proof fn count_by_place(branches: [Branch], wordings: [List<Text?>], places: Int) {
  claim changes_needed(branches, wordings, places)
    == range_list(0, places).sum(at => changes_at(branches, wordings, at))

  sum_by_rows_or_columns(
    branches,
    range_list(0, places),
    (branch, at) => Int(differs(branch, wordings, at)),
    branch => range_list(0, places).count(at => differs(branch, wordings, at)),
    at => changes_at(branches, wordings, at),
  )
}

// Each place is as cheap as it can be, so their total is too.
proof fn no_wordings_are_cheaper(
  branches: [Branch],
  versions: [Version],
  other: [List<Text?>],
  shape: Shape,
  collation: Collation,
  witnesses: [Witness],
) {
  require collation.is_of(witnesses), lists_copies(versions, shape, collation, collation.names.size)
  require shape.is_tree_of(collation.names.size), follows(branches, shape.parents)
  require every at, place in collation.places { is_worded(shape, place, column(versions, at)) }
  require versions.size == shape.parents.size, could_all_read(versions, other, witnesses)

  claim changes_needed(branches, versions.map(it => it.wording), collation.places.size)
    <= changes_needed(branches, other, collation.places.size)
  claim every at in 0..collation.places.size {
    changes_at(branches, versions.map(it => it.wording), at) <= changes_at(branches, other, at)
  }

  claim if has_idle_branch(branches, other, collation.places.size)
      and every node in 1..shape.parents.size { is_supported(shape, collation, node) } {
    changes_needed(branches, versions.map(it => it.wording), collation.places.size)
      < changes_needed(branches, other, collation.places.size)
  }

  own = versions.map(it => it.wording)
  prove every at in 0..collation.places.size {
    changes_at(branches, own, at) < changes_at(branches, other, at)
      or changes_at(branches, own, at) == changes_at(branches, other, at)
        and every branch in branches {
          if supports(shape, collation.places[at], branch.to) { differs(branch, other, at) }
        }
  } by {
    texts = other.map(wording => text_at(wording, at))
    prove keeps_readings(shape, collation.places[at], texts)
    prove text_changes(shape.parents, column(versions, at)) <= text_changes(shape.parents, texts)
    count_by_node(branches, shape.parents, own, column(versions, at), at, branches.size)
    count_by_node(branches, shape.parents, other, texts, at, branches.size)
  }

  // Both totals go branch by branch, so they're regrouped by place before they're compared.
  count_by_place(branches, other, collation.places.size)
  count_by_place(branches, own, collation.places.size)
  compare_totals(branches, own, other, collation.places.size)
}

proof fn count_is_fewest(found: Stemma, shape: Shape, collation: Collation, witnesses: [Witness]) {
  spec versions = found.versions
  spec branches = found.branches
  spec places = collation.places.size

  require collation.is_of(witnesses), lists_copies(versions, shape, collation, collation.names.size)
  require shape.is_tree_of(collation.names.size), versions.size == shape.parents.size
  require follows(branches, shape.parents),
    every branch in branches { is_accurate(branch, versions) }
  require every at, place in collation.places { is_worded(shape, place, column(versions, at)) }
  require every version in versions { version.wording.size == places }
  require every node in 1..shape.parents.size { is_supported(shape, collation, node) }
  require found.change_count == branches.sum(branch => branch.changes.size)

  claim has_fewest_changes(found, witnesses, places)
  claim needs_every_branch(found, witnesses, places)

  copies_keep_their_words(versions, shape, collation, witnesses)
  changes_add_up(branches, versions, witnesses, [], places)
  prove every other: [List<Text?>] {
    if could_all_read(versions, other, witnesses) {
      found.change_count + Int(has_idle_branch(branches, other, places))
        <= changes_needed(branches, other, places)
    }
  } by {
    no_wordings_are_cheaper(branches, versions, other, shape, collation, witnesses)
  }

  prove not has_idle_branch(branches, versions.map(it => it.wording), places)
}

proof fn weights_are_as_given(
  branches: [Branch],
  weighting: Weighting,
  options: Options,
  places: Int,
) {
  require can_weigh(places, options.weights, options.threshold)
  require weighting.is_of(places, options.weights, options.threshold)

  claim branches.sum(branch => total_weight(branch.changes, weighting.weights))
    == branches.sum(branch => total_weight(branch.changes, options.weights))
}

proof fn cost_by_place(branches: [Branch], wordings: [List<Text?>], weights: [Int], places: Int) {
  claim cost_needed(branches, wordings, weights, places)
    == range_list(0, places).sum(at => weight_at(weights, at) * changes_at(branches, wordings, at))

  prove every at in 0..places {
    branches.sum(branch => change_cost(branch, wordings, weights, at))
      == weight_at(weights, at) * changes_at(branches, wordings, at)
  } by {
    sum_scaled(
      branches,
      weight_at(weights, at),
      branch => Int(differs(branch, wordings, at)),
      branch => change_cost(branch, wordings, weights, at),
    )
  }

  sum_by_rows_or_columns(
    branches,
    range_list(0, places),
    (branch, at) => change_cost(branch, wordings, weights, at),
    branch => branch_cost(branch, wordings, weights, places),
    at => weight_at(weights, at) * changes_at(branches, wordings, at),
  )
}

// Wordings that have no more changes at any place cost no more, whatever the weights.
proof fn compare_costs(
  branches: [Branch],
  own: [List<Text?>],
  other: [List<Text?>],
  weights: [Int],
  places: Int,
) {
  require every weight in weights { weight >= 1 }
  require every at in 0..places {
    changes_at(branches, own, at) <= changes_at(branches, other, at)
  }

  claim cost_needed(branches, own, weights, places) <= cost_needed(branches, other, weights, places)

  cost_by_place(branches, own, weights, places)
  cost_by_place(branches, other, weights, places)
}

proof fn cost_is_least(
  found: Stemma,
  weights: [Int],
  shape: Shape,
  collation: Collation,
  witnesses: [Witness],
) {
  spec versions = found.versions
  spec branches = found.branches
  spec places = collation.places.size

  require collation.is_of(witnesses), lists_copies(versions, shape, collation, collation.names.size)
  require shape.is_tree_of(collation.names.size), versions.size == shape.parents.size
  require follows(branches, shape.parents),
    every branch in branches { is_accurate(branch, versions) }
  require every at, place in collation.places { is_worded(shape, place, column(versions, at)) }
  require every version in versions { version.wording.size == places }
  require every weight in weights { weight >= 1 }
  require found.cost == branches.sum(branch => total_weight(branch.changes, weights))

  claim has_least_cost(found, witnesses, weights, places)

  copies_keep_their_words(versions, shape, collation, witnesses)
  changes_add_up(branches, versions, witnesses, weights, places)
  prove every other: [List<Text?>] {
    if could_all_read(versions, other, witnesses) {
      found.cost <= cost_needed(branches, other, weights, places)
    }
  } by {
    no_wordings_are_cheaper(branches, versions, other, shape, collation, witnesses)
    compare_costs(branches, versions.map(it => it.wording), other, weights, places)
  }
}

spec fn is_guide(guide: Size?, collation: Collation, origin: Origin) -> Bool {
  match origin {
    :unknown => guide is none
    :original(name) | :outsider(name) =>
      guide is some(number) and collation.names.get(number) == name
  }
}

// Says that the search's tree has a row for each copy, or that there's just one copy.
spec fn has_every_copy(draft: Draft?, collation: Collation) -> Bool {
  collation.names.size == if draft is some(tree) { tree.packing.rows.size } else { 1 }
}

spec fn hangs_from(shape: Shape, collation: Collation, origin: Origin) -> Bool {
  match origin {
    :unknown => true
    :original(name) => any i, home in shape.homes { collation.names.get(i) == name and home == 0 }
    :outsider(name) => any i, other in collation.names { other == name and shape.joins_at_top(i) }
  }
}

proof fn outsider_is_placed(
  branches: [Branch],
  versions: [Version],
  shape: Shape,
  collation: Collation,
  origin: Origin,
) {
  require collation.is_numbered(), lists_copies(versions, shape, collation, collation.names.size)
  require shape.is_tree_of(collation.names.size),
    follows(branches, shape.parents),
    hangs_from(shape, collation, origin)

  claim if origin is :outsider(name) {
    any home, version in versions {
      version.copies.has(name) and meets_others_at_root(branches, home, version.copies.size == 1)
    }
  }
}

spec fn are_fair(mixtures: [Mixture], collation: Collation, options: Options) -> Bool {
  every mixture in mixtures {
    is_fair(mixture, collation, none, options.min_mixture_saving) and match options.origin {
      :unknown => true
      :original(name) | :outsider(name) => not mixture.copies.has(name)
    }
  }
}

proof fn evidence_is_in_the_copies(
  mixtures: [Mixture],
  collation: Collation,
  witnesses: [Witness],
  options: Options,
) {
  require collation.is_of(witnesses), are_fair(mixtures, collation, options)

  claim every mixture in mixtures { is_fairly_flagged(mixture, witnesses, options) }

  prove every mixture in mixtures {
    every source in mixture.sources {
      every at in source.places {
        is_alike(collation, mixture.copies, source.nearest_copy, at)
          == share_wording(witnesses, mixture.copies, source.nearest_copy, at)
      }
    }
  }
}
