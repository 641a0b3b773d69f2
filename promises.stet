part of stemma

// The terms in which `reconstruct` states its claims. They mention only what a caller gives and
// gets.

spec fn is_usable(witnesses: [Witness], origin: Origin) -> Bool {
  can_line_up(witnesses) and match origin {
    :unknown => true
    :original(name) | :outsider(name) => can_guide(witnesses, name)
  }
}

// Each version but the first has just one branch to it, from an earlier one. So all are connected,
// and there's no loop.
spec fn is_one_tree(branches: [Branch], versions: [Version]) -> Bool {
  branches.size == versions.size - 1
    and every i, branch in branches { branch.from <= i and branch.to == i + 1 }
}

// Says that the names on the tree are just those of the copies, once each.
spec fn has_each_copy_once(versions: [Version], witnesses: [Witness]) -> Bool {
  (every witness in witnesses {
    any version in versions { version.copies.has(witness.name) }
  })
    and every i, version in versions {
      version.copies.all_distinct(name => name) and every name in version.copies {
        (any witness in witnesses { witness.name == name })
          and every j in 0..i { not versions[j].copies.has(name) }
      }
    }
}

// Says that a version could have this wording, which agrees with each copy that stands there.
spec fn could_read(version: Version, wording: [Text?], witnesses: [Witness]) -> Bool {
  every witness in witnesses {
    wording.size == witness.wording.size
      and if version.copies.has(witness.name) {
        every place, own in witness.wording { own is none or wording[place] == own }
      }
  }
}

// Says that a version has a gap just where every copy does.
spec fn has_only_common_gaps(version: Version, witnesses: [Witness]) -> Bool {
  every place, text in version.wording {
    (text is not none) == any witness in witnesses { text_at(witness.wording, place) is not none }
  }
}

// Says that a version lists just its supplied places, in order and once each.
spec fn lists_supplied(version: Version, witnesses: [Witness]) -> Bool {
  (every i in 1..version.supplied.size { version.supplied[i - 1] < version.supplied[i] })
    and every at: Size {
      version.supplied.has(at) == is_supplied(version, witnesses, at)
    }
}

// Says that copies stand at a version, and that it has wording at a place where none of them does.
spec fn is_supplied(version: Version, witnesses: [Witness], at: Int) -> Bool {
  not version.copies.is_empty()
    and text_at(version.wording, at) is not none
    and every witness in witnesses {
      if version.copies.has(witness.name) { text_at(witness.wording, at) is none }
    }
}

// Says that the count is what the returned wordings need, and that no others on this tree need
// fewer.
spec fn has_fewest_changes(found: Stemma, witnesses: [Witness], places: Int) -> Bool {
  found.change_count == changes_needed(found.branches, found.versions.map(it => it.wording), places)
    and every other: [List<Text?>] {
      if could_all_read(found.versions, other, witnesses) {
        found.change_count <= changes_needed(found.branches, other, places)
      }
    }
}

// Says that the cost is what the returned wordings cost, and that no others on this tree cost less.
spec fn has_least_cost(found: Stemma, witnesses: [Witness], weights: [Int], places: Int) -> Bool {
  found.cost == cost_needed(found.branches, found.versions.map(it => it.wording), weights, places)
    and every other: [List<Text?>] {
      if could_all_read(found.versions, other, witnesses) {
        found.cost <= cost_needed(found.branches, other, weights, places)
      }
    }
}

// What the tree would cost if its versions had these wordings.
spec fn cost_needed(
  branches: [Branch],
  wordings: [List<Text?>],
  weights: [Int],
  places: Int,
) -> Int {
  branches.sum(branch => branch_cost(branch, wordings, weights, places))
}

spec fn branch_cost(branch: Branch, wordings: [List<Text?>], weights: [Int], places: Int) -> Int {
  range_list(0, places).sum(at => change_cost(branch, wordings, weights, at))
}

spec fn change_cost(branch: Branch, wordings: [List<Text?>], weights: [Int], place: Int) -> Int {
  if differs(branch, wordings, place) { weight_at(weights, place) } else { 0 }
}

spec fn total_weight(changes: [Change], weights: [Int]) -> Int {
  changes.sum(change => weight_at(weights, change.place))
}

spec fn shows_support(branch: Branch, weights: [Int], threshold: Int) -> Bool {
  branch.support == branch.changes.sum(change => if change.is_certain {
    weight_at(weights, change.place)
  } else {
    0
  }) and branch.is_weak == (branch.support < threshold)
}

// Says that each branch has a change, and that any wordings which make its ends alike need more.
spec fn needs_every_branch(found: Stemma, witnesses: [Witness], places: Int) -> Bool {
  (every branch in found.branches { not branch.changes.is_empty() })
    and every other: [List<Text?>] {
      if could_all_read(found.versions, other, witnesses)
          and has_idle_branch(found.branches, other, places) {
        found.change_count < changes_needed(found.branches, other, places)
      }
    }
}

// Says that the versions could have these wordings, one each. A lost ancestor or a gap may be given
// any text at all.
spec fn could_all_read(versions: [Version], wordings: [List<Text?>], witnesses: [Witness]) -> Bool {
  wordings.size == versions.size
    and every i, version in versions { could_read(version, wordings[i], witnesses) }
}

// Counts the changes that the tree would need if its versions had these wordings.
spec fn changes_needed(branches: [Branch], wordings: [List<Text?>], places: Int) -> Int {
  branches.sum(branch => range_list(0, places).count(at => differs(branch, wordings, at)))
}

// Says that these wordings leave some branch with no change, so that it could be collapsed.
spec fn has_idle_branch(branches: [Branch], wordings: [List<Text?>], places: Int) -> Bool {
  any branch in branches {
    every at in 0..places { not differs(branch, wordings, at) }
  }
}

spec fn differs(branch: Branch, wordings: [List<Text?>], place: Int) -> Bool {
  text_of(wordings, branch.from, place) != text_of(wordings, branch.to, place)
}

spec fn text_of(wordings: [List<Text?>], version: Int, place: Int) -> Text? {
  if 0 <= version < wordings.size { text_at(wordings[version], place) } else { none }
}

spec fn text_at(wording: [Text?], at: Int) -> Text? {
  if 0 <= at < wording.size { wording[at] } else { none }
}

spec fn is_rooted_by(found: Stemma, origin: Origin) -> Bool {
  match origin {
    :unknown => found.root is none
    :original(name) =>
      found.root == 0 and found.versions.size > 0 and found.versions[0].copies.has(name)
    :outsider(name) => found.root == 0 and any home, version in found.versions {
      version.copies.has(name)
        and meets_others_at_root(found.branches, home, version.copies.size == 1)
    }
  }
}

// An outsider that's alone at a tip is one branch from the root. Any other stands at the root.
spec fn meets_others_at_root(branches: [Branch], home: Int, is_alone: Bool) -> Bool {
  if home == 0 {
    return not is_alone or branches.count(branch => branch.from == 0) != 1
  }

  is_alone and every branch in branches {
    branch.from != home and (branch.to != home or branch.from == 0)
  }
}

spec fn is_fairly_flagged(mixture: Mixture, witnesses: [Witness], options: Options) -> Bool {
  mixture.changes_saved >= options.min_mixture_saving
    and (every source in mixture.sources { is_cited_truly(source, mixture.copies, witnesses) })
    and match options.origin {
      :unknown => true
      :original(name) | :outsider(name) => not mixture.copies.has(name)
    }
}

spec fn cites_no_minor_place(mixture: Mixture, options: Options) -> Bool {
  every source in mixture.sources {
    every at in source.places { weight_at(options.weights, at) >= options.threshold }
  }
}

// Says that a source's inferred places are just those of its places that aren't shared.
spec fn is_cited_truly(source: Source, flagged: [Text], witnesses: [Witness]) -> Bool {
  (every at in source.inferred { source.places.has(at) }) and every at in source.places {
    source.inferred.has(at) != share_wording(witnesses, flagged, source.nearest_copy, at)
  }
}

spec fn share_wording(witnesses: [Witness], group: [Text], other: Text, place: Int) -> Bool {
  any a in witnesses {
    a.name == other and text_at(a.wording, place) is not none and any b in witnesses {
      group.has(b.name) and text_at(b.wording, place) == text_at(a.wording, place)
    }
  }
}

spec fn is_accurate(branch: Branch, versions: [Version]) -> Bool {
  branch.from < branch.to < versions.size
    and lists_differences(
      branch.changes,
      versions[branch.from].wording,
      versions[branch.to].wording,
    )
}

// Says that the changes are just the places at which two wordings differ, in order and once each. A
// gap differs from nothing.
spec fn lists_differences(changes: [Change], before: [Text?], after: [Text?]) -> Bool {
  (every change in changes {
    change.place < before.size
      and change.place < after.size
      and before[change.place] == change.from
      and after[change.place] == change.to
      and change.from != change.to
  })
    and (every i in 1..changes.size { changes[i - 1].place < changes[i].place })
    and every place in 0..min(before.size, after.size) {
      if before[place] is some(from) and after[place] is some(to) and from != to {
        any change in changes { change.place == place }
      }
    }
}
