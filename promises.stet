part of stemma

// The terms in which `reconstruct` states its claims. They mention only what a caller gives and
// gets.

spec fn is_usable(witnesses: [Witness], origin: Origin) -> Bool {
  can_line_up(witnesses) and match origin {
    :unknown => true
    :original(name) | :outsider(name) => can_guide(witnesses, name)
  }
}

spec fn is_accurate(branch: Branch, versions: [Version]) -> Bool {
  branch.from < branch.to < versions.size
    and lists_differences(
      branch.changes,
      versions[branch.from].wording,
      versions[branch.to].wording,
    )
}

// Says that the changes are just the places at which two wordings differ, in order and once each. A
// gap differs from nothing.
spec fn lists_differences(changes: [Change], before: [Text?], after: [Text?]) -> Bool {
  (every change in changes {
    change.place < before.size
      and change.place < after.size
      and before[change.place] == change.from
      and after[change.place] == change.to
      and change.from != change.to
  })
    and (every i in 1..changes.size { changes[i - 1].place < changes[i].place })
    and every place in 0..min(before.size, after.size) {
      if before[place] is some(from) and after[place] is some(to) and from != to {
        any change in changes { change.place == place }
      }
    }
}
