import ./core/samples { witnesses }

// Writes each branch as in "A+B > *: 0 3", where * is a lost ancestor and the numbers are places.
fn Stemma.sketch(self) -> List<Text> {
  names = @versions.map(it => if it.copies.is_empty() { "*" } else { it.copies.join("+") })
  @branches
    .map(branch => {
      places = branch.changes.map(change => "{change.place}").join(" ")
      "{names[branch.from]} > {names[branch.to]}: {places}"
    })
    .sorted()
}

test "copies of copies make a chain, and twins stand together" {
  found = reconstruct(witnesses(["A aaa", "B baa", "C bba", "D bbb", "twin bba"]))
  expect found.sketch() == ["B > A: 0", "C+twin > B: 1", "C+twin > D: 2"]
  expect found.change_count == 3
}

test "a lost ancestor is worded as no surviving copy is" {
  found = reconstruct(witnesses(["A baa", "B aba", "C aab"]))
  expect found.sketch() == ["* > A: 0", "* > B: 1", "* > C: 2"]
  expect found.versions[0] == Version { copies: [], wording: ["a", "a", "a"] }
  expect found.branches[0].changes == [Change { place: 0, from: "a", to: "b" }]
}

test "shared gaps don't outweigh one shared wording, but shared omissions do" {
  gaps = witnesses(["A xbaaa???", "B xabaaaaa", "C yaaba???", "D yaaabaaa"])
  expect reconstruct(gaps).change_count == 5
  expect parent_of(reconstruct(gaps), "A") == parent_of(reconstruct(gaps), "B")

  omissions = gaps.map(it => Witness { ..it, wording: it.wording.map(text => some(text else "")) })
  expect parent_of(reconstruct(omissions), "A") == parent_of(reconstruct(omissions), "C")
}

fn parent_of(found: Stemma, name: Str) -> Size? {
  found.branches.first_where(branch => found.version_of(name) == branch.to)?.from
}

test "a gap is filled from the copy's relatives, unless every copy has it" {
  found = reconstruct(witnesses(["A xxa?", "B x?b?", "C yya?", "D yya?"]))
  expect found.versions.first_where(it => it.copies.has("B"))?.wording == ["x", "x", "b", none]
}

test "one copy, or no places, make a tree with no branches" {
  expect reconstruct(witnesses(["A x"])).versions == [Version { copies: ["A"], wording: ["x"] }]
  expect reconstruct(witnesses(["A", "B"])).versions
    == [Version { copies: ["A", "B"], wording: [] }]
  expect reconstruct([]) fails :no_copies
}
