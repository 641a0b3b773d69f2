import ./core/samples { witnesses }
import ./tests/lookups { source_of }

// Writes each branch as in "A+B > *: 0 3", where * is a lost ancestor and the numbers are places.
fn Stemma.sketch(self) -> List<Text> {
  names = @versions.map(it => if it.copies.is_empty() { "*" } else { it.copies.join("+") })
  @branches
    .map(branch => {
      places = branch.changes.map(change => "{change.place}").join(" ")
      "{names[branch.from]} > {names[branch.to]}: {places}"
    })
    .sorted()
}

test "copies of copies make a chain, and twins stand together" {
  found = reconstruct(witnesses(["A aaa", "B baa", "C bba", "D bbb", "twin bba"]))
  expect found.sketch() == ["B > A: 0", "C+twin > B: 1", "C+twin > D: 2"]
  expect found.change_count == 3
}

test "a lost ancestor is worded as no surviving copy is" {
  found = reconstruct(witnesses(["A baa", "B aba", "C aab"]))
  expect found.sketch() == ["* > A: 0", "* > B: 1", "* > C: 2"]
  expect found.versions[0] == Version { copies: [], wording: ["a", "a", "a"], doubts: [] }
  expect found.branches[0].changes == [Change { place: 0, from: "a", to: "b", is_certain: true }]
}

test "shared gaps don't outweigh one shared wording, but shared omissions do" {
  gaps = witnesses(["A xbaaa???", "B xabaaaaa", "C yaaba???", "D yaaabaaa"])
  expect reconstruct(gaps).change_count == 5
  expect source_of(reconstruct(gaps), "A") == source_of(reconstruct(gaps), "B")

  omissions = gaps.map(it => Witness { ..it, wording: it.wording.map(text => some(text else "")) })
  expect source_of(reconstruct(omissions), "A") == source_of(reconstruct(omissions), "C")
}

test "a gap is filled from the copy's relatives, unless every copy has it" {
  found = reconstruct(witnesses(["A xxa?", "B x?b?", "C yya?", "D yya?"]))
  expect found.versions.first_where(it => it.copies.has("B"))?.wording == ["x", "x", "b", none]
}

test "one copy, or no places, make a tree with no branches" {
  expect reconstruct(witnesses(["A x"])).versions
    == [Version { copies: ["A"], wording: ["x"], doubts: [] }]
  expect reconstruct(witnesses(["A", "B"])).versions
    == [Version { copies: ["A", "B"], wording: [], doubts: [] }]
  expect reconstruct([]) fails :no_copies
}

fn rooted(rows: [Str], origin: Origin) -> Stemma {
  reconstruct(witnesses(rows), Options { origin })
}

test "the branches lead away from the original" {
  chain = ["A aaa", "B baa", "C bba", "D bbb"]
  expect rooted(chain, :unknown).root is none
  expect rooted(chain, :original("A")).sketch() == ["A > B: 0", "B > C: 1", "C > D: 2"]
  expect rooted(chain, :original("D")).sketch() == ["B > A: 0", "C > B: 1", "D > C: 2"]
}

test "an outsider shows the family's ancestor, and isn't that ancestor itself" {
  found = rooted(["A baaa", "B abaa", "C abba", "O aaab"], :outsider("O"))
  expect found.sketch() == ["* > A: 0", "* > B: 1", "* > O: 3", "B > C: 2"]
  expect found.root is some(root) and found.versions[root].wording == ["a", "a", "a", "a"]
}

test "an outsider that can't be told from the ancestor stands at the root" {
  expect rooted(["A ba", "B ab", "O aa"], :outsider("O")).sketch() == ["O > A: 0", "O > B: 1"]
  expect rooted(["A aa", "B ab", "O aa"], :outsider("O")).sketch() == ["A+O > B: 1"]
}

test "if any copy could stand at a fork, the original does, and the outsider doesn't" {
  rows = ["A x", "B y", "C z"]
  expect rooted(rows, :original("C")).sketch() == ["C > A: 0", "C > B: 0"]
  expect rooted(rows, :outsider("A")).sketch() == ["B > A: 0", "B > C: 0"]
}

test "the root can't be placed by a copy that's missing or blank" {
  expect rooted(["A x", "B ?"], :original("a")) fails :no_such_copy("a")
  expect rooted(["A x", "B ?"], :outsider("B")) fails :only_gaps("B")
}

test "a place that groups the copies another way contradicts the tree" {
  found = reconstruct(witnesses(["A xxpa", "B xxqb", "C yypc", "D yyqd"]))
  [conflict] = found.conflicts else panic("four different wordings are no conflict")
  expect conflict.place == 2 and conflict.extra_changes == 1 and conflict.branches.size == 2
}

test "a tie in an ancestor's wording is reported, and its changes aren't called certain" {
  found = reconstruct(witnesses(["A baax", "B abay", "C aab?"]))
  expect found.versions[0].doubts == [Doubt { place: 3, wordings: ["x", "y"] }]
  for branch in found.branches {
    for change in branch.changes { expect change.is_certain == (change.place != 3) }
  }
}

test "a fragment is reported with the other versions that it fits" {
  found = rooted(["A aaa", "B baa", "C bba", "D bbb", "blank ???", "scrap ?b?"], :original("A"))
  expect found.change_count == 3
  expect found.loose.map(it => (copy it.name, it.also_fits.size)) == [("blank", 3), ("scrap", 1)]
}

test "a fragment with a change of its own isn't tied to a source by its gaps" {
  found = rooted(["A aaaa", "B baaa", "C bbaa", "D bbba", "scrap ???x"], :original("A"))
  expect found.loose.map(it => (copy it.name, it.also_fits.size)) == [("scrap", 3)]
}

test "the report draws the tree, and marks what's in doubt" {
  found = rooted(["O aaaa", "A bbax", "B baby", "C aaaa", "scrap b???"], :original("O"))
  expect found.report() == """
    5 changes, with the root at C = O.

    C = O
    └─ scrap(?): #0 "a" → "b"
       ├─ A: #1 "a" → "b", #3 "a" → "x" (or elsewhere)
       └─ B: #2 "a" → "b", #3 "a" → "y" (or elsewhere)

    Likely wording in ancestors' gaps:
      scrap(?): #1 "a", #2 "a", #3 "a" or "x" or "y"

    Copies that fit elsewhere too:
      scrap: A, B

    """
}

test "the report says when there's no root, and gives lost wording and conflicts" {
  found = reconstruct(witnesses(["A baax?p", "B abay?p", "C aab??q", "D aab??p", "E baax?q"]))
  expect found.report() == """
    6 changes. There's no root, so any branch may run the other way.

    [lost 0]
    ├─ A: #0 "a" → "b"
    │  └─ E: #5 "p" → "q"
    ├─ D: #2 "a" → "b"
    │  └─ C: #5 "p" → "q"
    └─ B: #1 "a" → "b", #3 "x" → "y" (or elsewhere)

    Lost ancestors:
      [lost 0]: "a", "a", "a", "x" or "y", ?, "p"

    Likely wording in ancestors' gaps:
      D: #3 "x" or "y"

    Places that contradict the tree:
      #5: 1 extra, among the changes on the way to E, C

    """
}
