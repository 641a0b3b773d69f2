// Tries the rule for a source's nearest copy, where several have equally much of its evidence.
import stemma { Options, Witness, reconstruct }
import ../core/samples { witnesses }
import ./lines { mixture_lines }

const from_o = Options { origin: :original("O") }

test "of the copies that have all the evidence, the one that differs least is cited" {
  copies = witnesses([
    "O ------------------",
    "A aaaaaaa-------x---",
    "C aaaaaaa--------cc-",
    "D aaaaaaa--------ccd",
    "B -------bbbbbbb----",
    "X aaaa---bbb--------",
  ])

  found = reconstruct(copies, from_o)
  expect found.mixtures.size == 1
  expect found.report().contains(
    "\n  X: like A at #0 #1 #2 #3, but like B at #7 #8 #9. Or else the mixture is A + C + D, or B\n"
  )
}

// A has lost its end, and differs from C only by C's two slips.
fn lines_beside_lost_end(others: [Str]) -> List<Text> {
  copies = witnesses([
    "O -------------------",
    "A aaaaaaa---------???",
    "C aaaaaaa-------cc---",
    "C2 aaaaaaa-------cc---",
    "B -------bbbbbbb-----",
    "B2 -------bbbbbbb--ttt",
    "B3 -------bbbbbbb--ttt",
  ]) + witnesses(others)

  mixture_lines(reconstruct(copies, Options { ..from_o, seed: each(0..20) }))
}

const like_a =
  "like A at #0 #1 #2 #3, but like B at #7 #8 #9. Or else the mixture is A + C + C2, or B + B2 + B3"

test "the mixed copy's gaps and its own wordings are nothing in common with a copy" {
  x = each("X aaaa---bbb------???", "X aaaa---bbb------zzz")
  expect lines_beside_lost_end([x]) == ["X: {like_a}"]
}

test "nor is a place where each of a group has a gap or a wording of its own" {
  expect lines_beside_lost_end(["X aaaa---bbb------???", "Y aaaa---bbb------y?y"])
    == ["X + Y: {like_a}"]
}

test "a fragment that isn't in the group doesn't fill the mixed copy's gaps" {
  expect lines_beside_lost_end(["X aaaa---bbb------???", "scrap aaa?????????????---"])
    == ["X: {like_a}"]
}

// How a copy departs from X's first source, apart from the evidence.
data Drift { shared_slips: Size, gaps: Size, own_slips: Size }

fn each_drift() -> Drift {
  Drift { shared_slips: each(0, 1, 2), gaps: each(0, 1), own_slips: each(0, 1, 3) }
}

// Adds places at which only these copies have a slip.
fn add_slips(edit copies: [Witness], names: [Text], count: Size) {
  for edit witness in copies {
    witness.wording.grow_by(count, if names.has(witness.name) { "slip" } else { "-" })
  }
}

test "the nearest copy has the most else in common, and then the fewest slips of its own" {
  var copies = witnesses([
    "O --------------",
    "A aaaaaaa-------",
    "A2 aaaaaaa----???",
    "C aaaaaaa-------",
    "C2 aaaaaaa----???",
    "B -------bbbbbbb",
    "B2 -------bbbbbbb",
    "X aaaa---bbb----",
  ])

  // A2 and C2 are only there to share slips. Their gaps keep them from being the nearest.
  drifts: List<(Text, Drift)> = [("A", each_drift()), ("C", each_drift())]
  for (name, drift) in drifts {
    add_slips(edit copies, [name, "{name}2"], drift.shared_slips)
    add_slips(edit copies, [name], drift.own_slips)
    edit witness = copies.first_where(it => it.name == name) else panic("it's listed above")
    for at in 0..drift.gaps { witness.wording[10 + at] = none }
  }

  nearest = drifts.min_by(((name, it)) => (it.shared_slips + it.gaps, it.own_slips, name[..]))
  [mixture] = reconstruct(copies, from_o).mixtures else panic("there's one")
  expect mixture.copies == ["X"] and mixture.sources[0].places == [0, 1, 2, 3]
  expect nearest?.0 == mixture.sources[0].nearest_copy
}
