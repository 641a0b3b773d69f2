// Tries the rule that a wording which only the outsider has is a gap in the search for mixtures.
import random
import stemma { Loose, Options, Origin, Witness, reconstruct }
import ../core/families { Scribes, grow_family }
import ../core/samples { witnesses }
import ./drawn { damaged_family }
import ./examples { add_slips, like_both, mixed_x, with_two_lines }
import ./lookups { branch_to, mixture_lines }

const beside_z = Options { origin: :outsider("Z") }

test "a distant outsider gets no unmixed copy flagged, and keeps its changes on the tree" {
  copies = witnesses([
    "O ------------------------",
    "A a-a---aa----------------",
    "B ------a-a-aa------------",
    "C ---aaaa-a-aa------------",
    "D a-aa-aaa--aa------------",
    "E aa-aaaa-aaaa------------",
    "Z --------------zzzzzzzzzz",
  ])

  found = reconstruct(copies, Options { ..beside_z, seed: each(0..20) })
  expect found.mixtures == []
  expect found.change_count == 27
  expect branch_to(found, "Z")?.changes.size == 10
}

test "a true mixture is still found beside a distant outsider" {
  copies = with_two_lines([mixed_x, "Z z-----z------zz-zz"])
  found = reconstruct(copies, Options { ..beside_z, seed: each(0..20) })
  expect mixture_lines(found) == ["X: {like_both}"]
}

test "an outsider that shares no wording is loose, and leaves the mixture as with no root" {
  family = with_two_lines([mixed_x])
  seed = each(0..20)
  found = reconstruct(family + witnesses(["Z zzzzzzzzzzzzzzzzzz"]), Options { ..beside_z, seed })
  root = found.root else panic("the outsider gives it one")
  home = found.version_of("Z") else panic("it's on the tree")
  expect found.change_count == 37
  expect branch_to(found, "Z")?.changes.size == 18

  versions = List<Size>.filled_by(found.versions.size, i => i)
  expect found.loose
    == [Loose { name: "Z", also_fits: versions.filter(i => i != home and i != root) }]
  expect found.mixtures.size == 1
  expect found.mixtures == reconstruct(family, Options { seed }).mixtures
}

// Adds Z, which starts as one of the copies. It has its own wording at some or all of the places,
// and may have lost many others.
fn with_outsider(seed: Int, copies: [Witness]) -> List<Witness> {
  var rng = random.stream(seed, 3)
  (own, lost) = ([0.1, 0.5, 0.9, 1.0][rng.below(4)], [0.0, 0.0, 0.9][rng.below(3)])
  source = copies[rng.below(copies.size)]
  var wording = source.wording.map(text => if rng.chance(lost) { none } else { copy text })
  for at in 0..wording.size {
    // One of these comes before the family's wordings in text order, and one after.
    if at == 0 or rng.chance(own) {
      wording[at] = if rng.chance(0.5) { "0" } else { "z" }
    }
  }

  copies + [Witness { name: "Z", wording }]
}

test "the mixtures are those of an outsider with a gap wherever no other copy has its wording" {
  set_time_limit(120s)
  var with_mixtures = 0, with_no_root = 0
  for seed in 0..200 {
    family = damaged_family(seed, 4 + seed % 12, 100)
    var copies = with_outsider(seed, family)
    var options = Options { ..beside_z, attempts: 1 + seed % 2, seed }
    if seed % 3 == 0 {
      options.weights = List.filled_by(100, at => 1 + at % 5)
      options.threshold = 2
    }

    found = reconstruct(copies, options)
    edit wording = copies[family.size].wording
    for at in 0..100 {
      if not family.any(it => it.wording[at] == wording[at]) { wording[at] = none }
    }

    if wording.all(text => text is none) { options.origin = Origin.unknown }
    expect found.mixtures == reconstruct(copies, options).mixtures
    with_mixtures += Int(found.mixtures != [])
    with_no_root += Int(found.mixtures != [] and options.origin is :unknown)
  }

  expect with_mixtures >= 30 and with_no_root >= 5
}

test "an outsider's own wordings get no more unmixed families flagged" {
  set_time_limit(120s)
  seed = each(0..40)
  scribes = Scribes { copies: 20, places: 100, slips: 4 }
  var copies = grow_family(seed, scribes).witnesses
  copies.push(Witness { ..copies[0], name: "Z" })
  near = reconstruct(copies, Options { ..beside_z, attempts: 1 })
  add_slips(edit copies, ["Z"], 100)
  expect reconstruct(copies, Options { ..beside_z, attempts: 1 }).mixtures == near.mixtures
}
