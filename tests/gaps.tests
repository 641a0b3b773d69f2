// Tries the rule that a gap is never taken for wording.
import random
import stemma { Options, Origin, Witness, reconstruct }
import ./drawn { Solved, damaged_family, solve, solved }

test "gaps that some copies share change nothing" (seed: u32, has_gap: [Bool; 9]) {
  expect_same_with_gaps(solved(seed), has_gap, each(1, 5))
}

test "a lost leaf that some copies share changes no mixture, conflict or loose copy" {
  set_time_limit(120s)
  var with_all_three = 0
  for seed in 0..60 {
    run = solve(seed, damaged_family(seed, 15, 150), attempts: 1)
    var rng = random.stream(seed, 3)
    expect_same_with_gaps(run, run.witnesses.map(_ => rng.chance(0.4)), 40)
    found = run.found
    with_all_three += Int(found.mixtures != [] and found.conflicts != [] and found.loose != [])
  }

  expect with_all_three >= 20
}

// Adds places at which some copies have a gap and the rest agree. The whole result has to be the
// same, but for the wording at those places, which is supplied where no copy at a version has it.
fn expect_same_with_gaps(run: Solved, has_gap: [Bool], places: Size) {
  var longer = copy run.witnesses, expected = copy run.found
  for i in 0..longer.size {
    longer[i].wording.grow_by(places, if has_gap[i] { none } else { some("same") })
  }

  is_lost = has_gap[..longer.size].all(it => it)
  start = run.witnesses[0].wording.size
  legible = longer.filter(it => it.wording[start] is not none).map(it => copy it.name)
  for edit version in expected.versions {
    if not is_lost
        and not version.copies.is_empty()
        and not version.copies.any(it => legible.has(it)) {
      version.supplied.extend(List<Size>.filled_by(places, i => start + i))
    }

    version.wording.grow_by(places, if is_lost { none } else { some("same") })
  }

  expect reconstruct(longer, run.options) == expected
}

test "a copy with only gaps has no branch, fits everywhere, and is in no mixture" (seed: u32) {
  blank = Witness { name: "blank", wording: List<Text?>.filled(100, none) }
  run = solve(seed, damaged_family(seed, 12, 100) + [blank], attempts: 1)
  found = run.found
  home = found.version_of("blank") else panic("it's on the tree")
  expect run.tree.lone_copy_at_tip(home) is none
  expect found.loose.first_where(it => it.name == "blank")?.also_fits
    == List<Size>.filled_by(found.versions.size, point => point).filter(point => point != home)
  for mixture in found.mixtures {
    expect not ([mixture.copies] + mixture.rivals).any(names => names.has("blank"))
    expect not mixture.sources.any(source => source.nearest_copy == "blank")
  }
}

test "copies that have gaps wherever the others differ change no mixture" {
  set_time_limit(120s)
  var with_mixtures = 0
  for seed in 0..150 {
    run = solve(seed, damaged_family(seed, 4 + seed % 9, 100), attempts: 1)
    var copies = copy run.witnesses, rng = random.stream(seed, 3)
    for number in 0..rng.between(1, 8) {
      legible = rng.below(2) * rng.below(100)
      wording = List<Text?>.filled_by(100, at => {
        if at < legible and run.tree.wordings_at(at) is [text] { some(copy text) } else { none }
      })

      copies.push(Witness { name: "{number} faded", wording })
    }

    found = reconstruct(copies, run.options)
    expect found.mixtures == run.found.mixtures
    with_mixtures += Int(found.mixtures != [])
  }

  expect with_mixtures >= 20
}

test "an original or an outsider that shows nothing changes no mixture" (seed: u32) {
  var copies = damaged_family(seed, 4 + Int(seed % 9), 100)
  copies.push(Witness { name: "cover", wording: List<Text?>.filled(100, none) })
  for edit witness in copies { witness.wording.push("title") }
  origin = each(Origin.original("cover"), Origin.outsider("cover"))
  expect reconstruct(copies, Options { origin, attempts: 1 }).mixtures
    == reconstruct(copies, Options { attempts: 1 }).mixtures
}
