// Tries the rule that mixtures are judged on the significant places alone.
import random
import stemma { Options, Origin, Witness, reconstruct }
import ./drawn { Solved, damaged_family, solve_weighed }

// Gives each copy a new wording, or a gap, at every minor place.
fn reworded(run: Solved, next: fn() -> Text?) -> List<Witness> {
  var copies = copy run.witnesses
  for at, weight in run.options.weights {
    if weight >= run.options.threshold { continue }
    for edit witness in copies { witness.wording[at] = next() }
  }

  copies
}

// A copy that's left with only gaps can't be named as the origin.
fn origin_among(copies: [Witness], origin: Origin) -> Origin {
  blank = copies.filter(it => it.wording.all(text => text is none))
  is_blank = blank.any(it => origin == :original(it.name) or origin == :outsider(it.name))
  if is_blank { :unknown } else { origin }
}

test "the mixtures are those of the copies with gaps at the minor places, and no weights" {
  set_time_limit(120s)
  var with_mixtures = 0
  for seed in 0..150 {
    run = solve_weighed(seed, damaged_family(seed, 4 + seed % 12, 150), attempts: 1 + seed % 2)
    copies = reworded(run, () => none)
    origin = origin_among(copies, run.options.origin)
    plain = reconstruct(copies, Options { ..run.options, origin, weights: [], threshold: 1 })
    expect run.found.mixtures == plain.mixtures
    with_mixtures += Int(plain.mixtures != [])
  }

  expect with_mixtures >= 20
}

test "no wording at a minor place changes a mixture" {
  set_time_limit(120s)
  var with_mixtures = 0
  for seed in 0..150 {
    run = solve_weighed(seed, damaged_family(seed, 4 + seed % 12, 150), attempts: 1)
    var rng = random.stream(seed, 5)
    copies =
      reworded(run, () => if rng.chance(0.1) { none } else { some("{rng.below(2 + seed % 9)}") })
    origin = origin_among(copies, run.options.origin)
    expect reconstruct(copies, Options { ..run.options, origin }).mixtures == run.found.mixtures
    with_mixtures += Int(run.found.mixtures != [] and copies != run.witnesses)
  }

  expect with_mixtures >= 15
}

test "an origin with only minor wording roots the tree, and mixtures are sought without it" {
  var with_mixtures = 0
  for seed in 0..30 {
    var copies = damaged_family(seed, 4 + seed % 9, 100)
    copies.push(Witness { name: "cover", wording: List<Text?>.filled(100, none) })
    for i in 0..copies.size { copies[i].wording.push("title {i % 2}") }
    options = Options { weights: List.filled(100, 5) + [4], threshold: 5, attempts: 1 }
    unrooted = reconstruct(copies, options)
    for origin in [Origin.original("cover"), Origin.outsider("cover")] {
      found = reconstruct(copies, Options { ..options, origin })
      expect found.root == 0 and found.mixtures == unrooted.mixtures
    }

    with_mixtures += Int(unrooted.mixtures != [])
  }

  expect with_mixtures >= 5
}
