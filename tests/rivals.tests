// Tries the rules for groups and rivals on families in which the right answer is known.
import random
import stemma { Options, reconstruct }
import ./examples { add_slips }
import ./kindreds { expect_each_kindred_named, four_kindreds, origin_for }

test "each kindred that could be the mixture is named, with all of its copies" (seed: u32) {
  expect_each_kindred_named(seed, four_kindreds(seed), [])
}

test "a kindred is named however many slips it has, so long as another is flagged" {
  set_time_limit(120s)
  var with_mixtures = 0
  for seed in 0..300 {
    var whole = four_kindreds(seed), rng = random.stream(seed, 1)
    for letter in rng.sample(["A", "B", "X"], rng.between(1, 2)) {
      // The slips are either one copy's own, or shared by its whole kindred.
      if rng.chance(0.5) {
        whole.retain(it => not it.name.starts_with(letter) or it.name == "{letter}0")
      }

      kindred = whole.map(it => copy it.name).filter(name => name.starts_with(letter))
      add_slips(edit whole, kindred, rng.below(60))
    }

    // Nothing is flagged if the only kindred with few slips branches off copy by copy.
    if reconstruct(whole, Options { origin: origin_for(seed), seed }).mixtures == [] { continue }
    expect_each_kindred_named(seed, whole, [])
    with_mixtures += 1
  }

  expect with_mixtures >= 200
}
