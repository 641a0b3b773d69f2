// Tries the rules for groups and rivals on families in which the right answer is known.
import random
import stemma { Options, Origin, Witness, reconstruct }

const places = 60

// Grows four kindreds, whose copies have its letter at the start of their names. A and B each
// changed a few of O's places, and X took both sets of changes. So any one of the four could be a
// mixture of two others. No other place is changed twice.
fn four_kindreds(seed: Int) -> List<Witness> {
  var rng = random.new(seed), copies = List<Witness>()
  changed = rng.between(3, 6)
  var next_place = 2 * changed
  for (letter, first, second) in [
    ("O", "-", "-"),
    ("A", "a", "-"),
    ("B", "-", "b"),
    ("X", "a", "b"),
  ] {
    var ancestor = List<Text?>.filled(changed, first)
    ancestor.grow_by(changed, second)
    ancestor.grow_to(places, "-")
    var versions: List<List<Text?>> = [ancestor]
    for number in 0..rng.between(2, 4) {
      var wording = copy versions[rng.below(versions.size)]
      for _ in 0..rng.below(4) {
        wording[next_place] = "slip"
        next_place += 1
      }

      copies.push(Witness { name: "{letter}{number}", wording })
      versions.push(wording)
    }
  }

  copies
}

// Expects one mixture, in which each kindred that can't hold the root is flagged or is a rival.
fn expect_each_kindred_named(seed: Int, whole: [Witness], scraps: [Witness]) {
  origin = [Origin.unknown, Origin.original("O0"), Origin.outsider("O0")][seed % 3]
  letters = ["A", "B", "O", "X"].filter(letter => letter != "O" or origin is :unknown)
  names = whole.map(it => copy it.name)
  mixtures = reconstruct(whole + scraps, Options { origin, seed }).mixtures
  expect mixtures.size == 1
  var named = ([mixtures[0].copies] + mixtures[0].rivals)
    .map(group => group.filter(name => names.has(name)))
    .sorted()
  named.dedup()
  expect named == letters.map(letter => names.filter(name => name.starts_with(letter)))
}

test "each kindred that could be the mixture is named, with all of its copies" (seed: u32) {
  expect_each_kindred_named(seed, four_kindreds(seed), [])
}

test "fragments of those copies hide none of the kindreds" {
  set_time_limit(120s)
  seed = each(0..500)
  whole = four_kindreds(seed)
  var rng = random.stream(seed, 1)
  scraps = List.filled_by(each(2, 6), number => {
    source = whole[rng.below(whole.size)]
    wording = source.wording.map(text => if rng.chance(0.3) { copy text } else { none })
    Witness { name: "scrap {number}", wording }
  })

  expect_each_kindred_named(seed, whole, scraps)
}
