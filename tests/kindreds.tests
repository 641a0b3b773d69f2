// Made-up families in which the right groups and rivals are known.
import random
import stemma { Options, Origin, Witness, reconstruct }

pub const places = 60

// Grows four kindreds, whose copies have its letter at the start of their names. A and B each
// changed a few of O's places, and X took both sets of changes. So any one of the four could be a
// mixture of two others. No other place is changed twice.
pub fn four_kindreds(seed: Int) -> List<Witness> {
  var rng = random.new(seed), copies = List<Witness>()
  changed = rng.between(3, 6)
  var next_place = 2 * changed
  for (letter, first, second) in [
    ("O", "-", "-"),
    ("A", "a", "-"),
    ("B", "-", "b"),
    ("X", "a", "b"),
  ] {
    var ancestor = List<Text?>.filled(changed, first)
    ancestor.grow_by(changed, second)
    ancestor.grow_to(places, "-")
    var versions: List<List<Text?>> = [ancestor]
    for number in 0..rng.between(2, 4) {
      var wording = copy versions[rng.below(versions.size)]
      for _ in 0..rng.below(4) {
        wording[next_place] = "slip"
        next_place += 1
      }

      copies.push(Witness { name: "{letter}{number}", wording })
      versions.push(wording)
    }
  }

  copies
}

pub fn origin_for(seed: Int) -> Origin {
  [Origin.unknown, Origin.original("O0"), Origin.outsider("O0")][seed % 3]
}

// Expects one mixture, in which each kindred that can't hold the root is flagged or is a rival.
pub fn expect_each_kindred_named(seed: Int, whole: [Witness], scraps: [Witness]) {
  origin = origin_for(seed)
  letters = ["A", "B", "O", "X"].filter(letter => letter != "O" or origin is :unknown)
  names = whole.map(it => copy it.name)
  mixtures = reconstruct(whole + scraps, Options { origin, seed }).mixtures
  expect mixtures.size == 1
  var named = ([mixtures[0].copies] + mixtures[0].rivals)
    .map(group => group.filter(name => names.has(name)))
    .sorted()
  named.dedup()
  expect named == letters.map(letter => names.filter(name => name.starts_with(letter)))
}
