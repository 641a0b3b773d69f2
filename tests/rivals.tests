// Tries the rules for groups and rivals on families in which the right answer is known.
import random
import stemma { Options, Origin, Witness, reconstruct }
import ./examples { add_slips }

const places = 60

// Grows four kindreds, whose copies have its letter at the start of their names. A and B each
// changed a few of O's places, and X took both sets of changes. So any one of the four could be a
// mixture of two others. No other place is changed twice.
fn four_kindreds(seed: Int) -> List<Witness> {
  var rng = random.new(seed), copies = List<Witness>()
  changed = rng.between(3, 6)
  var next_place = 2 * changed
  for (letter, first, second) in [
    ("O", "-", "-"),
    ("A", "a", "-"),
    ("B", "-", "b"),
    ("X", "a", "b"),
  ] {
    var ancestor = List<Text?>.filled(changed, first)
    ancestor.grow_by(changed, second)
    ancestor.grow_to(places, "-")
    var versions: List<List<Text?>> = [ancestor]
    for number in 0..rng.between(2, 4) {
      var wording = copy versions[rng.below(versions.size)]
      for _ in 0..rng.below(4) {
        wording[next_place] = "slip"
        next_place += 1
      }

      copies.push(Witness { name: "{letter}{number}", wording })
      versions.push(wording)
    }
  }

  copies
}

fn origin_for(seed: Int) -> Origin {
  [Origin.unknown, Origin.original("O0"), Origin.outsider("O0")][seed % 3]
}

// Expects one mixture, in which each kindred that can't hold the root is flagged or is a rival.
fn expect_each_kindred_named(seed: Int, whole: [Witness], scraps: [Witness]) {
  origin = origin_for(seed)
  letters = ["A", "B", "O", "X"].filter(letter => letter != "O" or origin is :unknown)
  names = whole.map(it => copy it.name)
  mixtures = reconstruct(whole + scraps, Options { origin, seed }).mixtures
  expect mixtures.size == 1
  var named = ([mixtures[0].copies] + mixtures[0].rivals)
    .map(group => group.filter(name => names.has(name)))
    .sorted()
  named.dedup()
  expect named == letters.map(letter => names.filter(name => name.starts_with(letter)))
}

test "each kindred that could be the mixture is named, with all of its copies" (seed: u32) {
  expect_each_kindred_named(seed, four_kindreds(seed), [])
}

test "fragments of those copies hide none of the kindreds" {
  set_time_limit(120s)
  seed = each(0..500)
  whole = four_kindreds(seed)
  var rng = random.stream(seed, 1)
  scraps = List.filled_by(each(2, 6), number => {
    source = whole[rng.below(whole.size)]
    wording = source.wording.map(text => if rng.chance(0.3) { copy text } else { none })
    Witness { name: "scrap {number}", wording }
  })

  expect_each_kindred_named(seed, whole, scraps)
}

test "a kindred is named however many slips it has, so long as another is flagged" {
  set_time_limit(120s)
  var with_mixtures = 0
  for seed in 0..300 {
    var whole = four_kindreds(seed), rng = random.stream(seed, 1)
    for letter in rng.sample(["A", "B", "X"], rng.between(1, 2)) {
      // The slips are either one copy's own, or shared by its whole kindred.
      if rng.chance(0.5) {
        whole.retain(it => not it.name.starts_with(letter) or it.name == "{letter}0")
      }

      kindred = whole.map(it => copy it.name).filter(name => name.starts_with(letter))
      add_slips(edit whole, kindred, rng.below(60))
    }

    // Nothing is flagged if the only kindred with few slips branches off copy by copy.
    if reconstruct(whole, Options { origin: origin_for(seed), seed }).mixtures == [] { continue }
    expect_each_kindred_named(seed, whole, [])
    with_mixtures += 1
  }

  expect with_mixtures >= 200
}

// Adds a set of scraps of one kindred's ancestor. They keep only A's places or only B's, so they
// fit two kindreds, and none of them belongs in either's group.
fn add_scraps(edit copies: List<Witness>, whole: [Witness], edit rng: random.Rng) {
  changed = whole[whole.size - 1].wording.count(text => text == "a")
  (kept, lost) = if rng.chance(0.5) { (0, changed) } else { (changed, 0) }
  source = whole[rng.below(whole.size)]
  first = copies.size
  for _ in 0..rng.between(2, 4) {
    var wording = List<Text?>.filled_by(copies[0].wording.size, at => {
      if at < places and rng.chance(0.3) { some("-") } else { none }
    })

    for at in 0..changed {
      (wording[kept + at], wording[lost + at]) = (source.wording[kept + at], none)
    }

    copies.push(Witness { name: "scrap {copies.size}", wording })
  }

  // Some of them share each slip. The whole copies may have gaps there, or wordings of their own.
  // Or else one of another kindred may happen to have the first slip too.
  for number in 0..rng.between(1, 3) {
    (sharers, damage) = (rng.between(2, copies.size - first), [0.0, 0.5][rng.below(2)])
    var column = List<Text?>.filled_by(whole.size, i => {
      if not rng.chance(damage) { "-" } else if rng.chance(0.3) { "own {i}" } else { none }
    })

    if number == 0 and damage == 0.0 and rng.chance(0.5) {
      stranger = whole.find_where(it => it.wording[kept] != source.wording[kept])
      column[stranger else panic("two kindreds differ there")] = "slip"
    }

    column.grow_to(first, none)
    column.grow_by(sharers, "slip")
    column.grow_to(copies.size, none)
    for i, text in column { copies[i].wording.push(text) }
  }
}

test "no scraps that fit two kindreds are named in either, whatever slips they share" {
  set_time_limit(120s)
  var with_mixtures = 0
  for seed in 0..600 {
    whole = four_kindreds(seed)
    var copies = copy whole, rng = random.stream(seed, 1)
    for _ in 0..1 + seed % 2 { add_scraps(edit copies, whole, edit rng) }
    origin = origin_for(seed)
    mixtures = reconstruct(copies, Options { origin, seed, attempts: 2 }).mixtures

    // If a slip that coincides is cited as evidence, the scraps have wording from both sources.
    cited = mixtures.flat_map(it => it.sources[0].places + it.sources[1].places)
    if cited.any(at => at >= places and copies[..whole.size].any(it => it.wording[at] == "slip")) {
      continue
    }

    named = mixtures.flat_map(it => it.copies + it.rivals.flat_map(group => copy group))
    expect named.filter(name => name.starts_with("scrap")) == []
    with_mixtures += Int(mixtures != [])
  }

  expect with_mixtures >= 500
}
