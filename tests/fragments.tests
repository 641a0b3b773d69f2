// Tries the rules for fragments in the search for mixtures: they hide none, they're no evidence of
// one, and they aren't named in a mixed or a rival group for their gaps alone.
import random
import stemma { Mixture, Options, Source, Witness, reconstruct }
import ../core/samples { witnesses }
import ./drawn { damaged_family, solve }
import ./examples { flagged, from_o, like_both, mixed_x, with_own_changes, with_two_lines }
import ./kindreds { expect_each_kindred_named, four_kindreds, origin_for, places }
import ./lookups { mixture_lines }

// The different answers that the search's seeds give, since each puts a loose copy somewhere else.
fn mixtures_by_any_seed(copies: [Witness]) -> List<List<Mixture>> {
  var answers = List<List<Mixture>>()
  for seed in 0..60 {
    answers.push_unique(reconstruct(copies, Options { ..from_o, seed }).mixtures)
  }

  answers
}

test "a fragment that fits one source alone is neither flagged nor a rival" {
  copies = with_two_lines(["X aaaa---bbb-------z"])
  fragment = witnesses([each("blank ??????????????????", "scrap ????????????????-?")])
  expect mixtures_by_any_seed(copies + fragment) == mixtures_by_any_seed(copies)
}

test "a fragment of one source isn't named for having some of the evidence" {
  copies = with_two_lines(["X aaaa---bbb-------z", "scrap ???????bb?????????"])
  named = mixtures_by_any_seed(copies).map(found => found.flat_map(it => [it.copies] + it.rivals))
  expect named == [[["X"], ["A", "A2"], ["B", "B2"]]]
}

test "fragments of the sources don't hide a mixed copy by standing between them" {
  copies = with_two_lines([
    mixed_x,
    "of_A a???????-?????????",
    "of_B ???????b??????????",
    "of_O ?-???????-????????",
  ])

  expect flagged(copies, Options { ..from_o, seed: each(0..60) }) == [["X"]]
}

test "a blank copy doesn't get a copy with too many changes of its own flagged" {
  copies = with_own_changes(13)
  blank = Witness { name: "blank", wording: List<Text?>.filled(31, none) }
  for mixtures in mixtures_by_any_seed(copies) + mixtures_by_any_seed(copies + [blank]) {
    expect not mixtures.any(mixture => mixture.copies.has("X"))
  }
}

test "blank copies don't make a coincidence look like a mixture" {
  unrelated = witnesses([
    "O 1111?0010?1000?1?1?11000",
    "P 1001101?0000?0111?010010",
    "Q 0001??1001001101?1100?1?",
    "R 0100110001111001?010011?",
    "S ??1?110101?11?1010?00101",
  ])

  blanks = ["x", "y", "z"].map(name => Witness { name, wording: List<Text?>.filled(24, none) })
  expect flagged(unrelated) == []
  expect flagged(unrelated + blanks) == []
}

test "a fragment of one source doesn't fill a mixed group's gap with evidence" {
  copies =
    with_two_lines(["X ?aaaa--bbb------m-", "Y ?aaaa--bbb------my", "scrap aa????????????????"])
  groups = mixtures_by_any_seed(copies).flat_map(it => copy it).filter(it => it.copies.has("X"))
  expect not groups.is_empty()
  for mixture in groups {
    expect mixture.copies == ["X", "Y"] and mixture.sources[0].places == [1, 2, 3, 4]
  }
}

test "a fragment's wording isn't cited where the mixed copy has a slip of its own" {
  copies = with_two_lines(["X aaaaz--bbb--------", "scrap ????a?????????????"])
  for mixtures in mixtures_by_any_seed(copies) {
    expect mixtures.map(it => copy it.copies) == [["X"]]
    expect mixtures[0].sources[0] == Source { nearest_copy: "A", places: [0, 1, 2, 3] }
  }
}

test "a fragment is named with a mixed group if it shares a slip with one of them" {
  copies =
    with_two_lines(["X aaaa---bbb------m-", "Y aaaa---bbb------my", "scrap ?????????????????y"])
  [mixture] = reconstruct(copies, from_o).mixtures else panic("there's one")
  expect ([mixture.copies] + mixture.rivals).has(["X", "Y", "scrap"])
}

// X mixes the lines of A and B, and has this wording at the last two places.
fn with_fragments(ending: Str, fragments: [Str]) -> List<Witness> {
  with_two_lines(["X aaaa---bbb------{ending}"]) + witnesses(fragments)
}

fn lines_on_each_seed(copies: [Witness]) -> List<Text> {
  mixture_lines(reconstruct(copies, Options { ..from_o, seed: each(0..20) }))
}

test "two fragments that share a slip, or one given twice, are named nowhere" {
  g = each("G ???????bbb??????fg", "G ???????bbb??????f-")
  expect lines_on_each_seed(with_fragments("--", ["F ???????bbb??????f-", g])) == ["X: {like_both}"]
}

test "nor are they if the mixed copy has a gap, or its own wording, where they have their slip" {
  copies = with_fragments(each("?-", "z-"), ["F ???????bbb??????f-", "G ???????bbb??????fg"])
  expect lines_on_each_seed(copies) == ["X: {like_both}"]
}

test "fragments that have wording from both sources stay in the group" {
  copies = with_fragments("--", ["F aaaa???bbb??????f-", "G aaaa???bbb??????fg"])
  expect lines_on_each_seed(copies) == ["F + G + X: {like_both}"]
}

test "so do fragments that share a slip with the mixed copy" {
  copies = with_fragments("f-", ["F ???????bbb??????f-", "G ???????bbb??????fg"])
  expect lines_on_each_seed(copies) == ["F + G + X: {like_both}"]
}

test "fragments that are left out don't make a group more than half of an unrooted family" {
  copies = with_fragments("--", [])
    + ["F", "G", "H", "I", "J"].flat_map(name => { witnesses(["{name} ???????bbb??????f-"]) })

  [mixture] = reconstruct(copies, Options { seed: each(0..20) }).mixtures else panic("there's one")
  expect ([mixture.copies] + mixture.rivals).sorted() == [["A", "A2"], ["B", "B2"], ["O"], ["X"]]
}

test "among fragments, all the evidence is still wording that a flagged copy has" (seed: u32) {
  run = solve(seed, damaged_family(seed, 12, 100), attempts: 1)
  for mixture in run.found.mixtures {
    members = run.witnesses.filter(witness => mixture.copies.has(witness.name))
    for source in mixture.sources {
      expect source.places.size >= mixture.changes_saved >= 3
      expect source.places.all(place => members.any(it => it.wording[place] is not none))
      expect source.inferred.size < source.places.size
    }
  }
}

test "fragments of four kindreds hide none of them" {
  set_time_limit(120s)
  seed = each(0..500)
  whole = four_kindreds(seed)
  var rng = random.stream(seed, 1)
  scraps = List.filled_by(each(2, 6), number => {
    source = whole[rng.below(whole.size)]
    wording = source.wording.map(text => if rng.chance(0.3) { copy text } else { none })
    Witness { name: "scrap {number}", wording }
  })

  expect_each_kindred_named(seed, whole, scraps)
}

// Adds a set of scraps of one kindred's ancestor. They keep only A's places or only B's, so they
// fit two kindreds, and none of them belongs in either's group.
fn add_scraps(edit copies: List<Witness>, whole: [Witness], edit rng: random.Rng) {
  changed = whole[whole.size - 1].wording.count(text => text == "a")
  (kept, lost) = if rng.chance(0.5) { (0, changed) } else { (changed, 0) }
  source = whole[rng.below(whole.size)]
  first = copies.size
  for _ in 0..rng.between(2, 4) {
    var wording = List<Text?>.filled_by(copies[0].wording.size, at => {
      if at < places and rng.chance(0.3) { some("-") } else { none }
    })

    for at in 0..changed {
      (wording[kept + at], wording[lost + at]) = (source.wording[kept + at], none)
    }

    copies.push(Witness { name: "scrap {copies.size}", wording })
  }

  // Some of them share each slip. The whole copies may have gaps there, or wordings of their own.
  // Or else one of another kindred may happen to have the first slip too.
  for number in 0..rng.between(1, 3) {
    (sharers, damage) = (rng.between(2, copies.size - first), [0.0, 0.5][rng.below(2)])
    var column = List<Text?>.filled_by(whole.size, i => {
      if not rng.chance(damage) { "-" } else if rng.chance(0.3) { "own {i}" } else { none }
    })

    if number == 0 and damage == 0.0 and rng.chance(0.5) {
      stranger = whole.find_where(it => it.wording[kept] != source.wording[kept])
      column[stranger else panic("two kindreds differ there")] = "slip"
    }

    column.grow_to(first, none)
    column.grow_by(sharers, "slip")
    column.grow_to(copies.size, none)
    for i, text in column { copies[i].wording.push(text) }
  }
}

test "no scraps that fit two kindreds are named in either, whatever slips they share" {
  set_time_limit(120s)
  var with_mixtures = 0
  for seed in 0..600 {
    whole = four_kindreds(seed)
    var copies = copy whole, rng = random.stream(seed, 1)
    for _ in 0..1 + seed % 2 { add_scraps(edit copies, whole, edit rng) }
    origin = origin_for(seed)
    mixtures = reconstruct(copies, Options { origin, seed, attempts: 2 }).mixtures

    // If a slip that coincides is cited as evidence, the scraps have wording from both sources.
    cited = mixtures.flat_map(it => it.sources[0].places + it.sources[1].places)
    if cited.any(at => at >= places and copies[..whole.size].any(it => it.wording[at] == "slip")) {
      continue
    }

    named = mixtures.flat_map(it => it.copies + it.rivals.flat_map(group => copy group))
    expect named.filter(name => name.starts_with("scrap")) == []
    with_mixtures += Int(mixtures != [])
  }

  expect with_mixtures >= 500
}
