import random
import stemma { Mixture, Options, Source, Witness, reconstruct }
import ../core/families { Scribes, blend, grow_family }
import ../core/samples { noise, witnesses }
import ./drawn { damaged_family, solve }
import ./examples { add_slips, from_o, mixed_x, with_two_lines }
import ./lookups { mixture_lines }

fn flagged(copies: [Witness], options: Options = from_o) -> List<List<Text>> {
  reconstruct(copies, options).mixtures.map(mixture => copy mixture.copies)
}

test "a copy that takes changes from two lines is flagged, with its sources" {
  expect reconstruct(with_two_lines([mixed_x]), from_o).mixtures == [
    Mixture {
      copies: ["X"],
      sources: [
        Source { nearest_copy: "A", places: [0, 1, 2, 3] },
        Source { nearest_copy: "B", places: [7, 8, 9] },
      ],
      changes_saved: 3,
      rivals: [["A", "A2"], ["B", "B2"]],
    },
  ]
}

test "without a root, a mixture can't be told from the ancestor of its sources, so both are named" {
  [mixture] = reconstruct(with_two_lines([mixed_x])).mixtures else panic("there's one")
  named = [mixture.copies] + mixture.rivals
  expect named.has(["X"]) and named.has(["O"])
}

test "a mixture of distant relatives is plain without a root" {
  copies = witnesses([
    "O ------------", "A aaa---------", "A2 aaaaaa------", "B ------bbb---", "B2 ------bbbbbb",
    "X aa-aa-bb-bb-",
  ])

  [mixture] = reconstruct(copies).mixtures else panic("there's one")
  expect mixture.copies == ["X"] and mixture.rivals == []
  expect mixture.sources.map(source => copy source.nearest_copy).sorted() == ["A2", "B2"]
}

test "the report names a mixture's sources and its rivals" {
  expect mixture_lines(reconstruct(with_two_lines([mixed_x]), from_o)) == [
    "X: like A at #0 #1 #2 #3, but like B at #7 #8 #9. Or else the mixture is A + A2, or B + B2",
  ]
}

test "a copy that would save fewer changes isn't named as a rival" {
  // A would save 3.
  copies = witnesses(["O ---------", "A aaaa-----", "B aaaaaaaa-", "C ----b---a", "X aa--baaaa"])
  found = reconstruct(copies, from_o)
  [mixture] = found.mixtures else panic("there's one")
  expect mixture.changes_saved == 4 and mixture.rivals == []
  expect mixture_lines(found) == ["X: like B at #0 #1 #5 #6 #7, but like C at #2 #3 #4 #8"]
}

test "copies of a mixed copy are flagged with it" {
  copies = with_two_lines([mixed_x, "Y aaaa---bbb-------y"])
  expect flagged(copies, Options { ..from_o, seed: each(0..60) }) == [["X", "Y"]]
}

test "a step on the way from one copy to another isn't a mixture" {
  expect flagged(with_two_lines(["X aaaa--------------"])) == []
}

test "two matches are too few, unless the caller says so" {
  copies = with_two_lines(["X aaaa---bb---------"])
  expect flagged(copies) == []
  expect flagged(copies, Options { ..from_o, min_mixture_saving: 2 }) == [["X"]]
}

test "a mixture that saves less than the minimum is left as conflicts" {
  options = Options { ..from_o, min_mixture_saving: 4, seed: each(0..20) }
  found = reconstruct(with_two_lines([mixed_x]), options)
  expect found.mixtures == [] and found.change_count == 19
  expect found.conflicts.map(it => (it.place, it.extra_changes)) == [(7, 1), (8, 1), (9, 1)]
}

// A second source saves three of X's changes, and it has this many more that match nothing.
fn with_own_changes(count: Size) -> List<Witness> {
  var copies = with_two_lines([mixed_x])
  add_slips(edit copies, ["X"], count)
  copies
}

test "a rival needn't save a fifth of its changes" {
  found = reconstruct(with_own_changes(each(12, 13)), Options { ..from_o, seed: each(0..20) })
  expect mixture_lines(found) == [
    "A + A2: like X at #0 #1 #2 #3, but like O at #7 #8 #9. Or else the mixture is B + B2, or X",
  ]
}

test "to be flagged, a copy has to save a fifth of its changes" {
  // A and B have too many slips to be flagged themselves.
  count = each(12, 13)
  var copies = with_own_changes(count).filter(it => not it.name.ends_with("2"))
  add_slips(edit copies, ["A"], 20)
  add_slips(edit copies, ["B"], 20)
  expected: List<List<Text>> = if count == 12 { [["X"]] } else { [] }
  expect flagged(copies) == expected
}

test "gaps are no evidence of mixing" {
  expect flagged(with_two_lines(["X aaaa---???--------"])) == []
  expect flagged(with_two_lines(["X aaaa---???--------", "B3 -------???bbbb---z"])) == []
}

// The different answers that the search's seeds give, since each puts a loose copy somewhere else.
fn mixtures_by_any_seed(copies: [Witness]) -> List<List<Mixture>> {
  var answers = List<List<Mixture>>()
  for seed in 0..60 {
    answers.push_unique(reconstruct(copies, Options { ..from_o, seed }).mixtures)
  }

  answers
}

test "a fragment that fits one source alone is neither flagged nor a rival" {
  copies = with_two_lines(["X aaaa---bbb-------z"])
  fragment = witnesses([each("blank ??????????????????", "scrap ????????????????-?")])
  expect mixtures_by_any_seed(copies + fragment) == mixtures_by_any_seed(copies)
}

test "a fragment of one source isn't named for having some of the evidence" {
  copies = with_two_lines(["X aaaa---bbb-------z", "scrap ???????bb?????????"])
  named = mixtures_by_any_seed(copies).map(found => found.flat_map(it => [it.copies] + it.rivals))
  expect named == [[["X"], ["A", "A2"], ["B", "B2"]]]
}

test "fragments of the sources don't hide a mixed copy by standing between them" {
  copies = with_two_lines([
    mixed_x,
    "of_A a???????-?????????",
    "of_B ???????b??????????",
    "of_O ?-???????-????????",
  ])

  expect flagged(copies, Options { ..from_o, seed: each(0..60) }) == [["X"]]
}

test "a blank copy doesn't get a copy with too many changes of its own flagged" {
  copies = with_own_changes(13)
  blank = Witness { name: "blank", wording: List<Text?>.filled(31, none) }
  for mixtures in mixtures_by_any_seed(copies) + mixtures_by_any_seed(copies + [blank]) {
    expect not mixtures.any(mixture => mixture.copies.has("X"))
  }
}

test "blank copies don't make a coincidence look like a mixture" {
  unrelated = witnesses([
    "O 1111?0010?1000?1?1?11000",
    "P 1001101?0000?0111?010010",
    "Q 0001??1001001101?1100?1?",
    "R 0100110001111001?010011?",
    "S ??1?110101?11?1010?00101",
  ])

  blanks = ["x", "y", "z"].map(name => Witness { name, wording: List<Text?>.filled(24, none) })
  expect flagged(unrelated) == []
  expect flagged(unrelated + blanks) == []
}

test "a fragment of one source doesn't fill a mixed group's gap with evidence" {
  copies =
    with_two_lines(["X ?aaaa--bbb------m-", "Y ?aaaa--bbb------my", "scrap aa????????????????"])
  groups = mixtures_by_any_seed(copies).flat_map(it => copy it).filter(it => it.copies.has("X"))
  expect not groups.is_empty()
  for mixture in groups {
    expect mixture.copies == ["X", "Y"] and mixture.sources[0].places == [1, 2, 3, 4]
  }
}

test "a fragment's wording isn't cited where the mixed copy has a slip of its own" {
  copies = with_two_lines(["X aaaaz--bbb--------", "scrap ????a?????????????"])
  for mixtures in mixtures_by_any_seed(copies) {
    expect mixtures.map(it => copy it.copies) == [["X"]]
    expect mixtures[0].sources[0] == Source { nearest_copy: "A", places: [0, 1, 2, 3] }
  }
}

test "a fragment is named with a mixed group if it shares a slip with one of them" {
  copies =
    with_two_lines(["X aaaa---bbb------m-", "Y aaaa---bbb------my", "scrap ?????????????????y"])
  [mixture] = reconstruct(copies, from_o).mixtures else panic("there's one")
  expect ([mixture.copies] + mixture.rivals).has(["X", "Y", "scrap"])
}

test "the original is never flagged" {
  copies = with_two_lines([mixed_x])
  expect not flagged(copies, Options { origin: :original("X") }).any(names => names.has("X"))
}

test "a mixture's evidence is in the copies, and covers what it saves" (seed: u32) {
  copies = with_mixtures(seed, 2)
  for mixture in reconstruct(copies, Options { attempts: 1 }).mixtures {
    members = copies.filter(witness => mixture.copies.has(witness.name))
    expect not mixture.sources[0].places.any(place => mixture.sources[1].places.has(place))
    for source in mixture.sources {
      expect source.places.size >= mixture.changes_saved >= 3
      expect not mixture.copies.has(source.nearest_copy)
      expect source.places.all(place => members.any(it => it.wording[place] is not none))
    }
  }
}

test "the original and the outsider are never named, nor most of an unrooted family" (seed: u32) {
  run = solve(seed, damaged_family(seed, 4 + Int(seed % 9), 100), attempts: 1)
  for names in run.found.mixtures.flat_map(it => [it.copies] + it.rivals) {
    match run.options.origin {
      :unknown => expect names.size * 2 <= run.witnesses.size
      :original(name) | :outsider(name) => expect not names.has(name)
    }
  }
}

test "most of an unrooted family isn't named, even where it would settle a conflict" {
  // These are the few seeds, in the first 700, on which it would.
  seed = each(284, 355, 364, 579, 659, 686)
  copies = damaged_family(seed, 4 + seed % 9, 100)
  mixtures = reconstruct(copies, Options { attempts: 1 }).mixtures
  expect mixtures.flat_map(it => [it.copies] + it.rivals).all(it => it.size * 2 <= copies.size)
}

test "the clearest mixture and its main source come first, and no copy is flagged twice" (
  seed: u32,
) {
  mixtures = reconstruct(with_mixtures(seed, 3), Options { attempts: 1 }).mixtures
  expect mixtures.map(it => -it.changes_saved).is_sorted()
  expect mixtures.all(it => it.sources[0].places.size >= it.sources[1].places.size)
  names = mixtures.flat_map(it => copy it.copies)
  expect Set.of(names).size == names.size
}

test "among fragments, all the evidence is still wording that a flagged copy has" (seed: u32) {
  run = solve(seed, damaged_family(seed, 12, 100), attempts: 1)
  for mixture in run.found.mixtures {
    members = run.witnesses.filter(witness => mixture.copies.has(witness.name))
    for source in mixture.sources {
      expect source.places.size >= mixture.changes_saved >= 3
      expect source.places.all(place => members.any(it => it.wording[place] is not none))
      expect source.inferred.size < source.places.size
    }
  }
}

// Twenty copies with gaps and coinciding slips, and some blends of two that differ well.
fn with_mixtures(seed: Int, count: Size) -> List<Witness> {
  scribes = Scribes { copies: 20, places: 300, slips: 6, gap_percent: 10 }
  var copies = grow_family(seed, scribes).witnesses, rng = random.stream(seed, 1)
  for number in 0..count {
    a = copy copies[rng.below(20)]
    b = copy copies[..20].max_by(other => differences(a, other)) else panic("there are copies")
    copies.push(blend(seed + number, "mixed {number}", a, b))
  }

  copies
}

fn differences(a: Witness, b: Witness) -> Int {
  List.filled_by(a.wording.size, at => at).count(at => {
    a.wording[at] is some(x) and b.wording[at] is some(y) and x != y
  })
}

test "in messy families, most mixed copies are found, and few others are flagged" {
  set_time_limit(120s)
  var found = 0, wrong = 0
  for seed in 0..30 {
    for names in flagged(with_mixtures(seed, seed % 3), Options { attempts: 1 }) {
      mixed = names.count(name => name.starts_with("mixed"))
      found += mixed
      wrong += Int(mixed == 0)
    }
  }

  expect found >= 27 and wrong <= 2
}

test "mixed copies that hide each other are found by setting some aside" {
  // On these seeds, at most one is found if no suspect may be set aside.
  groups = flagged(with_mixtures(each(1, 2, 4, 12), 8), Options { attempts: 1 })
  expect groups.sum(names => names.count(name => name.starts_with("mixed"))) >= 7
}

test "copies that are pure noise are seldom flagged" {
  alarms =
    List.filled_by(40, seed => flagged(noise(seed, 5 + seed % 8, 30, 3), Options { attempts: 2 }))
  expect alarms.count(it => not it.is_empty()) <= 2
}
