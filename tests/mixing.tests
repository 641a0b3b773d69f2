import random
import stemma { Mixture, Options, Source, Witness, reconstruct }
import ../core/families { Scribes, blend, grow_family }
import ../core/samples { noise, witnesses }
import ./drawn { damaged_family, solve }
import ./examples { add_slips, flagged, from_o, mixed_x, with_own_changes, with_two_lines }
import ./lookups { mixture_lines }

test "a copy that takes changes from two lines is flagged, with its sources" {
  expect reconstruct(with_two_lines([mixed_x]), from_o).mixtures == [
    Mixture {
      copies: ["X"],
      sources: [
        Source { nearest_copy: "A", places: [0, 1, 2, 3] },
        Source { nearest_copy: "B", places: [7, 8, 9] },
      ],
      changes_saved: 3,
      rivals: [["A", "A2"], ["B", "B2"]],
    },
  ]
}

test "without a root, a mixture can't be told from the ancestor of its sources, so both are named" {
  [mixture] = reconstruct(with_two_lines([mixed_x])).mixtures else panic("there's one")
  named = [mixture.copies] + mixture.rivals
  expect named.has(["X"]) and named.has(["O"])
}

test "a mixture of distant relatives is plain without a root" {
  copies = witnesses([
    "O ------------", "A aaa---------", "A2 aaaaaa------", "B ------bbb---", "B2 ------bbbbbb",
    "X aa-aa-bb-bb-",
  ])

  [mixture] = reconstruct(copies).mixtures else panic("there's one")
  expect mixture.copies == ["X"] and mixture.rivals == []
  expect mixture.sources.map(source => copy source.nearest_copy).sorted() == ["A2", "B2"]
}

test "the report names a mixture's sources and its rivals" {
  expect mixture_lines(reconstruct(with_two_lines([mixed_x]), from_o)) == [
    "X: like A at #0 #1 #2 #3, but like B at #7 #8 #9. Or else the mixture is A + A2, or B + B2",
  ]
}

test "a copy that would save fewer changes isn't named as a rival" {
  // A would save 3.
  copies = witnesses(["O ---------", "A aaaa-----", "B aaaaaaaa-", "C ----b---a", "X aa--baaaa"])
  found = reconstruct(copies, from_o)
  [mixture] = found.mixtures else panic("there's one")
  expect mixture.changes_saved == 4 and mixture.rivals == []
  expect mixture_lines(found) == ["X: like B at #0 #1 #5 #6 #7, but like C at #2 #3 #4 #8"]
}

test "copies of a mixed copy are flagged with it" {
  copies = with_two_lines([mixed_x, "Y aaaa---bbb-------y"])
  expect flagged(copies, Options { ..from_o, seed: each(0..60) }) == [["X", "Y"]]
}

test "a step on the way from one copy to another isn't a mixture" {
  expect flagged(with_two_lines(["X aaaa--------------"])) == []
}

test "two matches are too few, unless the caller says so" {
  copies = with_two_lines(["X aaaa---bb---------"])
  expect flagged(copies) == []
  expect flagged(copies, Options { ..from_o, min_mixture_saving: 2 }) == [["X"]]
}

test "a mixture that saves less than the minimum is left as conflicts" {
  options = Options { ..from_o, min_mixture_saving: 4, seed: each(0..20) }
  found = reconstruct(with_two_lines([mixed_x]), options)
  expect found.mixtures == [] and found.change_count == 19
  expect found.conflicts.map(it => (it.place, it.extra_changes)) == [(7, 1), (8, 1), (9, 1)]
}

test "a rival needn't save a fifth of its changes" {
  found = reconstruct(with_own_changes(each(12, 13)), Options { ..from_o, seed: each(0..20) })
  expect mixture_lines(found) == [
    "A + A2: like X at #0 #1 #2 #3, but like O at #7 #8 #9. Or else the mixture is B + B2, or X",
  ]
}

test "to be flagged, a copy has to save a fifth of its changes" {
  // A and B have too many slips to be flagged themselves.
  count = each(12, 13)
  var copies = with_own_changes(count).filter(it => not it.name.ends_with("2"))
  add_slips(edit copies, ["A"], 20)
  add_slips(edit copies, ["B"], 20)
  expected: List<List<Text>> = if count == 12 { [["X"]] } else { [] }
  expect flagged(copies) == expected
}

test "gaps are no evidence of mixing" {
  expect flagged(with_two_lines(["X aaaa---???--------"])) == []
  expect flagged(with_two_lines(["X aaaa---???--------", "B3 -------???bbbb---z"])) == []
}

test "the original is never flagged" {
  copies = with_two_lines([mixed_x])
  expect not flagged(copies, Options { origin: :original("X") }).any(names => names.has("X"))
}

test "a mixture's evidence is in the copies, and covers what it saves" (seed: u32) {
  copies = with_mixtures(seed, 2)
  for mixture in reconstruct(copies, Options { attempts: 1 }).mixtures {
    members = copies.filter(witness => mixture.copies.has(witness.name))
    expect not mixture.sources[0].places.any(place => mixture.sources[1].places.has(place))
    for source in mixture.sources {
      expect source.places.size >= mixture.changes_saved >= 3
      expect not mixture.copies.has(source.nearest_copy)
      expect source.places.all(place => members.any(it => it.wording[place] is not none))
    }
  }
}

test "the original and the outsider are never named, nor most of an unrooted family" (seed: u32) {
  run = solve(seed, damaged_family(seed, 4 + Int(seed % 9), 100), attempts: 1)
  for names in run.found.mixtures.flat_map(it => [it.copies] + it.rivals) {
    match run.options.origin {
      :unknown => expect names.size * 2 <= run.witnesses.size
      :original(name) | :outsider(name) => expect not names.has(name)
    }
  }
}

test "most of an unrooted family isn't named, even where it would settle a conflict" {
  // These are the few seeds, in the first 700, on which it would.
  seed = each(284, 355, 364, 579, 659, 686)
  copies = damaged_family(seed, 4 + seed % 9, 100)
  mixtures = reconstruct(copies, Options { attempts: 1 }).mixtures
  expect mixtures.flat_map(it => [it.copies] + it.rivals).all(it => it.size * 2 <= copies.size)
}

test "the clearest mixture and its main source come first, and no copy is flagged twice" (
  seed: u32,
) {
  mixtures = reconstruct(with_mixtures(seed, 3), Options { attempts: 1 }).mixtures
  expect mixtures.map(it => -it.changes_saved).is_sorted()
  expect mixtures.all(it => it.sources[0].places.size >= it.sources[1].places.size)
  names = mixtures.flat_map(it => copy it.copies)
  expect Set.of(names).size == names.size
}

// Twenty copies with gaps and coinciding slips, and some blends of two that differ well.
fn with_mixtures(seed: Int, count: Size) -> List<Witness> {
  scribes = Scribes { copies: 20, places: 300, slips: 6, gap_percent: 10 }
  var copies = grow_family(seed, scribes).witnesses, rng = random.stream(seed, 1)
  for number in 0..count {
    a = copy copies[rng.below(20)]
    b = copy copies[..20].max_by(other => differences(a, other)) else panic("there are copies")
    copies.push(blend(seed + number, "mixed {number}", a, b))
  }

  copies
}

fn differences(a: Witness, b: Witness) -> Int {
  List.filled_by(a.wording.size, at => at).count(at => {
    a.wording[at] is some(x) and b.wording[at] is some(y) and x != y
  })
}

test "in messy families, most mixed copies are found, and few others are flagged" {
  set_time_limit(120s)
  var found = 0, wrong = 0
  for seed in 0..30 {
    for names in flagged(with_mixtures(seed, seed % 3), Options { attempts: 1 }) {
      mixed = names.count(name => name.starts_with("mixed"))
      found += mixed
      wrong += Int(mixed == 0)
    }
  }

  expect found >= 27 and wrong <= 2
}

test "mixed copies that hide each other are found by setting some aside" {
  // On these seeds, at most one is found if no suspect may be set aside.
  groups = flagged(with_mixtures(each(1, 2, 4, 12), 8), Options { attempts: 1 })
  expect groups.sum(names => names.count(name => name.starts_with("mixed"))) >= 7
}

test "copies that are pure noise are seldom flagged" {
  alarms =
    List.filled_by(40, seed => flagged(noise(seed, 5 + seed % 8, 30, 3), Options { attempts: 2 }))
  expect alarms.count(it => not it.is_empty()) <= 2
}
