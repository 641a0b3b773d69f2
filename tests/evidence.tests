// Checks the places that are cited as evidence of mixing against the copies as they were given.
import random
import stemma { Mixture, Options, Origin, Source, Stemma, Witness, reconstruct }
import ../core/families { Scribes, blend, grow_family }
import ../core/samples { witnesses }
import ./drawn { Solved, solve }
import ./examples { from_o }
import ./lookups { mixture_lines }

// X mixes the lines of A and B. Each row replaces the copy that has its name, or adds a new one.
fn solved_with(rows: [Str]) -> Stemma {
  usual = witnesses([
    "O ----------------",
    "A a?aaaaa---------",
    "A2 aa?aaaa-------x-",
    "B -------bbbbbbb--",
    "B2 -------bbbbbbb-x",
    "X aaaa---bbb------",
  ])

  given = witnesses(rows)
  kept = usual.filter(witness => not given.any(it => it.name == witness.name))
  reconstruct(kept + given, from_o)
}

const rivals = ". Or else the mixture is A + A2, or B + B2"

test "a place is inferred where the nearest copy has a gap" {
  found = solved_with([])
  expect found.change_count == 19
  expect found.mixtures[0].sources == [
    Source { nearest_copy: "A", places: [0, 1, 2, 3], inferred: [1] },
    Source { nearest_copy: "B", places: [7, 8, 9], inferred: [] },
  ]

  expect mixture_lines(found)
    == ["X: like A at #0 #2 #3 (and a relative of A at #1), but like B at #7 #8 #9{rivals}"]
}

test "a place is inferred where the nearest copy has other wording" {
  found = solved_with(["A apaaaaa---------", "A2 aaqaaaa-------x-"])
  expect found.change_count == 21
  expect mixture_lines(found)
    == ["X: like A at #0 #2 #3 (and a relative of A at #1), but like B at #7 #8 #9{rivals}"]
}

test "with no place inferred, there are no brackets" {
  expect mixture_lines(solved_with(["A aaaaaaa---------"]))
    == ["X: like A at #0 #1 #2 #3, but like B at #7 #8 #9{rivals}"]
}

test "both sources may have inferred places, and those still save changes" {
  found = solved_with(["B -------?bbbbbb--", "B2 -------b?bbbbb-x"])
  expect found.mixtures[0].changes_saved == 3
  expect mixture_lines(found) == [
    "X: like A at #0 #2 #3 (and a relative of A at #1), "
      + "but like B at #8 #9 (and a relative of B at #7){rivals}",
  ]
}

test "a gap in the mixed copy is neither shared nor inferred" {
  expect mixture_lines(solved_with(["X ?aaa---bbb------"]))
    == ["X: like A at #2 #3 (and a relative of A at #1), but like B at #7 #8 #9{rivals}"]
}

test "a group shares a place if one of its members does" {
  expect mixture_lines(solved_with(["X ?aaa---bbb------", "Y aaaa---bbb-----y"]))
    == ["X + Y: like A at #0 #2 #3 (and a relative of A at #1), but like B at #7 #8 #9{rivals}"]
}

test "one member is enough even if the rest of its group read otherwise" {
  // C's changes match nothing. Without them, Z's match with A would make it all look like chance.
  found = solved_with([
    "A apaaaaa---------",
    "A2 aaqaaaa-------x-",
    "C cccccccccccccccc",
    "X aaaaa--bbbbb---m",
    "Y aaaaa--bbbbb--ym",
    "Z apaaa--bbbbb--ym",
  ])

  expect found.mixtures[0].copies == ["X", "Y", "Z"]
  expect found.mixtures[0].sources[0]
    == Source { nearest_copy: "A", places: [0, 1, 2, 3, 4], inferred: [] }
}

test "a source's inferred places are just those that aren't shared, in rising order" (seed: u32) {
  (copies, found) = messy_family(seed)
  for mixture in found.mixtures {
    for source in mixture.sources {
      expect source.places == Set.of(source.places).keys().sorted()
      expect source.inferred
        == source.places.filter(at => not is_alike(copies, mixture.copies, source.nearest_copy, at))
    }
  }
}

test "the report calls a mixed copy like another just where both have one wording" (seed: u32) {
  (copies, found) = messy_family(seed)
  expect mixture_lines(found).map(line => copy line.cut('.').0)
    == found.mixtures.map(mixture => true_line(mixture, copies))
}

test "at each cited place, shared or inferred, a flagged copy is like some copy outside its group" {
  set_time_limit(120s)
  var checked = 0
  for seed in 0..200 {
    Solved { witnesses: copies, found, .. } = solve(seed, among_scraps(seed), attempts: 1)
    for mixture in found.mixtures {
      others = copies.filter(it => not mixture.copies.has(it.name))
      for at in mixture.sources.flat_map(source => copy source.places) {
        expect others.any(other => is_alike(copies, mixture.copies, other.name, at))
      }

      checked += 1
    }
  }

  expect checked >= 50
}

// Has a mixed copy with slips of its own, and a fragment of a word or two at each of those.
fn among_scraps(seed: Int) -> List<Witness> {
  var rng = random.stream(seed, 2)
  scribes = Scribes { copies: 10, places: 150, slips: 8, gap_percent: rng.below(10) }
  var copies = grow_family(seed, scribes).witnesses
  sources = rng.sample(copies, 2)
  var mixed = blend(seed, "mixed", sources[0], sources[1])
  for number in 0..15 {
    (start, length, source) = (rng.below(scribes.places), rng.between(1, 2), rng.below(2))
    mixed.wording[start] = "its own"
    wording = List<Text?>.filled_by(scribes.places, at => {
      if start <= at < start + length { copy sources[source].wording[at] } else { none }
    })

    copies.push(Witness { name: "scrap {number}", wording })
  }

  copies + [mixed]
}

// Has many gaps and coinciding slips, one mixed copy, and a group of three that come from another.
// The tree is rooted in any of the three ways.
fn messy_family(seed: Int) -> (List<Witness>, Stemma) {
  var rng = random.stream(seed, 1)
  scribes = Scribes { copies: 20, places: 200, slips: 8, gap_percent: rng.below(30) }
  var copies = grow_family(seed, scribes).witnesses
  for members in [1, 3] {
    sources = rng.sample(copies[..scribes.copies], 2)
    mixed = blend(seed + members, "mixed", sources[0], sources[1])
    for _ in 0..members {
      wording = mixed.wording.map(text => match rng.below(30) {
        0 => some("b")
        1..=4 => none
        else => copy text
      })

      copies.push(Witness { name: "mixed {copies.size}", wording })
    }
  }

  origin = [Origin.unknown, Origin.original("0"), Origin.outsider("0")][rng.below(3)]
  (copies, reconstruct(copies, Options { origin, attempts: 1 }))
}

// Looks a place up in the copies, as an editor would.
fn is_alike(copies: [Witness], names: [Text], other: Str, place: Size) -> Bool {
  named = copies.first_where(it => it.name == other) else panic("it's one of the copies")
  text = named.wording[place] else return false
  copies.any(it => names.has(it.name) and it.wording[place] == text)
}

// What the report should say of a mixture, before it names any rivals.
fn true_line(mixture: Mixture, copies: [Witness]) -> Text {
  sources = mixture.sources.map(source => {
    name = source.nearest_copy
    var shared = "", inferred = ""
    for place in source.places {
      edit list = if is_alike(copies, mixture.copies, name, place) { shared } else { inferred }
      list.add(" #{place}")
    }

    expect not shared.is_empty()
    brackets = if inferred.is_empty() { "" } else { " (and a relative of {name} at{inferred})" }
    "like {name} at{shared}{brackets}"
  })

  "{mixture.copies.join(" + ")}: {sources[0]}, but {sources[1]}"
}
