// Tries the rule for a source's nearest copy, where several have equally much of its evidence.
import random
import stemma { Options, Source, Witness, reconstruct }
import ../core/families { Scribes, blend, grow_family }
import ../core/samples { witnesses }
import ./examples { add_slips, from_o }
import ./lookups { mixture_lines }

test "of the copies that have all the evidence, the one that differs least is cited" {
  copies = witnesses([
    "O ------------------",
    "A aaaaaaa-------x---",
    "C aaaaaaa--------cc-",
    "D aaaaaaa--------ccd",
    "B -------bbbbbbb----",
    "X aaaa---bbb--------",
  ])

  found = reconstruct(copies, from_o)
  expect found.mixtures.size == 1
  expect mixture_lines(found)
    == ["X: like A at #0 #1 #2 #3, but like B at #7 #8 #9. Or else the mixture is A + C + D, or B"]
}

// A has lost its end, and differs from C only by C's two slips.
fn lines_beside_lost_end(others: [Str]) -> List<Text> {
  copies = witnesses([
    "O -------------------",
    "A aaaaaaa---------???",
    "C aaaaaaa-------cc---",
    "C2 aaaaaaa-------cc---",
    "B -------bbbbbbb-----",
    "B2 -------bbbbbbb--ttt",
    "B3 -------bbbbbbb--ttt",
  ]) + witnesses(others)

  mixture_lines(reconstruct(copies, Options { ..from_o, seed: each(0..20) }))
}

const like_a =
  "like A at #0 #1 #2 #3, but like B at #7 #8 #9. Or else the mixture is A + C + C2, or B + B2 + B3"

test "the mixed copy's gaps and its own wordings are nothing in common with a copy" {
  x = each("X aaaa---bbb------???", "X aaaa---bbb------zzz")
  expect lines_beside_lost_end([x]) == ["X: {like_a}"]
}

test "nor is a place where each of a group has a gap or a wording of its own" {
  expect lines_beside_lost_end(["X aaaa---bbb------???", "Y aaaa---bbb------y?y"])
    == ["X + Y: {like_a}"]
}

test "a fragment that isn't in the group doesn't fill the mixed copy's gaps" {
  expect lines_beside_lost_end(["X aaaa---bbb------???", "scrap aaa?????????????---"])
    == ["X: {like_a}"]
}

// How a copy departs from X's first source, apart from the evidence.
data Drift { shared_slips: Size, gaps: Size, own_slips: Size }

fn each_drift() -> Drift {
  Drift { shared_slips: each(0, 1, 2), gaps: each(0, 1), own_slips: each(0, 1, 3) }
}

test "the nearest copy has the most else in common, and then the fewest slips of its own" {
  var copies = witnesses([
    "O --------------",
    "A aaaaaaa-------",
    "A2 aaaaaaa----???",
    "C aaaaaaa-------",
    "C2 aaaaaaa----???",
    "B -------bbbbbbb",
    "B2 -------bbbbbbb",
    "X aaaa---bbb----",
  ])

  // A2 and C2 are only there to share slips. Their gaps keep them from being the nearest.
  drifts: List<(Text, Drift)> = [("A", each_drift()), ("C", each_drift())]
  for (name, drift) in drifts {
    add_slips(edit copies, [name, "{name}2"], drift.shared_slips)
    add_slips(edit copies, [name], drift.own_slips)
    edit witness = copies.first_where(it => it.name == name) else panic("it's listed above")
    for at in 0..drift.gaps { witness.wording[10 + at] = none }
  }

  nearest = drifts.min_by(((name, it)) => (it.shared_slips + it.gaps, it.own_slips, name[..]))
  [mixture] = reconstruct(copies, from_o).mixtures else panic("there's one")
  expect mixture.copies == ["X"] and mixture.sources[0].places == [0, 1, 2, 3]
  expect nearest?.0 == mixture.sources[0].nearest_copy
}

// A family with many gaps, a mixed copy that has more and some wordings of its own, and scraps that
// may have wording there. The mixed copy may be given twice, with other gaps.
fn worn_family(seed: Int) -> List<Witness> {
  var rng = random.stream(seed, 1)
  scribes = Scribes { copies: 12, places: 120, slips: 10, may_coincide: false }
  whole = grow_family(seed, scribes).witnesses
  sources = rng.sample(whole, 2)
  mixed = blend(seed, "mixed", sources[0], sources[1])
  var copies = whole.map(it => worn(it, it.name, 0.15, edit rng))
  for number in 0..rng.between(1, 2) {
    var member = worn(mixed, "mixed {number}", 0.4, edit rng)
    for _ in 0..rng.below(4) { member.wording[rng.below(scribes.places)] = member.name }
    copies.push(member)
  }

  for number in 0..rng.below(4) {
    copies.push(worn(sources[number % 2], "scrap {number}", 0.9, edit rng))
  }

  copies
}

fn worn(whole: Witness, name: Str, loss: F64, edit rng: random.Rng) -> Witness {
  Witness {
    name,
    wording: whole.wording.map(text => if rng.chance(loss) { none } else { copy text }),
  }
}

// Goes by the rule in NOTES.md, for a group whose members have no two shared wordings at one place.
fn nearest_by_the_rule(source: Source, group: [Text], copies: [Witness]) -> Text? {
  places = List<Size>.filled_by(copies[0].wording.size, at => at)
  telling = places.filter(at => shared_wordings(copies, at).size >= 2)
  members = copies.filter(it => group.has(it.name))
  others = copies.filter(it => not group.has(it.name))
  nearest = others.min_by(other => {
    in_common = telling.filter(at => {
      other.wording[at] is not none and members.any(it => it.wording[at] == other.wording[at])
    })

    own = places.count(at => {
      text = other.wording[at] else return false
      shared = shared_wordings(copies, at)
      not shared.has(text)
        and (not shared.is_empty()
          or copies.any(it => it.wording[at] is some(rival) and rival < text))
    })

    (-source.places.count(at => in_common.has(at)), -in_common.size, own, other.name[..])
  })

  nearest?.name
}

fn shared_wordings(copies: [Witness], at: Size) -> Set<Text> {
  texts = copies.filter_map(it => copy it.wording[at])
  Set.of(texts.filter(text => texts.count(it => it == text) >= 2))
}

test "among gaps and scraps, the nearest copy goes by wording that both really have" {
  set_time_limit(120s)
  var checked = 0
  for seed in 0..200 {
    copies = worn_family(seed)
    [mixture] =
      reconstruct(copies, Options { origin: :original("0"), attempts: 2 }).mixtures else continue
    if not mixture.copies.all(name => name.starts_with("mixed")) { continue }
    for source in mixture.sources {
      expect nearest_by_the_rule(source, mixture.copies, copies) == source.nearest_copy
    }

    checked += 1
  }

  expect checked >= 50
}
