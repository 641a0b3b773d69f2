// Checks that the true history of a made-up family is found.
import stemma { Options, reconstruct }
import ../core/families { Scribes, grow_family }

test "if no slip is ever repeated, each copy's source is found" (seed: u32) {
  family = grow_family(seed, Scribes { copies: 25, places: 50, slips: 2, may_coincide: false })
  found = reconstruct(family.witnesses, Options { origin: :original("0"), attempts: 2 })
  expect found.change_count == 48 and found.conflicts == [] and found.versions.size == 25
  for branch in found.branches {
    [child] = found.versions[branch.to].copies else panic("each version is one copy")
    number = child.to_int() else panic("the names are numbers")
    expect found.versions[branch.from].copies == ["{family.parents[number]}"]
  }
}

test "a lost source of three or more copies is worded as it really was" (seed: u32) {
  family = grow_family(seed, Scribes { copies: 25, places: 50, slips: 2, may_coincide: false })
  is_lost = List.filled_by(25, number => family.parents[1..].count(it => it == number) >= 3)
  survivors = List
    .filled_by(25, number => number)
    .filter(number => not is_lost[number])
    .map(number => copy family.witnesses[number])
  found = reconstruct(survivors, Options { attempts: 2 })
  expect Set.of(found.versions.map(version => copy version.wording))
    == Set.of(family.witnesses.map(witness => copy witness.wording))
}

test "where slips coincide, the tree needs no more changes than were really made" (seed: u32) {
  family = grow_family(seed, Scribes { copies: 20, places: 60, slips: 3, gap_percent: 10 })
  expect reconstruct(family.witnesses).change_count <= 19 * 3
}
