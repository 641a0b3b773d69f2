import ./collation { Collation, collate }
import ./fewest { cheapest_wordings }
import ./packed { pack }
import ./samples { collated, noise }
import ./shape { Shape }

fn count_changes(shape: Shape, collation: Collation) -> Int {
  collation.places.filter(place => not place.wordings.is_empty()).sum(place => {
    known = shape.known_wordings(place.readings)
    chosen = cheapest_wordings(shape.parents, known, place.wordings.size)
    List
      .filled_by(chosen.size, node => node)
      .count(node => chosen[node] != chosen[shape.parents[node]])
  })
}

test "copies that share a change are joined" {
  packing = pack(collated(["A baa", "B aba", "C aab", "D baa", "E aba", "F aab"]))
  draft = search(packing, 1, 0)
  shape = draft.shape()
  expect draft.cost() == 3

  // The first copy is on top, so its fork is node 1.
  forks = shape.homes.map(home => if home == 0 { 1 } else { shape.parents[home] })
  expect forks[..3] == forks[3..]
}

test "two copies make one branch" {
  expect search(pack(collated(["A x", "B y"])), 1, 0).shape()
    == Shape { parents: [0, 0], homes: [0, 1] }
}

test "each round that moves something saves just the changes that it counted" (seed: u32) {
  collation = collate(noise(seed, 12, 20, 4))
  var draft = Draft(pack(collation), 0, 1)
  for witness in 2..12 { draft.add(witness) }
  loop {
    (cost, changes) = (draft.cost(), count_changes(draft.shape(), collation))
    has_improved = draft.rearrange()
    expect has_improved == (draft.cost() < cost)
    expect changes - count_changes(draft.shape(), collation) == cost - draft.cost()
    if not has_improved { break }
  }
}

fn weigh_changes(shape: Shape, collation: Collation, weights: [Int]) -> Int {
  List
    .filled_by(weights.size, at => {
      weights[at]
        * count_changes(shape, Collation { names: collation.names, places: [collation.places[at]] })
    })
    .sum()
}

test "with weights, each round that moves something saves just the cost that it counted" (
  seed: u32,
) {
  var rng = random.stream(seed, 1)
  (collation, weights) =
    (collate(noise(seed, 12, 20, 4)), List.filled_by(20, _ => rng.between(1, 1000)))
  var draft = Draft(pack(collation, weights), 0, 1)
  for witness in 2..12 { draft.add(witness) }
  loop {
    (counted, cost) = (draft.cost(), weigh_changes(draft.shape(), collation, weights))
    has_improved = draft.rearrange()
    expect has_improved == (draft.cost() < counted)
    expect cost - weigh_changes(draft.shape(), collation, weights) == counted - draft.cost()
    if not has_improved { break }
  }
}

test "more attempts never do worse, and sometimes do better" {
  savings = List.filled_by(8, seed => {
    packing = pack(collate(noise(seed, 14, 20, 3)))
    search(packing, 1, 0).cost() - search(packing, 5, 0).cost()
  })

  expect savings.all(saving => saving >= 0) and savings.sum() > 0
}

test "gathering the offshoots on any way loses no copy, and costs no change" (seed: u32) {
  var draft = search(pack(collate(noise(seed, 9, 5, 2))), 1, seed)
  for piece in draft.ends().filter(end => draft.can_move(end)) {
    var sites = List<Size>()
    draft.each_site(piece, (_, site, _, _) => sites.push(site))
    for site in sites {
      offshoots = draft.offshoots(piece, site)
      all = draft.copies().sorted()
      expect ([piece, site] + offshoots).flat_map(end => draft.copies_in(end)).sorted() == all
      (gathered, groups) = draft.gathered(offshoots) else continue
      expect gathered.copies().sorted() == all and gathered.cost() <= draft.cost()
      for group in groups {
        members = gathered.copies_in(group)
        parts = offshoots.map(end => draft.copies_in(end)).filter(part => members.has(part[0]))
        expect parts.size >= 2 and parts.flat_map(part => copy part).sorted() == members.sorted()
      }
    }
  }
}
