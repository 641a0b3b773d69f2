import random
import ./collation { Witness, collate }
import ./samples { collated }

test "only places with two shared wordings are packed, narrowest first" {
  packing = pack(collated(["A aaaa?", "B aaaa?", "C babb?", "D bacba", "E caac?", "F caada"]))
  expect packing.places == [3, 0] and packing.widths == [3]
}

test "a gap and a copy's own wording clash with nothing" {
  packing = pack(collated(["A aa", "B aa", "C bb", "D bb", "E ?c"]))
  expect packing.rows.map(row => packing.count_clashes(packing.rows[0], row)) == [0, 0, 2, 2, 0]
}

test "attaching costs a change at each place that fits neither end, in every block" (seed: u32) {
  // Each copy has a twin, so that every wording is shared.
  var rng = random.new(seed), witnesses = List<Witness>()
  for name in ["a", "b", "c"] {
    wording =
      List<Text?>.filled_by(900, _ => if rng.below(6) == 0 { none } else { "{rng.below(3)}" })
    witnesses.push(Witness { name, wording })
    witnesses.push(Witness { name: "{name} twin", wording })
  }

  heaviest = each(1, 2, 1000)
  weights = List.filled_by(900, _ => rng.between(1, heaviest))
  var expected = 0, cost = 0
  for at, own in witnesses[0].wording {
    ends = [witnesses[2].wording[at], witnesses[4].wording[at]]
    if own is not none and not ends.has(own) and ends.any(end => end is not none) {
      expected += 1
      cost += weights[at]
    }
  }

  packing = pack(collate(witnesses), weights)
  (piece, near, far) = (packing.rows[0], packing.rows[2], packing.rows[4])
  var fork = copy near
  packing.join(near, far, edit fork)
  expect packing.widths.size > 1
  expect packing.count_clashes(piece, fork) == expected
  expect packing.cost_of_clashes(piece, fork) == cost
  expect packing.cost_to_attach(piece, near, far, cost + 1) == cost
  expect packing.cost_to_attach(piece, near, far, 5) >= 5
}

test "a mask has just the places whose bits are set, in every block" {
  var mask = List.filled(3, no_bits)
  for bit in 3..768 by 7 { mask[bit / 256][bit / 64 % 4] |= u64(1) << (bit % 64) }
  expect members(mask) == List<Size>.filled_by(110, i => i * 7 + 3) and count(mask) == 110
  for bit in 0..3 * block_size { expect has(mask, bit) == (bit % 7 == 3) }
}
