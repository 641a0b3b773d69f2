// Looks for the tree whose changes cost the least.
import random
import ./draft { Draft }
import ./packed { Packing }

// Each attempt joins the copies in another order, and then rearranges them until no move helps. The
// silent copies are left out, so that they sway neither this search nor the one for mixtures.
pub fn search(packing: Packing, attempts: Int, seed: Int) -> Draft {
  require packing.rows.size >= 2, attempts >= 1

  claim identical(result.packing, packing)

  var rng = random.new(seed)
  var best = attempt(packing, edit rng)
  for _ in 1..attempts {
    draft = attempt(packing, edit rng)
    if draft.cost() < best.cost() { best = draft }
  }

  best
}

fn attempt(packing: Packing, edit rng: random.Rng) -> Draft {
  var order = List<Size>.filled_by(packing.rows.size, witness => witness)
  order.retain(witness => not packing.silent.has(witness))
  rng.shuffle(edit order)
  var draft = Draft(packing, order[0], order[1])
  for witness in order[2..] { draft.add(witness) }
  while draft.rearrange() {}
  draft
}
