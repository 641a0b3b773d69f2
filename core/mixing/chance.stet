// Estimates whether coincidence could explain a suspect, going by how often changes repeat on the
// rest of the tree.
import ../collation { Collation }
import ../draft { Draft }
import ../packed
import ./suspects { Suspect }

// A suspect is flagged if the odds of a coincidence seem to be below this. Those odds are a rough
// estimate, and the numbers here were chosen on made-up families. tests/mixing.tests measures them.
const max_chance = 0.05

// How often changes coincide on the tree as a whole.
pub data Background {
  copies: Size,
  changes: Int,
  // For each packed place, its changes, and how many of those repeat a wording.
  tallies: List<(Int, Int)>,
}

pub fn measure_background(draft: Draft, collation: Collation) -> Background {
  copies = draft.copies()
  packing = draft.packing
  changes = draft.changes_by_place()
  tallies = List.filled_by(changes.size, bit => {
    place = packing.place(bit, collation)
    wordings = Set.of(copies.filter_map(witness => place.shared_reading(witness)))
    (changes[bit], changes[bit] - max(wordings.size - 1, 0))
  })

  own_changes = copies.sum(witness => packing.own_changes[witness])
  Background { copies: copies.size, changes: changes.sum() + own_changes, tallies }
}

// Estimates the chance that two changes match. The suspect's own evidence is left out, since it
// mustn't count as a sign that coincidences are common.
pub fn Background.rate_without(self, suspect: Suspect) -> F64 {
  (a, b) = (suspect.trial.sources[0], suspect.trial.sources[1])
  var coincidences = @tallies.sum(((changes, repeats)) => changes * repeats)
  for bit in packed.members(suspect.trial.misfits) {
    if packed.has(a, bit) and packed.has(b, bit) { continue }
    (changes, repeats) = @tallies[bit]
    if repeats > 0 {
      coincidences -= changes * repeats - (changes - 1) * (repeats - 1)
    }
  }

  // A match between neighboring branches looks like one change, so a small tree shows only a few.
  others = @copies - suspect.piece_size()
  visible = max(F64(others - 3), 0.5) / F64(others)
  F64(coincidences) / (visible * F64(@changes).powi(2))
}

// Says whether coincidence could have saved as many changes, if two changes match at this rate.
pub fn is_chance(suspect: Suspect, rate: F64, family_size: Size) -> Bool {
  trial = suspect.trial

  // Any of the suspect's changes may happen to match any change from one source to the other. So
  // may those just beside it, which would look the same.
  changes = F64(trial.saved + suspect.unexplained) + F64(trial.site_length) / 2.0
  expected = changes * F64(trial.span) * rate
  if F64(trial.saved) <= expected { return true }

  // This is Poisson's chance of so many matches, times the number of tries. Every pair of copies
  // was tried, but close relatives give much the same answer.
  tries = F64(family_size).pow(1.5)
  var log_chance = tries.ln() - expected
  for k in 1..=trial.saved { log_chance += (expected / F64(k)).ln() }
  log_chance > max_chance.ln()
}
