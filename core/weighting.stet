// Checks the caller's weights, which say how much a change at each place counts.
import ./collation { Problem, max_weight }

pub data Weighting {
  // One for each place.
  weights: List<Int>,
}

// With no weights given, every place weighs 1.
pub fn weigh(places: Size, given: [Int]) -> Weighting fails Problem {
  weights = if given.is_empty() { List.filled(places, 1) } else { copy given }
  if weights.size != places { fail :wrong_weight_count(weights.size, places) }
  if weights.find_where(weight => not 1 <= weight <= max_weight) is some(at) {
    fail :weight_out_of_range(at, weights[at])
  }

  Weighting { weights }
}

// Equal weights rank all trees as a plain count does.
pub fn Weighting.is_even(self) -> Bool { @weights.all(weight => weight == @weights[0]) }
