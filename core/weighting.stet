// Checks the caller's weights, which say how much a change at each place counts.
import ./collation { Collation, Place }
import ./problem { Problem }

pub const max_weight = 1000

pub data Weighting {
  // One for each place.
  weights: List<Int>,
  // A place that weighs at least this much is significant, and any other is minor.
  threshold: Int,
}

// With no weights given, every place weighs 1.
pub spec fn weight_at(given: [Int], at: Int) -> Int {
  if 0 <= at < given.size { given[at] } else { 1 }
}

pub spec fn can_weigh(places: Int, given: [Int], threshold: Int) -> Bool {
  (given.size == 0 or given.size == places)
    and (every weight in given { 1 <= weight <= 1000 })
    and (threshold <= 1 or any weight in given { weight >= threshold })
}

pub spec fn Weighting.is_of(self, places: Int, given: [Int], threshold: Int) -> Bool {
  @threshold == threshold
    and @weights.size == places
    and every at, weight in @weights { weight == weight_at(given, at) }
}

pub fn weigh(places: Size, given: [Int], threshold: Int) -> Weighting fails Problem {
  claim succeeds == can_weigh(places, given, threshold)
  claim if succeeds { result.is_of(places, given, threshold) }

  weights = if given.is_empty() { List.filled(places, 1) } else { copy given }
  if weights.size != places { fail :wrong_weight_count(weights.size, places) }
  if weights.find_where(weight => not 1 <= weight <= max_weight) is some(at) {
    fail :weight_out_of_range(at, weights[at])
  }

  if threshold > 1 and weights.all(weight => weight < threshold) {
    fail :no_significant_place(threshold)
  }

  Weighting { weights, threshold }
}

// Equal weights rank all trees as a plain count does, and leave no place minor.
pub fn Weighting.is_even(self) -> Bool { @weights.all(weight => weight == @weights[0]) }

pub fn Weighting.is_minor(self, at: Size) -> Bool { @weights[at] < @threshold }

// Gives every copy a gap at each minor place.
pub fn Weighting.significant_part(self, collation: Collation) -> Collation {
  proved require collation.is_numbered() and @weights.size == collation.places.size

  claim result.is_numbered() and result.names == collation.names
  claim result.places.size == collation.places.size and every at, place in result.places {
    if @weights[at] < @threshold {
      place.wordings.is_empty()
    } else {
      place == collation.places[at]
    }
  }

  blank = Place {
    wordings: [],
    readings: List<Size?>.filled(collation.names.size, none),
    shared_count: 0,
  }

  places = List.filled_by(collation.places.size, at => {
    if @is_minor(at) { copy blank } else { copy collation.places[at] }
  })

  Collation { names: collation.names, places }
}
