// The reasons for refusing a caller's copies, origin or weights.
import ./weighting { max_weight }

pub type Problem =
  | no_copies
  | repeated_name(Text)
  | not_aligned(name: Text, places: Size, expected: Size)
  // These two are about the name that was given for the original or the outsider.
  | no_such_copy(Text)
  | only_gaps(Text)
  // The rest are about the weights and the threshold.
  | wrong_weight_count(weights: Size, places: Size)
  | weight_out_of_range(place: Size, weight: Int)
  | no_significant_place(threshold: Int)

Problem is Shown {
  fn text(self) -> Text {
    match self {
      :no_copies => "there are no copies"
      :repeated_name(name) => "more than one copy is named {name}"
      :not_aligned(name, places, expected) =>
        "{name} has {places.with_noun("place", "places")}, but the first copy has {expected}"
      :no_such_copy(name) => "there's no copy named {name}"
      :only_gaps(name) => "{name} has only gaps, so it can't show where the root is"
      :wrong_weight_count(weights, places) =>
        "the copies have {places.with_noun("place", "places")}, "
          + "but the list has {weights.with_noun("weight", "weights")}"
      :weight_out_of_range(place, weight) =>
        "place {place} weighs {weight}, but a weight has to be from 1 to {max_weight}"
      :no_significant_place(threshold) =>
        "no place is significant, since none weighs as much as the threshold of {threshold}"
    }
  }
}
