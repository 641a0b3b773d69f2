// Tries the rules that tell what was read in a copy from what was worked out for its gaps.
import stemma { Options, Stemma, reconstruct }
import ../core/samples { witnesses }

fn from_o(rows: [Str]) -> Stemma {
  reconstruct(witnesses(rows), Options { origin: :original("O") })
}

test "a blank copy neither hides an ancestor's wording nor seems to have it" {
  found = from_o(["O ----", "Q abq-", "R ab-r", "Z ????"])
  expect found.report() == """
    4 changes, with the root at O.

    O
    └─ Z(?): #0 "-" → "a" (in a gap), #1 "-" → "b" (in a gap)
       ├─ Q: #2 "-" → "q"
       └─ R: #3 "-" → "r"

    Likely wording in ancestors' gaps:
      Z(?): #0 "a", #1 "b", #2 "-", #3 "-"

    Copies that fit elsewhere too:
      Z: O, Q, R

    """
}
