// Tries the rule for a copy that stands alone with one branch, and could have another source.
import stemma { Loose, Options, Stemma, reconstruct }
import ../core/samples { witnesses }
import ./examples { from_o }
import ./lookups { source_of }

// X has one of A's slips and one of B's.
fn between_two_lines(weights: [Int]) -> Stemma {
  copies = witnesses(["O ----", "A aa--", "B --bb", "X a?b?"])
  reconstruct(copies, Options { ..from_o, weights, seed: each(0..20) })
}

fn expect_x_to_fit_the_other_line(found: Stemma) {
  source = found.versions[source_of(found, "X")].copies
  expect source == ["A"] or source == ["B"]
  other = if source == ["A"] { "B" } else { "A" }
  also = found.version_of(other) else panic("it's on the tree")
  expect found.loose == [Loose { name: "X", also_fits: [also] }]
  expect found.report().contains("─ X(?)")
  expect found.report().ends_with("\nCopies that fit elsewhere too:\n  X: {other}\n")
}

test "a copy is loose if another source would add a change at one place and save one at another" {
  found = between_two_lines([])
  expect found.change_count == 5
  expect_x_to_fit_the_other_line(found)
}

test "it isn't if the change that's added weighs more" {
  found = between_two_lines([1, 1, 5, 1])
  expect found.versions[source_of(found, "X")].copies == ["B"]
  expect found.cost == 9 and found.loose == []
}

test "it is if the two weigh the same" {
  found = between_two_lines([5, 1, 5, 1])
  expect found.cost == 17
  expect_x_to_fit_the_other_line(found)
}
