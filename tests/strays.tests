// Tries the rule that fragments aren't named in a mixed or a rival group for their gaps alone.
import stemma { Options, Witness, reconstruct }
import ../core/samples { witnesses }
import ./examples { from_o, like_both, with_two_lines }
import ./lookups { mixture_lines }

// X mixes the lines of A and B, and has this wording at the last two places.
fn with_fragments(ending: Str, fragments: [Str]) -> List<Witness> {
  with_two_lines(["X aaaa---bbb------{ending}"]) + witnesses(fragments)
}

fn lines_on_each_seed(copies: [Witness]) -> List<Text> {
  mixture_lines(reconstruct(copies, Options { ..from_o, seed: each(0..20) }))
}

test "two fragments that share a slip, or one given twice, are named nowhere" {
  g = each("G ???????bbb??????fg", "G ???????bbb??????f-")
  expect lines_on_each_seed(with_fragments("--", ["F ???????bbb??????f-", g])) == ["X: {like_both}"]
}

test "nor are they if the mixed copy has a gap, or its own wording, where they have their slip" {
  copies = with_fragments(each("?-", "z-"), ["F ???????bbb??????f-", "G ???????bbb??????fg"])
  expect lines_on_each_seed(copies) == ["X: {like_both}"]
}

test "fragments that have wording from both sources stay in the group" {
  copies = with_fragments("--", ["F aaaa???bbb??????f-", "G aaaa???bbb??????fg"])
  expect lines_on_each_seed(copies) == ["F + G + X: {like_both}"]
}

test "so do fragments that share a slip with the mixed copy" {
  copies = with_fragments("f-", ["F ???????bbb??????f-", "G ???????bbb??????fg"])
  expect lines_on_each_seed(copies) == ["F + G + X: {like_both}"]
}

test "fragments that are left out don't make a group more than half of an unrooted family" {
  copies = with_fragments("--", [])
    + ["F", "G", "H", "I", "J"].flat_map(name => { witnesses(["{name} ???????bbb??????f-"]) })

  [mixture] = reconstruct(copies, Options { seed: each(0..20) }).mixtures else panic("there's one")
  expect ([mixture.copies] + mixture.rivals).sorted() == [["A", "A2"], ["B", "B2"], ["O"], ["X"]]
}
