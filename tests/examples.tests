// The copies and options that many examples start from.
import stemma { Options, Witness, reconstruct }
import ../core/samples { witnesses }

pub const from_o = Options { origin: :original("O") }

// A and B each made their own changes to O, and were copied in turn.
pub fn with_two_lines(others: [Str]) -> List<Witness> {
  witnesses([
    "O ------------------",
    "A aaaaaaa-----------",
    "A2 aaaaaaa-------x---",
    "B -------bbbbbbb----",
    "B2 -------bbbbbbb-x--",
  ]) + witnesses(others)
}

// Takes four changes from A's line and three from B's.
pub const mixed_x = "X aaaa---bbb--------"

// What the report says of that copy, after its name, if O is the original.
pub const like_both =
  "like A at #0 #1 #2 #3, but like B at #7 #8 #9. Or else the mixture is A + A2, or B + B2"

// Adds places at which only the named copies have a slip.
pub fn add_slips(edit copies: [Witness], names: [Text], count: Size) {
  for edit witness in copies {
    witness.wording.grow_by(count, if names.has(witness.name) { "slip" } else { "-" })
  }
}

// A second source saves three of X's changes, and it has this many more that match nothing.
pub fn with_own_changes(count: Size) -> List<Witness> {
  var copies = with_two_lines([mixed_x])
  add_slips(edit copies, ["X"], count)
  copies
}

// The copies of each mixture that's found.
pub fn flagged(copies: [Witness], options: Options = from_o) -> List<List<Text>> {
  reconstruct(copies, options).mixtures.map(mixture => copy mixture.copies)
}
