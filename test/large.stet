// Reconstructs a large made-up family, without weights and with them, and checks it against the
// true history. It takes the number of copies and of places as arguments, so that it can also be
// used for timing.
import random
import stemma { Options, Witness, reconstruct }

const slips_per_copy = 8
const mixed_copies = 5

data Wrong { what: Text }

// Each copy is made from an earlier one. The last few each mix two.
fn make_family(copies: Size, places: Size) -> List<Witness> {
  var rng = random.new(1)
  var wordings = List.filled(1, List.filled(places, 0))
  for number in 1..copies - mixed_copies {
    var wording = copy wordings[rng.below(number)]
    for _ in 0..slips_per_copy { wording[rng.below(places)] = rng.below(4) }
    wordings.push(wording)
  }

  for _ in 0..mixed_copies {
    sources = rng.sample(wordings[..copies - mixed_copies], 2)
    wordings.push(List.filled_by(places, at => sources[rng.below(2)][at]))
  }

  List.filled_by(copies, number => {
    var wording =
      wordings[number].map(word => if rng.chance(0.05) { none } else { some("word {word}") })

    // A form may have a place, such as a date, that's different in every copy.
    wording.push("serial {number}")
    Witness {
      name: if number < copies - mixed_copies { "{number}" } else { "mixed {number}" },
      wording,
    }
  })
}

fn size_argument(position: Int, usual: Size) -> Size {
  args = Env.args()
  text = args.get(position) else return usual
  if text.to_int() is some(number) and Size.of(number) is some(size) { return size }
  fail Wrong { what: "an argument isn't a size" }
}

fn main() {
  (copies, places) = (size_argument(0, 200), size_argument(1, 1000))
  witnesses = make_family(copies, places)
  Console.print("{copies} copies, {places} places")
  options = Options { origin: :original("0") }
  check(witnesses, options)

  var rng = random.new(2)
  weights = witnesses[0].wording.map(_ => rng.between(1, 1000))
  check(witnesses, Options { ..options, weights, threshold: 100 })
}

fn check(witnesses: [Witness], options: Options) {
  start = Clock.monotonic()
  tree = reconstruct(witnesses, options)
  Console.print("{tree.change_count} changes costing {tree.cost} in {Clock.monotonic() - start}")

  if witnesses.any(it => tree.version_of(it.name) is none) {
    fail Wrong { what: "a copy is missing" }
  }

  if tree.branches.any(it => not it.changes.any(change => change.is_certain)) {
    fail Wrong { what: "a branch has no support" }
  }

  flagged = tree.mixtures.flat_map(mixture => copy mixture.copies)
  Console.print("flagged {flagged}, and the report has {tree.report().size} bytes")
  if flagged.size != mixed_copies or not flagged.all(name => name.starts_with("mixed")) {
    fail Wrong { what: "the wrong copies were flagged" }
  }

  // Each wording has two words and shares the first, so no cut would tell it from the others.
  if tree.report(length: 1) != tree.report() {
    fail Wrong { what: "different wordings were shortened alike" }
  }
}
