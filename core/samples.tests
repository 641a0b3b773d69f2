// Short ways to write copies in tests.
import random
import ./collation { Collation, Witness, collate }

// Reads rows such as "A xy?". After the name, each letter is a place's wording, and ? is a gap.
pub fn witnesses(rows: [Str]) -> List<Witness> {
  rows.map(row => {
    (name, letters) = row.cut(' ')
    var wording = List<Text?>()
    for letter in (letters else "").chars {
      wording.push(if letter == '?' { none } else { some("{letter}") })
    }

    Witness { name, wording }
  })
}

pub fn collated(rows: [Str]) -> Collation { collate(witnesses(rows)) }

// Unrelated copies, with a gap at about one place in five.
pub fn noise(seed: Int, copies: Size, places: Size, choices: Size) -> List<Witness> {
  var rng = random.new(seed)
  List.filled_by(copies, number => Witness {
    name: "copy {number}",
    wording: List<Text?>.filled_by(places, _ => {
      if rng.below(5) == 0 { none } else { some("{rng.below(choices)}") }
    }),
  })
}
