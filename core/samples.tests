// Short ways to write copies in tests.
import ./collation { Collation, Witness, collate }

// Reads rows such as "A xy?". After the name, each letter is a place's wording, and ? is a gap.
pub fn witnesses(rows: [Str]) -> List<Witness> {
  rows.map(row => {
    (name, letters) = row.cut(' ')
    var wording = List<Text?>()
    for letter in (letters else "").chars {
      wording.push(if letter == '?' { none } else { some("{letter}") })
    }

    Witness { name, wording }
  })
}

pub fn collated(rows: [Str]) -> Collation { collate(witnesses(rows)) }
