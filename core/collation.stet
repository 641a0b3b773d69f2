// Checks the caller's copies, and numbers their wordings so that the rest can work on numbers.

// One surviving copy. It has an item for each place, which is none for a gap.
pub data Witness { name: Text, wording: List<Text?> }

pub type Problem =
  | no_copies
  | repeated_name(Text)
  | not_aligned(name: Text, places: Size, expected: Size)
  // These two are about the name that was given for the original or the outsider.
  | no_such_copy(Text)
  | only_gaps(Text)

Problem is Shown {
  fn text(self) -> Text {
    match self {
      :no_copies => "there are no copies"
      :repeated_name(name) => "more than one copy is named {name}"
      :not_aligned(name, places, expected) =>
        "{name} has {places.with_noun("place", "places")}, but the first copy has {expected}"
      :no_such_copy(name) => "there's no copy named {name}"
      :only_gaps(name) => "{name} has only gaps, so it can't show where the root is"
    }
  }
}

pub data Place {
  // The different wordings here, commonest first, and then in the order of their text.
  wordings: List<Text>,
  // For each copy, a position in `wordings`, or none for a gap.
  readings: List<Size?>,
}

// The copies are numbered in the order of their names, so that no tie depends on the order in which
// they were given.
pub data Collation { names: List<Text>, places: List<Place> }

pub fn collate(witnesses: [Witness]) -> Collation fails Problem {
  first = witnesses.first() else fail :no_copies
  var seen = Set<Text>()
  for witness in witnesses {
    if seen.has(witness.name) { fail :repeated_name(witness.name) }
    seen.add(witness.name)
    if witness.wording.size != first.wording.size {
      fail :not_aligned(witness.name, witness.wording.size, first.wording.size)
    }
  }

  order = List.filled_by(witnesses.size, i => i).sorted_by(i => witnesses[i].name[..])
  Collation {
    names: order.map(i => copy witnesses[i].name),
    places: List.filled_by(first.wording.size, at => {
      number_wordings(order.map(i => copy witnesses[i].wording[at]))
    }),
  }
}

// Finds the number of the copy that's to place the root. One with no wording would fit anywhere, so
// the root would be a guess.
pub fn Collation.find_guide(self, name: Str) -> Size fails Problem {
  witness = @names.find_where(other => other == name) else fail :no_such_copy(name)
  if @places.all(place => place.readings[witness] is none) { fail :only_gaps(name) }
  witness
}

fn number_wordings(column: [Text?]) -> Place {
  var counts = Map<Text, Int>()
  for reading in column {
    if reading is some(text) { counts.increment(text) }
  }

  wordings = counts.entry_list().sorted_by(it => (-it.value, it.key[..])).map(it => copy it.key)
  var numbers = Map<Text, Size>()
  for number, text in wordings { numbers[text] = number }

  readings =
    column.map(reading => reading.map(text => numbers.get(text) else panic("it was counted")))
  Place { wordings, readings }
}
