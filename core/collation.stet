// Checks the caller's copies, and numbers their wordings so that the rest can work on numbers.
import ./problem { Problem }

// One surviving copy. It has an item for each place, which is none for a gap.
pub data Witness { name: Text, wording: List<Text?> }

pub data Place {
  // The different wordings here, commonest first, and then in the order of their text.
  wordings: List<Text>,
  // For each copy, a position in `wordings`, or none for a gap.
  readings: List<Size?>,
  // A wording is shared if several copies have it, and is a copy's own if no other does. The shared
  // ones are the commonest, so they're the first this many of `wordings`.
  shared_count: Size,
} where shared_count <= wordings.size

// Returns a copy's reading if another copy has the same, or none for a gap or its own wording.
pub fn Place.shared_reading(self, witness: Size) -> Size? {
  wording = try @readings[witness]
  if wording < @shared_count { wording } else { none }
}

pub fn Place.has_own_wording(self, witness: Size) -> Bool {
  @readings[witness] is not none and @shared_reading(witness) is none
}

// Says whether a copy is taken to have changed this place by itself. That's so of an own wording,
// unless no two copies agree and it's the first in text order: some wording had to be there first.
pub fn Place.has_own_change(self, witness: Size) -> Bool {
  @has_own_wording(witness) and @readings[witness] != 0
}

// The copies are numbered in the order of their names, so that no tie depends on the order in which
// they were given.
pub data Collation { names: List<Text>, places: List<Place> }

// Says that there's a copy, that no two have one name, and that all are of one length.
pub spec fn can_line_up(witnesses: [Witness]) -> Bool {
  witnesses.size > 0
    and witnesses.all_distinct(witness => witness.name)
    and every witness in witnesses { witness.wording.size == witnesses[0].wording.size }
}

// Says that a copy has this wording here, or this gap.
pub spec fn Place.reads(self, number: Int, wording: Text?) -> Bool {
  0 <= number < @readings.size and match @readings[number] {
    some(reading) => reading < @wordings.size and wording == @wordings[reading]
    none => wording is none
  }
}

pub spec fn Place.is_numbered(self, copies: Int) -> Bool {
  @readings.size == copies
    and @wordings.all_distinct(text => text)
    and (every reading in @readings {
      if reading is some(number) { number < @wordings.size }
    })
    and (@wordings.is_empty() or any reading in @readings { reading is not none })
    and @knows_shared()
}

// Says that a copy's wording is among the first `shared_count` just if another copy has it too.
spec fn Place.knows_shared(self) -> Bool {
  opaque

  every i, reading in @readings {
    if reading is some(number) {
      (number < @shared_count) == any j in 0..@readings.size { j != i and @agree(i, j) }
    }
  }
}

pub spec fn Collation.is_numbered(self) -> Bool {
  @names.all_distinct(name => name) and every place in @places { place.is_numbered(@names.size) }
}

// Says that there's some wording at a place.
pub spec fn Collation.is_legible(self, at: Size) -> Bool {
  at < @places.size and not @places[at].wordings.is_empty()
}

// Says that the collation has this copy under this number.
pub spec fn Collation.has_copy(self, number: Int, witness: Witness) -> Bool {
  0 <= number < @names.size
    and @names[number] == witness.name
    and @places.size == witness.wording.size
    and every at in 0..@places.size { @places[at].reads(number, witness.wording[at]) }
}

// Says that the collation has all of these copies, once each, and nothing else.
pub spec fn Collation.is_of(self, witnesses: [Witness]) -> Bool {
  @is_numbered()
    and (every witness in witnesses {
      any number in 0..@names.size { @has_copy(number, witness) }
    })
    and every number in 0..@names.size {
      any witness in witnesses { @has_copy(number, witness) }
    }
}

pub fn collate(witnesses: [Witness]) -> Collation fails Problem {
  claim succeeds == can_line_up(witnesses)
  claim if succeeds { result.is_of(witnesses) }

  first = witnesses.first() else fail :no_copies
  var seen = Set<Text>()
  for i, witness in witnesses {
    invariant every name in seen {
      any j in 0..i { witnesses[j].name == name }
    }

    if seen.has(witness.name) { fail :repeated_name(witness.name) }
    seen.add(witness.name)
    if witness.wording.size != first.wording.size {
      fail :not_aligned(witness.name, witness.wording.size, first.wording.size)
    }
  }

  order = List.filled_by(witnesses.size, i => i).sorted_by(i => witnesses[i].name[..])

  // Sorting loses no copy, and repeats none.
  prove every i in 0..witnesses.size { order.has(i) }
  prove order.all_distinct(i => i)

  Collation {
    names: order.map(i => copy witnesses[i].name),
    places: List.filled_by(first.wording.size, at => {
      number_wordings(order.map(i => copy witnesses[i].wording[at]))
    }),
  }
}

// Says that a copy has this name, and some wording.
pub spec fn can_guide(witnesses: [Witness], name: Str) -> Bool {
  any witness in witnesses {
    witness.name == name and any wording in witness.wording { wording is not none }
  }
}

// Finds the number of the copy that's to place the root. One with no wording would fit anywhere, so
// the root would be a guess.
pub fn Collation.find_guide(self, name: Str) -> Size fails Problem {
  claim if succeeds { @names.get(result) == name }
  claim every witnesses: [Witness] {
    if @is_of(witnesses) { succeeds == can_guide(witnesses, name) }
  }

  witness = @names.find_where(other => other == name) else fail :no_such_copy(name)
  if @places.all(place => place.readings[witness] is none) { fail :only_gaps(name) }
  witness
}

// A silent copy has a gap at every place where the others differ, so it shows nothing of the tree.
// If they never differ, no copy counts as silent.
pub fn Collation.silent_copies(self) -> Set<Size> {
  var silent = Set.of(List<Size>.filled_by(@names.size, witness => witness))
  for place in @places {
    if place.wordings.size > 1 { silent.retain(witness => place.readings[witness] is none) }
  }

  if silent.size == @names.size { Set() } else { silent }
}

// Gives a copy a gap wherever no other copy has its wording.
pub fn Collation.blank_own_wordings(edit self, witness: Size) {
  proved require @is_numbered() and witness < @names.size

  claim @is_numbered() and @names == old @names and @places.size == (old @places).size
  claim every at, place in @places { place.lacks_only_own((old @places)[at], witness) }

  for edit place in @places { place.blank_own_wording(witness) }
}

// Says that a copy now has wording just if another has the same, and that the other copies agree
// with each other and with it just where they did before.
pub spec fn Place.lacks_only_own(self, before: Place, witness: Int) -> Bool {
  @readings.size == before.readings.size
    and (@wordings.is_empty() or not before.wordings.is_empty())
    and (every i in 0..@readings.size {
      every j in 0..@readings.size { j == witness or @agree(i, j) == before.agree(i, j) }
    })
    and (not (0 <= witness < @readings.size)
      or @readings[witness] is none
      or any j in 0..@readings.size { j != witness and @agree(witness, j) })
}

spec fn Place.agree(self, i: Int, j: Int) -> Bool {
  0 <= i < @readings.size
    and 0 <= j < @readings.size
    and @readings[i] is not none
    and @readings[i] == @readings[j]
}

fn Place.blank_own_wording(edit self, witness: Size) {
  proved require @is_numbered(@readings.size) and witness < @readings.size

  claim @is_numbered((old @readings).size) and @lacks_only_own(old self, witness)

  if not @has_own_wording(witness) { return }
  var column = @readings.map(reading => reading.map(number => copy @wordings[number]))
  column[witness] = none
  self = number_wordings(column)
}

// Says that a text is in the first `end` items twice or more.
spec fn is_repeated(text: Text, column: [Text?], end: Int) -> Bool {
  end <= column.size and any i in 0..end {
    column[i] == text and any j in 0..i { column[j] == text }
  }
}

fn number_wordings(column: [Text?]) -> Place {
  claim result.is_numbered(column.size)
  claim every number in 0..column.size { result.reads(number, column[number]) }

  var counts = Map<Text, Int>()
  for end, reading in column {
    invariant every text, count in counts {
      count >= 1 and any i in 0..end { column[i] == text }
    }

    invariant every i in 0..end {
      if column[i] is some(text) { counts.has(text) }
    }

    invariant every text, count in counts { (count >= 2) == is_repeated(text, column, end) }

    if reading is some(text) { counts.increment(text) }
  }

  ranked = counts.entry_list().sorted_by(it => (-it.value, it.key[..]))
  wordings = ranked.map(it => copy it.key)
  shared_count = ranked.find_where(it => it.value < 2) else ranked.size
  prove wordings.all_distinct(text => text)
  prove every number, entry in ranked { (number < shared_count) == (entry.value >= 2) }
  prove every number, text in wordings {
    (number < shared_count) == is_repeated(text, column, column.size)
  }

  var numbers = Map<Text, Size>()
  for number, text in wordings {
    invariant every key, value in numbers { value < wordings.size and wordings[value] == key }

    numbers[text] = number
  }

  readings =
    column.map(reading => reading.map(text => numbers.get(text) else panic("it was counted")))
  Place { wordings, readings, shared_count }
}
