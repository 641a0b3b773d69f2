test "copies are sorted by name, and wordings by how common they are" {
  collation = collate([
    Witness { name: "c", wording: ["salt", "y"] },
    Witness { name: "a", wording: ["pepper", none] },
    Witness { name: "b", wording: ["salt", "x"] },
  ])

  expect collation.names == ["a", "b", "c"]
  expect collation.places[0]
    == Place { wordings: ["salt", "pepper"], readings: [1, 0, 0], shared_count: 1 }
  expect collation.places[1]
    == Place { wordings: ["x", "y"], readings: [none, 0, 1], shared_count: 0 }
}

test "an empty text is a wording, and case and spaces matter" {
  place = number_wordings(["", none, "a", "A", "a "])
  expect place
    == Place { wordings: ["", "A", "a", "a "], readings: [0, none, 2, 1, 3], shared_count: 0 }
}

test "numbering loses nothing" (column: List<Text?>) {
  place = number_wordings(column)
  expect place.readings.map(reading => reading.map(number => copy place.wordings[number])) == column
  expect Set.of(place.wordings).size == place.wordings.size
}

test "a wording is shared if another copy has it, and is otherwise its copy's own" (
  letters: List<Bool?>,
  others: List<Text?>,
) {
  column = letters.map(letter => letter.map(it => "{it}")) + others
  place = number_wordings(column)
  for witness, text in column {
    is_shared = text is not none and column.count(other => other == text) >= 2
    expect place.shared_reading(witness) == if is_shared { place.readings[witness] } else { none }
    expect place.has_own_wording(witness) == (text is not none and not is_shared)
  }
}

fn own_changes(column: [Text?]) -> List<Bool> {
  place = number_wordings(column)
  List.filled_by(column.size, witness => place.has_own_change(witness))
}

test "each own wording is a change, but for the first where no two copies agree" {
  expect own_changes(["b", "a", "b", none, "c"]) == [false, true, false, false, true]
  expect own_changes(["b", "a", none, "c"]) == [true, false, false, true]
}

test "copies that can't be lined up are refused" {
  a = Witness { name: "a", wording: ["x", "y"] }
  expect collate([]) fails :no_copies
  expect collate([a, a]) fails :repeated_name("a")
  expect collate([a, Witness { name: "b", wording: ["x"] }]) fails :not_aligned("b", 1, 2)
}
