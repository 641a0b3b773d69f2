test "copies are sorted by name, and wordings by how common they are" {
  collation = collate([
    Witness { name: "c", wording: ["salt", "y"] },
    Witness { name: "a", wording: ["pepper", none] },
    Witness { name: "b", wording: ["salt", "x"] },
  ])

  expect collation.names == ["a", "b", "c"]
  expect collation.places[0] == Place { wordings: ["salt", "pepper"], readings: [1, 0, 0] }
  expect collation.places[1] == Place { wordings: ["x", "y"], readings: [none, 0, 1] }
}

test "an empty text is a wording, and case and spaces matter" {
  place = number_wordings(["", none, "a", "A", "a "])
  expect place == Place { wordings: ["", "A", "a", "a "], readings: [0, none, 2, 1, 3] }
}

test "numbering loses nothing" (column: List<Text?>) {
  place = number_wordings(column)
  expect place.readings.map(reading => reading.map(number => copy place.wordings[number])) == column
  expect Set.of(place.wordings).size == place.wordings.size
}

test "copies that can't be lined up are refused" {
  a = Witness { name: "a", wording: ["x", "y"] }
  expect collate([]) fails :no_copies
  expect collate([a, a]) fails :repeated_name("a")
  expect collate([a, Witness { name: "b", wording: ["x"] }]) fails :not_aligned("b", 1, 2)
}
