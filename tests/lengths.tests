// Tries the report with a length, which shortens long wordings.
import stemma { Options, Stemma, Witness, reconstruct }

const from_o = Options { origin: :original("O") }

fn salt_and_eggs() -> Stemma {
  copies = [
    Witness { name: "O", wording: ["add a pinch of salt", "3 eggs"] },
    Witness { name: "A", wording: ["", "3 eggs"] },
    Witness { name: "B", wording: ["add a pinch of salt", "2 large brown eggs"] },
  ]

  reconstruct(copies, from_o)
}

test "one result can be printed with a length and without" {
  found = salt_and_eggs()
  expect found.report(length: 8) == """
    2 changes, with the root at O.

    O
    ├─ A: #0 "add a pinch…" → ""
    └─ B: #1 "3 eggs" → "2 large brown…"

    """
  expect found.report() == """
    2 changes, with the root at O.

    O
    ├─ A: #0 "add a pinch of salt" → ""
    └─ B: #1 "3 eggs" → "2 large brown eggs"

    """
}

test "a greater length keeps more words" {
  found = salt_and_eggs()
  expect found.report(11).lines()[3] == `├─ A: #0 "add a pinch…" → ""`
  expect found.report(12).lines()[3] == `├─ A: #0 "add a pinch of…" → ""`
  expect found.report(15).lines()[3] == `├─ A: #0 "add a pinch of salt" → ""`
  expect found.report(1).lines()[3..] == [`├─ A: #0 "add…" → ""`, `└─ B: #1 "3…" → "2…"`]
}

test "a weighed report shortens a lost ancestor's wording, and no name" {
  copies = [
    Witness { name: "O", wording: ["bake for one hour", "tin", "warm"] },
    Witness { name: "Ann of the farm", wording: ["steam until it is firm", "pan", "warm"] },
    Witness { name: "Ben", wording: ["steam until it is firm", "tin", "cold"] },
  ]

  found = reconstruct(copies, Options { ..from_o, weights: [10, 1, 5], threshold: 5 })
  expect found.report(6) == """
    3 changes costing 16, with the root at O.

    O
    └─ [lost 1] (support 10): #0 "bake for…" → "steam until…"
       ├─ Ann of the farm (support 1, weak): #1 "tin" → "pan"
       └─ Ben (support 5): #2 "warm" → "cold"

    Lost ancestors:
      [lost 1]: "steam until…", "tin", "warm"

    """
}

test "each choice in an ancestor's gap is shortened" {
  copies = [
    Witness { name: "O", wording: [none, "x", "x"] },
    Witness { name: "A", wording: ["fold in the cream", "a", "x"] },
    Witness { name: "B", wording: ["stir in the milk slowly", "x", "b"] },
  ]

  report = reconstruct(copies, from_o).report(5)
  expect report.contains(`B: #0 "fold in…" → "stir in…" (or elsewhere), #2 "x" → "b"`)
  expect report.lines().has(`  O: #0 "fold in…" or "stir in…"`)
}

fn changes_shown(from: [Text?], to: [Text?], length: Int) -> Text {
  copies = [Witness { name: "O", wording: from }, Witness { name: "A", wording: to }]
  report = reconstruct(copies, from_o).report(length)
  report.lines()[3].trim_prefix("└─ A: ")
}

test "characters are counted as given, and what's kept is escaped" {
  expect changes_shown(["þæt wæs god cyning"], [`"Hi" he said`], 5)
    == `#0 "þæt wæs…" → "\"Hi\" he…"`
  expect changes_shown(["Donaudampfschiff"], ["one\ntwo three"], 2)
    == `#0 "Donaudampfschiff" → "one\ntwo…"`
}

test "a cut moves on where two wordings would print alike, at one place or at two" {
  expect changes_shown(["bake for one hour"], ["bake for two hours"], 6)
    == `#0 "bake for one…" → "bake for two…"`
  expect changes_shown(["bake…"], ["bake for two hours"], 1) == `#0 "bake…" → "bake for…"`
  expect changes_shown(["add one egg", "add some salt"], ["", ""], 1)
    == `#0 "add one…" → "", #1 "add some…" → ""`
}

test "a wording that's repeated, or isn't printed, moves no cut" {
  expect changes_shown(["add one egg", ""], ["", "add one egg"], 1)
    == `#0 "add…" → "", #1 "" → "add…"`
  expect changes_shown(["add one egg", "add some salt"], ["", "add some salt"], 1)
    == `#0 "add…" → ""`
  expect changes_shown(["add one egg", "add some salt", none], ["", "add some salt", "x"], 1)
    == `#0 "add…" → ""`
  expect changes_shown(["add one egg", "add some salt"], ["", none], 1) == `#0 "add…" → ""`
}

test "a wording that's only printed in an ancestor's gap is told apart too" {
  expect changes_shown(["add one egg", none], ["", "add some salt"], 1) == `#0 "add one…" → ""`
}
