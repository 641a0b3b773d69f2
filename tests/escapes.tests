// Tries the report on names and wordings that have quotes, line breaks and other odd characters.
import stemma { Options, Witness, reconstruct }

const from_o = Options { origin: :original("O") }

test "a line break and a quote are escaped in the report, and kept in the result" {
  copies = [
    Witness { name: "O", wording: ["stir\nbake", "9\" tin"] },
    Witness { name: "A", wording: ["stir, bake", "crème"] },
  ]

  found = reconstruct(copies, from_o)
  report = found.report()
  expect report.lines()[2..]
    == ["O", `└─ A: #0 "stir\nbake" → "stir, bake", #1 "9\" tin" → "crème"`]
  expect found.branches[0].changes[0].from == "stir\nbake"
}

test "a backslash, a control character and a tab in a name are escaped" {
  copies = [
    Witness { name: "O", wording: ["a\\n"] },
    Witness { name: "A\tB", wording: ["a\u{1b}"] },
  ]

  found = reconstruct(copies, from_o)
  report = found.report()
  expect report.lines()[2..] == ["O", `└─ A\tB: #0 "a\\n" → "a\u{1b}"`]
  expect found.versions[1].copies == ["A\tB"]
}
