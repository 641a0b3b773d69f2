// Tries the report with a length, which shortens long wordings.
import random
import stemma { Options, Stemma, Witness, reconstruct }
import ../core/shorten { shown_slowly }
import ./drawn { damaged_family, sample, solve, solve_weighed }
import ./examples { from_o }

fn salt_and_eggs() -> Stemma {
  copies = [
    Witness { name: "O", wording: ["add a pinch of salt", "3 eggs"] },
    Witness { name: "A", wording: ["", "3 eggs"] },
    Witness { name: "B", wording: ["add a pinch of salt", "2 large brown eggs"] },
  ]

  reconstruct(copies, from_o)
}

test "one result can be printed with a length and without" {
  found = salt_and_eggs()
  expect found.report(length: 8) == """
    2 changes, with the root at O.

    O
    ├─ A: #0 "add a pinch…" → ""
    └─ B: #1 "3 eggs" → "2 large brown…"

    """
  expect found.report() == """
    2 changes, with the root at O.

    O
    ├─ A: #0 "add a pinch of salt" → ""
    └─ B: #1 "3 eggs" → "2 large brown eggs"

    """
}

test "a greater length keeps more words" {
  found = salt_and_eggs()
  expect found.report(11).lines()[3] == `├─ A: #0 "add a pinch…" → ""`
  expect found.report(12).lines()[3] == `├─ A: #0 "add a pinch of…" → ""`
  expect found.report(15).lines()[3] == `├─ A: #0 "add a pinch of salt" → ""`
  expect found.report(1).lines()[3..] == [`├─ A: #0 "add…" → ""`, `└─ B: #1 "3…" → "2…"`]
}

test "a weighed report shortens a lost ancestor's wording, and no name" {
  copies = [
    Witness { name: "O", wording: ["bake for one hour", "tin", "warm"] },
    Witness { name: "Ann of the farm", wording: ["steam until it is firm", "pan", "warm"] },
    Witness { name: "Ben", wording: ["steam until it is firm", "tin", "cold"] },
  ]

  found = reconstruct(copies, Options { ..from_o, weights: [10, 1, 5], threshold: 5 })
  expect found.report(6) == """
    3 changes costing 16, with the root at O.

    O
    └─ [lost 1] (support 10): #0 "bake for…" → "steam until…"
       ├─ Ann of the farm (support 1, weak): #1 "tin" → "pan"
       └─ Ben (support 5): #2 "warm" → "cold"

    Lost ancestors:
      [lost 1]: "steam until…", "tin", "warm"

    """
}

test "each choice in an ancestor's gap is shortened" {
  copies = [
    Witness { name: "O", wording: [none, "x", "x"] },
    Witness { name: "A", wording: ["fold in the cream", "a", "x"] },
    Witness { name: "B", wording: ["stir in the milk slowly", "x", "b"] },
  ]

  report = reconstruct(copies, from_o).report(5)
  expect report.contains(`B: #0 "fold in…" → "stir in…" (or elsewhere), #2 "x" → "b"`)
  expect report.lines().has(`  O: #0 "fold in…" or "stir in…"`)
}

fn changes_shown(from: [Text?], to: [Text?], length: Int) -> Text {
  copies = [Witness { name: "O", wording: from }, Witness { name: "A", wording: to }]
  report = reconstruct(copies, from_o).report(length)
  report.lines()[3].trim_prefix("└─ A: ")
}

test "characters are counted as given, and what's kept is escaped" {
  expect changes_shown(["þæt wæs god cyning"], [`"Hi" he said`], 5)
    == `#0 "þæt wæs…" → "\"Hi\" he…"`
  expect changes_shown(["Donaudampfschiff"], ["one\ntwo three"], 2)
    == `#0 "Donaudampfschiff" → "one\ntwo…"`
}

test "a cut moves on where two wordings would print alike, at one place or at two" {
  expect changes_shown(["bake for one hour"], ["bake for two hours"], 6)
    == `#0 "bake for one…" → "bake for two…"`
  expect changes_shown(["bake…"], ["bake for two hours"], 1) == `#0 "bake…" → "bake for…"`
  expect changes_shown(["add one egg", "add some salt"], ["", ""], 1)
    == `#0 "add one…" → "", #1 "add some…" → ""`
}

test "a wording that's repeated, or isn't printed, moves no cut" {
  expect changes_shown(["add one egg", ""], ["", "add one egg"], 1)
    == `#0 "add…" → "", #1 "" → "add…"`
  expect changes_shown(["add one egg", "add some salt"], ["", "add some salt"], 1)
    == `#0 "add…" → ""`
  expect changes_shown(["add one egg", "add some salt", none], ["", "add some salt", "x"], 1)
    == `#0 "add…" → ""`
  expect changes_shown(["add one egg", "add some salt"], ["", none], 1) == `#0 "add…" → ""`
}

test "a wording that's only printed in an ancestor's gap is told apart too" {
  expect changes_shown(["add one egg", none], ["", "add some salt"], 1) == `#0 "add one…" → ""`
}

const words: List<Text> = ["add", "a", "crème", "add…", "…", ""]

// Puts a few words in place of each wording, so that many open alike, and lengthens each name.
fn wordy(seed: Int, witnesses: [Witness]) -> List<Witness> {
  var rng = random.stream(seed, 5), phrases = Map<(Int, Text), Text>(), copies = copy witnesses
  for edit witness in copies {
    witness.name.add(" of the farm")
    for place in 0..witness.wording.size {
      text = witness.wording[place] else continue
      phrase = rng.sample(words, rng.between(1, words.size)).join(" ")
      witness.wording[place] = phrases.get_or_insert((place, text), phrase)
    }
  }

  copies
}

// No name or wording here has a quote, so every second part of a report is a wording.
fn check_shortened(report: Str, shortened: Str, length: Int) {
  (before, after) = (report.split('"').list(), shortened.split('"').list())
  expect before.size == after.size
  var shown = Map<Text, Text>()
  for i, part in before {
    if i % 2 == 0 {
      expect after[i] == part
    } else {
      expect after[i] == shown.get_or_insert(part, after[i])
    }
  }

  expect Set.of(shown.values()).size == shown.size
  expect shown.values() == shown_slowly(shown.keys(), length)
  for wording, form in shown {
    if form == wording { continue }
    expect form.strip_suffix("…") is some(kept)
      and wording.starts_with("{kept} ")
      and kept.char_count() >= length
  }
}

test "a length changes only the wordings, cuts each as the model does, and keeps them apart" {
  set_time_limit(120s)
  var unseen: List<Text> = [
    "no root", "(support", "(in a gap)", "\" or \"", "Lost ancestors", "ancestors' gaps",
    "on the way to", "mix two sources", "fit elsewhere",
  ]

  for seed in 0..400 {
    copies = wordy(seed, if seed < 20 { damaged_family(seed, 12, 100) } else { sample(seed) })
    run = if seed % 2 == 0 { solve(seed, copies, 1) } else { solve_weighed(seed, copies, 1) }
    report = run.found.report()
    for length in [1, 6] { check_shortened(report, run.found.report(length), length) }
    unseen.retain(part => not report.contains(part))
  }

  expect unseen == []
}
