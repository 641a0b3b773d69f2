// Tries the rules that tell what was read in a copy from what was worked out for its gaps.
import stemma { Options, Witness, reconstruct }
import ../core/samples { witnesses }
import ./drawn { Solved, damaged_family, solve, solved }
import ./examples { from_o }

test "a blank copy neither hides an ancestor's wording nor seems to have it" {
  found = reconstruct(witnesses(["O ----", "Q abq-", "R ab-r", "Z ????"]), from_o)
  expect found.versions.map(it => copy it.supplied) == [[], [0, 1, 2, 3], [], []]
  expect found.report() == """
    4 changes, with the root at O.

    O
    └─ Z(?): #0 "-" → "a" (in a gap), #1 "-" → "b" (in a gap)
       ├─ Q: #2 "-" → "q"
       └─ R: #3 "-" → "r"

    Likely wording in ancestors' gaps:
      Z(?): #0 "a", #1 "b", #2 "-", #3 "-"

    Copies that fit elsewhere too:
      Z: O, Q, R

    """
}

test "a place that no copy has isn't supplied" {
  found = reconstruct(witnesses(["O ----?", "P a?--?", "Q abq-?", "R ab-r?"]), from_o)
  expect found.versions.map(it => copy it.supplied) == [[], [1], [], []]
  expect outline(found.report())[1] == `P: #0 "-" → "a", #1 "-" → "b" (in a gap)`
  expect listed_gaps(found.report()) == [`P: #1 "b"`]
}

test "a tie in the original's gap is listed, and the changes from it aren't marked" {
  report = reconstruct(witnesses(["O ?--", "A ax-", "B b-y"]), from_o).report()
  expect listed_gaps(report) == [`O: #0 "a" or "b"`]
  expect not report.contains("(in a gap)")
}

test "a place isn't supplied if another copy at that version has it, as in README.md" {
  copies = [
    Witness { name: "Gran", wording: ["butter", "3 eggs", "lemon"] },
    Witness { name: "Ann", wording: ["oil", "2 eggs", "lemon"] },
    Witness { name: "Ben", wording: ["oil", "3 eggs", "orange"] },
    Witness { name: "Cal", wording: ["oil", none, "orange"] },
  ]

  found = reconstruct(copies, Options { origin: :original("Gran") })
  expect found.versions.all(it => it.supplied.is_empty())
  expect found.report() == """
    3 changes, with the root at Gran.

    Gran
    └─ [lost 1]: #0 "butter" → "oil"
       ├─ Ann: #1 "3 eggs" → "2 eggs"
       └─ Ben = Cal: #2 "lemon" → "orange"

    Lost ancestors:
      [lost 1]: "oil", "3 eggs", "lemon"

    """
}

// Small and messy, or larger and with fragments. Either is rooted in any of the three ways.
fn with_gaps(seed: Int) -> Solved {
  if seed % 4 < 3 { return solved(seed) }
  solve(seed, damaged_family(seed, 8, 60), attempts: 1)
}

// Looks a place up in the copies that stand at a version, as an editor would.
fn readings(run: Solved, version: Size, place: Size) -> List<Text> {
  names = run.found.versions[version].copies
  run.witnesses.filter_map(it => if names.has(it.name) { copy it.wording[place] } else { none })
}

// Has a line for each version, which starts with its label.
fn outline(report: Str) -> List<Text> {
  drawing = report.split_text("\n\n").get(1) else panic("the outline follows the count")
  drawing.lines().map(line => copy (line.cut_text("─ ").1 else line))
}

fn listed_gaps(report: Str) -> List<Text> {
  rest = report.cut_text("\nLikely wording in ancestors' gaps:\n").1 else return []
  expect rest.starts_with("  ")
  rest.cut_text("\n\n").0.lines().map(line => copy line.trim())
}

test "a change is marked as in a gap just if it leads to copies that don't have its wording" (
  seed: u32,
) {
  run = with_gaps(seed)
  lines = outline(run.found.report())
  for branch in run.found.branches {
    is_lost = run.found.versions[branch.to].copies.is_empty()
    expected = branch.changes.map(change => {
      var text = "#{change.place} \"{change.from}\" → \"{change.to}\""
      if not is_lost and not readings(run, branch.to, change.place).has(change.to) {
        text.add(" (in a gap)")
      }

      if not change.is_certain { text.add(" (or elsewhere)") }
      text
    })

    expect lines[branch.to].cut_text(": ").1 == expected.join(", ")
  }
}

test "the report words each gap that an ancestor's copies leave, unless every copy has it" (
  seed: u32,
) {
  run = with_gaps(seed)
  Solved { found, tree, .. } = run
  report = found.report()
  var expected = List<Text>()
  for point, line in outline(report) {
    version = found.versions[point]
    if version.copies.is_empty() or not found.branches.any(it => it.from == point) { continue }
    var gaps = List<Text>()
    for place in 0..version.wording.size {
      if not readings(run, point, place).is_empty() { continue }
      likely = tree.wordings_at(place)
        .filter(text => tree.allows(place, [point], text))
        .sorted_by(text => (-run.witnesses.count(it => it.wording[place] == text), text[..]))
        .map(text => "\"{text}\"")
      if not likely.is_empty() { gaps.push("#{place} {likely.join(" or ")}") }
    }

    if not gaps.is_empty() { expected.push("{line.cut(':').0}: {gaps.join(", ")}") }
  }

  expect listed_gaps(report) == expected
}
