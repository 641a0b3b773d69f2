// Whole answers for a few small sets of copies, which no seed changes.
import stemma { Options, Origin, Stemma, Version, reconstruct }
import ../core/samples { witnesses }

fn on_each_seed(rows: [Str], origin: Origin) -> Stemma {
  reconstruct(witnesses(rows), Options { origin, seed: each(0..20) })
}

test "a wording that arises on three branches is one conflict, with two extra changes" {
  found = on_each_seed(
    ["O -------", "A aa----s", "A2 aa-----", "B --bb--s", "B2 --bb---", "C ----ccs", "C2 ----cc-"],
    :original("O"),
  )

  [conflict] = found.conflicts else panic("there's one")
  expect found.change_count == 9 and conflict.place == 6 and conflict.extra_changes == 2
  ends = conflict.branches.map(i => found.versions[found.branches[i].to].copies.join(" = "))
  expect ends.sorted() == ["A", "B", "C"]

  lines = found.report().lines().map(line => copy line)
  in_outline = ends.sorted_by(name => {
    lines.find_where(line => line.contains("─ {name}: ")) else panic("it's in the outline")
  })

  expect lines.has("  #6: 2 extra, among the changes on the way to {in_outline.join(", ")}")
}

test "beside an outsider, the root may be a lost ancestor" {
  report = on_each_seed(["A sa--", "B s-b-", "Z ---z"], :outsider("Z")).report()
  expect report.starts_with("4 changes, with the root at [lost 0].\n")
  expect report.lines().any(line => line.ends_with(`─ Z: #0 "s" → "-", #3 "-" → "z"`))
  expect report.ends_with("\nLost ancestors:\n  [lost 0]: \"s\", \"-\", \"-\", \"-\"\n")
}

test "fragments that don't overlap stand together, and fill each other's gaps" {
  found = on_each_seed(["A aa??", "B ??bb"], :unknown)
  expect found.versions
    == [Version { copies: ["A", "B"], wording: ["a", "a", "b", "b"], doubts: [], supplied: [] }]
  expect found.loose == []
  expect found.version_of("A") == 0 and found.version_of("B") == 0
  expect found.version_of("a") is none and found.version_of("C") is none
  expect found.report() == """
    0 changes. There's no root, so any branch may run the other way.

    A = B

    """
}

test "a blend of a copy and its own source is shown as a step between them" {
  found = on_each_seed(["O ------", "A aaaaaa", "X aaa---"], :original("O"))
  expect found.mixtures == [] and found.conflicts == [] and found.loose == []
  expect found.report() == """
    6 changes, with the root at O.

    O
    └─ X: #0 "-" → "a", #1 "-" → "a", #2 "-" → "a"
       └─ A: #3 "-" → "a", #4 "-" → "a", #5 "-" → "a"

    """
}
