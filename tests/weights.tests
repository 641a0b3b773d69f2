// Examples of weighed places.
import stemma { Options, Origin, Problem, Stemma, Witness, reconstruct }
import ../core/samples { witnesses }
import ./lookups { mixture_lines, source_of }

// O, if there is one, is the original.
fn weighed(rows: [Text], weights: [Int], threshold: Int = 1) -> Stemma {
  copies = witnesses(rows.map(row => row[..]))
  origin: Origin = if copies.any(it => it.name == "O") { :original("O") } else { :unknown }
  reconstruct(copies, Options { origin, weights, threshold })
}

fn share_lost_source(found: Stemma, a: Str, b: Str) -> Bool {
  source = source_of(found, a)
  source_of(found, b) == source and found.versions[source].copies == []
}

// Each branch as in "AC 3 weak", by the copies that it leads to, or * for a lost ancestor.
fn supports(found: Stemma) -> List<Text> {
  found.branches
    .map(branch => {
      names = found.versions[branch.to].copies.join("")
      "{if names == "" { "*" } else { names[..] }} {branch.support}{if branch.is_weak { " weak" } else { "" }}"
    })
    .sorted()
}

// A shares one error with B, and two spellings with C.
const spellings: List<Text> = ["O ------", "A essa--", "B e---b-", "C -ss--c"]
const damaged_original: List<Text> = ["O ?--", "A ax-", "B b-y"]
const shared_gap: List<Text> = ["O ----", "A ?aa-", "B ?--b", "C caa-", "D ---b"]

test "one shared error outweighs two shared spellings, though it takes more changes" {
  found = weighed(spellings, [5, 1, 1, 5, 5, 1], 5)
  expect share_lost_source(found, "A", "B")
  expect found.change_count == 8 and found.cost == 20
  expect supports(found) == ["* 5", "A 7", "B 5", "C 3 weak"]
  expect found.conflicts.map(it => (it.place, it.extra_changes)) == [(1, 1), (2, 1)]
}

test "with no weights or equal ones, the two spellings win" {
  (plain, tripled) = (weighed(spellings, []), weighed(spellings, [3, 3, 3, 3, 3, 3]))
  expect share_lost_source(plain, "A", "C") and tripled.versions == plain.versions
  expect plain.change_count == 7 and plain.cost == 7
  expect tripled.change_count == 7 and tripled.cost == 21
  expect supports(plain) == ["* 2", "A 2", "B 2", "C 1"]
  expect supports(tripled) == ["* 6", "A 6", "B 6", "C 3"]
}

test "a change that isn't certain costs its weight, but adds no support" {
  found = weighed(damaged_original, [9, 2, 3], 3)
  expect found.change_count == 3 and found.cost == 14
  expect supports(found) == ["A 2 weak", "B 3"]
}

test "a shared gap draws no copies together, however heavy its place" {
  found = weighed(shared_gap, [1000, 1, 1, 1])
  expect found.change_count == 4 and found.cost == 1003
  expect found.versions.map(it => it.copies.join("")).sorted() == ["AC", "BD", "O"]
  expect supports(found) == ["AC 1002", "BD 1"]
  expect found.branches.map(it => it.from) == [0, 0]
}

test "the report gives the cost and the supports, and puts minor conflicts on one line" {
  expect weighed(spellings, [5, 1, 1, 5, 5, 1], 5).report() == """
    8 changes costing 20, with the root at O.

    O
    ├─ [lost 1] (support 5): #0 "-" → "e"
    │  ├─ A (support 7): #1 "-" → "s", #2 "-" → "s", #3 "-" → "a"
    │  └─ B (support 5): #4 "-" → "b"
    └─ C (support 3, weak): #1 "-" → "s", #2 "-" → "s", #5 "-" → "c"

    Lost ancestors:
      [lost 1]: "e", "-", "-", "-", "-", "-"

    Places that contradict the tree:
      Minor places: #1 #2

    """
}

test "the report shows weights just if they were given, even if they're all 1" {
  plain = weighed(spellings, []).report()
  expect plain.starts_with("7 changes, with the root at O.\n") and not plain.contains("support")
  weight = each(1, 3)
  report = weighed(spellings, List.filled(6, weight)).report()
  expect report.starts_with("7 changes costing {7 * weight}, with")
    and report.count("(support") == 4
  expect report
      .replace(" costing {7 * weight}", "")
      .replace(" (support {weight})", "")
      .replace(" (support {2 * weight})", "")
    == plain
}

test "the support follows the whole label, in plain digits" {
  uncertain = weighed(damaged_original, [9, 2, 3], 3).report().lines()
  expect uncertain.any(it => it.ends_with(`─ A (support 2, weak): #1 "-" → "x"`))
  expect uncertain.any(
    it => it.ends_with(`─ B (support 3): #0 "a" → "b" (or elsewhere), #2 "-" → "y"`)
  )

  heavy = weighed(shared_gap, [1000, 1, 1, 1]).report()
  expect heavy.starts_with("4 changes costing 1003, with")
  expect heavy.contains("─ A = C (support 1002): ") and heavy.contains("─ B = D (support 1): ")
}

test "with no root the report has the cost too, and minor conflicts come last" {
  found = weighed(["A aaa", "B abb", "C baa", "D bbb"], [9, 5, 1], 5)
  expect found.branches.map(it => it.support).sorted() == [6, 6, 9]
  for branch in found.branches {
    ends = (found.versions[branch.from].copies + found.versions[branch.to].copies).sorted().join("")
    expect (branch.support == 6) == (ends == "AB" or ends == "CD")
  }

  report = found.report()
  lines = report.lines()
  expect lines[0] == "5 changes costing 21. There's no root, so any branch may run the other way."
  [title, significant, minor] = lines.last_items(3) else panic("the report is longer than that")
  expect title == "Places that contradict the tree:" and minor == "  Minor places: #2"
  expect significant.starts_with("  #1: 1 extra, among") and not significant.contains("support")
  expect weighed(["A aaa", "B abb", "C baa", "D bbb"], [9, 1, 5], 5)
    .report()
    .ends_with("\n  Minor places: #1\n")
}

test "an original with no significant wording is accepted, and a weak branch stays" {
  expect weighed(["O -??", "A -ab", "B sab"], [1, 5, 5], 5).report() == """
    1 change costing 1, with the root at A = O.

    A = O
    └─ B (support 1, weak): #0 "-" → "s"

    """
}

// One place weighs 1, and the rest 5.
fn mixed(light: Size, threshold: Int) -> Stemma {
  rows: List<Text> = [
    "O --------------", "A aaaaaaa-------", "B -------bbbbbbb", "X aaaa---bbb----",
  ]
  weighed(rows, List.filled_by(14, at => if at == light { 1 } else { 5 }), threshold)
}

test "a minor place isn't cited for a mixture, and the saving is a plain count" {
  found = mixed(0, 5)
  expect found.cost == 81 and found.mixtures.map(it => it.changes_saved) == [3]
  expect mixture_lines(found)
    == ["X: like A at #1 #2 #3, but like B at #7 #8 #9. Or else the mixture is A, or B"]
}

test "a light place counts in full for a mixture, unless it's minor" {
  expect mixed(7, 5).cost == 77 and mixed(7, 5).mixtures == []
  expect mixed(7, 1).mixtures.size == 1
  expect mixture_lines(mixed(7, 1))
    == ["X: like A at #0 #1 #2 #3, but like B at #7 #8 #9. Or else the mixture is A, or B"]
}

test "one copy costs nothing, and its weights are still checked" {
  expect weighed(["A xy"], [4, 5]).cost == 0
  expect weighed(["A xy"], [4]) fails :wrong_weight_count(1, 2)
}

test "there has to be a weight for each place, which is checked before their range" {
  expect weighed(damaged_original, [1, 0]) fails :wrong_weight_count(2, 3)
  expect weighed(damaged_original, [1, 1, 1, 1]) fails :wrong_weight_count(4, 3)
  expect weighed(["A", "B"], [1]) fails :wrong_weight_count(1, 0)
  expect "{Problem.wrong_weight_count(1, 3)}"
    == "the copies have 3 places, but the list has 1 weight"
}

test "the first weight that's out of range is named" {
  expect weighed(damaged_original, [1, 0, 1001]) fails :weight_out_of_range(1, 0)
  expect weighed(damaged_original, [1, 1000, 1001]) fails :weight_out_of_range(2, 1001)
  extreme = each(-1, Int.min_value(), Int.max_value())
  expect weighed(damaged_original, [extreme, 1, 1]) fails :weight_out_of_range(0, _)
  expect "{Problem.weight_out_of_range(2, 1001)}"
    == "place 2 weighs 1001, but a weight has to be from 1 to 1000"
}

test "a threshold above 1 has to leave some place significant, which is checked last" {
  expect weighed(damaged_original, [9, 2, 3], 10) fails :no_significant_place(10)
  expect weighed(damaged_original, [9, 2, 3], 9).cost == 14
  expect weighed(damaged_original, [], 2) fails :no_significant_place(2)
  expect weighed(["A", "B"], [], 2) fails :no_significant_place(2)
  expect weighed(["A", "B"], [], 1).cost == 0
  expect weighed(damaged_original, [1, 0], 10) fails :wrong_weight_count(2, 3)
  expect weighed(damaged_original, [1, 0, 1], 10) fails :weight_out_of_range(1, 0)
  expect "{Problem.no_significant_place(2)}"
    == "no place is significant, since none weighs as much as the threshold of 2"
}

test "problems with the copies and the origin come before those with the weights" {
  options = Options { origin: :original("Z"), weights: [1, 0] }
  expect reconstruct(witnesses(["O ?--", "A ax-", "B b-y"]), options) fails :no_such_copy("Z")
  expect reconstruct(witnesses(["Z ???", "A ax-"]), options) fails :only_gaps("Z")
  expect reconstruct(witnesses(["Z ---", "A a"]), options) fails :not_aligned("A", 1, 3)
  expect reconstruct(witnesses(["Z ---", "Z ---"]), options) fails :repeated_name("Z")
  expect reconstruct([], options) fails :no_copies
}

test "the README's weighed example" {
  copies = [
    Witness { name: "Gran", wording: ["add salt", "flavour", "yoghurt", "lemon", "3 eggs"] },
    Witness { name: "Ann", wording: ["", "flavor", "yogurt", "orange", "3 eggs"] },
    Witness { name: "Ben", wording: ["", "flavour", "yoghurt", "lemon", "2 eggs"] },
    Witness { name: "Cal", wording: ["add salt", "flavor", "yogurt", "lemon", "3 eggs"] },
  ]

  options = Options { origin: :original("Gran"), weights: [10, 1, 1, 5, 5], threshold: 5 }
  expect share_lost_source(reconstruct(copies, options), "Ann", "Ben")
  expect reconstruct(copies, options).report() == """
    7 changes costing 24, with the root at Gran.

    Gran
    ├─ [lost 1] (support 10): #0 "add salt" → ""
    │  ├─ Ann (support 7): #1 "flavour" → "flavor", #2 "yoghurt" → "yogurt", #3 "lemon" → "orange"
    │  └─ Ben (support 5): #4 "3 eggs" → "2 eggs"
    └─ Cal (support 2, weak): #1 "flavour" → "flavor", #2 "yoghurt" → "yogurt"

    Lost ancestors:
      [lost 1]: "", "flavour", "yoghurt", "lemon", "3 eggs"

    Places that contradict the tree:
      Minor places: #1 #2

    """
}
