# stemma: which copy came from which

A form, a recipe or a manuscript has been copied and altered many times, and nobody kept track. This Stet package works out a likely family tree for the copies, from the variations that they share. It also gives the likely wording of lost ancestors, and flags copies that seem to mix two sources.

It looks for the tree that needs the fewest changes, or the cheapest ones if you say that some changes matter more than others. Take the answer as a good guess: another tree may be as good or better, and a flag is only a hint.

## Use it
First line your copies up, so that each has one **wording** at each of the same **places**. Wordings are compared exactly, so even out any spelling that you don't care about. Write `none` for a **gap**, which is a place that's lost or can't be read. If a copy leaves something out on purpose, write `""`, which is a wording like any other.

Then make a program and add this package to it.

```sh
stet new recipes tool empty
cd recipes
stet add PATH/TO/THIS/FOLDER local/stemma
```
Put this in src/main.stet, and run it with `stet run src/main.stet`.

```stet
import local/stemma { Options, Witness, reconstruct }

fn main() {
  copies = [
    Witness { name: "Gran", wording: ["butter", "3 eggs", "lemon"] },
    Witness { name: "Ann", wording: ["oil", "2 eggs", "lemon"] },
    Witness { name: "Ben", wording: ["oil", "3 eggs", "orange"] },
    Witness { name: "Cal", wording: ["oil", none, "orange"] },  // none is a gap.
  ]

  tree = reconstruct(copies, Options { origin: :original("Gran") })
  Console.print(tree.report())
}
```
```text
3 changes, with the root at Gran.

Gran
└─ [lost 1]: #0 "butter" → "oil"
   ├─ Ann: #1 "3 eggs" → "2 eggs"
   └─ Ben = Cal: #2 "lemon" → "orange"

Lost ancestors:
  [lost 1]: "oil", "3 eggs", "lemon"
```
Each line of the outline is a **version** of the document, followed by the changes on the **branch** that leads to it. Places are numbered from 0. Here the three later copies all come from a lost one that had oil in place of butter, and nothing tells Ben's from Cal's, so they stand together. The tree has a root because Gran's copy is named as the original. Without a root, any branch may run either way.

If a copy seems to mix two sources, the report says so. demo/main.stet is a longer example that has such a **mixture**, and you can run it in this folder with `stet run demo/main.stet`. Its report includes these lines:

```text
Copies that seem to mix two sources:
  Cal: like Ann Jr at #0 #1 #4 #6 #8, but like Ben at #2 #3 #5 #7
```
If other copies would explain the same conflict as well, the line goes on with `Or else the mixture is`, and names those **rivals**.

## What's proved, and what's only tested
In short, it's proved that the result is one tree with all your copies on it, and that its changes are listed truly and are the fewest for that tree. It's only tested that the tree is a good one, that the right copies are flagged, that the printed report matches the result, and that no call panics or runs forever. The sections further down explain the terms that are new here.

**These rules are proved,** for any number of copies and places. Unless a rule names one step, it goes from the text that you give `reconstruct` to the result that you get. promises.stet has the exact terms.
- The branches form one tree. Each copy is on it once, and no other name is. A version has a gap just where every copy has one.
- Each branch lists just the places at which its two ends have different wordings, once each, and the number of changes is the total of those lists.
- That number is exactly the fewest for the returned tree, since no way of wording the lost ancestors and filling the gaps needs fewer. So a gap costs no change.
- The cost is the total weight of the listed changes, and no way of wording the lost ancestors and filling the gaps makes the returned tree cost less.
- The tree has a root exactly when you name an original or an outsider, and the branches lead away from it. An original stands at the root. An outsider is one branch from the root if it's alone at a tip. Otherwise it stands at the root, where it looks like the others' ancestor.
- A branch's support is the total weight of its changes that are marked certain, and it's weak just if that's below the threshold. Which changes are marked is only tested.
- Each version lists just the places at which it fills a gap that all its copies have, once each and in rising order.
- A place that's cited for a mixture is marked as inferred just if the named copy and the flagged one don't share a wording there. No minor place is cited, the reported saving is at least your minimum, and the flagged copies never include the original or the outsider. It isn't proved that a mixture is found, that a flagged copy is really mixed, or that its nearest copies, places, saving and rivals are the right ones.
- The step that names a mixture's rivals takes only copies or groups that save at least as many changes as the flagged copy. Counting those savings, and passing the list on to the result, are only tested.
- The step that shortens wordings keeps a true beginning, which ends just before a space and has at least as many characters as you ask for. It never makes two of the wordings that it's given alike. That it makes the earliest cut it can, or any cut at all, is only tested.
- `reconstruct` fails just for the reasons given under "Options and results". Which `Problem` it gives is only tested.

**Two rules are checked on every call.** Collapsing needless branches isn't proved. Instead, each call tests these rules, by checks that are proved, and panics rather than return a result that breaks one:
- Every branch has a change, and the tree would need more changes if that branch were collapsed.
- Copies that stand together agree, so that each copy's version has that copy's own wording.

**These rules are tested against a slow model** that shares no code with the package. They're tried on thousands of small sets of copies, and on some dozens of larger ones, with up to 30 copies, 800 places or 15 wordings, with each kind of root, and with and without weights.
- Moving one branch never lowers the cost.
- The conflicts, doubts, certain changes and loose copies are exactly as the model has them. For a copy alone with one branch, the model moves it to each other version, and works out the whole cost again.
- Ties are settled as NOTES.md says: an ancestor's wording, which branch is collapsed first, and where a tree with no root is listed from.

**These rules are only tested on examples and made-up families,** and not on real manuscripts.
- Shared gaps change nothing else in the result, and a copy with only gaps fits everywhere and changes no mixture.
- The order of the copies doesn't matter, and naming a root doesn't alter the cost or the number of changes.
- No wording at a minor place changes a mixture, and the mixtures are those of the unweighed copies with gaps there.
- The mixtures are those that you'd get if the outsider had a gap wherever no other copy has its wording.
- Equal weights change only the cost, the supports and how the report is written.
- The true history is found, and so are the mixed copies, with their sources, places and rivals. Each place is listed once, in rising order, and there a flagged copy shares its wording with some copy outside its group.
- A source's nearest copy is chosen by wording that it and a flagged copy both have, and never by a gap.
- A rival is named however many slips of its own it has.
- Fragments aren't named in a mixed or a rival group for their gaps alone, whether they stand alone, share slips or are given twice.
- A change is marked `(in a gap)` just if it leads to copies that don't have its wording, and the report words every gap that an ancestor's copies leave, unless every copy has it.
- Names and wordings are escaped in every part of the report, so none adds a line, and different wordings never print alike. Every Unicode character is tried.
- A length changes nothing in the report but the wordings. Each is cut where a slow model cuts it, and different ones still never print alike.
- The report and `version_of` say what the result holds.

## What to expect
All the figures here were measured on made-up families.

### The tree
- The search moves branches until no single move helps. It returns one tree, and can't promise that no other is better.
- A copy that would fit elsewhere just as well is marked as loose. But only single copies are tried, and only at the tree's versions, so a group may fit elsewhere, or a copy partway along a branch, without being marked.
- Fragments that don't overlap can print as `A = B`, though they share no wording.
- A copy named `[lost 1]` prints just as that lost ancestor does.

### Mixtures
- In families of 10 to 100 copies, with a few hundred places and five or more slips in each copy, nine in ten lone mixtures of two clearly different copies were found. Of such families that had no mixture, at most 6 in 100 had a copy flagged. With few places, or with several mixtures among few copies, most are missed.
- False flags are common in tiny, much altered families, where 75 of 300 families of four had one. A distant copy that isn't named as the outsider can bring them too.
- They're also common with a `min_mixture_saving` of 1, which flagged a copy in 63 of 500 families of 20, against none with 3. But raising that minimum can hide a mixture that meets it.
- A mixed copy makes its sources look mixed too, so read its rivals: any of them may be the true one. Where slips coincide, the true one may not be named at all. That was so for about one flag in 100, and for up to one in ten where the mixed line was nearly half of the family. It can depend on the `seed`, so try a few before you rely on a mixture.
- Two blends of the same sources can get a source flagged with no rival, and one copy can be given as both sources.
- A blend of a copy and its own source is shown as a step between them, and isn't flagged.
- Fragments that share a slip, or one that's given twice, can hide a mixture by standing between its sources. Give each fragment once.
- A mixed copy stays on the tree and may bend it, so try again without it, as the demo does.

### Time and memory
- On one core, 200 copies of 1,000 places take about 0.3 s, 1,000 copies of 2,000 places take 20 s and 250 MB, and 2,000 of those take 2 minutes. With unequal weights there's a second search, for the mixtures, and a call takes up to about two and a half times as long, in the same memory. Large inputs are quicker with fewer `attempts`.
- One place with many repeated wordings, such as a date, is slow. With 400 copies of 500 places, 150 dates took a run from 2 s to 13 s.
- Many mixtures are slow too. With 400 copies of 1,000 places, 40 of them took a run from 3 s to 18 s.
- A place that differs in every copy takes memory by the square of the number of copies. With 1,000 copies, 50 such places take 800 MB. They say nothing about the tree, so leave them out.

## Options and results
`reconstruct` takes the copies and some `Options`, and returns a `Stemma`. Its `report()` is for a person to read, and its fields are for a program.

| `Options` | Default | |
|-|-|-|
| `origin` | `:unknown` | `:original(name)` names the copy that all the others descend from. `:outsider(name)` names a relative that doesn't descend from their common ancestor, and the root is where it meets them. With neither, the tree has no root. |
| `attempts` | 10 | How many starts the search makes. More may find a better tree. |
| `seed` | 0 | Chooses those starts. Another seed may find another tree that's as good. |
| `min_mixture_saving` | 3 | How many changes a second source has to save before a copy is flagged. |
| `weights` | `[]` | What a change costs at each place, in order, from 1 to 1,000. With none, every place weighs 1. |
| `threshold` | 1 | A place that weighs at least this much is **significant**, and any other is **minor**. |

| The `Stemma` that you get | |
|-|-|
| `versions` | The points of the tree, each with its `copies` (none for a lost ancestor), its likely `wording`, the `doubts` where that was a tie, and the `supplied` places where it fills those copies' gaps. `version_of(name)` finds a copy's. |
| `branches` | Each has `from`, `to` and its `changes`. A change that could as well be on another branch isn't `is_certain`. A branch's `support` is the total weight of its certain changes, and it `is_weak` if that's below the threshold. |
| `root` | A position in `versions`, or none. Without a root, a branch may run either way. |
| `change_count` | The fewest changes that this tree needs. |
| `cost` | The total weight of those changes. `is_weighed` says whether you gave weights. |
| `conflicts` | The places that contradict the tree, and whether each `is_minor`. |
| `mixtures` | The copies that seem to mix two sources, with the evidence for each source. |
| `loose` | The copies, usually fragments, that would fit elsewhere just as well. |

`reconstruct` fails with a `Problem` if there are no copies, two have one name, their lengths differ, or the origin names a copy that's missing or has only gaps. After those, it fails if the number of weights isn't the number of places, if a weight is out of range, or if the threshold is above 1 and no place reaches it, in that order. An `attempts`, `min_mixture_saving` or `threshold` below 1 isn't a `Problem`: it panics as you build the `Options`, so check any number that a user gives you.

A copy that stands alone with one branch is loose just if copying it from another version would cost no more, even where that adds a change at one place and saves one at another. Any other copy is loose if another version could have all its wording at no more cost. The report marks a loose copy with `(?)`, and a change that isn't certain with `(or elsewhere)`.

## Weighing the places
A dropped line shows kinship, and a spelling hardly does. Here Ann shares a dropped line with Ben, and two spellings with Cal. Without weights she'd go with Cal.

```stet
copies = [
  Witness { name: "Gran", wording: ["add salt", "flavour", "yoghurt", "lemon", "3 eggs"] },
  Witness { name: "Ann", wording: ["", "flavor", "yogurt", "orange", "3 eggs"] },
  Witness { name: "Ben", wording: ["", "flavour", "yoghurt", "lemon", "2 eggs"] },
  Witness { name: "Cal", wording: ["add salt", "flavor", "yogurt", "lemon", "3 eggs"] },
]

options = Options { origin: :original("Gran"), weights: [10, 1, 1, 5, 5], threshold: 5 }
Console.print(reconstruct(copies, options).report())
```
```text
7 changes costing 24, with the root at Gran.

Gran
├─ [lost 1] (support 10): #0 "add salt" → ""
│  ├─ Ann (support 7): #1 "flavour" → "flavor", #2 "yoghurt" → "yogurt", #3 "lemon" → "orange"
│  └─ Ben (support 5): #4 "3 eggs" → "2 eggs"
└─ Cal (support 2, weak): #1 "flavour" → "flavor", #2 "yoghurt" → "yogurt"

Lost ancestors:
  [lost 1]: "", "flavour", "yoghurt", "lemon", "3 eggs"

Places that contradict the tree:
  Minor places: #1 #2
```
The search lowers the cost, even if that takes more changes. A weak branch stays on the tree, and minor places still get their likely wordings. The report shows the cost and the supports just if you give weights, even if they're all 1.

Mixtures are judged on the significant places alone, each counting once. They're those that you'd get with no weights if every copy had a gap at each minor place.

- **Choosing weights.** Ask how unlikely two scribes are to make the same change apart, or to undo it. A few grades will do, such as 1 for a spelling, 5 for a changed word and 10 for a dropped line. Only the ratios choose the tree, and equal weights give the same one as none. Try other ratios too, and trust the groups that stay.
- **Choosing the threshold.** Take the weight of the lightest change that you'd cite by itself as a sign of kinship. A weak branch then has no certain change of that kind. But enough minor changes add up to a branch that isn't weak, and can outweigh a significant one, so widen the gap if you have many spellings. A high threshold leaves fewer places to show a mixture.

## The evidence for a mixture
Each of a mixture's two `sources` has the `places` at which the mixed wording fits that source and not the other. The source itself may be lost, so it goes by its `nearest_copy`, the survivor that's most like it.

```text
X: like A at #0 #2 #3 (and a relative of A at #1), but like B at #7 #8 #9
```
- A place is **shared** if the nearest copy has wording there and the flagged copy has the same, both as you gave them. For a flagged group, one member with that wording is enough. You can look these places up in those copies, and cite them.
- Every other place is **inferred**: the nearest copy has a gap or other wording, and the source's wording is worked out from its relatives on the tree. The source's `inferred` lists these in rising order, and they're in `places` too. The report puts them in brackets, if there are any.

An outsider may be distant, since in the search for mixtures, a wording that only the outsider has is taken as a gap. The tree and its changes still use all its wording.

## Wording in gaps
A place is **supplied** at a version if copies stand there, all of them have a gap at that place, and the version has wording for it. That wording was worked out from the tree, and can't be read in those copies. A version's `supplied` lists these places in rising order, and a lost ancestor lists none. Here P has a gap at place 1:

```text
O
└─ P: #0 "-" → "a", #1 "-" → "b" (in a gap)
   ├─ Q: #2 "-" → "q"
   └─ R: #3 "-" → "r"

Likely wording in ancestors' gaps:
  P: #1 "b"
```
- A change is marked `(in a gap)` if its place is supplied at the version that it leads to. The mark says nothing of the wording before the arrow.
- The section gives the supplied wordings of each version that has a branch below it in the outline, even if the tree has no root. A tie is written `"a" or "b"`.

## Shortening long wordings
Give `report` a `length`, a whole number from 1, and it cites each long wording by its opening words. The result keeps every wording in full, so you can print it both ways.

```stet
copies = [
  Witness { name: "O", wording: ["add a pinch of salt", "3 eggs"] },
  Witness { name: "A", wording: ["", "3 eggs"] },
  Witness { name: "B", wording: ["add a pinch of salt", "2 large brown eggs"] },
]

tree = reconstruct(copies, Options { origin: :original("O") })
Console.print(tree.report(length: 8))
```
```text
2 changes, with the root at O.

O
├─ A: #0 "add a pinch…" → ""
└─ B: #1 "3 eggs" → "2 large brown…"
```
- As a rule, a wording is cut just before the first space (U+0020) that has at least `length` characters before it. Those are code points, counted before any escaping. A wording with no such space is printed whole, and so is every name.
- Two different wordings never print alike in one report, even at different places. Where they would, the cut moves to the first space that tells them apart, or the wording is printed whole. So with length 6, you get `"bake for one…" → "bake for two…"`, and not `"bake for…"` twice.

## Odd characters
Wherever the report prints a name or a wording, it writes a backslash, double quote, line feed, carriage return and tab as `\\`, `\"`, `\n`, `\r` and `\t`. It writes the rest of U+0000 to U+001F, U+007F to U+009F, U+2028 and U+2029 like `\u{1b}`, in lower-case hex with no padding. Every other character is printed as given. In the result itself, names and wordings stay as you gave them.

## Working on the package
stemma.stet has the public types and `reconstruct`, which calls the steps in core/ in turn, and report.stet prints the result. Each file in core/ begins by saying what it does. NOTES.md has the rules that a change has to keep.

Check a change with `stet prove --thorough` and `stet test --thorough --scripts`. After you change a proof or the first example here, also run slow/import.sh, which proves the package again in a program that imports it, and runs that example.
