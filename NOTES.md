# Notes

## Open questions about the spec
None.

## Rules that must always hold
1. The changes listed on a branch are just what turns the wording at one end into the wording at the other. The number of changes and the cost that I'm told are their count and their total weight, and no wording of the ancestors and gaps makes the returned tree need fewer or cost less.
2. Each of my copies is on the tree once, with the wording that I gave it.
3. A gap is never taken for wording: it supports no branch, costs no change, is no evidence of mixing, and is nothing that two copies have in common.
4. Every branch has a change that it can't do without, so collapsing it would raise the number of changes. A change that could sit on another branch at the same cost isn't enough.
5. Moving one branch somewhere else never gives a tree that costs less.
6. The tree has no root unless I name an original or an outsider.
7. Each of a source's places is reported once, as shared or as inferred. It's shared just if the mixed copy and the named copy both have that wording there in what I supplied. For a group, one member is enough.
8. The mixtures are those that I'd get with no weights, if every copy had a gap at each minor place, and the outsider had one wherever no other copy has its wording. So no wording at a minor place ever changes a mixture.
9. A copy alone with one branch is loose just if copying it from another version would cost no more, with each change costing its place's weight. Its own version, and the one at its branch's other end, don't count.
10. Where the outline shows a change leading to named copies, it's marked `(in a gap)` exactly when none of them has that wording in what I gave.
11. The report gives the likely wording in every gap that an ancestor's copies leave, unless all my copies have that gap.
12. No name or wording adds a line to the report, and two different wordings never print alike in it, even at different places, with a length or without.
13. A length changes nothing in the report but the wordings. What's printed of a shortened one is its true beginning, ends just before a space, and has at least as many characters as I asked for.

## Other rules
### The tree
- A surviving copy may be an ancestor. If a copy's own branch is collapsed, the copy stands at the fork, and copies that nothing tells apart stand together. That includes a fragment, and two copies that don't overlap at all.
- If an inner branch or a copy's own branch could be collapsed, but not both, the inner one is. Among copies' own branches, the original's goes first and the outsider's last.
- A tree with no root is listed from its middle.
- In a tie, an ancestor keeps the wording of the version listed above it if it can, and otherwise takes the commonest, and then the first in text order.
- A conflict is a place with more changes than it has wordings, less one.
- Weights choose the tree. On that tree, a minor place counts like any other for collapsing, likely wordings, doubts, certain changes, supplied places and conflicts, and for loose copies outside rule 9.
- If several weights are out of range, the problem names the first.

### Mixtures
- A copy is flagged as mixed if a second source would save at least `min_mixture_saving` changes, at least a fifth of the copy's changes, and more than coincidence would explain, going by how often changes repeat elsewhere on the tree. A rival needn't save a fifth of its changes.
- Where no two copies agree at a place, each is taken to have a change of its own there, but for the first in text order. Those changes count against its being flagged.
- Copies that descend from one mixed ancestor are flagged together. Without a root, such a group is at most half of the copies, counting the fragments that are named in it.
- A copy that has gaps wherever the others differ, counting the gaps of rule 8, changes no mixture and isn't counted among the copies. If it's the original or the outsider, it still roots the tree, but mixtures are sought as if there were no root.
- Any other fragment counts as one copy. It goes with the fullest copy that it agrees with and can join at no cost, wherever the returned tree shows it.
- A fragment isn't named in a mixed group, or in a rival one, if it has gaps wherever the group departs from one of its sources and fits that source just as well. Nor are fragments that share slips, or one that's given twice, if they all have those gaps and together fit it just as well. A slip of theirs isn't the group's departure, and their wording isn't counted as its evidence.
- A source's nearest copy is never one that was suspected earlier in the search, whether or not that one was flagged. Of the rest, it has the most of the source's evidence, then the most else in common with the flagged copy, then the fewest variations of its own, and then the first name in text order.
- What two copies have in common is counted at the places where two or more wordings are each in several copies, since a copy's own slips say nothing of kinship. A place where the flagged copy has a gap, or a wording that no other copy has, is nothing in common with any copy. For a group, that's a place where each member has a gap or a wording found nowhere outside the group.

### The report
- To keep rule 12, a cut passes over a space if another wording has the same text up to and including it, or if another is just what would be printed, `…` and all. Only the wordings that a report prints can move a cut, and a wording is cut the same way all through that report.
