# Notes

## Open questions about the spec
None.

## Rules that must always hold
1. The number of changes that I'm told is exactly the fewest that the returned tree needs.
2. The changes listed on the branches are that many, and they are just what turns the wording at one end into the wording at the other.
3. Each of my copies is on the tree once, with the wording that I gave it.
4. A gap is never taken for wording: it supports no branch, costs no change, is no evidence of mixing, and is nothing that two copies have in common.
5. Every branch has a change that it can't do without.
6. Moving one branch somewhere else never gives a tree that costs less.
7. The tree has no root unless I name an original or an outsider.
8. Wherever I'm told that a mixed copy is like a named copy at a place, both have that wording there in what I supplied. For a group, one member does.
9. Each of a source's places is reported once, as shared or as inferred, and as inferred only if it isn't shared.
10. Where the outline shows a change leading to named copies, it's marked `(in a gap)` exactly when none of them has that wording in what I gave.
11. The report gives the likely wording in every gap that an ancestor's copies leave, unless all my copies have that gap.
12. No name or wording adds a line to the report, and two different wordings never print alike in it, even at different places, with a length or without.
13. The cost that I'm told is the total weight of the listed changes, and no wording of the ancestors and gaps makes the returned tree cost less.
14. No wording at a minor place ever changes a mixture.
15. What's printed of a shortened wording is its true beginning, ends just before a space, and has at least as many characters as I asked for.
16. A length changes nothing in the report but the wordings.
17. The mixtures are those that I'd get if the outsider had a gap wherever no other copy has its wording.
18. A copy alone with one branch is loose just if copying it from another version would cost no more. Its own version, and the one at its branch's other end, don't count.

## Other rules
- A branch is supported, and kept, only if collapsing it would raise the number of changes. A change that could sit on another branch at the same cost isn't enough.
- A surviving copy may be an ancestor. If a copy's own branch is collapsed, the copy stands at the fork, and copies that nothing tells apart stand together. That includes a fragment, and two copies that don't overlap at all.
- A copy is flagged as mixed if a second source would save at least three changes (the caller can choose another number), at least a fifth of the copy's changes, and more than coincidence would explain, going by how often changes repeat elsewhere on the tree.
- If an inner branch or a copy's own branch could be collapsed, but not both, the inner one is. Among copies' own branches, the original's goes first and the outsider's last.
- With an outsider, the root is the version at which it meets the others. If nothing tells it from that version, it stands at the root.
- Neither the order of the copies nor naming an original or an outsider alters the cost or the number of changes.
- Weights choose the tree. On that tree, collapsing, likely wordings, doubts, certain changes, supplied places and conflicts go by the same rules at every place, minor or not. So do loose copies, but for rule 18, in which each change costs its place's weight.
- If all weights are equal, the result is the one without them, but for the cost, the supports and how the report is written. Weights that are all 1 still give the weighed report.
- Problems with the copies and the origin come first. Then come the number of weights, the first weight out of range, and a threshold above 1 that no place reaches.
- In every rule for mixtures, each significant place counts once, and every copy is taken to have a gap at each minor place. So an original or an outsider whose only wording is at minor places roots the tree, but mixtures are sought as if there were no root.
- If rule 17 leaves the outsider no wording, or none where the others differ, mixtures are sought as if there were no root. The tree and its changes still use all its wording.
- A tree with no root is listed from its middle.
- In a tie, an ancestor keeps the wording of the version listed above it if it can, and otherwise takes the commonest, and then the first in text order.
- A copy that isn't alone with one branch is loose if another version could have all of its wording at no more cost.
- A copy that has only gaps is accepted, and fits every version.
- A copy that has gaps wherever the others differ changes no mixture, and isn't counted among the copies in the rules for mixtures. If it's the original or the outsider, mixtures are sought as if there were no root. Any other fragment counts as one copy.
- A version's wording has a gap only where every copy has one.
- A conflict is a place with more changes than it has wordings, less one.
- Copies that descend from one mixed ancestor are flagged together. Without a root, such a group is at most half of the copies, counting the fragments that are named in it.
- In the search for mixtures, a fragment goes with the fullest copy that it agrees with and can join at no cost, wherever the returned tree shows it.
- Where no two copies agree at a place, each is taken to have a change of its own there, but for the first in text order. Those changes count against its being flagged as mixed.
- A fragment isn't named in a mixed group, or in a rival one, if it has gaps wherever the group departs from one of its sources and fits that source just as well. Nor are fragments that share slips, or one that's given twice, if they all have those gaps and together fit it just as well. A slip of theirs isn't the group's departure, and their wording isn't counted as its evidence.
- Among copies with equally much of a source's evidence, the nearest has the most else in common with the flagged copy. That's counted at the places where two or more wordings are each in several copies, since a copy's own slips say nothing of kinship. A place where the flagged copy has a gap, or a wording that no other copy has, is nothing in common with any copy. For a group, that's a place where each member has a gap or a wording found nowhere outside the group. In a tie, it has the fewest variations of its own, and then the first name in text order.
- A source's nearest copy is never one that was suspected earlier in the search, whether or not that one was flagged.
- The original and the outsider are never flagged as mixed.
- If other copies would settle the same conflict as well, one is flagged and the others are named as its rivals. A rival saves at least as many changes as the flagged copy, so near rivals aren't named. It needn't save a fifth of its own changes.
- A blend of a copy and its own direct source looks like a step between them, and isn't flagged.
- The report marks a loose copy with `(?)`, and a change that isn't certain with `(or elsewhere)`.
- With a length, a wording is cut before the first space that has that many characters before it and keeps rule 12. So a space is passed over if another wording has the same text up to and including it, or if another is just what would be printed, `…` and all. With no space left, the wording is printed whole.
- Only the wordings that a report prints can move a cut, and a wording is cut the same way all through that report.
