# Notes

## Open questions about the spec
- **When does a change "support" a branch?** A change can often sit on either of two branches at the same cost. We keep a branch only if collapsing it would raise the number of changes.
- **May a surviving copy be an ancestor?** We say yes. If a copy's own branch is collapsed, the copy stands at the fork, and copies that can't be told apart stand together.
- **What does "seem to mix two sources" take?** We flag a copy if a second source would save at least three changes (the caller can choose another number), and more than coincidence would explain.

## Rules that must always hold
1. The number of changes that I'm told is exactly the fewest that the returned tree needs.
2. The changes listed on the branches are that many, and they are just what turns the wording at one end into the wording at the other.
3. Each of my copies is on the tree once, with the wording that I gave it.
4. A gap is never taken for wording: it joins no copies, costs no change, and is no evidence of mixing.
5. Every branch has a change that it can't do without.
6. Moving one branch somewhere else never gives a tree with fewer changes.
7. The tree has no root unless I name an original or an outsider.
