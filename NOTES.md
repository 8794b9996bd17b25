# Notes

## Open questions
- **May a branch be closed over a match while the filter is on?** The spec says that every loaded match appears, so here it can't: the branch stays open, and Left goes to its parent.
- **Does a chain of only children take in a leaf, as in `docs/intro.md`?** The spec makes no exception, so by default it does. Many file panels join folders alone, which is `Folding.branches`.
- **What does revealing a path do to a filter that could hide it?** Here it clears the filter first.
- **Can loaded children change?** The spec doesn't say so, and here a branch is loaded once. To show a hierarchy that has changed, make a new view.

## Rules that must always hold
1. Every loaded match appears, with all of its ancestors.
2. Clearing the filter restores exactly the branches that were open before it.
3. When a branch closes over the active row, the marker moves to the nearest visible ancestor.
4. If there are any rows, exactly one is active.
5. What's in an open branch appears once and in the order it was delivered, whether or not it's folded into a chain.
6. Children only go to the branch that asked for them, and only once.
7. Revealing a path asks for one load at a time, and only for branches on that path.
