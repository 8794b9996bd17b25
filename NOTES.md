# Notes

## Open questions
- **Should a chain stop loading by itself after some number of links?** Today it doesn't, since the spec gives no limit. So on a cycle of only children, such as a folder that holds just a link to itself, a caller that answers in a loop never finishes. The caller can fail a request whose path is too long. With a limit, the row would end closed, and Right would go on.
- **Should a chain that was loading when a filter was set go on once it's cleared?** Today it doesn't, since the spec restores *exactly* what was open. So if `a` was loading, and its only child `b` arrives under the filter, `a` is still open afterward, but its row `a/b` shows as closed until Right is pressed.
- **Should two views that were each made by `new` always refuse each other's requests and ids?** Today a view takes another's request if it's waiting on one for the same node and path, after the same number of requests. It takes another's id if both have been reset equally often and it has that many nodes. Telling them apart takes a random number, for which every importer would have to grant `Random`, or an id that every caller passes in. So the package stays free of ports, and a view is replaced by `reset`, which refuses every earlier answer and id.
- **May a branch be closed over a match while the filter is on?** The spec says that every loaded match appears, so here it can't: the branch stays open. Left hides any children that it shows besides those that the filter keeps, and otherwise goes to its parent. Right enters it, so only `open` brings those children back.
- **Does a chain of only children take in a leaf, as in `docs/intro.md`?** The spec makes no exception, so by default it does. Many file panels join folders alone, which is `Folding.branches`.
- **What does revealing a path do to a filter that could hide it?** Here it clears the filter first.
- **Can loaded children change?** The spec doesn't say so, and here a branch is loaded once. To show a hierarchy that has changed, reset the view.

## Rules that must always hold
1. Every loaded match appears, with all of its ancestors.
2. Clearing the filter restores exactly the branches that were open before it. A reveal then opens its own path, and nothing else.
3. When a branch closes over the active row, the marker moves to the nearest visible ancestor.
4. If there are any rows, exactly one is active.
5. What's in an open branch appears once and in the order it was delivered, whether or not it's folded into a chain.
6. Children only go to the branch that asked for them, and only once. A request takes one answer, and none after a reset.
7. Revealing a path asks for one load at a time, and only for branches on that path. Once it's canceled or replaced, it asks for no more.
8. A window, the row count, and the active row's id and position agree with the rows.
9. A node keeps the value that it was delivered with. An id from before a reset never refers to a node again.

## Other rules
- Top-level nodes have no guides, and are never folded into each other.
- A chain is folded by the children that were delivered, and not by those that the filter leaves. Its row has only the nodes that are visible, and the keys open and close the last of them.
- Opening a chain keeps asking for its next link until it ends or any of its links is closed. It also stops at a link that arrives under a different filter, and a reveal that goes through it takes it over. Closing a branch above the chain doesn't stop it.
- A reset forgets what was open, the marker, the filter, any reveal, and the requests that weren't collected.
- A closed branch remembers which branches inside it were open, though opening it opens the whole of its own chain.
- A branch whose load failed stays open and shows why. Opening it again, by Right or by a reveal, makes a new request.
- Up and Down stop at the ends. Right does nothing on a leaf, an empty branch or one that's loading.
- The filter ignores the spaces around its text, and blank text clears it. It looks at one label at a time, so it doesn't match across a chain. Text that's all ignored, such as a lone accent, matches every label.
- Under a filter, a branch that matches stays closed unless there's a match inside it. Opening a branch shows all of its children until it's closed or the text changes.
- If the filter hides the active row and all of its ancestors, the marker goes to the first row. If there are no rows, it keeps its place for when there are.
- The marker follows a reveal down its path, and stays on the deepest node that was found. The path's last node isn't opened.
- A key, a selection, a close or a filter cancels a reveal that's waiting, and another reveal replaces it.
- Labels are returned in Unicode's composed form (NFC). Keys are compared exactly as they were given.
