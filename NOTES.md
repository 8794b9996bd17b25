# Notes

## Rules that must always hold
1. Every loaded match appears, with all of its ancestors.
2. Clearing the filter restores exactly the branches that were open before it, less those that are gone. A reveal then opens its own path, and nothing else.
3. When a branch closes over the active row, the marker moves to the nearest visible ancestor.
4. If there are any rows, exactly one is active. A window, the row count, and the active row's id and position agree with the rows.
5. A branch's children are exactly those that were last delivered, with their values. When it's open they appear once and in that order, whether or not they're folded into a chain.
6. A node that remains after a merge keeps its id, and whether it was opened. A gone node's id, or one from before a reset, never refers to a node again.
7. Children only go to the branch that asked for them. A request takes one answer, and none after a reset or once its branch is gone.
8. By itself, opening a branch leads to fewer than 32 requests, whatever their answers are.
9. A reveal asks for one load at a time, and only for branches on its path. Once it's canceled or replaced, it asks for no more.
10. A reveal waits for at most two answers at each branch, however often that's refreshed. Its wait ends with the last request that was out or still to come when it began to wait there, and it outlasts the failure of an older one. If that last one fails, so does the reveal, with the marker still on the branch. If its answer gives no way on, the reveal ends as missing.
11. Collapsing makes no request and leaves the others alone, and every node keeps its id, label and value. It stops every chain that was being opened, even one from before the filter that's on. Collapsing twice in a row is the same as collapsing once.

## Other rules
### Rows and keys
- Top-level nodes have no guides, and are never folded into each other.
- Labels are returned in Unicode's composed form (NFC). Keys are compared exactly as they were given.
- Up and Down stop at the ends. Right does nothing on a leaf, an empty branch or one that's loading.
- A closed branch remembers which branches inside it were open, though opening it opens the whole of its own chain.

### Chains
- A chain is folded by the children that were delivered, and not by those that the filter leaves. Its row has only the nodes that are visible, and the keys open and close the last branch among them.
- Opening a chain keeps asking for its next link until it ends or has any of its links closed. Closing a branch above the chain doesn't stop it, and a reveal that goes through it takes it over. The answer to a loaded branch's refresh asks for no next link.
- A chain also stops at a link that arrives under a different filter. It doesn't go on when that's cleared, so its row shows as closed.

### Loading
- A branch whose first load failed stays open and shows why. Opening it again, by Right or by a reveal, makes a new request, and so does a refresh. If that fails too, it shows the new reason.
- The first children to arrive are a first load, even if a refresh asked for them after a failure: an open branch shows as loading meanwhile, and a chain that the user was opening goes on.
- A reset forgets what was open, the marker, the filter, any reveal, and the requests that weren't collected.

### The filter
- The filter ignores the spaces around its text, and blank text clears it. Text that's all ignored, such as a lone accent, matches every label.
- A branch that matches stays closed unless there's a match inside it. Opening a branch shows all of its children until it's closed or the text changes.
- A branch can't be closed over a match. Left hides any children that it shows besides those that the filter keeps, and otherwise goes to its parent. Right enters it, so only `open` brings those children back.
- If the filter hides the active row and all of its ancestors, the marker goes to the first row. If there are no rows, it keeps its place for when there are. If its node is gone by then, it goes to the nearest visible ancestor, or else the first row.

### Reveals
- The marker follows a reveal down its path, and stays on the deepest node that was found, even if that's a leaf in the way. The path's last node isn't opened. If a merge splits the marker's row and the reveal gets no further, the marker is where the merge put it.
- A reveal goes on at once if its next key is a branch's, and is found at once if its last key is there. That's so even if a refresh is still to be answered, and then replaces that node.
- A key, a selection, a close, a collapse or a filter cancels a reveal that's waiting, and another reveal replaces it. It ends as missing if the branch that it waits at is gone.
