# Notes

## Rules that must always hold
1. Every loaded match appears, with all of its ancestors.
2. Clearing the filter restores exactly the branches that were open before it, less those that are gone. A reveal then opens its own path, and nothing else.
3. When a branch closes over the active row, the marker moves to the nearest visible ancestor.
4. If there are any rows, exactly one is active.
5. What's in an open branch appears once and in the order it was last delivered, whether or not it's folded into a chain.
6. Children only go to the branch that asked for them. A request takes one answer, and none after a reset or once its branch is gone.
7. Revealing a path asks for one load at a time, and only for branches on that path. Once it's canceled or replaced, it asks for no more.
8. A window, the row count, and the active row's id and position agree with the rows.
9. A node has the value that it was last delivered with. A gone node's id, or one from before a reset, never refers to a node again.
10. After a merge, the children are exactly those given, in order. Every node that remains keeps its id and whether it was opened.
11. Collapsing makes no request, and every node keeps its id, label and value.
12. Collapsing twice in a row is the same as collapsing once.
13. By itself, opening a branch leads to fewer than 32 requests, whatever their answers are.
14. A reveal waits for at most two answers at each branch on its path, however often that's refreshed.

## Other rules
- Top-level nodes have no guides, and are never folded into each other.
- A chain is folded by the children that were delivered, and not by those that the filter leaves. Its row has only the nodes that are visible, and the keys open and close the last branch among them.
- Opening a chain keeps asking for its next link until it ends, reaches the limit of 32 nodes or has any of its links closed. It also stops at a link that arrives under a different filter, and a reveal that goes through it takes it over. Closing a branch above the chain doesn't stop it.
- A chain that a filter stopped doesn't go on when that's cleared, so its row shows as closed.
- A reset forgets what was open, the marker, the filter, any reveal, and the requests that weren't collected.
- A closed branch remembers which branches inside it were open, though opening it opens the whole of its own chain.
- Without a filter, collapsing closes every branch, even inside one that's closed. The marker goes to the top-level node that it was on or inside.
- Collapsing leaves requests alone, but their answers open nothing. It stops every chain that was being opened, even one from before the filter that's on.
- A branch whose load failed stays open and shows why. Opening it again, by Right or by a reveal, makes a new request.
- Up and Down stop at the ends. Right does nothing on a leaf, an empty branch or one that's loading.
- The filter ignores the spaces around its text, and blank text clears it. It looks at one label at a time, so it doesn't match across a chain. Text that's all ignored, such as a lone accent, matches every label.
- Under a filter, a branch that matches stays closed unless there's a match inside it. Opening a branch shows all of its children until it's closed or the text changes.
- A branch can't be closed over a match. Left hides any children that it shows besides those that the filter keeps, and otherwise goes to its parent. Right enters it, so only `open` brings those children back.
- If the filter hides the active row and all of its ancestors, the marker goes to the first row. If there are no rows, it keeps its place for when there are. If its node is gone by then, it goes to the nearest visible ancestor, or else the first row.
- The marker follows a reveal down its path, and stays on the deepest node that was found. The path's last node isn't opened. If a merge splits that node's row and the reveal gets no further, the marker is where the merge put it.
- A reveal that finds its next key goes on at once, even if that branch has a refresh due. So one whose last key is there is found at once, even if the refresh then replaces that node. But if the key is a leaf's and the path goes further, it waits at the branch as for a key that isn't there. If that's still a leaf after the wait, it ends as missing with the marker on the leaf. If the load fails, so does the reveal, with the marker still on the branch.
- At each branch, a reveal waits for the last load that was due when it began to wait there. It fails only with that one, so it outlasts the failure of an older request. If that load's answer gives it no way on, it ends as missing. Later refreshes are still made, but don't prolong the wait.
- A refresh during a branch's first load is followed by one more request too. The first children to arrive are a first load, even if a refresh asked for them after a failure: an open branch shows as loading meanwhile, and a chain that the user was opening goes on.
- A branch whose first load failed shows the new reason if a refresh of it fails too. The reason why a loaded branch's refresh failed isn't kept.
- A key, a selection, a close, a collapse or a filter cancels a reveal that's waiting, and another reveal replaces it.
- Labels are returned in Unicode's composed form (NFC). Keys are compared exactly as they were given.
