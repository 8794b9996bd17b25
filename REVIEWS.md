# Reviews

## 2027-01-08, at 947c1a2
**No bug found.**

### What was tried
From a separate project that added the package:
- 20,000 random sessions of 300 calls, with each folding, on a hierarchy that kept changing. Answers came late, out of order or as failures. Each collapse kept the requests and could be repeated, and without a filter it left just the top level. Clearing a filter restored what was open. At the end, every path could be revealed, with its latest label and value.
- Collapsing during a load, a reveal and an endless chain, and reopening before the answer.
- Empty keys, keys with slashes, optional values, 24 filters in various scripts, and a label with a million matches.
- A million branches collapsed while loading (0.3 ms), and their late answers (0.5 s in all).

Also README.md's examples, test/large.stet, and the demo with odd input.

### For the owner to decide
README.md or NOTES.md names each of these gaps, but they could hurt a user. The cases begin with the top level `src/ docs/ z`, where `src` is open with `lib/ a`, `lib` is open with `x y`, and `docs` isn't loaded.

1. **Under a filter, collapsing can do nothing.** Filter by `y`, and collapse: the rows stay `src, lib, y`. Clear the filter: `src` and `lib` are still open. The ticket asks for just the top level, and SPEC.md for the matches to stay and the branches to be restored. Should collapsing clear the filter? This is the open question in NOTES.md.
2. **A new view can take an old view's answer.** Open `docs` and collect its request. Replace the view by one that's made and used alike, and deliver `stale` for the old request. The new view shows `docs/stale`, with no error. Is the advice to use `reset` enough?
3. **A failed refresh doesn't show.** Refresh `src`, and report "denied". Its old children stay, and no row says that they may be out of date. Should one?
4. **A reveal misses a file that has become a folder.** Refresh `src`, reveal `src/a/new`, and answer `lib/ a/`. The reveal ends as missing without asking for `a`, and the marker ends up on `lib`. Should it wait for the refresh, as it does for a key that isn't there yet?
5. **Gone nodes cost memory and time until a reset.** Replace a top level of 1,000 leaves by new ones 5,000 times. Memory peaks at 1 GB, as README.md warns. Each new filter also takes about 0.1 s for those 1,000 nodes, though README.md says that its time goes by the loaded ones. A reset loses the user's place. Is that acceptable in a panel that stays open for weeks?
6. **A cycle loads without end.** Open `docs`, and answer each request with `loop/`. It was still asking after 3,000 links, until a collapse stopped it. Should a chain have a limit?
