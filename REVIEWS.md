# Reviews

## 2027-01-08, at 947c1a2
**No bug found.**

### What was tried
From a separate project that added the package:
- 20,000 random sessions of 300 calls, with each folding, on a hierarchy that kept changing. Answers came late, out of order or as failures. Each collapse kept the requests and could be repeated, and without a filter it left just the top level. Clearing a filter restored what was open. At the end, every path could be revealed, with its latest label and value.
- Collapsing during a load, a reveal and an endless chain, and reopening before the answer.
- Empty keys, keys with slashes, optional values, 24 filters in various scripts, and a label with a million matches.
- A million branches collapsed while loading (0.3 ms), and their late answers (0.5 s in all).

Also README.md's examples, test/large.stet, and the demo with odd input.

### For the owner to decide
README.md or NOTES.md names each of these gaps, but they could hurt a user. The cases begin with the top level `src/ docs/ z`, where `src` is open with `lib/ a`, `lib` is open with `x y`, and `docs` isn't loaded.

1. **Under a filter, collapsing can do nothing.** Filter by `y`, and collapse: the rows stay `src, lib, y`. Clear the filter: `src` and `lib` are still open. The ticket asks for just the top level, and SPEC.md for the matches to stay and the branches to be restored. Should collapsing clear the filter? This is the open question in NOTES.md.
2. **A new view can take an old view's answer.** Open `docs` and collect its request. Replace the view by one that's made and used alike, and deliver `stale` for the old request. The new view shows `docs/stale`, with no error. Is the advice to use `reset` enough?
3. **A failed refresh doesn't show.** Refresh `src`, and report "denied". Its old children stay, and no row says that they may be out of date. Should one?
4. **A reveal misses a file that has become a folder.** Refresh `src`, reveal `src/a/new`, and answer `lib/ a/`. The reveal ends as missing without asking for `a`, and the marker ends up on `lib`. Should it wait for the refresh, as it does for a key that isn't there yet?
5. **Gone nodes cost memory and time until a reset.** Replace a top level of 1,000 leaves by new ones 5,000 times. Memory peaks at 1 GB, as README.md warns. Each new filter also takes about 0.1 s for those 1,000 nodes, though README.md says that its time goes by the loaded ones. A reset loses the user's place. Is that acceptable in a panel that stays open for weeks?
6. **A cycle loads without end.** Open `docs`, and answer each request with `loop/`. It was still asking after 3,000 links, until a collapse stopped it. Should a chain have a limit?

## 2027-01-08, second review, at 7fb81a3
**No bug found.** This one looked where the first didn't. The six gaps above are still open.

### What was tried
From a separate project that added the package:
- 5,000 random sessions (1.6 million calls) against a new model, with each folding, up to 59 rows and 7 levels. After each call it compared the rows, ids, guides, states, marker, requests and reveal, and checked windows against the rows. The sessions had resets, old ids, repeated answers and duplicate keys. The model was written after reading the code, so it could share a misreading.
- 300 of those sessions with the caller built for JavaScript.
- Every Unicode character as a label and a filter, in both cases and decomposed, and two million labels filtered by a piece of themselves, with their highlights.
- Values that are unique, empty, functions or other views, and windows that are empty, huge or past the end.
- Times for keys, windows, typing and reveals among a million siblings, for labels of 100,000 letters or accents, and for a chain of 8,000 links.

`stet release` also passes on a copy.

### For the owner to decide
The cases begin as above.

7. **A folder with one file acts as that file.** Open `docs`, and answer `faq`. The row is `docs/faq`, and neither Left nor `close(row.id)` closes it, though `close` on its first part does. Reveal `docs`: it ends as found, but `active()` is `faq`. So a caller that renames or deletes the active node would act on the file. README.md says that a chain's id is its last node's. Should the default folding be `:branches`?
8. **A duplicate key can leave a branch loading for good.** Reveal `docs/faq`, and answer `faq faq`. That's refused, and the request stays out. If the caller only logs the error, `docs` shows as loading and the reveal waits. Closing, reopening and refreshing `docs` make no request until `report_failure` is called. Should README.md's example catch `DuplicateKey` and report it?
9. **A reveal in a busy folder can wait without end.** Reveal `docs/nope`. Each time, collect the request, refresh `docs`, and answer `faq guide`. It was still waiting after 1,000 answers. A failure then ends it as `:load_failed`, and an answer with `nope` moves the marker there. That fits the ticket on refreshing, but NOTES.md says that a reveal "waits for the last load that was due when it began to wait, and fails only with that one". Should it end as missing after that load, or should the note say that it begins to wait again?
10. **Some typed text finds nothing.** A Korean keyboard passes through `한구` on the way to `한국`, and at that point the row `한국어` disappears. Case isn't ignored for about 700 rarer letters, so `ⓐ` misses `Ⓐ`, and `ꮳꮃꭹ` misses `ᏣᎳᎩ`. README.md leaves matching to `text_search.fold`. Is that enough?
11. **Under a filter, hidden siblings slow each key.** Make a top level of a million leaves, and filter it to one row. Each key takes 15 ms, against 1 µs among a thousand leaves, and `window` is about as slow. README.md says that their time goes by the visible nodes. Should it count the hidden siblings too?
