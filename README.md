# treeview
A Stet package that turns a big, lazily loaded hierarchy into the rows of a file panel or a category browser. You supply the nodes, deliver children when you're asked, and pass in arrow keys and filter text. You get back rows with depths, guide lines and an active marker. It does no input or output, so you can load and draw however you like.

## Getting started
Add the package with `stet add PATH/TO/THIS/FOLDER acme/treeview`, and then:

```stet
import acme/treeview { DuplicateKey, Node, TreeView, branch, leaf }

// Each node carries a value of any type that you choose. Here it's a size in bytes.
fn list_folder(path: [Text]) -> List<Node<Int>>? {
  match path.join("/") {
    "src" => [branch("app", 0)]
    "src/app" => [leaf("main.stet", 812), leaf("menu.stet", 240)]
    else => none
  }
}

fn main() {
  var view = TreeView<Int>.new([branch("src", 0), leaf("README.md", 95)])
  view.press(:right)

  // After each change, collect the requests. The answers can come later, and in any order.
  while view.next_request() is some(request) {
    if list_folder(request.path) is some(children) {
      // An answer that's refused leaves its request waiting, so report that as the failure.
      view.deliver(request, children) catch DuplicateKey(e) { view.report_failure(request, "{e}") }
    } else {
      view.report_failure(request, "can't be read")
    }
  }

  view.set_filter("stet")
  view.press(:down)
  for row in view.rows() {
    guides = row.guides.map(guide => guide.drawing).join("")
    Console.print("{if row.is_active { ">" } else { " " }} {guides}{row.label()}")
  }
}
```

```
  src/app
> ├─ main.stet
  └─ menu.stet
```

[demo/main.stet](demo/main.stet) is a browser that takes typed commands. Build it with `stet build demo/main.stet -o tmp/demo`, and run `tmp/demo`.

## How it works
- A **node** is a **branch**, such as a folder, or a **leaf**, such as a file. Its **key** names it among its siblings, and its **path** is the keys from the top level down to it.
- When a branch is first opened, the view makes a **request** for its children. You collect that with `next_request`, and **answer** it with the children or a failure.
- A branch with just one child shares its row with that child, as in `src/app`. Such a run of nodes is a **chain**, and opening a branch opens its whole chain.
- The **marker** is the user's place, and the row that it's on is the **active** row.
- A **filter** shows the loaded nodes whose labels contain some text, and opens their ancestors until it's cleared.
- A **reveal** opens the way to a path, one request at a time, and puts the marker there.

## Refreshing
When a folder changes, refresh it by its path. The open branches, the marker and the filter stay.

```stet
import acme/treeview { TreeView, branch, leaf }

// These listings are fixed. Answer with real ones as the loop above does.
fn main() {
  var view = TreeView<Int>.new([branch("docs", 0)])
  view.press(:right)
  while view.next_request() is some(request) { view.deliver(request, [leaf("faq", 70)]) }

  // A file was created in docs, so ask for that folder again. The reveal waits for the answer.
  view.refresh(["docs"])
  view.reveal_path(["docs", "intro"])
  while view.next_request() is some(request) {
    view.deliver(request, [leaf("faq", 70), leaf("intro", 0)])
  }

  // The top level has no request, so hand it over.
  view.refresh_roots([branch("art", 0), branch("docs", 0)])

  for row in view.rows() {
    guides = row.guides.map(guide => guide.drawing).join("")
    Console.print("{if row.is_active { ">" } else { " " }} {guides}{row.label()}")
  }
}
```

```
  art
  docs
  ├─ faq
> └─ intro
```

The answer is **merged** with what was there. A child with the same key and kind (leaf or branch) remains. It takes its new label and value, and keeps its id and all that's below it, and stays open if it was. Any other old child is **gone**, with all that's below it. If the marker was there, it goes to the next visible sibling that remains, or else the nearest earlier one, the nearest visible ancestor or the first row.

A reveal waits for a refresh if its next key isn't there yet, or is a leaf's and the path goes further. Refreshes that you ask for after it has begun to wait don't prolong that, so it ends even in a folder that keeps changing.

## Calls
| Call | What it does |
|-|-|
| `TreeView<T>.new(roots, folding)` | Starts with the top level closed. `folding` says which only children share their parent's row: `:everything` (the default), just `:branches`, or `:off`. |
| `reset(roots, folding)` | Starts again from a new top level, and refuses the answers to earlier requests. It keeps the folding unless you give one. |
| `leaf(name, value)`, `branch(name, value)` | Make a node. For a label that isn't also its key, write `Node { key, label, is_branch, value }`. Siblings with the same key fail with `DuplicateKey`. |
| `next_request()` | Returns the `id` and `path` of a branch whose children are needed. |
| `deliver(request, children)`, `report_failure(request, reason)` | Answer a request. One that the view isn't waiting for fails with `NotRequested`. |
| `refresh(keys)` | Asks again for a branch that's loaded, loading or failed, and ignores any other path. If the branch has a request that you haven't collected, that one serves. If you've collected one and not answered it, one more follows your answer. A loaded branch's rows don't change until its children arrive. |
| `refresh_roots(roots)` | Merges a new top level at once. |
| `press(key)` | `:up` and `:down` move a row. `:right` opens a branch or enters it, and `:left` closes it or goes to the parent. In a chain that ends in a leaf, `:left` closes the leaf's parent, unless the leaf matches the filter. |
| `select(id)`, `open(id)`, `close(id)` | Do what a click does. |
| `collapse_all()` | Closes every branch, at every depth, and leaves the marker on the top-level node that it was on or inside. What's loaded stays, and so do requests, but their answers open nothing. |
| `set_filter(text)`, `clear_filter()`, `filter_text()` | Set, clear and read the filter, which ignores case and accents. |
| `reveal_path(keys)` | Clears the filter, and begins a reveal. `is_revealing()` and `reveal_outcome()` say how that's going. |
| `rows()`, `window(first, count)`, `row_count()` | Return the rows, some of them, or their number. Each has an `id`, `parts` (its nodes, with the spans that match), `depth`, `guides`, `state` and `is_active`. |
| `active()`, `active_position()` | Return the active row's id, and its position for scrolling. |
| `value(id)`, `path_of(id)`, `is_open(id)` | Read a node. |
| `has(id)` | Says whether an id still refers to a node. |

[NOTES.md](NOTES.md) has the finer rules.

## Limits
### Requests and ids
- **A refused answer leaves its request waiting.** If two children have the same key, `deliver` fails with `DuplicateKey` and changes nothing. Until you deliver again or call `report_failure`, the branch is still loading, and neither opening nor refreshing it makes a request.
- **If you answer requests later, expect `NotRequested`.** A branch can go while you're loading it, and then its answer is refused.
- **A failed refresh doesn't show.** A branch that's loaded keeps its old children, and the reason isn't kept.
- **Check an id that you've kept with `has`.** If its node is gone or the view has been reset, `select`, `open` and `close` ignore it, `is_open` returns false, and `value` and `path_of` panic.
- **Ids and requests belong to one view,** and another may take them for its own. To show a different hierarchy, call `reset`. If you replace the view while a load is under way, the new one could take the old one's answer.

### Chains
- **A chain stops loading at 32 nodes,** since a cycle can't be told from a long chain. An answer that makes a chain that long or longer, counting from its top, leaves its new node closed, and opening that loads one more. Nodes that are loaded already all open at once, and a reveal goes as deep as its path.
- **A row's id is that of its last node,** even if an earlier one was selected or revealed. So on the row `docs/faq`, `active()` is the file and not the folder.
- **To close a row that ends in a leaf by a click, close the part before the leaf.** Closing the row's own id leaves it as it is.

### The filter
- **It looks at one label at a time,** so `docs/faq` misses the row that reads that way.
- **Half-typed Korean finds nothing,** so `한구` misses `한국어`.
- **Case isn't ignored for some rare letters,** so `ⓐ` misses `Ⓐ`.
- **Under a filter, `collapse_all` closes only what was opened under it.** The matches and their ancestors stay visible, the marker goes no higher than the nearest visible node, and clearing the filter restores what was open before it. For a button that always gives the bare top level, call `clear_filter` first.

### Time and memory
- **Draw a long view with `window`.** Moving the marker and getting rows take time in proportion to the visible nodes, and any siblings of theirs that a filter hides. With a million rows visible, each takes under 0.1 s, or 0.4 s for all of `rows()`.
- **Gone nodes take memory until the next `reset`.** A gone node's value is dropped at once, but about 200 bytes stay, or more for a long key or label, or a branch that was loaded. So a million files that come and go leave about 200 MB. Repeating the same answer takes no more memory.
- **A new filter takes time for every loaded node, and for gone nodes too until the next `reset`.** It takes under 0.1 s for a million loaded nodes, but about 0.1 s for just 1,000 after five million have gone.
- A refresh takes time in proportion to the branch's children and the nodes that go, and to how deep the branch and the marker are. A small folder among a million nodes takes about a microsecond, or up to a millisecond if the marker has to find the first row under a filter.
- Collapsing takes time in proportion to how deep the marker is, and under a millisecond with a million branches open.

## What's proved
`stet prove` checks these rules for every hierarchy, and `stet prove --list-claims` prints their exact terms.

**Rows.** The rows have every loaded match of the filter, with all of its ancestors. Without a filter, they have just the top level and the children of the open branches that are visible. No node appears twice, what's inside a branch comes straight after it, and siblings are in the order that you last gave. If there are any rows, exactly one is active. `window`, `row_count`, `active` and `active_position` agree with `rows`.

**The filter.** Clearing it restores exactly the branches that were open before it, less those that are gone, whatever was done under it short of a reset. A reveal does the same, except that it may also open branches on the way down its path.

**The marker.** When a call hides the marked node, the marker goes to the nearest visible ancestor, if there is one. This doesn't cover a reveal, a reset or a node that's gone. Unless a reveal is waiting, only a key, `select`, a new reveal or a reset takes the marker from a node that stays visible, except that a merge first moves it to the last node of its row.

**Requests.** A branch that you `open` has its children or a request for them, and `refresh` leaves one request to come for a branch that has had one before. Each request is handed out once. It takes at most one answer, and none after a reset or once its branch is gone. Short of that, only duplicate keys get an answer refused, and a refused answer changes nothing. Opening a branch leads to fewer than 32 requests, whatever their answers are, so long as no reveal is waiting and no other call comes between.

**Merges and ids.** A branch's children are exactly those that you last delivered for it, with their values and paths. An old child keeps its id just when a new one has its key and kind, and what's below it stays or goes with it. Other nodes keep their ids, labels and values, and their loads go on. Unless a reveal is waiting for it, the answer to a loaded branch's refresh opens and closes nothing, though a filter follows the matches that come and go. Repeating an answer stores no more nodes. The id of a gone node, or one from before a reset, never refers to a node again.

**Reveals.** A reveal makes one request at a time, and only for a branch on the way down its path. It waits for at most two answers at each branch, however often that's refreshed. If it ends as `:found`, the marker is on the path's node.

**Collapsing.** Without a filter, `collapse_all` leaves just the top level, with the marker on the node that it was on or inside. Under a filter, it leaves open only the branches with a match inside. It cancels a reveal that's waiting, and changes no node and no request. Doing it twice is the same as doing it once. Answers that come straight after it open nothing, though a filter still shows the matches that arrive.

The proofs are checked for the types of value that this project uses, such as Int. They cover the calls that return, and indexes are checked at run time. They take it as given that std's `text_search.fold` decides what matches.

## What's only tested
`stet test --scripts` runs the tests. Random sessions compare the view with a slow, plain model, to check:
- The rows' depths, guides and states, and which nodes share a row.
- That the filter hides what doesn't match.
- Where each key and `select` move the marker, and where it goes when its node is gone.
- That opening or closing a branch leaves the others alone, which requests it makes, and that a chain stops at exactly 32 nodes.
- That no request is lost before you collect it, and that the rows stay the same while a refresh is waiting and after one fails.
- That a reveal finds a path that's there, when it waits for a refresh, and when it ends as missing, failed or canceled.
- What a reset forgets.

Other checks don't rely on the model:
- Each key does something unless it has nowhere to go, and Left closes any row that looks open unless a match is inside.
- A chain stops loading when it's closed, and stays stopped after a collapse even if the filter then changes.
- A reveal asks for nothing once it's canceled or replaced. However the hierarchy changes, a refresh and a reveal find any path that's there.
- The labels and the spans to highlight are right for generated labels and filters.
- Both examples above print what's shown. The first one's loop and the demo's cope with generated listings, some with duplicate keys.
- Small refreshes and collapses stay quick among a million nodes.

The times and the memory above were measured by hand.
