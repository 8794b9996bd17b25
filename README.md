# treeview
A Stet package that turns a big, lazily loaded hierarchy into the rows of a file panel or a category browser. You supply the nodes, deliver children when you're asked, and pass in arrow keys and filter text. You get back rows with depths, guide lines and an active marker. It does no input or output, so you can load and draw however you like.

Add it with `stet add PATH/TO/THIS/FOLDER acme/treeview`, and then:

```stet
import acme/treeview { DuplicateKey, Node, TreeView, branch, leaf }

// Each node carries a value of any type that you choose. Here it's a size in bytes.
fn list_folder(path: [Text]) -> List<Node<Int>>? {
  match path.join("/") {
    "src" => [branch("app", 0)]
    "src/app" => [leaf("main.stet", 812), leaf("menu.stet", 240)]
    else => none
  }
}

fn main() {
  var view = TreeView<Int>.new([branch("src", 0), leaf("README.md", 95)])
  view.press(:right)

  // After each change, collect the requests. The answers can come later, and in any order.
  while view.next_request() is some(request) {
    if list_folder(request.path) is some(children) {
      // An answer that's refused leaves its request waiting, so report that as the failure.
      view.deliver(request, children) catch DuplicateKey(e) { view.report_failure(request, "{e}") }
    } else {
      view.report_failure(request, "can't be read")
    }
  }

  view.set_filter("stet")
  view.press(:down)
  for row in view.rows() {
    guides = row.guides.map(guide => guide.drawing).join("")
    Console.print("{if row.is_active { ">" } else { " " }} {guides}{row.label()}")
  }
}
```

```
  src/app
> ├─ main.stet
  └─ menu.stet
```

**A refused answer leaves its request waiting.** If two children have the same key, `deliver` fails with `DuplicateKey` and changes nothing. Until you deliver again or call `report_failure`, the branch is still loading, and neither opening nor refreshing it makes a request.

[demo/main.stet](demo/main.stet) is a browser that takes typed commands. Build it with `stet build demo/main.stet -o tmp/demo`, and run `tmp/demo`.

## Refreshing
When a folder changes, refresh it by its path. The open branches, the marker and the filter stay.

```stet
import acme/treeview { TreeView, branch, leaf }

// These listings are fixed. Answer with real ones as the loop above does.
fn main() {
  var view = TreeView<Int>.new([branch("docs", 0)])
  view.press(:right)
  while view.next_request() is some(request) { view.deliver(request, [leaf("faq", 70)]) }

  // A file was created in docs, so ask for that folder again. The reveal waits for the answer.
  view.refresh(["docs"])
  view.reveal_path(["docs", "intro"])
  while view.next_request() is some(request) {
    view.deliver(request, [leaf("faq", 70), leaf("intro", 0)])
  }

  // The top level has no request, so hand it over.
  view.refresh_roots([branch("art", 0), branch("docs", 0)])

  for row in view.rows() {
    guides = row.guides.map(guide => guide.drawing).join("")
    Console.print("{if row.is_active { ">" } else { " " }} {guides}{row.label()}")
  }
}
```

```
  art
  docs
  ├─ faq
> └─ intro
```

The answer is merged. A child with the same key and kind (leaf or branch) remains: it takes its new label and value, and keeps its id, whether it was opened, and all that's below it. Any other old child is gone, with all that's below it. If the marker was there, it goes to the next visible sibling that remains, or else the nearest earlier one, the nearest visible ancestor or the first row.

A reveal waits for a refresh if the next key isn't there yet, or is a leaf's and the path goes further. It waits only for the loads that were due when it reached that branch, so it ends even in a folder that keeps changing.

**If you answer requests later, expect `NotRequested`.** A branch can go while its load is under way, and then its answer is refused. In the same way, check an id that you've kept with `has`.

**Gone nodes take memory until the next `reset`.** A gone node's value is dropped at once, but about 200 bytes stay, or more for a long key or label, or a branch that was loaded. So a million files that come and go leave about 200 MB. Repeating the same answer takes no more memory.

## Calls
| Call | What it does |
|-|-|
| `TreeView<T>.new(roots, folding)` | Starts with the top level closed. `folding` says which only children share their parent's row: `:everything` (the default), just `:branches`, or `:off`. |
| `reset(roots, folding)` | Starts again from a new top level, and refuses the answers to earlier requests. It keeps the folding unless you give one. |
| `leaf(name, value)`, `branch(name, value)` | Make a node. For a label that isn't also its key in a path, write `Node { key, label, is_branch, value }`. Siblings with the same key fail with `DuplicateKey`. |
| `next_request()` | Returns the `id` and `path` of a branch whose children are needed. |
| `deliver(request, children)`, `report_failure(request, reason)` | Answer a request. One that isn't being waited for fails with `NotRequested`. |
| `refresh(keys)` | Asks again for a branch that's loaded, loading or failed, and ignores any other path. A request that isn't collected yet serves, and one that's out is followed by one more. A loaded branch's rows don't change until the answer, or at all if it's a failure. |
| `refresh_roots(roots)` | Merges a new top level at once. |
| `press(key)` | `:up` and `:down` move a row. `:right` opens a branch or enters it, and `:left` closes it or goes to the parent. In a chain that ends in a leaf, `:left` closes the leaf's parent, unless the leaf matches the filter. |
| `select(id)`, `open(id)`, `close(id)` | Do what a click does. Opening a branch opens its whole chain, but see the limit below. |
| `collapse_all()` | Closes every branch, at every depth, and leaves the marker on the top-level node that it was on or inside. It cancels a reveal that's waiting. What's loaded stays, and so do requests, but their answers open nothing. See below for a filter. |
| `set_filter(text)`, `clear_filter()`, `filter_text()` | Show just the loaded nodes whose labels contain the text, ignoring case and accents, and their ancestors. |
| `reveal_path(keys)` | Clears the filter, opens the way to a node one load at a time, and marks it. `is_revealing()` and `reveal_outcome()` say how that's going. |
| `rows()`, `window(first, count)`, `row_count()` | Return the rows. Each has an `id`, `parts` (its nodes, with the spans that match), `depth`, `guides`, `state` and `is_active`. |
| `active()`, `active_position()` | Return the active row's id, and its position for scrolling. In a chain, that's the last node's id, even if an earlier one was selected or revealed. |
| `value(id)`, `path_of(id)`, `is_open(id)` | Read a node. Use an id only with the view that it came from, since another view may take it for one of its own. |
| `has(id)` | Says whether an id still refers to a node. A gone node's doesn't, and nor does one from before a reset: `select`, `open` and `close` ignore it, it isn't open, and `value` and `path_of` panic. |

**Under a filter, `collapse_all` closes only what was opened under it.** The matches and their ancestors stay visible, the marker goes no higher than the nearest visible node, and clearing the filter restores what was open before it. For a button that always gives the bare top level, call `clear_filter` first.

To show a different hierarchy, call `reset`. **Don't replace the view by a new one while a load is under way.** Two views that are made and used alike make equal requests, so the new one could take the old one's answer.

**A chain stops loading at 32 nodes,** since a cycle can't be told from a long chain. An answer that makes a chain that long or longer, counting from its top, doesn't open its new link or ask for it. The row shows as closed, and opening it loads one more link. Links that are loaded already all open at once, and a reveal goes as deep as its path.

[NOTES.md](NOTES.md) has the finer rules.

Moving the marker and getting rows take time in proportion to the visible nodes and any siblings of theirs that a filter hides, and a new filter in proportion to the loaded nodes. With a million rows visible, each takes under 0.1 s, or 0.4 s for all of `rows()`, so draw a long view with `window`.

A refresh takes time in proportion to the branch's children and the nodes that go, and to how deep the branch and the marker are. A small folder among a million nodes takes about a microsecond, or up to a millisecond if the marker has to find the first row under a filter.

Collapsing takes time in proportion to how deep the marker is, and under a millisecond with a million branches open.

## What's proved
**Rows**
- `rows()` has every loaded match, with all of its ancestors. What matches is decided by std's `text_search.fold`, which the proofs take as given.
- A visible branch that was opened shows all of its children. Without a filter, the rows have just those and the top level.
- No node appears twice. What's inside a branch comes straight after it, and siblings are in the order they were last delivered.
- `open` opens its branch, whose children are then loaded or asked for.
- If there are any rows, exactly one of them is active.
- `window` returns exactly that slice of `rows()`, and `row_count()`, `active()` and `active_position()` agree with `rows()`.

**The filter and the marker**
- Clearing the filter restores exactly the branches that were open before it, less those that are gone, whatever keys, clicks, collapses, loads, refreshes and other filter texts came between. So does a reveal, except that it may also open branches on the way down its path.
- When a call hides the marked node, the marker goes to the nearest visible ancestor, if there is one. This doesn't cover a reveal, a reset or a node that's gone.
- Unless a reveal is waiting, only a key, `select`, a reveal or a reset takes the marker from a node that stays visible. But in a folded row, `deliver` and `refresh_roots` first move it to the row's last node.

**Loading**
- A request is handed out once. It's waited for from then until it's answered, its branch is gone or the view is reset, and never after that, so at most one answer is taken. This is about one view: see above for a view that replaces another.
- An answer is refused if its request isn't being waited for. A delivery, a reset or a new top level is refused if two siblings have the same key. Otherwise they're taken. A call that's refused changes nothing.
- Delivered nodes become the children of the branch that asked, as leaves or branches as they were given. `value(id)` and `path_of(id)` give the value and path that a node was last delivered with.
- The ids in the rows and in a new request are never a gone node's, or from before a reset. An id that the view `has` lasts until a merge or a reset drops it, and never comes back. After that, `select`, `open` and `close` change nothing, and `value` and `path_of` give no answer.
- A reveal, and each delivery that it waits for, makes at most one request. That's for a branch on the way down its path, which it then waits for. If it ends as `:found`, the marker is on that path's node. No other delivery makes more than one request either. This doesn't count the request that follows an answer because of a refresh.
- A reveal waits for at most two answers at each branch, whatever refreshes and other calls come between.
- Opening a branch leads to fewer than 32 requests, whatever their answers are, so long as no reveal is waiting and no other call comes between.

**Refreshing**
- `refresh` leaves one request to come for the branch at its path, if that has been asked for before. If a request is out already, one more is due after its answer. That other calls don't lose a request before it's handed out is only tested.
- `refresh` changes no other load, and no node, nor what's opened, the filter's text, the marker or a reveal.
- After a merge (a new top level, or new children for a loaded branch), the children are exactly those given, in order. An old child keeps its id just when one of them has its key and kind, and what's below it stays or goes with it. Other nodes keep their ids, labels and values, and the loads under way go on unless their branches are gone.
- A merge asks for no chain's next link. It opens and closes no branch, except that a filter follows the matches that come and go. A reveal that was waiting for it may then open branches on its own path.
- Merging the children that a branch already has stores no more nodes.

**Collapsing**
- Without a filter, `collapse_all` closes every branch. The rows then have just the top level, and the marker is on the top-level node that it was on or inside. Under a filter, it keeps the filter, and leaves open only the branches with a match inside.
- It makes no request and changes none, and every node keeps its id, label and value. A reveal that's waiting ends as canceled.
- Collapsing twice in a row is the same as collapsing once.
- Answers that come straight after a collapse open no branch and ask for no chain's next link, though a filter still shows the matches that arrive. With other calls in between, such as a close or a new filter, that's only tested.

The proofs are checked for views of Int values, and cover the calls that return. Those that span several calls are in proved.stet. Indexes, including a `NodeId`, are checked at run time.

## What's only tested
These are compared with a plain model over random sessions:
- The rows' depths, guides and states, and which nodes are folded into one row.
- That the filter hides what doesn't match.
- Where each key and `select` move the marker, and that opening or closing a branch leaves the others alone.
- Which loads are asked for when a branch is opened, and that a chain stops at exactly 32 nodes.
- Where the marker goes when its node is gone, and that the rows stay the same while a refresh is due and after one fails.
- That a reveal finds a path that's there, when it waits for a refresh, when it ends as missing, failed or canceled, and what a reset forgets.

Apart from the model, random sessions check that each key does something unless it's at a dead end, that Left closes any row that looks open unless a match is inside, that a closed chain stops loading, that a collapsed one stays stopped even if the filter then changes, and that a reveal asks for nothing once it's canceled or replaced. Generated hierarchies check that a refresh and a reveal find any path that's there after a change. The rows' labels and the spans to highlight are checked on generated labels and filters. The first loop above and the demo's are run on generated listings, some with duplicate keys. test/large.stet checks that small refreshes and collapses stay quick among a million nodes. Memory was measured by hand.
