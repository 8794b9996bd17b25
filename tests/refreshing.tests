import sim
import tasks
import treeview { DuplicateKey, Node, NotRequested, TreeView, branch, leaf }

import ./helpers { id_of, marked, open_each, sketch, view_of }

const paths: List<Text> = [
  "src/lib/x", "src/lib/y", "src/a", "src/b", "src/c", "docs/guide", "docs/faq", "z",
]

const at_first: List<Text> = ["src-", ".lib-", "..x", "..y", ".a", ".b", ".c", "docs+", "z"]

// "src" and "lib" are open, "docs" isn't loaded, and the marker is on "src".
fn project() -> TreeView<Text> {
  var view = view_of(paths)
  open_each(edit view, paths, ["src", "src/lib"])
  view
}

// Reads a listing such as "lib/ a b=Label". Each node's value is its path.
fn nodes_in(parent: [Text], listing: Str) -> List<Node<Text>> {
  listing.words().map(word => {
    (name, label) = word.cut('=')
    key = name.trim_suffix("/")
    value = (parent + [copy key]).join("/")
    Node { key, label: label else key, is_branch: name.ends_with("/"), value }
  })
}

test "a new top level keeps what remains, and ends a reveal whose branch is gone" {
  var view = project()
  view.reveal_path(["docs", "faq"])
  request = try view.next_request()
  view.refresh_roots(nodes_in([], "docs src/ z"))
  expect sketch(view) == ["docs", "src-", ".lib-", "..x", "..y", ".a", ".b", ".c", "z"]
  expect marked(view) == ["z"] and view.reveal_outcome() == :missing
  expect view.deliver(request, []) fails NotRequested {}
  expect view.report_failure(request, "late") fails NotRequested {}

  view.refresh_roots([])
  expect view.rows().is_empty() and view.active() is none and view.active_position() is none
  view.refresh_roots(nodes_in([], "src/ z"))
  expect sketch(view) == ["src+", "z"] and marked(view) == ["src"]
}

test "a top level with a duplicate key changes nothing" {
  var view = project()
  expect view.refresh_roots(nodes_in([], "z z/")) fails DuplicateKey { key: "z" }
  expect sketch(view) == at_first
}

test "a view that began empty takes a top level" {
  var view = view_of([])
  view.refresh_roots([])
  view.refresh_roots(nodes_in([], "a b"))
  expect sketch(view) == ["a", "b"] and marked(view) == ["a"]
}

test "a gone node's id and uncollected request don't come back with its key" {
  var view = project()
  stale = id_of(view, each("docs", "src/lib", "src/lib/y"))
  view.open(id_of(view, "docs"))
  view.refresh_roots(nodes_in([], "z"))
  view.refresh_roots(nodes_in([], "src/ docs/ z"))
  view.open(stale)
  view.select(stale)
  expect sketch(view) == ["src+", "docs+", "z"] and marked(view) == ["z"]
  expect not view.has(stale) and not view.is_open(stale) and view.next_request() is none

  sim.allow_panics(2)
  expect tasks.isolated(() => view.path_of(stale)) fails tasks.StopReport { .. }
  expect tasks.isolated(() => copy view.value(stale)) fails tasks.StopReport { .. }
}

test "a node's new value can be none" {
  var view = TreeView<Int?>.new([leaf<Int?>("a", 1)])
  id = try view.active()
  view.refresh_roots([leaf<Int?>("a", none)])
  expect view.has(id) and view.value(id) is none
}
