import treeview { DuplicateKey, NotRequested, TreeView, leaf }

import ./helpers {
  id_of, marked, open_each, parse_listing, refresh_to, sample_view, serve, sketch, view_of,
}

const paths: List<Text> = [
  "src/lib/x", "src/lib/y", "src/a", "src/b", "src/c", "docs/guide", "docs/faq", "z",
]

// What "src" has to begin with, and the rows then.
const in_src = "lib/ a b c"
const at_first: List<Text> = ["src-", ".lib-", "..x", "..y", ".a", ".b", ".c", "docs+", "z"]

test "the children that remain keep their ids, and take their new labels, values and order" {
  var view = sample_view(in_src)
  remaining = ["src/c", "src/lib", "src/lib/x", "src/lib/y", "src/a"].map(path => id_of(view, path))
  lost = id_of(view, "src/b")
  view.select(id_of(view, "src/lib/y"))
  before = view.rows()
  view.refresh(["src"])
  expect view.rows() == before
  request = try view.next_request()
  expect view.next_request() is none and view.rows() == before and sketch(view) == at_first

  var children = parse_listing(["src"], "new c=C2 lib/ a")
  children[1].value = "newer"
  view.deliver(request, children)
  view.select(lost)
  expect sketch(view) == ["src-", ".new", ".C2", ".lib-", "..x", "..y", ".a", "docs+", "z"]
  expect view.rows()[2..7].map(row => row.id) == remaining and view.value(remaining[0]) == "newer"
  expect marked(view) == ["src/lib/y"] and not view.has(lost)
}

test "the marker leaves a gone node for the next sibling, an earlier one, or the parent" {
  var view = sample_view(in_src)
  first_lib = id_of(view, "src/lib")
  view.select(id_of(view, "src/lib/x"))
  for (listing, active) in [("new c b", "src/b"), ("new c", "src/c"), ("p q", "src")] {
    refresh_to(edit view, ["src"], listing)
    expect marked(view) == [active]
  }

  leaf_p = id_of(view, "src/p")
  refresh_to(edit view, ["src"], "lib/ p/")
  expect sketch(view) == ["src-", ".lib+", ".p+", "docs+", "z"]
  expect not view.has(first_lib) and not view.has(leaf_p)
  view.open(id_of(view, "src/lib"))
  expect serve(edit view, paths) == ["src/lib"]
}

test "refreshes share a request that's uncollected, and one more follows one that's out" {
  var view = sample_view(in_src)
  for _ in 0..2 { view.refresh(["src"]) }
  first = try view.next_request()
  for _ in 0..3 { view.refresh(["src"]) }
  expect view.next_request() is none
  view.deliver(first, parse_listing(["src"], "a b"))
  expect sketch(view) == ["src-", ".a", ".b", "docs+", "z"]

  before = view.rows()
  second = try view.next_request()
  expect second.path == ["src"] and view.next_request() is none
  expect view.deliver(first, []) fails NotRequested {}
  expect view.deliver(second, parse_listing(["src"], "a a")) fails DuplicateKey { key: "a" }
  view.report_failure(second, "offline")
  expect view.rows() == before and view.next_request() is none
}

test "only a branch that has been asked for can be refreshed" {
  var view = sample_view(in_src)
  view.refresh(each<List<Text>>(["docs"], ["z"], ["nope"], [], ["lib"], ["src", "nope"]))
  expect view.next_request() is none and sketch(view) == at_first
}

test "a hidden branch is refreshed, and keeps its load while its parent is merged" {
  var view = sample_view(in_src)
  view.close(id_of(view, "src"))
  view.refresh(["src", "lib"])
  request = try view.next_request()
  refresh_to(edit view, ["src"], "a lib/")
  view.deliver(request, parse_listing(request.path, "y w"))
  expect sketch(view) == ["src+", "docs+", "z"]
  view.press(:right)
  expect sketch(view) == ["src-", ".a", ".lib-", "..y", "..w", "docs+", "z"]
}

test "a first load that fails is tried again by a refresh, before or after the failure" {
  var view = view_of(["docs/"])
  view.press(:right)
  request = try view.next_request()
  is_early = each(true, false)
  if is_early { view.refresh(["docs"]) }
  view.report_failure(request, "offline")
  if not is_early { view.refresh(["docs"]) }
  expect sketch(view) == ["docs?"] and serve(edit view, paths) == ["docs"]
  expect sketch(view) == ["docs-", ".guide", ".faq"]
}

test "chains join and split, and a merge asks for no next link" {
  var view = sample_view(in_src)
  view.select(id_of(view, "src/lib"))
  refresh_to(edit view, ["src"], "lib/")
  expect sketch(view) == ["src/lib-", ".x", ".y", "docs+", "z"]
  view.press(:down)
  view.press(:up)
  refresh_to(edit view, ["src"], "a lib/")
  expect sketch(view) == ["src-", ".a", ".lib-", "..x", "..y", "docs+", "z"]
  expect marked(view) == ["src/lib"]
  refresh_to(edit view, ["src"], "gen/")
  expect sketch(view) == ["src/gen+", "docs+", "z"] and marked(view) == ["src/gen"]
}

test "the filter follows new nodes and labels, and clearing it restores what was open" {
  var view = sample_view(in_src)
  open_each(edit view, paths, ["docs"])
  view.close(id_of(view, "docs"))
  view.set_filter("gui")
  view.select(id_of(view, "docs/guide"))
  refresh_to(edit view, ["src", "lib"], "x y=gui")
  expect sketch(view) == ["src-", ".lib-", "..gui", "docs-", ".guide"]
  expect marked(view) == ["docs/guide"]
  refresh_to(edit view, ["docs"], "faq intro")
  expect sketch(view) == ["src-", ".lib-", "..gui"] and marked(view) == ["src"]
  view.clear_filter()
  expect sketch(view) == ["src-", ".lib-", "..x", "..gui", ".a", ".b", ".c", "docs+", "z"]
}

test "the marker passes over siblings that the filter hides" {
  var view = sample_view(in_src)
  refresh_to(edit view, ["src"], "a=q1 b=q2 c lib/")
  view.set_filter("q")
  view.select(id_of(view, "src/b"))
  refresh_to(edit view, ["src"], "c new=q3 a=q1")
  expect sketch(view) == ["src-", ".q3", ".q1"] and marked(view) == ["src/a"]
}

test "a marker whose node went while there were no rows comes back on an ancestor" {
  var view = sample_view(in_src)
  view.select(id_of(view, "src/lib/x"))
  lib = id_of(view, "src/lib")
  view.set_filter(each("x", "nothing"))
  if each(true, false) { view.open(lib) }
  refresh_to(edit view, ["src", "lib"], "w y")
  expect view.rows().is_empty() and view.active() is none
  view.clear_filter()
  expect marked(view) == ["src/lib"]
}

test "a new top level keeps what remains, and ends a reveal whose branch is gone" {
  var view = sample_view(in_src)
  view.reveal_path(["docs", "faq"])
  request = try view.next_request()
  view.refresh_roots(parse_listing([], "docs src/ z"))
  expect sketch(view) == ["docs", "src-", ".lib-", "..x", "..y", ".a", ".b", ".c", "z"]
  expect marked(view) == ["z"] and view.reveal_outcome() == :missing
  expect view.deliver(request, []) fails NotRequested {}
  expect view.report_failure(request, "late") fails NotRequested {}

  view.refresh_roots([])
  expect view.rows().is_empty() and view.active() is none and view.active_position() is none
  view.refresh_roots(parse_listing([], "src/ z"))
  expect sketch(view) == ["src+", "z"] and marked(view) == ["src"]
}

test "a top level with a duplicate key changes nothing" {
  var view = sample_view(in_src)
  expect view.refresh_roots(parse_listing([], "z z/")) fails DuplicateKey { key: "z" }
  expect sketch(view) == at_first
}

test "a view that began empty takes a top level" {
  var view = view_of([])
  view.refresh_roots([])
  view.refresh_roots(parse_listing([], "a b"))
  expect sketch(view) == ["a", "b"] and marked(view) == ["a"]
}

test "a node's new value can be none" {
  var view = TreeView<Int?>.new([leaf<Int?>("a", 1)])
  id = try view.active()
  view.refresh_roots([leaf<Int?>("a", none)])
  expect view.has(id) and view.value(id) is none
}
