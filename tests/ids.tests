// Ids whose nodes are gone, or that are from before a reset.
import sim
import tasks
import treeview { NodeId, TreeView }

import ./helpers { children_in, id_of, marked, parse_listing, sample_view, sketch, view_of }

fn expect_unreadable(view: TreeView<Text>, stale: NodeId) {
  sim.allow_panics(2)
  expect tasks.isolated(() => view.path_of(stale)) fails tasks.StopReport { .. }
  expect tasks.isolated(() => copy view.value(stale)) fails tasks.StopReport { .. }
}

test "a click on a row from before a reset doesn't reach the node that took its place" {
  var view = view_of(["first", "scratch/"])
  stale = id_of(view, "scratch")
  view.reset(children_in(each<List<Text>>(["first", "thesis/"], ["first"]), []))
  before = sketch(view)
  view.select(stale)
  view.open(stale)
  expect sketch(view) == before and marked(view) == ["first"] and view.next_request() is none
}

test "an id from before a reset doesn't read the node that took its place" {
  var view = view_of(["scratch"])
  stale = id_of(view, "scratch")
  view.reset(children_in(["thesis"], []))
  expect_unreadable(view, stale)
}

test "a gone node's id and uncollected request don't come back with its key" {
  var view = sample_view()
  stale = id_of(view, each("docs", "src/lib", "src/lib/y"))
  view.open(id_of(view, "docs"))
  view.refresh_roots(parse_listing([], "z"))
  view.refresh_roots(parse_listing([], "src/ docs/ z"))
  view.open(stale)
  view.select(stale)
  expect sketch(view) == ["src+", "docs+", "z"] and marked(view) == ["z"]
  expect not view.has(stale) and not view.is_open(stale) and view.next_request() is none
  expect_unreadable(view, stale)
}
