import treeview { DuplicateKey, Node, NotRequested, TreeView, leaf }

import ./helpers { children_in, id_of, open_each, serve, sketch, view_of }

const paths: List<Text> = ["a/x/1", "a/x/2", "a/y", "b/3", "b/4", "c", "empty/"]

test "nothing is asked for until a branch is opened" {
  var view = view_of(paths)
  expect sketch(view) == ["a+", "b+", "c", "empty+"] and view.next_request() is none
  view.open(id_of(view, "a"))
  expect sketch(view) == ["a?", "b+", "c", "empty+"]
  expect serve(edit view, paths) == ["a"]
  expect sketch(view) == ["a-", ".x+", ".y", "b+", "c", "empty+"]
}

test "a leaf doesn't open, and an empty branch does" {
  var view = view_of(paths)
  for path in ["c", "empty"] { view.open(id_of(view, path)) }
  expect serve(edit view, paths) == ["empty"]
  expect sketch(view) == ["a+", "b+", "c", "empty-"]
}

test "a branch is reopened as it was left, without a second load" {
  var view = view_of(paths)
  open_each(edit view, paths, ["a", "a/x"])
  before = sketch(view)
  view.close(id_of(view, "a"))
  expect sketch(view) == ["a+", "b+", "c", "empty+"]
  view.open(id_of(view, "a"))
  expect sketch(view) == before and view.next_request() is none
}

test "answers can come in any order, and don't reopen a branch that was closed meanwhile" {
  var view = view_of(paths)
  for path in ["a", "b"] { view.open(id_of(view, path)) }
  first = try view.next_request()
  second = try view.next_request()
  view.close(first.id)
  for request in [second, first] { view.deliver(request, children_in(paths, request.path)) }
  expect sketch(view) == ["a+", "b-", ".3", ".4", "c", "empty+"]
  expect view.value(first.id) == "a" and view.path_of(id_of(view, "b/4")) == ["b", "4"]
}

test "a failed load is shown, and is tried again when the branch is opened" {
  var view = view_of(["b/3", "b/4"])
  view.open(id_of(view, "b"))
  view.report_failure(try view.next_request(), "offline")
  expect sketch(view) == ["b!offline"] and view.next_request() is none
  open_each(edit view, paths, ["b"])
  expect sketch(view) == ["b-", ".3", ".4"]
}

test "a second answer is refused" {
  var view = view_of(["b/"])
  view.open(id_of(view, "b"))
  request = try view.next_request()
  view.deliver(request, children_in(paths, ["b"]))
  expect view.deliver(request, [leaf("late", "")]) fails NotRequested {}
  expect view.report_failure(request, "late") fails NotRequested {}
  expect sketch(view) == ["b-", ".3", ".4"]
}

test "a late answer to a failed request isn't taken for the retry" {
  var view = view_of(["a/"])
  view.open(id_of(view, "a"))
  failed = try view.next_request()
  view.report_failure(failed, "timed out")
  view.open(failed.id)
  expect view.deliver(failed, [leaf("stale", "")]) fails NotRequested {}

  retry = try view.next_request()
  expect view.deliver(failed, [leaf("stale", "")]) fails NotRequested {}
  expect view.report_failure(failed, "again") fails NotRequested {}
  view.deliver(retry, [leaf("fresh", "")])
  expect sketch(view) == ["a/fresh"]
}

test "an answer from before a reset is refused, though the same branch has asked again" {
  var view = view_of(["a/"])
  view.open(id_of(view, "a"))
  stale = try view.next_request()
  for _ in 0..each(1, 2) { view.reset(children_in(["a/"], [])) }
  view.open(id_of(view, "a"))
  fresh = try view.next_request()
  expect view.deliver(stale, [leaf("stale", "")]) fails NotRequested {}
  expect view.report_failure(stale, "stale") fails NotRequested {}
  view.deliver(fresh, [leaf("fresh", "")])
  expect sketch(view) == ["a/fresh"]
}

test "a reset keeps the folding unless it's given one, and changes nothing if it fails" {
  chain: List<Text> = ["a/b"]
  var view = view_of(paths, :off)
  view.reset(children_in(chain, []))
  open_each(edit view, chain, ["a"])
  expect view.reset([leaf("x", ""), leaf("x", "")]) fails DuplicateKey { key: "x" }
  expect sketch(view) == ["a-", ".b"]

  view.reset(children_in(chain, []), :everything)
  open_each(edit view, chain, ["a"])
  expect sketch(view) == ["a/b"]
}

test "an answer that was meant for another view is refused" {
  var replaced = view_of(each<List<Text>>(["a/"], ["x", "a/"])), view = view_of(["b/"])
  replaced.open(id_of(replaced, "a"))
  view.open(id_of(view, "b"))
  foreign = try replaced.next_request()
  expect view.deliver(foreign, []) fails NotRequested {}
  _ = try view.next_request()
  expect view.deliver(foreign, []) fails NotRequested {}
  expect sketch(view) == ["b?"]
}

test "siblings can share a label, but not a key" {
  expect TreeView<Int>.new([leaf("x", 1), leaf("x", 2)]) fails DuplicateKey { key: "x" }

  var view = view_of(["b/"])
  view.open(id_of(view, "b"))
  request = try view.next_request()
  expect view.deliver(request, [leaf("x", ""), leaf("x", "")]) fails DuplicateKey { key: "x" }
  expect sketch(view) == ["b?"]

  view.deliver(request, ["1", "2"].map(key => Node { ..leaf("x", ""), key }))
  expect sketch(view) == ["b-", ".x", ".x"]
}
