// Revealing a path. Its wait for a refresh is in reveal_waits.tests.
import ./helpers {
  answer, children_in, id_of, marked, open_each, sample_view, serve, sketch, view_of,
}

const paths: List<Text> = ["a/b/c/1", "a/b/c/2", "a/d/e/3", "z/4", "z/5"]

test "a path is revealed one load at a time" {
  var view = view_of(paths)
  view.reveal_path(["a", "b", "c", "2"])
  for expected in ["a", "a/b", "a/b/c"] {
    request = try view.next_request()
    expect request.path.join("/") == expected and view.next_request() is none
    expect view.is_revealing() and view.reveal_outcome() is none and marked(view) == [expected]
    view.deliver(request, children_in(paths, request.path))
  }

  expect view.reveal_outcome() == :found and not view.is_revealing()
  expect sketch(view) == ["a-", ".b/c-", "..1", "..2", ".d+", "z+"] and marked(view) == ["a/b/c/2"]
}

test "the end of the path isn't opened, even in a chain" {
  var view = view_of(paths)
  view.reveal_path(["a", "d", "e"])
  expect serve(edit view, paths) == ["a", "a/d"]
  expect sketch(view) == ["a-", ".b+", ".d/e+", "z+"] and marked(view) == ["a/d/e"]
}

test "a reveal takes over a chain that was being opened, and leaves its end closed" {
  var view = sample_view()
  view.open(id_of(view, "docs"))
  view.reveal_path(["docs", "api"])
  answer(edit view, ["docs"], "api/")
  expect view.reveal_outcome() == :found and view.next_request() is none
  expect sketch(view)[5] == "docs/api+" and marked(view) == ["docs/api"]
  view.press(:right)
  expect view.next_request()?.path == ["docs", "api"]
}

test "keys that differ only in how they're composed are different keys, with the same label" {
  composed = "caf\u{e9}"
  decomposed = "cafe\u{301}"
  var view = sample_view()
  view.open(id_of(view, "docs"))
  answer(edit view, ["docs"], "{composed} {decomposed}")
  expect sketch(view)[5..] == ["docs-", ".{composed}", ".{composed}", "z"]
  view.reveal_path(["docs", decomposed])
  expect view.reveal_outcome() == :found and view.active_position() == 7
  view.reveal_path(["docs", composed])
  expect view.reveal_outcome() == :found and view.active_position() == 6
  view.reveal_path(["docs", "cafe"])
  expect view.reveal_outcome() == :missing and marked(view) == ["docs"]
}

test "a loaded path is revealed at once, and the filter is cleared" {
  var view = view_of(paths)
  view.reveal_path(["z", "4"])
  _ = serve(edit view, paths)
  view.close(id_of(view, "z"))
  view.set_filter("a")
  view.reveal_path(["z", "5"])
  expect view.reveal_outcome() == :found and view.next_request() is none
  expect view.filter_text() is none and marked(view) == ["z/5"]
}

test "a reveal restores what was open before the filter, and opens only its path besides" {
  var view = view_of(paths)
  open_each(edit view, paths, ["a", "z"])
  view.set_filter("d")
  open_each(edit view, paths, ["a/d"])
  view.close(id_of(view, "a"))
  view.reveal_path(["a", "b", "c"])
  expect serve(edit view, paths) == ["a/b"]
  expect sketch(view) == ["a-", ".b/c+", ".d+", "z-", ".4", ".5"]
}

test "a missing path ends at the deepest node that's there" {
  (path, deepest) = each<(List<Text>, Text)>(
    ([], "a"),
    (["nope"], "a"),
    (["z", "nope"], "z"),
    (["z", "4", "below a leaf"], "z/4"),
  )

  var view = view_of(paths)
  view.reveal_path(path)
  _ = serve(edit view, paths)
  expect view.reveal_outcome() == :missing and marked(view) == [deepest]
}

test "a failed load ends the reveal, and another tries it again" {
  var view = view_of(paths)
  view.reveal_path(["z", "5"])
  view.report_failure(try view.next_request(), "offline")
  expect view.reveal_outcome() == :load_failed and view.next_request() is none
  view.reveal_path(["z", "5"])
  expect serve(edit view, paths) == ["z"] and marked(view) == ["z/5"]
}

test "a reveal shares a load that's under way, and replaces an earlier reveal" {
  var view = view_of(paths)
  view.open(id_of(view, "z"))
  view.reveal_path(["a", "b", "c"])
  view.reveal_path(["z", "4"])
  expect serve(edit view, paths) == ["z", "a"] and marked(view) == ["z/4"]
}

type Interruption = key | selection | close | filter

test "a slow load doesn't take the marker from the user" {
  var view = view_of(paths)
  view.reveal_path(["z", "5"])
  match each(Interruption.all) {
    :key => view.press(:up)
    :selection => view.select(id_of(view, "a"))
    :close => view.close(id_of(view, "z"))
    :filter => view.set_filter("z")
  }

  before = marked(view)
  _ = serve(edit view, paths)
  expect view.reveal_outcome() == :canceled and marked(view) == before
}

test "a reveal that's canceled or replaced asks for no more, and doesn't open its end" {
  var view = view_of(paths)
  open_each(edit view, paths, ["a"])
  view.reveal_path(["a", "d", "e"])
  if each(true, false) { view.press(:down) } else { view.reveal_path(["z"]) }
  expect serve(edit view, paths) == ["a/d"]
  expect sketch(view) == ["a-", ".b+", ".d/e+", "z+"]
}
