import ./helpers { id_of, marked, open_each, parse_listing, sample_view, serve, sketch, view_of }

const paths: List<Text> = ["src/lib/x", "src/lib/y", "src/a", "docs/api/v1", "docs/api/v2", "z"]
const top_level: List<Text> = ["src+", "docs+", "z"]

test "collapsing closes every depth, and keeps what's loaded" {
  var view = sample_view()
  ids = view.rows().map(row => row.id)
  view.select(id_of(view, "src/lib/y"))
  view.collapse_all()
  expect sketch(view) == top_level and marked(view) == ["src"]
  view.press(:right)
  expect sketch(view) == ["src-", ".lib+", ".a", "docs+", "z"]
  view.open(id_of(view, "src/lib"))
  expect sketch(view) == ["src-", ".lib-", "..x", "..y", ".a", "docs+", "z"]
  expect view.rows().map(row => row.id) == ids and view.next_request() is none
}

test "collapsing reaches inside a branch that was closed already" {
  var view = sample_view()
  lib = id_of(view, "src/lib")
  view.close(id_of(view, "src"))
  view.select(id_of(view, "z"))
  view.collapse_all()
  expect marked(view) == ["z"] and not view.is_open(lib)
  view.open(id_of(view, "src"))
  expect sketch(view) == ["src-", ".lib+", ".a", "docs+", "z"]
}

test "a collapsed chain shows its first link, and opens again as a whole" {
  var view = sample_view()
  open_each(edit view, paths, ["docs"])
  view.select(id_of(view, "docs/api/v2"))
  view.collapse_all()
  expect sketch(view) == top_level and marked(view) == ["docs"]
  view.press(:right)
  expect sketch(view) == ["src+", "docs/api-", ".v1", ".v2", "z"] and view.next_request() is none
}

test "an answer after collapsing is taken, and its chain asks for no further link" {
  var view = sample_view()
  view.open(id_of(view, "docs"))
  request = try view.next_request()
  view.collapse_all()
  view.deliver(request, parse_listing(["docs"], "api/"))
  expect sketch(view) == top_level and view.next_request() is none
  view.open(id_of(view, "docs"))
  expect sketch(view) == ["src+", "docs/api?", "z"] and serve(edit view, paths) == ["docs/api"]
}

test "collapsing cancels a reveal that's waiting" {
  var view = sample_view()
  view.reveal_path(["docs", "faq"])
  request = try view.next_request()
  view.collapse_all()
  expect view.reveal_outcome() == :canceled
  view.deliver(request, parse_listing(["docs"], "faq guide"))
  expect sketch(view) == top_level and marked(view) == ["docs"]
}

test "collapsing closes a failed branch, and an uncollected request is still handed out" {
  var view = sample_view()
  view.open(id_of(view, "docs"))
  view.report_failure(try view.next_request(), "offline")
  view.refresh(["src"])
  view.collapse_all()
  expect sketch(view) == top_level
  expect serve(edit view, ["src/a", "src/b"]) == ["src"] and sketch(view) == top_level
  view.open(id_of(view, "src"))
  expect sketch(view) == ["src-", ".a", ".b", "docs+", "z"]
  view.open(id_of(view, "docs"))
  expect view.next_request()?.path == ["docs"]
}

test "collapsing a view with no nodes does nothing" {
  var view = if each(true, false) { sample_view() } else { view_of([]) }
  view.refresh_roots([])
  view.collapse_all()
  expect view.rows().is_empty() and view.active() is none
}

test "collapsing under a filter keeps the matches, and what was open before it" {
  var view = sample_view()
  before = sketch(view)
  view.set_filter("x")
  open_each(edit view, paths, ["src", "src/lib"])
  view.select(id_of(view, "src/lib/y"))
  for _ in 0..2 {
    view.collapse_all()
    expect sketch(view) == ["src-", ".lib-", "..x"] and marked(view) == ["src/lib"]
    expect view.filter_text() == "x"
  }

  view.clear_filter()
  expect sketch(view) == before
}

test "collapsing under a filter stops a chain, even once the filter is cleared" {
  var view = view_of(paths)
  docs = id_of(view, "docs")
  view.open(docs)
  view.set_filter("docs")
  view.open(docs)
  view.collapse_all()
  is_cleared = each(true, false)
  if is_cleared { view.clear_filter() }
  expect serve(edit view, paths) == ["docs"]
  expect sketch(view).join(" ") == if is_cleared { "src+ docs/api+ z" } else { "docs+" }
}

test "collapsing under a filter that matches nothing keeps the user's place" {
  var view = sample_view()
  view.select(id_of(view, "src/lib/y"))
  before = view.rows()
  view.set_filter("nothing")
  view.collapse_all()
  expect view.rows().is_empty() and view.active() is none
  view.clear_filter()
  expect view.rows() == before
}
