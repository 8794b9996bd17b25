import treeview { TreeView }

import ./helpers {
  answer, children_in, id_of, marked, parse_listing, open_each, sample_view, serve, sketch, view_of,
}

const paths: List<Text> = ["a/b/c/1", "a/b/c/2", "a/d/e/3", "z/4", "z/5"]

test "a path is revealed one load at a time" {
  var view = view_of(paths)
  view.reveal_path(["a", "b", "c", "2"])
  for expected in ["a", "a/b", "a/b/c"] {
    request = try view.next_request()
    expect request.path.join("/") == expected and view.next_request() is none
    expect view.is_revealing() and view.reveal_outcome() is none and marked(view) == [expected]
    view.deliver(request, children_in(paths, request.path))
  }

  expect view.reveal_outcome() == :found and not view.is_revealing()
  expect sketch(view) == ["a-", ".b/c-", "..1", "..2", ".d+", "z+"] and marked(view) == ["a/b/c/2"]
}

test "the end of the path isn't opened, even in a chain" {
  var view = view_of(paths)
  view.reveal_path(["a", "d", "e"])
  expect serve(edit view, paths) == ["a", "a/d"]
  expect sketch(view) == ["a-", ".b+", ".d/e+", "z+"] and marked(view) == ["a/d/e"]
}

test "a reveal takes over a chain that was being opened, and leaves its end closed" {
  var view = sample_view()
  view.open(id_of(view, "docs"))
  view.reveal_path(["docs", "api"])
  answer(edit view, ["docs"], "api/")
  expect view.reveal_outcome() == :found and view.next_request() is none
  expect sketch(view)[5] == "docs/api+" and marked(view) == ["docs/api"]
  view.press(:right)
  expect view.next_request()?.path == ["docs", "api"]
}

test "keys that differ only in how they're composed are different keys, with the same label" {
  composed = "caf\u{e9}"
  decomposed = "cafe\u{301}"
  var view = sample_view()
  view.open(id_of(view, "docs"))
  answer(edit view, ["docs"], "{composed} {decomposed}")
  expect sketch(view)[5..] == ["docs-", ".{composed}", ".{composed}", "z"]
  view.reveal_path(["docs", decomposed])
  expect view.reveal_outcome() == :found and view.active_position() == 7
  view.reveal_path(["docs", composed])
  expect view.reveal_outcome() == :found and view.active_position() == 6
  view.reveal_path(["docs", "cafe"])
  expect view.reveal_outcome() == :missing and marked(view) == ["docs"]
}

test "a loaded path is revealed at once, and the filter is cleared" {
  var view = view_of(paths)
  view.reveal_path(["z", "4"])
  _ = serve(edit view, paths)
  view.close(id_of(view, "z"))
  view.set_filter("a")
  view.reveal_path(["z", "5"])
  expect view.reveal_outcome() == :found and view.next_request() is none
  expect view.filter_text() is none and marked(view) == ["z/5"]
}

test "a reveal restores what was open before the filter, and opens only its path besides" {
  var view = view_of(paths)
  open_each(edit view, paths, ["a", "z"])
  view.set_filter("d")
  open_each(edit view, paths, ["a/d"])
  view.close(id_of(view, "a"))
  view.reveal_path(["a", "b", "c"])
  expect serve(edit view, paths) == ["a/b"]
  expect sketch(view) == ["a-", ".b/c+", ".d+", "z-", ".4", ".5"]
}

test "a missing path ends at the deepest node that's there" {
  (path, deepest) = each<(List<Text>, Text)>(
    ([], "a"),
    (["nope"], "a"),
    (["z", "nope"], "z"),
    (["z", "4", "below a leaf"], "z/4"),
  )

  var view = view_of(paths)
  view.reveal_path(path)
  _ = serve(edit view, paths)
  expect view.reveal_outcome() == :missing and marked(view) == [deepest]
}

test "a failed load ends the reveal, and another tries it again" {
  var view = view_of(paths)
  view.reveal_path(["z", "5"])
  view.report_failure(try view.next_request(), "offline")
  expect view.reveal_outcome() == :load_failed and view.next_request() is none
  view.reveal_path(["z", "5"])
  expect serve(edit view, paths) == ["z"] and marked(view) == ["z/5"]
}

test "a reveal shares a load that's under way, and replaces an earlier reveal" {
  var view = view_of(paths)
  view.open(id_of(view, "z"))
  view.reveal_path(["a", "b", "c"])
  view.reveal_path(["z", "4"])
  expect serve(edit view, paths) == ["z", "a"] and marked(view) == ["z/4"]
}

type Interruption = key | selection | close | filter

test "a slow load doesn't take the marker from the user" {
  var view = view_of(paths)
  view.reveal_path(["z", "5"])
  match each(Interruption.all) {
    :key => view.press(:up)
    :selection => view.select(id_of(view, "a"))
    :close => view.close(id_of(view, "z"))
    :filter => view.set_filter("z")
  }

  before = marked(view)
  _ = serve(edit view, paths)
  expect view.reveal_outcome() == :canceled and marked(view) == before
}

test "a reveal that's canceled or replaced asks for no more, and doesn't open its end" {
  var view = view_of(paths)
  open_each(edit view, paths, ["a"])
  view.reveal_path(["a", "d", "e"])
  if each(true, false) { view.press(:down) } else { view.reveal_path(["z"]) }
  expect serve(edit view, paths) == ["a/d"]
  expect sketch(view) == ["a-", ".b+", ".d/e+", "z+"]
}

test "a reveal waits for a refresh that may have made a file into a folder" {
  var view = sample_view()
  view.select(id_of(view, each("src", "z")))
  view.refresh(["src"])
  view.reveal_path(["src", "a", "new"])
  expect view.is_revealing() and marked(view) == ["src"]
  answer(edit view, ["src"], "lib/ a/")
  answer(edit view, ["src", "a"], "new old")
  expect view.reveal_outcome() == :found and marked(view) == ["src/a/new"]
  expect view.next_request() is none
}

test "a reveal through what's still a file ends on that file" {
  var view = sample_view()
  is_refreshed = each(true, false)
  if is_refreshed { view.refresh(["src"]) }
  view.reveal_path(["src", "a", "new"])
  if is_refreshed { answer(edit view, ["src"], "lib/ a") }
  expect view.reveal_outcome() == :missing and marked(view) == ["src/a"]
  expect view.next_request() is none
}

test "a reveal that waits at a file's folder fails with that folder's refresh" {
  var view = sample_view()
  view.refresh(["src"])
  view.reveal_path(["src", "a", "new"])
  view.report_failure(try view.next_request(), "offline")
  expect view.reveal_outcome() == :load_failed and marked(view) == ["src"]
}

test "a reveal doesn't wait for a file that ends its path" {
  var view = sample_view()
  view.refresh(["src"])
  view.reveal_path(["src", "a"])
  expect view.reveal_outcome() == :found and marked(view) == ["src/a"]
}

test "a file that was found stays found when the refresh makes it a folder" {
  var view = sample_view()
  view.refresh(["src"])
  view.reveal_path(["src", "a"])
  expect view.reveal_outcome() == :found and marked(view) == ["src/a"]
  answer(edit view, ["src"], "lib/ a/")
  expect sketch(view) == ["src-", ".lib-", "..x", "..y", ".a+", "docs+", "z"]
  expect marked(view) == ["src/lib"] and view.reveal_outcome() == :found
  expect view.next_request() is none
}

test "a reveal outlasts an older request's failure, and the row shows the latest reason" {
  var view = sample_view()
  view.open(id_of(view, "docs"))
  older = try view.next_request()
  view.refresh(["docs"])
  view.reveal_path(["docs", "new"])
  view.report_failure(older, "busy")
  expect sketch(view)[5] == "docs?" and view.is_revealing()

  newer = try view.next_request()
  expect newer.path == ["docs"] and view.next_request() is none
  view.report_failure(newer, "offline")
  expect sketch(view)[5] == "docs!offline" and marked(view) == ["docs"]
  expect view.reveal_outcome() == :load_failed

  view.refresh(["docs"])
  expect sketch(view)[5] == "docs?"
  view.report_failure(try view.next_request(), "denied")
  expect sketch(view)[5] == "docs!denied"
}

test "a later refresh doesn't prolong a reveal, and its answer doesn't move the marker" {
  var view = sample_view()
  view.reveal_path(["docs", "nope"])
  answer(edit view, ["docs"], "faq guide", is_busy: true)
  expect view.reveal_outcome() == :missing and marked(view) == ["docs"]
  answer(edit view, ["docs"], "faq nope")
  expect view.reveal_outcome() == :missing and marked(view) == ["docs"]
  expect view.next_request() is none
}

test "a reveal waits for both loads that were due when it began to wait, and no more" {
  var view = sample_view()
  view.open(id_of(view, "docs"))
  older = try view.next_request()
  view.refresh(["docs"])
  view.reveal_path(["docs", "new"])
  view.deliver(older, parse_listing(["docs"], "faq guide"))
  expect view.is_revealing()
  answer(edit view, ["docs"], "faq guide", is_busy: true)
  expect view.reveal_outcome() == :missing and marked(view) == ["docs"]
  expect view.next_request()?.path == ["docs"] and view.next_request() is none
}

test "a reveal ends on a file that's still in its way, though another refresh is due" {
  var view = sample_view()
  view.refresh(["src"])
  view.reveal_path(["src", "a", "new"])
  answer(edit view, ["src"], "lib/ a", is_busy: true)
  expect view.reveal_outcome() == :missing and marked(view) == ["src/a"]
}

test "a reveal begins a new wait at each branch on its way" {
  var view = sample_view()
  view.reveal_path(["docs", "api", "nope"])
  answer(edit view, ["docs"], "api/ faq", is_busy: true)
  answer(edit view, ["docs"], "api/ faq")
  expect view.is_revealing() and marked(view) == ["docs/api"]
  answer(edit view, ["docs", "api"], "v1 v2", is_busy: true)
  expect view.reveal_outcome() == :missing and marked(view) == ["docs/api"]
}

// Any of these can be a file or a folder, depending on which others are there.
const places: List<Text> = ["a", "b", "a/a", "a/b", "b/a", "a/a/a", "a/a/b", "a/b/a", "a/a/a/a"]

fn keys_of(path: Str) -> List<Text> { path.split('/').map(key => copy key) }

fn is_there(hierarchy: [Text], keys: [Text]) -> Bool {
  every at, key in keys {
    children_in(hierarchy, keys[..at])
      .any(child => child.key == key and (child.is_branch or at == keys.size - 1))
  }
}

test "however the hierarchy changed, refreshing it and revealing a path that's there finds it" (
  earlier: List<u8>,
  later: List<u8>,
  is_deepest_first: Bool,
) {
  before = earlier.map(pick => copy places[pick % places.size])
  after = later.map(pick => copy places[pick % places.size])
  var view = view_of(before)
  for path in before {
    view.reveal_path(keys_of(path))
    _ = serve(edit view, before)
  }

  view.refresh_roots(children_in(after, []))
  for place in if is_deepest_first { places.reversed() } else { places } {
    view.refresh(keys_of(place))
  }

  for target in places.filter(place => is_there(after, keys_of(place))) {
    var revealed = copy view
    revealed.reveal_path(keys_of(target))
    _ = serve(edit revealed, after)
    expect revealed.reveal_outcome() == :found
  }
}
