// When a reveal waits for a refresh, and for how long.
import ./helpers {
  answer, children_in, id_of, marked, parse_listing, sample_view, serve, sketch, view_of,
}

test "a file that's created is found by a refresh and a reveal" {
  var view = sample_view()
  view.refresh(["src"])
  view.reveal_path(["src", "new"])
  expect view.is_revealing()
  answer(edit view, ["src"], "lib/ a new")
  expect view.next_request() is none
  expect view.reveal_outcome() == :found and marked(view) == ["src/new"]
}

test "it's found whatever becomes of a request from before it was created" {
  var view = sample_view()
  view.refresh(["src"])
  older = try view.next_request()
  view.refresh(["src"])
  view.reveal_path(["src", "new"])
  if each(true, false) { view.deliver(older, []) } else { view.report_failure(older, "busy") }
  expect view.is_revealing() and serve(edit view, ["src/new"]) == ["src"]
  expect view.reveal_outcome() == :found and marked(view) == ["src/new"]
}

test "a reveal that waits for a refresh ends as missing, or fails with it" {
  var view = sample_view()
  before = sketch(view)
  view.refresh(["src"])
  view.reveal_path(["src", "new"])
  answer(edit view, ["src"], "lib/ a")
  expect view.reveal_outcome() == :missing and view.next_request() is none

  view.refresh(["src"])
  view.reveal_path(["src", "new"])
  request = try view.next_request()
  if each(true, false) { view.refresh(["src"]) }
  expect view.is_revealing()
  view.report_failure(request, "offline")
  expect view.reveal_outcome() == :load_failed and sketch(view) == before
}

test "a reveal doesn't wait for a refresh when its key is there" {
  var view = sample_view()
  view.refresh(["src"])
  view.reveal_path(["src", "lib", "y"])
  expect view.reveal_outcome() == :found and marked(view) == ["src/lib/y"]
}

test "a reveal doesn't wait for a file that ends its path" {
  var view = sample_view()
  view.refresh(["src"])
  view.reveal_path(["src", "a"])
  expect view.reveal_outcome() == :found and marked(view) == ["src/a"]
}

test "a file that was found stays found when the refresh makes it a folder" {
  var view = sample_view()
  view.refresh(["src"])
  view.reveal_path(["src", "a"])
  expect view.reveal_outcome() == :found and marked(view) == ["src/a"]
  answer(edit view, ["src"], "lib/ a/")
  expect sketch(view) == ["src-", ".lib-", "..x", "..y", ".a+", "docs+", "z"]
  expect marked(view) == ["src/lib"] and view.reveal_outcome() == :found
  expect view.next_request() is none
}

test "a reveal waits for a refresh that may have made a file into a folder" {
  var view = sample_view()
  view.select(id_of(view, each("src", "z")))
  view.refresh(["src"])
  view.reveal_path(["src", "a", "new"])
  expect view.is_revealing() and marked(view) == ["src"]
  answer(edit view, ["src"], "lib/ a/")
  answer(edit view, ["src", "a"], "new old")
  expect view.reveal_outcome() == :found and marked(view) == ["src/a/new"]
  expect view.next_request() is none
}

test "a reveal through what's still a file ends on that file" {
  var view = sample_view()
  is_refreshed = each(true, false)
  if is_refreshed { view.refresh(["src"]) }
  view.reveal_path(["src", "a", "new"])
  if is_refreshed { answer(edit view, ["src"], "lib/ a") }
  expect view.reveal_outcome() == :missing and marked(view) == ["src/a"]
  expect view.next_request() is none
}

test "a reveal that waits at a file's folder fails with that folder's refresh" {
  var view = sample_view()
  view.refresh(["src"])
  view.reveal_path(["src", "a", "new"])
  view.report_failure(try view.next_request(), "offline")
  expect view.reveal_outcome() == :load_failed and marked(view) == ["src"]
}

test "a later refresh doesn't prolong a reveal, and its answer doesn't move the marker" {
  var view = sample_view()
  view.reveal_path(["docs", "nope"])
  answer(edit view, ["docs"], "faq guide", is_busy: true)
  expect view.reveal_outcome() == :missing and marked(view) == ["docs"]
  answer(edit view, ["docs"], "faq nope")
  expect view.reveal_outcome() == :missing and marked(view) == ["docs"]
  expect view.next_request() is none
}

test "a reveal waits for both loads that were due when it began to wait, and no more" {
  var view = sample_view()
  view.open(id_of(view, "docs"))
  older = try view.next_request()
  view.refresh(["docs"])
  view.reveal_path(["docs", "new"])
  view.deliver(older, parse_listing(["docs"], "faq guide"))
  expect view.is_revealing()
  answer(edit view, ["docs"], "faq guide", is_busy: true)
  expect view.reveal_outcome() == :missing and marked(view) == ["docs"]
  expect view.next_request()?.path == ["docs"] and view.next_request() is none
}

test "a reveal outlasts an older request's failure, and the row shows the latest reason" {
  var view = sample_view()
  view.open(id_of(view, "docs"))
  older = try view.next_request()
  view.refresh(["docs"])
  view.reveal_path(["docs", "new"])
  view.report_failure(older, "busy")
  expect sketch(view)[5] == "docs?" and view.is_revealing()

  newer = try view.next_request()
  expect newer.path == ["docs"] and view.next_request() is none
  view.report_failure(newer, "offline")
  expect sketch(view)[5] == "docs!offline" and marked(view) == ["docs"]
  expect view.reveal_outcome() == :load_failed

  view.refresh(["docs"])
  expect sketch(view)[5] == "docs?"
  view.report_failure(try view.next_request(), "denied")
  expect sketch(view)[5] == "docs!denied"
}

test "a reveal ends on a file that's still in its way, though another refresh is due" {
  var view = sample_view()
  view.refresh(["src"])
  view.reveal_path(["src", "a", "new"])
  answer(edit view, ["src"], "lib/ a", is_busy: true)
  expect view.reveal_outcome() == :missing and marked(view) == ["src/a"]
}

test "a reveal begins a new wait at each branch on its way" {
  var view = sample_view()
  view.reveal_path(["docs", "api", "nope"])
  answer(edit view, ["docs"], "api/ faq", is_busy: true)
  answer(edit view, ["docs"], "api/ faq")
  expect view.is_revealing() and marked(view) == ["docs/api"]
  answer(edit view, ["docs", "api"], "v1 v2", is_busy: true)
  expect view.reveal_outcome() == :missing and marked(view) == ["docs/api"]
}

test "a reveal outlasts a merge above it, unless its branch is gone" {
  var view = sample_view()
  view.refresh(["src", "lib"])
  view.reveal_path(["src", "lib", "new"])
  view.refresh_roots(parse_listing([], "z src/"))
  expect view.is_revealing()
  view.refresh_roots(parse_listing([], "z"))
  expect view.reveal_outcome() == :missing and view.next_request() is none
}

// Any of these can be a file or a folder, depending on which others are there.
const places: List<Text> = ["a", "b", "a/a", "a/b", "b/a", "a/a/a", "a/a/b", "a/b/a", "a/a/a/a"]

fn keys_of(path: Str) -> List<Text> { path.split('/').map(key => copy key) }

fn is_there(hierarchy: [Text], keys: [Text]) -> Bool {
  every at, key in keys {
    children_in(hierarchy, keys[..at])
      .any(child => child.key == key and (child.is_branch or at == keys.size - 1))
  }
}

test "however the hierarchy changed, refreshing it and revealing a path that's there finds it" (
  earlier: List<u8>,
  later: List<u8>,
  is_deepest_first: Bool,
) {
  before = earlier.map(pick => copy places[pick % places.size])
  after = later.map(pick => copy places[pick % places.size])
  var view = view_of(before)
  for path in before {
    view.reveal_path(keys_of(path))
    _ = serve(edit view, before)
  }

  view.refresh_roots(children_in(after, []))
  for place in if is_deepest_first { places.reversed() } else { places } {
    view.refresh(keys_of(place))
  }

  for target in places.filter(place => is_there(after, keys_of(place))) {
    var revealed = copy view
    revealed.reveal_path(keys_of(target))
    _ = serve(edit revealed, after)
    expect revealed.reveal_outcome() == :found
  }
}
