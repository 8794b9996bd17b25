import treeview { TreeView }

import ./helpers {
  answer, id_of, marked, open_each, parse_listing, press_each, refresh_to, sample_view, serve,
  sketch, view_of,
}

const paths: List<Text> = ["top/src/main/java/A", "top/src/main/java/B", "top/docs/intro"]

test "opening a branch loads its whole chain, and shows it as one row" {
  var view = view_of(paths)
  open_each(edit view, paths, ["top"])
  view.open(id_of(view, "top/src"))
  expect serve(edit view, paths) == ["top/src", "top/src/main", "top/src/main/java"]
  expect sketch(view) == ["top-", ".src/main/java-", "..A", "..B", ".docs+"]

  row = view.rows()[1]
  expect row.label(" > ") == "src > main > java" and view.value(row.id) == "top/src/main/java"
  expect view.rows()[3].guides == [:line, :corner]
}

test "folding can leave out leaves, or be off" {
  var all = view_of(paths), branches = view_of(paths, :branches), off = view_of(paths, :off)
  opened = ["top", "top/src", "top/docs"]
  open_each(edit all, paths, opened)
  open_each(edit branches, paths, opened)
  open_each(edit off, paths, opened)
  expect sketch(all) == ["top-", ".src/main/java-", "..A", "..B", ".docs/intro"]
  expect sketch(branches) == ["top-", ".src/main/java-", "..A", "..B", ".docs-", "..intro"]
  expect sketch(off) == ["top-", ".src-", "..main+", ".docs-", "..intro"]
}

test "the keys treat a chain as one row" {
  var view = view_of(paths)
  press_each(edit view, paths, [:right, :right, :right])
  expect view.active() == id_of(view, "top/src/main/java")
  press_each(edit view, paths, [:right])
  expect marked(view) == ["top/src/main/java/A"] and view.active_position() == 2
  press_each(edit view, paths, [:left, :left])
  expect sketch(view) == ["top-", ".src/main/java+", ".docs+"]
  press_each(edit view, paths, [:left])
  expect marked(view) == ["top"]
}

test "closing the middle of a chain shortens its row, and opening it restores the rest" {
  var view = view_of(paths)
  open_each(edit view, paths, ["top", "top/src"])
  before = sketch(view)
  view.select(id_of(view, "top/src/main/java/B"))
  view.close(id_of(view, "top/src/main"))
  expect sketch(view) == ["top-", ".src/main+", ".docs+"] and marked(view) == ["top/src/main"]
  press_each(edit view, paths, [:right])
  expect sketch(view) == before
}

test "a chain stops loading when it's closed" {
  var view = view_of(paths)
  open_each(edit view, paths, ["top"])
  view.press(:down)
  view.press(:right)
  view.press(:left)
  expect serve(edit view, paths) == ["top/src"]
  expect sketch(view) == ["top-", ".src+", ".docs+"]
}

test "a chain stops loading when an earlier link is closed, and goes on when that's opened" {
  var view = view_of(paths)
  open_each(edit view, paths, ["top"])
  view.open(id_of(view, "top/src"))
  answer(edit view, ["top", "src"], "main/")
  view.close(id_of(view, "top/src"))
  expect serve(edit view, paths) == ["top/src/main"]
  expect sketch(view) == ["top-", ".src+", ".docs+"]
  open_each(edit view, paths, ["top/src"])
  expect sketch(view) == ["top-", ".src/main/java-", "..A", "..B", ".docs+"]
}

test "a chain goes on loading when a branch above it is closed" {
  var view = sample_view()
  refresh_to(edit view, ["src"], "lib/ gen/")
  view.open(id_of(view, "src/gen"))
  view.close(id_of(view, "src"))
  answer(edit view, ["src", "gen"], "deep/")
  answer(edit view, ["src", "gen", "deep"], "p q")
  expect sketch(view) == ["src+", "docs+", "z"]
  view.press(:right)
  expect sketch(view) == ["src-", ".lib-", "..x", "..y", ".gen/deep-", "..p", "..q", "docs+", "z"]
  expect view.next_request() is none
}

test "a row that ends in a leaf has the leaf's id, and is closed by the part before it" {
  var view = sample_view()
  view.open(id_of(view, "docs"))
  answer(edit view, ["docs"], "faq")
  view.reveal_path(["docs"])
  expect view.reveal_outcome() == :found and view.active() == id_of(view, "docs/faq")
  before = view.rows()
  view.close(try view.active())
  expect view.rows() == before
  view.close(before[5].parts[0].id)
  expect sketch(view)[5] == "docs+" and marked(view) == ["docs"]
}

// Answers each request with "loop/", and returns how many there were. It gives up after 100.
fn serve_cycle(edit view: TreeView<Text>) -> Size {
  var count: Size = 0
  while count < 100 and view.next_request() is some(request) {
    view.deliver(request, parse_listing(request.path, "loop/"))
    count += 1
  }

  count
}

fn into_cycle(links: Size) -> List<Text> { ["docs"] + List.filled<Text>(links, "loop") }

// Returns the sketch of a row that has "docs" and this many links.
fn cycle_row(links: Size, state_mark: Str) -> Text { "{into_cycle(links).join("/")}{state_mark}" }

test "a cycle stops at a row of 32 nodes, and opening that loads one more link" {
  var view = sample_view()
  view.open(id_of(view, "docs"))
  expect serve_cycle(edit view) == 31
  expect sketch(view)[5..] == [cycle_row(31, "+"), "z"]

  view.select(view.rows()[5].id)
  view.press(:right)
  expect serve_cycle(edit view) == 1
  expect sketch(view)[5..] == [cycle_row(32, "+"), "z"]

  view.press(:right)
  answer(edit view, into_cycle(32), "p q")
  expect sketch(view)[5..] == [cycle_row(32, "-"), ".p", ".q", "z"]
}

test "the limit counts from the chain's top, and not from the top level or the link that's opened" {
  var view = sample_view()
  refresh_to(edit view, ["src", "lib"], "loop/")
  view.set_filter(each("", "loop"))
  view.open(id_of(view, "src/lib/loop"))
  expect serve_cycle(edit view) == 30
  row = try view.rows().first_where(row => row.depth == 1 and row.state == :closed)
  expect row.parts.size == 32
}

test "a reveal goes as deep into a cycle as its path" {
  var view = sample_view()
  view.reveal_path(into_cycle(40))
  expect serve_cycle(edit view) == 40 and view.reveal_outcome() == :found
  expect sketch(view)[5..] == [cycle_row(40, "+"), "z"] and view.active_position() == 5
}

test "the links that are loaded all open at once, however many there are" {
  var view = sample_view()
  view.reveal_path(into_cycle(40))
  _ = serve_cycle(edit view)
  view.collapse_all()
  view.press(:right)
  expect sketch(view) == ["src+", cycle_row(40, "?"), "z"]
  expect serve_cycle(edit view) == 1
  expect sketch(view) == ["src+", cycle_row(41, "+"), "z"]
}
