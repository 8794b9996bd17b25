import ./helpers {
  answer, id_of, marked, open_each, press_each, refresh_to, sample_view, sketch, view_of,
}

const paths: List<Text> = ["a/x/1", "a/x/2", "a/y", "empty/", "z"]

test "Up and Down move by a row, and stop at the ends" {
  var view = view_of(paths)
  press_each(edit view, paths, [:up])
  expect marked(view) == ["a"]
  press_each(edit view, paths, [:down, :down, :down])
  expect marked(view) == ["z"] and view.active_position() == 2
  press_each(edit view, paths, [:up])
  expect view.active() == id_of(view, "empty")
}

test "Right opens and then enters, and Left leaves and then closes" {
  var view = view_of(paths)
  press_each(edit view, paths, [:right])
  expect marked(view) == ["a"] and sketch(view) == ["a-", ".x+", ".y", "empty+", "z"]
  press_each(edit view, paths, [:right, :down, :right])
  expect marked(view) == ["a/y"]
  press_each(edit view, paths, [:left])
  expect marked(view) == ["a"] and view.row_count() == 5
  press_each(edit view, paths, [:left, :left])
  expect marked(view) == ["a"] and sketch(view) == ["a+", "empty+", "z"]
}

test "Right stays on a branch that's empty or loading, and retries one that failed" {
  var view = view_of(paths)
  for _ in 0..2 { view.press(:right) }
  expect marked(view) == ["a"]
  view.report_failure(try view.next_request(), "offline")
  view.press(:right)
  expect view.next_request()?.id == id_of(view, "a")

  press_each(edit view, paths, [:down, :right, :right])
  expect marked(view) == ["empty"]
}

test "a branch that closes over the active row takes the marker, and keeps it when it reopens" {
  var view = view_of(paths)
  open_each(edit view, paths, ["a", "a/x"])
  view.select(id_of(view, "a/x/2"))
  closed = each("a", "a/x")
  view.close(id_of(view, closed))
  expect marked(view) == [closed]
  view.open(id_of(view, closed))
  expect marked(view) == [closed]
}

test "Left keeps the marker on the row that it closes, even from the top of a chain" {
  chain: List<Text> = ["first", "a/b/1", "a/b/2", "z"]
  var view = view_of(chain)
  open_each(edit view, chain, ["a"])
  view.select(id_of(view, each("a", "a/b")))
  view.press(:left)
  expect sketch(view) == ["first", "a/b+", "z"] and marked(view) == ["a/b"]
}

test "Left closes a folder with one file, and Right brings the file back" {
  var view = sample_view()
  view.select(id_of(view, "docs"))
  view.press(:right)
  answer(edit view, ["docs"], "faq")
  before = view.rows()
  expect sketch(view)[5] == "docs/faq" and view.active() == id_of(view, "docs/faq")
  view.press(:left)
  expect sketch(view) == ["src-", ".lib-", "..x", "..y", ".a", "docs+", "z"]
  expect marked(view) == ["docs"]
  view.press(:right)
  expect view.rows() == before and view.next_request() is none
}

test "Left closes the parent of a chain's leaf, unless that leaf is a match" {
  var view = sample_view()
  refresh_to(edit view, ["src", "lib"], "deep/")
  deep = id_of(view, "src/lib/deep")
  view.open(deep)
  answer(edit view, ["src", "lib", "deep"], "x")
  x = id_of(view, "src/lib/deep/x")
  view.select(x)
  view.press(:left)
  expect sketch(view)[1] == ".lib/deep+" and view.active() == deep
  view.press(:left)
  expect marked(view) == ["src"]

  view.open(deep)
  view.set_filter("x")
  view.select(x)
  view.press(:left)
  expect sketch(view) == ["src-", ".lib/deep/x"] and marked(view) == ["src"]
  view.clear_filter()
  expect sketch(view)[1] == ".lib/deep/x"
}

test "under a filter, Left hides a folder's one file if that isn't a match" {
  var view = sample_view()
  view.set_filter("docs")
  view.press(:right)
  answer(edit view, ["docs"], "faq")
  expect sketch(view) == ["docs/faq"]
  view.press(:left)
  expect sketch(view) == ["docs+"] and marked(view) == ["docs"]
}

test "a branch that closes elsewhere leaves the marker alone" {
  var view = view_of(paths)
  open_each(edit view, paths, ["a", "a/x"])
  view.select(id_of(view, "a/y"))
  view.close(id_of(view, "a/x"))
  expect marked(view) == ["a/y"]
}

test "selecting a hidden node marks its nearest visible ancestor" {
  var view = view_of(paths)
  open_each(edit view, paths, ["a", "a/x"])
  hidden = id_of(view, "a/x/1")
  view.close(id_of(view, "a/x"))
  view.select(hidden)
  expect marked(view) == ["a/x"]
}

test "an empty view has no active row" {
  var view = view_of([])
  press_each(edit view, [], [:up, :down, :left, :right])
  expect view.rows().is_empty() and view.active() is none and view.active_position() is none
}
