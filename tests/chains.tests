import ./helpers { children_in, id_of, marked, open_each, press_each, serve, sketch, view_of }

const paths: List<Text> = ["top/src/main/java/A", "top/src/main/java/B", "top/docs/intro"]

test "opening a branch loads its whole chain, and shows it as one row" {
  var view = view_of(paths)
  open_each(edit view, paths, ["top"])
  view.open(id_of(view, "top/src"))
  expect serve(edit view, paths) == ["top/src", "top/src/main", "top/src/main/java"]
  expect sketch(view) == ["top-", ".src/main/java-", "..A", "..B", ".docs+"]

  row = view.rows()[1]
  expect row.label(" > ") == "src > main > java" and view.value(row.id) == "top/src/main/java"
  expect view.rows()[3].guides == [:line, :corner]
}

test "folding can leave out leaves, or be off" {
  var all = view_of(paths), branches = view_of(paths, :branches), off = view_of(paths, :off)
  opened = ["top", "top/src", "top/docs"]
  open_each(edit all, paths, opened)
  open_each(edit branches, paths, opened)
  open_each(edit off, paths, opened)
  expect sketch(all) == ["top-", ".src/main/java-", "..A", "..B", ".docs/intro"]
  expect sketch(branches) == ["top-", ".src/main/java-", "..A", "..B", ".docs-", "..intro"]
  expect sketch(off) == ["top-", ".src-", "..main+", ".docs-", "..intro"]
}

test "the keys treat a chain as one row" {
  var view = view_of(paths)
  press_each(edit view, paths, [:right, :right, :right])
  expect view.active() == id_of(view, "top/src/main/java")
  press_each(edit view, paths, [:right])
  expect marked(view) == ["top/src/main/java/A"] and view.active_position() == 2
  press_each(edit view, paths, [:left, :left])
  expect sketch(view) == ["top-", ".src/main/java+", ".docs+"]
  press_each(edit view, paths, [:left])
  expect marked(view) == ["top"]
}

test "closing the middle of a chain shortens its row, and opening it restores the rest" {
  var view = view_of(paths)
  open_each(edit view, paths, ["top", "top/src"])
  before = sketch(view)
  view.select(id_of(view, "top/src/main/java/B"))
  view.close(id_of(view, "top/src/main"))
  expect sketch(view) == ["top-", ".src/main+", ".docs+"] and marked(view) == ["top/src/main"]
  press_each(edit view, paths, [:right])
  expect sketch(view) == before
}

test "a chain stops loading when it's closed" {
  var view = view_of(paths)
  open_each(edit view, paths, ["top"])
  view.press(:down)
  view.press(:right)
  view.press(:left)
  expect serve(edit view, paths) == ["top/src"]
  expect sketch(view) == ["top-", ".src+", ".docs+"]
}

test "a chain stops loading when an earlier link is closed, and goes on when that's opened" {
  var view = view_of(paths)
  open_each(edit view, paths, ["top"])
  view.open(id_of(view, "top/src"))
  request = try view.next_request()
  view.deliver(request, children_in(paths, request.path))
  view.close(request.id)
  expect serve(edit view, paths) == ["top/src/main"]
  expect sketch(view) == ["top-", ".src+", ".docs+"]
  open_each(edit view, paths, ["top/src"])
  expect sketch(view) == ["top-", ".src/main/java-", "..A", "..B", ".docs+"]
}
