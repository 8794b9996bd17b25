import ./helpers { open_each, view_of }

const paths: List<Text> = ["a/x/1", "a/x/2", "a/y", "b"]

test "rows have depths and guides" {
  var view = view_of(paths)
  open_each(edit view, paths, ["a", "a/x"])
  expect view.rows().map(row => row.depth) == [0, 1, 2, 2, 1, 0]
  expect view.rows().map(row => row.guides)
    == [[], [:tee], [:line, :tee], [:line, :corner], [:corner], []]
}

test "a window is a slice of the rows, and stops at their end" {
  var view = view_of(paths)
  open_each(edit view, paths, ["a", "a/x"])
  expect view.row_count() == 6
  expect view.window(2, 2) == view.rows()[2..4]
  expect view.window(4, 10) == view.rows()[4..]
  expect view.window(9, 10).is_empty() and view.window(0, 0).is_empty()
}
