import treeview { TreeView }

import ./helpers {
  answer, id_of, marked, open_each, press_each, sample_view, serve, sketch, view_of,
}

const paths: List<Text> = [
  "fruit/apple",
  "fruit/berries/blueberry",
  "fruit/berries/sloe",
  "fruit/pear",
  "nuts/pecan",
  "nuts/walnut",
  "pies/apple pie",
  "pies/pecan pie",
]

// All but "pies" is loaded, and only "nuts" is open.
fn pantry() -> TreeView<Text> {
  var view = view_of(paths)
  open_each(edit view, paths, ["fruit", "fruit/berries", "nuts"])
  for path in ["fruit/berries", "fruit"] { view.close(id_of(view, path)) }
  view
}

const unfiltered: List<Text> = ["fruit+", "nuts-", ".pecan", ".walnut", "pies+"]

test "a filter shows the loaded matches with their ancestors, and loads nothing" {
  var view = pantry()
  view.set_filter("pe")
  expect sketch(view) == ["fruit-", ".pear", "nuts-", ".pecan"] and view.next_request() is none
  expect view.rows()[3].guides == [:corner]
  view.set_filter("blue")
  expect sketch(view) == ["fruit-", ".berries-", "..blueberry"]
  expect view.is_open(id_of(view, "fruit/berries"))
}

test "clearing the filter undoes what was opened and closed under it" {
  var view = pantry()
  view.set_filter("s")
  open_each(edit view, paths, ["pies", "fruit", "fruit/berries"])
  view.close(id_of(view, "nuts"))
  view.set_filter(each("", " \u{3000}"))
  expect sketch(view) == unfiltered and view.filter_text() is none
}

test "a branch that matches can be browsed, until the text changes" {
  var view = pantry()
  view.set_filter("nuts")
  expect sketch(view) == ["nuts+"]
  press_each(edit view, paths, [:right])
  view.set_filter("nuts ")
  expect sketch(view) == ["nuts-", ".pecan", ".walnut"] and view.filter_text() == "nuts"
  view.set_filter("uts")
  expect sketch(view) == ["nuts+"]
}

test "a branch can't be closed over a match" {
  var view = pantry()
  view.set_filter("blue")
  press_each(edit view, paths, [:right, :right, :left, :left, :left])
  view.close(id_of(view, "fruit/berries"))
  expect sketch(view) == ["fruit-", ".berries-", "..blueberry"] and marked(view) == ["fruit"]
}

test "Left goes straight to the parent of an opened branch that holds only matches" {
  nested: List<Text> = ["food/pies/apple pie", "food/pies/pecan pie", "food/tea"]
  var view = view_of(nested)
  open_each(edit view, nested, ["food"])
  view.set_filter("pie")
  press_each(edit view, nested, [:down, :right, :left])
  expect sketch(view) == ["food-", ".pies-", "..apple pie", "..pecan pie"]
  expect marked(view) == ["food"]
}

test "matches that arrive under the filter appear at once" {
  var view = pantry()
  view.open(id_of(view, "pies"))
  view.set_filter("apple pie")
  expect view.rows().is_empty() and view.active() is none
  expect serve(edit view, paths) == ["pies"]
  expect sketch(view) == ["pies-", ".apple pie"] and marked(view) == ["pies"]
}

test "a chain that arrives under the filter isn't opened for good" {
  chain: List<Text> = ["a/b/1", "a/b/2"]
  var view = view_of(chain)
  view.open(id_of(view, "a"))
  view.set_filter("a")
  open_each(edit view, chain, ["a"])
  expect sketch(view) == ["a/b-", ".1", ".2"]
  view.clear_filter()
  expect sketch(view) == ["a/b+"]
}

test "the marker climbs to what's visible when the filter is set or cleared" {
  var view = pantry()
  view.select(id_of(view, "nuts/walnut"))
  view.set_filter("pe")
  expect marked(view) == ["nuts"]
  view.set_filter("sloe")
  expect marked(view) == ["fruit"]
  view.select(id_of(view, "fruit/berries/sloe"))
  view.clear_filter()
  expect marked(view) == ["fruit"]
}

test "a filter that matches nothing keeps the user's place" {
  var view = pantry()
  view.select(id_of(view, "nuts/walnut"))
  view.set_filter("zzz")
  press_each(edit view, paths, [:up, :left])
  view.clear_filter()
  expect marked(view) == ["nuts/walnut"] and sketch(view) == unfiltered
}

test "a filter doesn't match across the labels of a chain" {
  var view = sample_view()
  view.open(id_of(view, "docs"))
  answer(edit view, ["docs"], "faq")
  view.select(id_of(view, "src/lib/y"))
  view.set_filter("docs/faq")
  expect view.rows().is_empty() and view.active() is none
  view.clear_filter()
  expect sketch(view) == ["src-", ".lib-", "..x", "..y", ".a", "docs/faq", "z"]
  expect marked(view) == ["src/lib/y"]
}

test "matching ignores case, accents and composition, and says what to highlight" {
  var view = view_of(["Le Café", "\u{1112}\u{1161}\u{11ab}", "tea"])
  view.set_filter("CAFE")
  expect view.rows().map(row => row.parts[0].matches.map(span => (span.start, span.end)))
    == [[(3, 8)]]

  view.set_filter("한")
  expect sketch(view) == ["한"] and view.rows()[0].parts[0].matches.size == 1
}
