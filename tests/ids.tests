import sim
import tasks

import ./helpers { children_in, id_of, marked, sketch, view_of }

test "a click on a row from before a reset doesn't reach the node that took its place" {
  var view = view_of(["first", "scratch/"])
  stale = id_of(view, "scratch")
  view.reset(children_in(each<List<Text>>(["first", "thesis/"], ["first"]), []))
  before = sketch(view)
  view.select(stale)
  view.open(stale)
  expect sketch(view) == before and marked(view) == ["first"] and view.next_request() is none
}

test "an id from before a reset doesn't read the node that took its place" {
  var view = view_of(["scratch"])
  stale = id_of(view, "scratch")
  view.reset(children_in(["thesis"], []))
  sim.allow_panics(2)
  expect tasks.isolated(() => view.path_of(stale)) fails tasks.StopReport { .. }
  expect tasks.isolated(() => copy view.value(stale)) fails tasks.StopReport { .. }
}
