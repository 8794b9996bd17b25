fn folder(key: Str) -> Description { Description { key, label: key, is_branch: true } }
fn file(key: Str) -> Description { Description { key, label: key, is_branch: false } }

fn tree_of(roots: [Description]) -> Hierarchy {
  var tree = Hierarchy.new(:everything)
  _ = tree.merge(none, roots)
  tree
}

fn Hierarchy.deliver(edit self, id: Id, children: [Description]) {
  @finish_load(id)
  _ = @merge(id, children)
}

test "children are linked to their parent" {
  var tree = tree_of([file("a"), folder("b")])
  tree.want_children(1)
  _ = tree.take_wanted()
  tree.deliver(1, [file("c"), file("d")])
  expect tree.entries[1].children == [2, 3]
  expect tree.path_of(0) == ["a"] and tree.path_of(3) == ["b", "d"]
}

test "a branch is wanted once, and a leaf never" {
  var tree = tree_of([file("a"), folder("b")])
  for id in [0, 1, 1] { tree.want_children(id) }
  expect tree.take_wanted() == (1, 0)
  tree.deliver(1, [])
  tree.want_children(1)
  expect tree.take_wanted() is none
}

test "a branch whose load failed can be wanted again, under a new number" {
  var tree = tree_of([folder("a")])
  tree.want_children(0)
  expect tree.take_wanted() == (0, 0)
  tree.fail_load(0, "offline")
  tree.want_children(0)
  expect tree.take_wanted() == (0, 1)
}

test "a merge keeps the ids of what remains, and gives no id twice" {
  var tree = tree_of([file("a"), file("b"), file("c")])
  gone = tree.merge(none, [Description { ..file("c"), label: "C" }, folder("b"), file("d")])
  expect gone.sorted() == [0, 1] and tree.roots == [2, 3, 4] and tree.entries[2].label == "C"
  _ = tree.merge(none, [file("a")])
  expect tree.roots == [5] and not tree.has(0)
}

test "a branch that's gone takes what's below it, and their places in the queue" {
  var tree = tree_of([folder("a"), folder("b")])
  tree.want_children(0)
  _ = tree.take_wanted()
  tree.deliver(0, [folder("c"), file("d")])
  for id in [2, 1] { tree.want_children(id) }
  expect tree.merge(none, [folder("b")]).sorted() == [0, 2, 3]
  expect tree.take_wanted() == (1, 1)
  expect tree.take_wanted() is none
}

test "merging the same nodes again adds no entries" {
  var tree = tree_of([file("a"), folder("b")])
  expect tree.merge(none, [folder("b"), file("a")]).is_empty()
  expect tree.entries.size == 2 and tree.roots == [1, 0]
}
