fn folder(key: Str) -> Description { Description { key, label: key, is_branch: true } }
fn file(key: Str) -> Description { Description { key, label: key, is_branch: false } }

test "children are linked to their parent" {
  var tree = Hierarchy.new([file("a"), folder("b")], :everything)
  tree.want_children(1)
  _ = tree.take_wanted()
  tree.add_children(1, [file("c"), file("d")])
  expect tree.entries[1].children == [2, 3]
  expect tree.path_of(0) == ["a"] and tree.path_of(3) == ["b", "d"]
}

test "a branch is wanted once, and a leaf never" {
  var tree = Hierarchy.new([file("a"), folder("b")], :everything)
  for id in [0, 1, 1] { tree.want_children(id) }
  expect tree.take_wanted() == (1, 0)
  tree.add_children(1, [])
  tree.want_children(1)
  expect tree.take_wanted() is none
}

test "a branch whose load failed can be wanted again, under a new number" {
  var tree = Hierarchy.new([folder("a")], :everything)
  tree.want_children(0)
  expect tree.take_wanted() == (0, 0)
  tree.fail_load(0, "offline")
  tree.want_children(0)
  expect tree.take_wanted() == (0, 1)
}
