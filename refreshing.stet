// Taking in changes to the hierarchy, without losing the user's place.

part of treeview

// Asks again for the children of the branch at this path, even if it's closed or hidden. A loaded
// branch's rows stay as they are until `deliver` merges the answer. A request that hasn't been
// collected serves for this refresh too, and one that has been is followed by one more. Nothing
// happens unless the branch has been asked for before.
pub fn TreeView.refresh(edit self, path: [Text]) { @outline.refresh(path) }

// Merges a new top level at once, as `deliver` does a branch's children. If it fails, nothing
// changes.
pub fn TreeView.refresh_roots(edit self, take roots: List<Node<T>>) fails DuplicateKey {
  claim fails == has_duplicate_keys(old roots)
  claim if fails { identical(self, old self) } else { @holds(none, old roots) }

  check_keys(roots)
  @merge(none, roots)
}

// Makes these nodes the children of a loaded branch, or the top level if there's no parent.
fn TreeView.merge(edit self, parent: Id?, take nodes: List<Node<T>>) {
  earlier = copy @outline.tree.children_of(parent)
  marked = if @outline.has_rows() { @outline.row_end(@marker) } else { @marker }

  gone = @outline.merge(parent, describe(nodes))
  for id in gone { @values[id] = none }
  while @values.size < @outline.tree.entries.size { @values.push(none) }
  store_values(edit @values, @outline.tree.children_of(parent), nodes)

  @marker = visible_marker(@outline, successor(@outline, marked, earlier) else marked)
  if @revealing is :waiting(id, _, _) and not @outline.tree.has(id) {
    @revealing = :ended(:missing)
  }
}

fn store_values<T: Owned>(edit values: [T?], ids: [Id], take nodes: List<Node<T>>) {
  for at, node in take nodes { values[ids[at]] = some(node.value) }
}

// If the marked node went with one of the `earlier` children, returns the sibling that takes its
// place: the next that's listed, or else the nearest earlier one.
fn successor(outline: Outline, marked: Id, earlier: [Id]) -> Id? {
  if not outline.has_rows() or outline.tree.has(marked) { return none }
  var lost = marked
  while outline.tree.entries[lost].parent is some(parent) and not outline.tree.has(parent) {
    lost = parent
  }

  at = try earlier.find(lost)
  earlier[at + 1..].first_where(id => outline.is_listed(id))
    else earlier[..at].last_where(id => outline.is_listed(id))
}
