// Taking in changes to the hierarchy, without losing the user's place.

part of treeview

// Asks again for the children of the branch at this path, even if it's closed or hidden. A loaded
// branch's rows stay as they are until `deliver` merges the answer. A request that hasn't been
// collected serves for this refresh too, and one that has been is followed by one more. Nothing
// happens unless the branch has been asked for before.
pub fn TreeView.refresh(edit self, path: [Text]) {
  claim is_refreshed(old @outline.tree, @outline.tree, path)
  claim opens_the_same(old @outline, @outline) and hides_nothing(old @outline, @outline)
  claim identical(self, TreeView { ..old self, outline: @outline })

  @outline.refresh(path)
}

// Merges a new top level at once, as `deliver` does a branch's children. If it fails, nothing
// changes.
pub fn TreeView.refresh_roots(edit self, take roots: List<Node<T>>) fails DuplicateKey {
  claim fails == has_duplicate_keys(old roots)
  claim if fails { identical(self, old self) } else { @has_merged(old self, none, old roots) }
  claim if succeeds {
    @has_kept_place(old self) and @has_started_nothing(old self, old @outline.tree.wanted.items())
  }

  claim if succeeds { @has_reused(old self, none, old roots) }
  claim every request: Request {
    if (old self).is_waiting_for(request) {
      @is_waiting_for(request) == @outline.tree.has(request.id.index)
    }
  }

  check_keys(roots)
  @merge(none, roots)
  proof repeating_adds_nothing(old self, self, none, old roots)
}

// Makes these nodes the children of a loaded branch, or the top level if there's no parent.
fn TreeView.merge(edit self, parent: Id?, take nodes: List<Node<T>>) {
  proved require @outline.tree.takes_children(parent) and not has_duplicate_keys(nodes)
  claim @has_merged(old self, parent, old nodes) and @has_kept_place(old self)
  claim hierarchy.changes_only_below(old @outline.tree, @outline.tree, parent)
    and @resets == old @resets
  claim filter_shields(old @outline, @outline) and opens_the_same(old @outline, @outline)
  claim if @filter_text() is none { hides_only_gone(old @outline, @outline) }
  claim if (old @outline.tree).children_of(parent).is_empty() {
    hides_nothing(old @outline, @outline)
  }

  claim @revealing
    == if old @revealing is :waiting(wait) and not @outline.tree.has(wait.branch) {
      :ended(:missing)
    } else {
      old @revealing
    }

  earlier = copy @outline.tree.children_of(parent)
  proof outline.blank_shows_nothing(@outline, @marker)
  marked = if @outline.has_rows() { @outline.row_end(@marker) } else { @marker }

  gone = @outline.merge(parent, describe(nodes))
  prove every id: Id {
    if earlier.is_empty() and (old @outline.tree).has(id) { @outline.tree.has(id) }
  } by {
    hierarchy.first_load_drops_nothing(old @outline.tree, @outline.tree, parent, id)
  }

  clear_values(edit @values, gone, @outline.tree.entries.size)
  store_values(edit @values, @outline.tree.children_of(parent), nodes)

  @marker = visible_marker(@outline, successor(@outline, marked, earlier) else marked)
  @revealing.end_if_branch_is_gone(@outline.tree)
}

// Drops the values of the nodes that are gone, and adds empty places up to `size`.
fn clear_values<T: Owned>(edit values: List<T?>, gone: [Id], size: Size) {
  proved require values.size <= size
  claim values.size == size
  claim every id, value in values {
    if id >= old values.size or gone.has(id) {
      value is none
    } else {
      identical(value, (old values)[id])
    }
  }

  for id in gone { values[id] = none }
  while values.size < size { values.push(none) }
}

fn store_values<T: Owned>(edit values: [T?], ids: [Id], take nodes: List<Node<T>>) {
  proved require ids.all_distinct(id => id) and ids.size == nodes.size
  claim every at, node in old nodes { identical(values[ids[at]], some(node.value)) }
  claim every id, value in old values { ids.has(id) or identical(values[id], value) }

  for at, node in take nodes { values[ids[at]] = some(node.value) }
}

// If the marked node went with one of the `earlier` children, returns the sibling that takes its
// place: the next that's listed, or else the nearest earlier one.
fn successor(outline: Outline, marked: Id, earlier: [Id]) -> Id? {
  if not outline.has_rows() or outline.tree.has(marked) { return none }
  var lost = marked
  while outline.tree.entries[lost].parent is some(parent) and not outline.tree.has(parent) {
    lost = parent
  }

  at = try earlier.find(lost)
  earlier[at + 1..].first_where(id => outline.is_listed(id))
    else earlier[..at].last_where(id => outline.is_listed(id))
}

// Whether the parent's children are now these nodes. A node that was there before keeps its id just
// if it's a child with the key and kind of one of them, or else its own parent is still there.
spec fn TreeView.has_merged(self, before: TreeView<T>, parent: Id?, nodes: [Node<T>]) -> Bool {
  tree = @outline.tree
  @holds(parent, nodes)
    and before.values.size <= @values.size
    and keeps_loads(before.outline.tree, tree, parent)
    and (every id in before.values.size..@values.size {
      tree.has(id) and tree.parent_of(id) == parent
    })
    and every id, entry in before.outline.tree.entries {
      if entry.load is :gone {
        not tree.has(id)
      } else if entry.parent == parent {
        tree.has(id) == any node in nodes {
          node.key == entry.key and node.is_branch == (entry.load is not :leaf)
        }
      } else if entry.parent is some(upper) and not tree.has(upper) {
        not tree.has(id)
      } else {
        tree.has(id)
          and tree.entries[id].label == entry.label
          and identical(@values[id], before.values[id])
      }
    }
}

// Whether the marker is on the last node of the row that was active, or if that's only hidden, on
// its nearest visible ancestor.
spec fn TreeView.has_kept_place(self, before: TreeView<T>) -> Bool {
  marked = before.outline.last_in_row(before.marker)
  if before.outline.is_shown(before.marker) and @outline.tree.has(marked) {
    @outline.is_nearest_shown(@marker, marked)
      and if @outline.is_shown(marked) { @marker == marked }
  }
}

// Whether the same branches are opened as before, and the only requests to hand out are those that
// were `due`.
spec fn TreeView.has_started_nothing(self, before: TreeView<T>, due: [Id]) -> Bool {
  opens_the_same(before.outline, @outline) and @outline.tree.wanted.items() == due
}

// Whether the loads that were under way still are, apart from this one and those of gone branches.
spec fn keeps_loads(before: Hierarchy, after: Hierarchy, answered: Id?) -> Bool {
  every id, entry in before.entries {
    if before.is_loading(id) and after.has(id) and answered != id {
      after.entries[id].load == entry.load and after.entries[id].asks_again == entry.asks_again
    }
  }
}

proof fn queuing_keeps_merge<T: Owned>(
  before: TreeView<T>,
  merged: TreeView<T>,
  after: TreeView<T>,
  parent: Id,
  nodes: [Node<T>],
) {
  require parent < merged.values.size and merged.has_merged(before, parent, nodes)
  require only_queues(merged.outline.tree, after.outline.tree)
    and identical(after.values, merged.values)
  claim after.has_merged(before, parent, nodes)
}

// Whether no more nodes are stored than before, if the parent already had these children.
spec fn TreeView.has_reused(self, before: TreeView<T>, parent: Id?, nodes: [Node<T>]) -> Bool {
  if before.holds(parent, nodes) {
    @outline.tree.entries.size == before.outline.tree.entries.size
  }
}

// A node that was added would have the same key as one that remains.
proof fn repeating_adds_nothing<T: Owned>(
  before: TreeView<T>,
  after: TreeView<T>,
  parent: Id?,
  nodes: [Node<T>],
) {
  require if parent is some(id) { id < before.values.size }
  require extends(before.outline.tree.entries, after.outline.tree.entries)
  require after.has_merged(before, parent, nodes)
  claim after.has_reused(before, parent, nodes)

  if before.holds(parent, nodes)
      and after.outline.tree.entries.get(before.values.size) is some(added) {
    prove nodes[added.position].key == added.key
  }
}
