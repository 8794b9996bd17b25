// Why keeping or dropping a node changes only its own parent's count.

part of filter

spec fn weight(is_kept: [Bool], id: Id) -> Int {
  if is_kept.get(id) == true { 1 } else { 0 }
}

spec fn moves_one_count(before: [Bool], after: [Bool], tree: Hierarchy, changed: Id) -> Bool {
  gain = if tree.has(changed) { weight(after, changed) - weight(before, changed) } else { 0 }
  parent = tree.parent_of(changed)
  kept_among(after, tree.roots)
      == kept_among(before, tree.roots) + (if parent is none { gain } else { 0 })
    and every id, entry in tree.entries {
      kept_among(after, entry.children)
        == kept_among(before, entry.children) + if parent == id { gain } else { 0 }
    }
}

proof fn one_change(before: [Bool], after: [Bool], tree: Hierarchy, changed: Id) {
  require every id: Id { id == changed or weight(after, id) == weight(before, id) }
  claim moves_one_count(before, after, tree, changed)

  count_in_siblings(before, after, tree, none, changed)
  prove every id, entry in tree.entries {
    kept_among(after, entry.children)
      == kept_among(before, entry.children)
        + if tree.has(changed) and tree.parent_of(changed) == id {
          weight(after, changed) - weight(before, changed)
        } else {
          0
        }
  } by {
    count_in_siblings(before, after, tree, id, changed)
  }
}

proof fn count_in_siblings(
  before: [Bool],
  after: [Bool],
  tree: Hierarchy,
  parent: Id?,
  changed: Id,
) {
  require if parent is some(id) { id < tree.entries.size }
  require every id: Id { id == changed or weight(after, id) == weight(before, id) }
  claim kept_among(after, tree.children_of(parent))
    == kept_among(before, tree.children_of(parent))
      + if tree.has(changed) and tree.parent_of(changed) == parent {
        weight(after, changed) - weight(before, changed)
      } else {
        0
      }

  count_in(before, after, tree.children_of(parent), changed)
}

proof fn count_in(before: [Bool], after: [Bool], ids: [Id], changed: Id) {
  require ids.all_distinct(id => id)
  require every id: Id { id == changed or weight(after, id) == weight(before, id) }
  claim kept_among(after, ids)
    == kept_among(before, ids)
      + if ids.has(changed) { weight(after, changed) - weight(before, changed) } else { 0 }

  if ids.size > 0 { count_in(before, after, ids[..ids.size - 1], changed) }
}

// Giving children to a parent that had none takes no match away.
pub proof fn first_load_keeps(
  earlier: Filter,
  before: Hierarchy,
  later: Filter,
  after: Hierarchy,
  parent: Id?,
  id: Id,
) {
  require earlier.is_right(before) and later.is_right(after) and earlier.text == later.text
  require hierarchy.changes_only_below(before, after, parent)
    and before.children_of(parent).is_empty()
  claim if before.has(id) and earlier.keeps(id) { after.has(id) and later.keeps(id) }
  decreases before.entries.size - id

  hierarchy.first_load_drops_nothing(before, after, parent, id)
  if before.has(id)
      and before.entries[id].children.first_where(each => earlier.is_kept.get(each) == true)
        is some(child) {
    first_load_keeps(earlier, before, later, after, parent, child)
  }
}
