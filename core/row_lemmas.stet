// Why the nodes of a row come one after another among the shown nodes.

part of outline

pub proof fn rows_are_together(outline: Outline, shown: [Id]) {
  require outline.lists_shown(shown)
  claim outline.keeps_rows_together(shown)

  prove every at in 0..shown.size {
    if outline.next_in_row(shown[at]) is some(child) { shown.get(at + 1) == child }
  } by {
    next_in_row_follows(outline, shown, at)
  }
}

pub spec fn Outline.keeps_rows_together(self, nodes: [Id]) -> Bool {
  every at in 0..nodes.size {
    if @next_in_row(nodes[at]) is some(child) { nodes.get(at + 1) == child }
  }
}

pub spec fn Outline.lists_shown(self, nodes: [Id]) -> Bool {
  nodes.all_distinct(id => id)
    and @tree.is_in_order(nodes)
    and (every id in nodes { @is_shown(id) })
    and every id: Id {
      if @is_shown(id) { nodes.has(id) }
    }
}

// Anything between a node and its only child would be inside that child, and so come after it.
proof fn next_in_row_follows(outline: Outline, shown: [Id], at: Int) {
  require outline.lists_shown(shown) and 0 <= at < shown.size
  claim if outline.next_in_row(shown[at]) is some(child) { shown.get(at + 1) == child }

  if outline.next_in_row(shown[at]) is some(child) {
    if shown.find(child) is some(found) {
      passes_only_child(outline.tree, shown[at], shown[found - 1])
      ancestors_come_first(outline.tree, shown, found - 1, child)
    }
  }
}

proof fn ancestors_come_first(tree: Hierarchy, nodes: [Id], at: Int, upper: Id) {
  require tree.is_in_order(nodes) and 0 <= at < nodes.size
  claim if tree.leads_to(upper, nodes[at]) { nodes[..at + 1].has(upper) }
  decreases at

  if at > 0 and tree.parent_of(nodes[at]) is some(parent) {
    leading_is_transitive(tree, upper, parent, nodes[at - 1])
    ancestors_come_first(tree, nodes, at - 1, upper)
  }
}

proof fn leading_is_transitive(tree: Hierarchy, upper: Id, middle: Id, id: Id) {
  claim if tree.leads_to(upper, middle) and tree.leads_to(middle, id) { tree.leads_to(upper, id) }
  decreases id

  if tree.parent_of(id) is some(parent) { leading_is_transitive(tree, upper, middle, parent) }
}

proof fn passes_only_child(tree: Hierarchy, upper: Id, id: Id) {
  require upper < tree.entries.size and tree.entries[upper].children.size == 1
  claim if tree.has(id) and tree.leads_to(upper, id) and id != upper {
    tree.leads_to(tree.entries[upper].children[0], id)
  }

  decreases id

  if tree.parent_of(id) is some(parent) { passes_only_child(tree, upper, parent) }
}

proof fn same_links_same_rows(before: Outline, after: Outline, id: Id) {
  require every each: Id { after.next_in_row(each) == before.next_in_row(each) }
  claim after.last_in_row(id) == before.last_in_row(id)
  decreases before.tree.entries.size - id

  if before.next_in_row(id) is some(child) { same_links_same_rows(before, after, child) }
}
