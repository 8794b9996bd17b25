// Why splitting the shown nodes by their chains gives the same rows as following each chain down.

part of outline

// Each run of nodes that have the same chain ends where that chain's row does.
pub proof fn runs_end_with_their_rows(outline: Outline, shown: [Id]) {
  require outline.lists_shown(shown)
  claim every run in shown.chunks_by(id => outline.tree.entries[id].chain) {
    every id in run { outline.last_in_row(id) == run[run.size - 1] }
  }

  prove every at in 0..shown.size { outline.is_linked_at(shown, at) } by {
    next_in_row_follows(outline, shown, at)
    same_chain_is_next_in_row(outline, shown, at)
  }

  linked_runs_end(outline, shown)
}

pub spec fn Outline.lists_shown(self, nodes: [Id]) -> Bool {
  nodes.all_distinct(id => id)
    and @tree.is_in_order(nodes)
    and (every id in nodes { @is_shown(id) })
    and every id: Id {
      if @is_shown(id) { nodes.has(id) }
    }
}

// Whether a node's row goes on to the next in the list just when that has the same chain.
spec fn Outline.is_linked_at(self, nodes: [Id], at: Int) -> Bool {
  require 0 <= at < nodes.size

  if at + 1 < nodes.size
      and @tree.entries.get(nodes[at + 1])?.chain == @tree.entries.get(nodes[at])?.chain {
    @next_in_row(nodes[at]) == nodes[at + 1]
  } else {
    @next_in_row(nodes[at]) is none
  }
}

proof fn linked_runs_end(outline: Outline, nodes: [Id]) {
  require every id in nodes { id < outline.tree.entries.size }
  require every at in 0..nodes.size { outline.is_linked_at(nodes, at) }
  claim every run in nodes.chunks_by(id => outline.tree.entries[id].chain) {
    every id in run { outline.last_in_row(id) == run[run.size - 1] }
  }

  decreases nodes.size

  if nodes.size > 0 {
    end = nodes.chunks_by(id => outline.tree.entries[id].chain)[0].size
    prove every at in 0..end {
      outline.tree.entries[nodes[at]].chain == outline.tree.entries[nodes[0]].chain
    }

    prove end == nodes.size
      or outline.tree.entries[nodes[end]].chain != outline.tree.entries[nodes[0]].chain
    prove outline.is_linked_at(nodes, end - 1)
    prove every at in 0..end - 1 { outline.next_in_row(nodes[at]) == nodes[at + 1] } by {
      prove outline.is_linked_at(nodes, at)
    }

    prove every at in 0..end { outline.last_in_row(nodes[at]) == nodes[end - 1] } by {
      links_lead_to_last(outline, nodes, at, end - 1)
    }

    prove every at in 0..nodes.size - end { outline.is_linked_at(nodes[end..], at) } by {
      prove outline.is_linked_at(nodes, end + at)
    }

    linked_runs_end(outline, nodes[end..])
  }
}

proof fn links_lead_to_last(outline: Outline, nodes: [Id], first: Int, last: Int) {
  require 0 <= first <= last < nodes.size and outline.next_in_row(nodes[last]) is none
  require every at in first..last { outline.next_in_row(nodes[at]) == nodes[at + 1] }
  claim outline.last_in_row(nodes[first]) == nodes[last]
  decreases last - first

  if first < last { links_lead_to_last(outline, nodes, first + 1, last) }
}

// Anything between a node and its only child would be inside that child, and so come after it.
proof fn next_in_row_follows(outline: Outline, shown: [Id], at: Int) {
  require outline.lists_shown(shown) and 0 <= at < shown.size
  claim if outline.next_in_row(shown[at]) is some(child) { shown.get(at + 1) == child }

  if outline.next_in_row(shown[at]) is some(child) {
    if shown.find(child) is some(found) {
      passes_only_child(outline.tree, shown[at], shown[found - 1])
      ancestors_come_first(outline.tree, shown, found - 1, child)
    }
  }
}

// The second of two neighbors with the same chain can't start it, so it follows its parent.
proof fn same_chain_is_next_in_row(outline: Outline, shown: [Id], at: Int) {
  require outline.lists_shown(shown) and 0 <= at < shown.size
  claim if at + 1 < shown.size
      and outline.tree.entries.get(shown[at + 1])?.chain
        == outline.tree.entries.get(shown[at])?.chain {
    outline.next_in_row(shown[at]) == shown[at + 1]
  }

  if at + 1 < shown.size {
    next = shown[at + 1]
    prove outline.is_shown(next) and outline.is_shown(shown[at])
    chain_leads_to(outline.tree, shown[at])
    ancestors_come_first(outline.tree, shown, at, next)
    if outline.tree.entries[next].chain != next and outline.tree.parent_of(next) is some(parent) {
      if shown.find(parent) is some(found) { next_in_row_follows(outline, shown, found) }
    }
  }
}

proof fn ancestors_come_first(tree: Hierarchy, nodes: [Id], at: Int, upper: Id) {
  require tree.is_in_order(nodes) and 0 <= at < nodes.size
  claim if tree.leads_to(upper, nodes[at]) { nodes[..at + 1].has(upper) }
  decreases at

  if at > 0 and tree.parent_of(nodes[at]) is some(parent) {
    leading_is_transitive(tree, upper, parent, nodes[at - 1])
    ancestors_come_first(tree, nodes, at - 1, upper)
  }
}

proof fn leading_is_transitive(tree: Hierarchy, upper: Id, middle: Id, id: Id) {
  claim if tree.leads_to(upper, middle) and tree.leads_to(middle, id) { tree.leads_to(upper, id) }
  decreases id

  if tree.parent_of(id) is some(parent) { leading_is_transitive(tree, upper, middle, parent) }
}

proof fn passes_only_child(tree: Hierarchy, upper: Id, id: Id) {
  require upper < tree.entries.size and tree.entries[upper].children.size() == 1
  claim if tree.leads_to(upper, id) and id != upper {
    tree.leads_to(tree.entries[upper].children.start, id)
  }

  decreases id

  if tree.parent_of(id) is some(parent) { passes_only_child(tree, upper, parent) }
}

proof fn chain_leads_to(tree: Hierarchy, id: Id) {
  require id < tree.entries.size
  claim tree.leads_to(tree.entries[id].chain, id)
  decreases id

  if tree.parent_of(id) is some(parent) { chain_leads_to(tree, parent) }
}
