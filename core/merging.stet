// Replacing a branch's children by newer ones, and keeping what they have in common.

part of hierarchy

// Makes these nodes the children of a loaded branch, or the top level if there's no parent. Returns
// the nodes that are gone as a result.
pub fn Hierarchy.merge(edit self, parent: Id?, nodes: [Description]) -> List<Id> {
  (known, lost) = @pair_up(parent, nodes)
  gone = drop_subtrees(edit @entries, lost)
  children = place_children(edit @entries, parent, nodes, known)
  if parent is some(id) { @entries[id].children = children } else { @roots = children }
  gone
}

// Returns the id of each node that's a child already, and the children that aren't among the nodes.
fn Hierarchy.pair_up(self, parent: Id?, nodes: [Description]) -> (List<Id?>, List<Id>) {
  var unpaired = Map<Str, Id>()
  for id in @children_of(parent) { unpaired[@entries[id].key] = id }

  var known = List<Id?>()
  for node in nodes {
    if unpaired.get(node.key) is some(id) and (@entries[id].load is :leaf) != node.is_branch {
      known.push(id)
      unpaired.swap_remove(node.key)
    } else {
      known.push(none)
    }
  }

  (known, unpaired.values())
}

// Marks these nodes and all that's below them as gone, and returns them all.
fn drop_subtrees(edit entries: [Entry], take pending: List<Id>) -> List<Id> {
  var gone = List<Id>()
  while pending.pop() is some(id) {
    pending.append(replace(edit entries[id].children, []))
    entries[id].load = :gone
    gone.push(id)
  }

  gone
}

// Updates the entries of the nodes that are known, and adds entries for the rest. Returns their
// ids.
fn place_children(
  edit entries: List<Entry>,
  parent: Id?,
  nodes: [Description],
  known: [Id?],
) -> List<Id> {
  above: ProofOnly<List<Text>> = proof_only(path_at(entries, parent))
  var children = List<Id>()
  for at, node in nodes {
    entry = new_entry(node, parent, above, at)
    if known[at] is some(id) {
      children.push(id)
      entries[id].label = entry.label
      entries[id].search_label = entry.search_label
      entries[id].position = entry.position
    } else {
      children.push(entries.size)
      entries.push(entry)
    }
  }

  children
}
