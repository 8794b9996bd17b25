// Replacing a branch's children by newer ones, and keeping what they have in common.

part of hierarchy

// Makes these nodes the children of a loaded branch, or the top level if there's no parent. Returns
// the nodes that are gone as a result.
pub fn Hierarchy.merge(edit self, parent: Id?, nodes: [Description]) -> List<Id> {
  proved require @takes_children(parent) and nodes.all_distinct(node => node.key)
  claim is_merged(old self, self, parent, nodes)
  claim lists_dropped(result, old @entries, @entries)

  (known, lost) = @pair_up(parent, nodes)
  gone = drop_subtrees(edit @entries, lost)
  prove not is_gone_in(@entries, parent)
  children = place_children(edit @entries, parent, nodes, known)
  if parent is some(id) { @entries[id].children = children } else { @roots = children }
  gone
}

// Returns the id of each node that's a child already, and the children that aren't among the nodes.
fn Hierarchy.pair_up(self, parent: Id?, nodes: [Description]) -> (List<Id?>, List<Id>) {
  proved require @takes_children(parent) and nodes.all_distinct(node => node.key)
  claim result.0.size == nodes.size
  claim every at, node in nodes {
    if result.0[at] is some(id) {
      @has(id) and @is_child(id, parent) and @entries[id].is_same_as(node)
    }
  }

  claim every id in result.1 {
    @has(id) and @is_child(id, parent) and every node in nodes { not @entries[id].is_same_as(node) }
  }

  claim every id in 0..@entries.size {
    if @has(id) and @is_child(id, parent) { result.1.has(id) or result.0.has(id) }
  }

  var unpaired = Map<Str, Id>()
  children = @children_of(parent)
  for at, id in children {
    invariant every key, child in unpaired {
      @has(child) and @is_child(child, parent) and @entries[child].key == key
    }

    invariant every done in 0..at { unpaired.get(@entries[children[done]].key) == children[done] }

    unpaired[@entries[id].key] = id
  }

  var known = List<Id?>()
  for at, node in nodes {
    invariant known.size == at
    invariant every key, child in unpaired {
      @has(child) and @is_child(child, parent) and @entries[child].key == key
    }

    invariant every _, child in unpaired {
      every done in 0..at { not @entries[child].is_same_as(nodes[done]) }
    }

    invariant every done in 0..at {
      if known[done] is some(id) {
        @has(id) and @is_child(id, parent) and @entries[id].is_same_as(nodes[done])
      }
    }

    invariant every id, entry in @entries {
      if @has(id) and @is_child(id, parent) { unpaired.get(entry.key) == id or known.has(id) }
    }

    if unpaired.get(node.key) is some(id) and (@entries[id].load is :leaf) != node.is_branch {
      known.push(id)
      unpaired.swap_remove(node.key)
    } else {
      known.push(none)
    }
  }

  (known, unpaired.values())
}

// Marks these nodes and all that's below them as gone, and returns them all.
fn drop_subtrees(edit entries: [Entry], lost: [Id]) -> List<Id> {
  proved require are_linked(entries), every id in lost { id < entries.size }
  claim only_drops(old entries, entries)
  claim lists_dropped(result, old entries, entries)
  claim every id, entry in old entries {
    identical(entries[id], entry) or any top in lost { top <= id }
  }

  claim every id, entry in old entries {
    is_gone_in(entries, id)
      == (entry.load is :gone or lost.has(id) or is_gone_in(entries, entry.parent))
  }

  var gone = List<Id>(), pending = copy lost
  while pending.pop() is some(id) {
    invariant only_drops(old entries, entries)

    invariant every each, entry in old entries {
      (is_gone_in(entries, each) or pending.has(each))
        == (entry.load is :gone or lost.has(each) or is_gone_in(entries, entry.parent))
    }

    pending.append(replace(edit entries[id].children, []))
    entries[id].load = :gone
    gone.push(id)
  }

  gone
}

// Updates the entries of the nodes that are known, and adds entries for the rest. Returns their
// ids.
fn place_children(
  edit entries: List<Entry>,
  parent: Id?,
  nodes: [Description],
  known: [Id?],
) -> List<Id> {
  proved require known.size == nodes.size and nodes.all_distinct(node => node.key)
  proved require every at, node in nodes {
    if known[at] is some(id) {
      id < entries.size
        and entries[id].parent == parent
        and entries[id].load is not :gone
        and entries[id].is_same_as(node)
    }
  }

  claim result.size == nodes.size and has_placed(old entries, entries, parent, nodes, known, result)

  above: ProofOnly<List<Text>> = proof_only(path_at(entries, parent))
  var children = List<Id>()
  for at, node in nodes {
    invariant children.size == at
      and has_placed(old entries, entries, parent, nodes, known, children)

    entry = new_entry(node, parent, above, at)
    if known[at] is some(id) {
      children.push(id)
      entries[id].label = entry.label
      entries[id].search_label = entry.search_label
      entries[id].position = entry.position
    } else {
      children.push(entries.size)
      entries.push(entry)
    }
  }

  children
}

pub spec fn Hierarchy.takes_children(self, parent: Id?) -> Bool {
  if parent is some(id) { @has(id) and @entries[id].has_loaded }
}

// Whether a node has this one's key and kind.
pub spec fn Entry.is_same_as(self, node: Description) -> Bool {
  @key == node.key and (@load is :leaf) == not node.is_branch
}

pub spec fn is_merged(
  before: Hierarchy,
  after: Hierarchy,
  parent: Id?,
  nodes: [Description],
) -> Bool {
  changes_only_below(before, after, parent)
    and after.children_of(parent).size == nodes.size
    and (every at, node in nodes {
      after.entries[after.children_of(parent)[at]].is_made_from(node, parent)
    })
    and every id, entry in before.entries {
      if before.has(id) and entry.parent == parent {
        after.has(id) == any node in nodes { entry.is_same_as(node) }
      }
    }
}

// Whether a change did no more than add, drop, rename and reorder one parent's children. What's
// below a child that's dropped goes with it.
pub spec fn changes_only_below(before: Hierarchy, after: Hierarchy, parent: Id?) -> Bool {
  extends(before.entries, after.entries)
    and before.takes_children(parent)
    and after.takes_children(parent)
    and after.folding == before.folding
    and after.next_number == before.next_number
    and identical(after.wanted, before.wanted)
    and (parent is none or after.roots == before.roots)
    and (every id in before.entries.size..after.entries.size {
      after.entries[id].is_new_in(parent)
    })
    and every id, entry in before.entries {
      now = after.entries[id]
      if now.load is :gone {
        entry.load is :gone or entry.parent == parent or is_gone_in(after.entries, entry.parent)
      } else {
        now.load == entry.load
          and now.has_loaded == entry.has_loaded
          and now.asks_again == entry.asks_again
          and (parent == id or now.children == entry.children)
          and (entry.parent == parent or now.label == entry.label)
      }
    }
}

spec fn Entry.is_new_in(self, parent: Id?) -> Bool {
  @parent == parent
    and @load is :unloaded | :leaf
    and not @has_loaded
    and not @asks_again
    and @children.is_empty()
}

spec fn is_gone_in(entries: [Entry], node: Id?) -> Bool {
  node is some(id) and id < entries.size and entries[id].load is :gone
}

pub spec fn lists_dropped(ids: [Id], before: [Entry], after: [Entry]) -> Bool {
  (every id in ids { is_gone_in(after, id) }) and every id, entry in before {
    if is_gone_in(after, id) { entry.load is :gone or ids.has(id) }
  }
}

spec fn only_drops(before: [Entry], after: [Entry]) -> Bool {
  after.size == before.size and every id, entry in before {
    identical(after[id], entry)
      or identical(after[id], Entry { ..entry, load: :gone, children: [] })
  }
}

// Whether the first few nodes have been given the entries `placed`, and nothing else has changed.
spec fn has_placed(
  before: [Entry],
  after: [Entry],
  parent: Id?,
  nodes: [Description],
  known: [Id?],
  placed: [Id],
) -> Bool {
  before.size <= after.size
    and placed.size <= nodes.size
    and known.size == nodes.size
    and are_children(after, placed, parent)
    and (every at, id in placed {
      after[id].is_made_from(nodes[at], parent)
        and after[id].search_label == text_search.fold(after[id].label)
        and if known[at] is none { id >= before.size } else { known[at] == id }
    })
    and every id, entry in after {
      if id >= before.size {
        placed.get(entry.position) == id
          and entry.is_new_in(parent)
          and entry.path == path_at(before, parent) + [entry.key]
      } else {
        identical(entry, before[id])
          or (placed.get(entry.position) == id and identical(entry, Entry {
            ..before[id],
            label: entry.label,
            search_label: entry.search_label,
            position: entry.position,
          }))
      }
    }
}

pub proof fn first_load_drops_nothing(before: Hierarchy, after: Hierarchy, parent: Id?, id: Id) {
  require changes_only_below(before, after, parent) and before.children_of(parent).is_empty()
  claim if before.has(id) { after.has(id) }
  decreases id

  if before.parent_of(id) is some(upper) { first_load_drops_nothing(before, after, parent, upper) }
}
