// Why a chain that loads by itself stops at `chain_limit`. An answer asks only for a link that's
// one place further along the chain, and under the limit. Handing out a request and taking its
// first children leave a branch in its place. `open_then_answer` in proved.stet adds those steps
// up.

part of outline

// How many nodes there are from the top of a node's chain down to it, counting both.
pub spec fn place_in_chain(tree: Hierarchy, id: Id) -> Int {
  claim result >= 1
  decreases id

  if id < tree.entries.size and tree.folded_parent(id) is some(parent) {
    place_in_chain(tree, parent) + 1
  } else {
    1
  }
}

// Whether the one request besides those that were `due` is a step further along a chain than `id`
// was, and is under the limit.
pub spec fn has_lengthened_chain(before: Hierarchy, after: Hierarchy, id: Id, due: [Id]) -> Bool {
  after.wanted.items().last() is some(link)
    and after.wanted.items() == due + [link]
    and place_in_chain(after, link) == place_in_chain(before, id) + 1
    and place_in_chain(after, link) < chain_limit
}

// Whether there's at most one request to come, for a branch that has at least this many links above
// it in its chain, and only while that number leaves room under the limit.
pub spec fn has_asked_along_chain(tree: Hierarchy, links: Int) -> Bool {
  tree.wanted.size <= 1
    and every id in tree.wanted { links < place_in_chain(tree, id) and links + 1 < chain_limit }
}

// Whether the nodes up to `last` still share their rows with the same parents.
spec fn folds_the_same(before: Hierarchy, after: Hierarchy, last: Id) -> Bool {
  last < before.entries.size
    and last < after.entries.size
    and every id in 0..=last { after.folded_parent(id) == before.folded_parent(id) }
}

pub proof fn keeps_place_in_chain(before: Hierarchy, after: Hierarchy, id: Id) {
  claim if folds_the_same(before, after, id) {
    place_in_chain(after, id) == place_in_chain(before, id)
  }

  decreases id

  if before.parent_of(id) is some(parent) { keeps_place_in_chain(before, after, parent) }
}

pub proof fn first_load_keeps_place(before: Hierarchy, after: Hierarchy, id: Id) {
  require changes_only_below(before, after, id)
  claim if before.children_of(id).is_empty() {
    place_in_chain(after, id) == place_in_chain(before, id)
  }

  prove every each: Id {
    if before.children_of(id).is_empty() and before.has(each) { after.has(each) }
  } by {
    hierarchy.first_load_drops_nothing(before, after, id, each)
  }

  // The new children come after the branch, so no node up to it folds differently.
  prove if before.children_of(id).is_empty() { folds_the_same(before, after, id) }

  keeps_place_in_chain(before, after, id)
}
