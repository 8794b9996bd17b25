// Which nodes are shown: why they include every match, why some changes hide none of them, and why
// `shown_nodes` finds them all, in order.

part of outline

// A node at the top level counts as having its parent among any nodes.
spec fn Outline.has_parent_among(self, id: Id, nodes: [Id]) -> Bool {
  if @tree.entries.get(id)?.parent is some(parent) { nodes.has(parent) }
}

// A walk that has taken in the listed children of all of its nodes has found all that's shown.
proof fn reaches_all(outline: Outline, walked: [Id], id: Id) {
  require every each in 0..outline.tree.entries.size {
    if outline.is_listed(each) and outline.has_parent_among(each, walked) { walked.has(each) }
  }

  claim if outline.is_shown(id) { walked.has(id) }
  decreases id

  if outline.tree.entries.get(id)?.parent is some(parent) { reaches_all(outline, walked, parent) }
}

pub proof fn matches_are_shown(outline: Outline, id: Id, upper: Id) {
  claim if outline.is_match(id) and outline.tree.leads_to(upper, id) { outline.is_shown(upper) }

  kept_is_shown(outline, id)
  ancestors_are_shown(outline, id, upper)
}

proof fn kept_is_shown(outline: Outline, id: Id) {
  claim if outline.search is some(search) and outline.tree.has(id) and search.filter.keeps(id) {
    outline.is_shown(id)
  }

  decreases id

  if outline.tree.entries.get(id)?.parent is some(parent) { kept_is_shown(outline, parent) }
}

proof fn ancestors_are_shown(outline: Outline, id: Id, upper: Id) {
  claim if outline.is_shown(id) and outline.tree.leads_to(upper, id) { outline.is_shown(upper) }
  decreases id

  if outline.tree.entries.get(id)?.parent is some(parent) {
    ancestors_are_shown(outline, parent, upper)
  }
}

proof fn listing_more_hides_nothing(before: Outline, after: Outline) {
  require lists_more(before, after)
  claim hides_nothing(before, after)

  prove every id: Id {
    if before.is_shown(id) { after.is_shown(id) }
  } by {
    stays_shown(before, after, id)
  }
}

spec fn lists_more(before: Outline, after: Outline) -> Bool {
  extends(before.tree.entries, after.tree.entries) and every id in 0..before.tree.entries.size {
    if before.is_listed(id) { after.is_listed(id) }
  }
}

proof fn stays_shown(before: Outline, after: Outline, id: Id) {
  require extends(before.tree.entries, after.tree.entries)
  require every each in 0..before.tree.entries.size {
    if before.is_listed(each) and after.tree.has(each) { after.is_listed(each) }
  }

  claim if before.is_shown(id) and after.tree.has(id) { after.is_shown(id) }
  decreases id

  if before.tree.entries.get(id)?.parent is some(parent) { stays_shown(before, after, parent) }
}

// Without a filter, labels don't matter. With one, a first load has no match to take away.
proof fn merging_hides_only_gone(before: Outline, after: Outline, parent: Id?) {
  require changes_only_below(before.tree, after.tree, parent)
  require before.filter_text() == after.filter_text() and opens_the_same(before, after)
  require before.search is none or before.tree.children_of(parent).is_empty()
  claim hides_only_gone(before, after)

  prove every id in 0..before.tree.entries.size {
    if before.is_listed(id) and after.tree.has(id) { after.is_listed(id) }
  } by {
    if before.search is some(earlier) and after.search is some(later) {
      filter.first_load_keeps(earlier.filter, before.tree, later.filter, after.tree, parent, id)
    }
  }

  prove every id: Id {
    if before.is_shown(id) and after.tree.has(id) { after.is_shown(id) }
  } by {
    stays_shown(before, after, id)
  }
}

pub proof fn first_shown_is_nearest(outline: Outline, id: Id, upper: Id) {
  claim if outline.tree.leads_to(upper, id) and outline.is_shown(upper) {
    outline.first_shown_from(id) is some(found)
      and outline.tree.leads_to(found, id)
      and outline.tree.leads_to(upper, found)
  }

  decreases id

  if outline.tree.entries.get(id)?.parent is some(parent) {
    first_shown_is_nearest(outline, parent, upper)
  }
}

// Without a filter, a node's ancestor at the top level is always shown.
pub proof fn has_shown_ancestor(outline: Outline, id: Id) {
  claim if outline.filter_text() is none and outline.tree.has(id) {
    outline.first_shown_from(id) is some(found) and outline.tree.leads_to(found, id)
  }

  decreases id

  if outline.tree.entries.get(id)?.parent is some(parent) { has_shown_ancestor(outline, parent) }
}

pub proof fn blank_shows_nothing(outline: Outline, id: Id) {
  claim if outline.is_blank() { not outline.is_shown(id) }
  decreases id

  if outline.tree.entries.get(id)?.parent is some(parent) { blank_shows_nothing(outline, parent) }
}

// Whether some of a parent's children were pushed, the last of them first.
spec fn has_pushed(tree: Hierarchy, before: [Id], after: [Id], parent: Id?) -> Bool {
  before.size <= after.size
    and after[..before.size] == before
    and every at in before.size..after.size {
      tree.is_child(after[at], parent)
        and every below in before.size..at { tree.is_before(after[at], after[below]) }
    }
}

// Whether the nodes of a walk are in order, and each on its stack could follow those that will be
// taken before it.
spec fn walks_in_order(tree: Hierarchy, walked: [Id], stack: [Id]) -> Bool {
  tree.is_in_order(walked) and every at, id in stack {
    (if walked.size == 0 {
      tree.parent_of(id) is none
    } else {
      tree.is_within_parent_of(walked[walked.size - 1], id)
    })
      and (every done in walked {
        if tree.parent_of(done) == tree.parent_of(id) { tree.is_before(done, id) }
      })
      and every above in at + 1..stack.size {
        tree.is_within_parent_of(stack[above], id)
          and if tree.parent_of(stack[above]) == tree.parent_of(id) {
            tree.is_before(stack[above], id)
          }
      }
  }
}

proof fn step_keeps_order(tree: Hierarchy, walked: [Id], waiting: [Id], id: Id, stack: [Id]) {
  require id < tree.entries.size and walks_in_order(tree, walked, waiting + [id])
  require has_pushed(tree, waiting, stack, id)
  require every each in walked { tree.parent_of(each) != id }
  require every each in waiting { tree.parent_of(each) != id }
  claim walks_in_order(tree, walked + [id], stack)
}
