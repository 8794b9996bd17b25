// Which loaded nodes a filter keeps: the matches, and their ancestors.
import text_search

import ./hierarchy { Hierarchy, Id }

pub type Filter {
  pub readonly text: Text,
  // The text without case or accents, as in an entry's `search_label`.
  query: Text,
  // Has an item for each node that the filter has seen.
  pub readonly is_kept: List<Bool> = [],
  pub readonly has_match: Bool = false,
}
  claim @query == text_search.fold(@text)
  claim @has_match or every kept in @is_kept { not kept }

pub fn Filter.new(text: Str, tree: Hierarchy) -> Filter {
  claim result.text == text and result.is_kept.size == tree.entries.size and result.is_sound(tree)

  var filter = Filter { text, query: text_search.fold(text) }
  filter.catch_up(tree)
  filter
}

pub fn Filter.keeps(self, id: Id) -> Bool { @is_kept[id] }

// Takes in the nodes that were loaded since the last call.
pub fn Filter.catch_up(edit self, tree: Hierarchy) {
  proved require @is_sound(tree)
  claim @text == old @text and @is_kept.size == tree.entries.size and @is_sound(tree)
  claim every id, was_kept in old @is_kept {
    if was_kept { @is_kept[id] }
  }

  for id in @is_kept.size..tree.entries.size {
    @is_kept.push(false)
    if tree.entries[id].search_label.contains(@query) {
      @has_match = true
      keep_with_ancestors(edit @is_kept, tree, id)
    }
  }
}

// The climb stops at a node that's already kept, so all the climbs together visit each node once.
fn keep_with_ancestors(edit is_kept: [Bool], tree: Hierarchy, id: Id) {
  proved require id < is_kept.size <= tree.entries.size and keeps_parents(is_kept, tree)
  claim terminates
  claim is_kept[id] and keeps_parents(is_kept, tree)
  claim every other, was_kept in old is_kept {
    if was_kept { is_kept[other] }
  }

  var next: Id? = id
  while next is some(at) and not is_kept[at] {
    invariant next == id or is_kept[id]

    invariant every child in 0..is_kept.size {
      if is_kept[child] and tree.entries[child].parent is some(parent) {
        is_kept[parent] or next == parent
      }
    }

    decreases if next is some(pending) { pending + 1 } else { 0 }

    is_kept[at] = true
    next = tree.entries[at].parent
  }
}

// Among the nodes that the filter has seen, it keeps each match and the parent of each that it
// keeps.
pub spec fn Filter.is_sound(self, tree: Hierarchy) -> Bool {
  @is_kept.size <= tree.entries.size
    and keeps_parents(@is_kept, tree)
    and every id, kept in @is_kept {
      if tree.entries[id].search_label.contains(@query) { kept }
    }
}

spec fn keeps_parents(is_kept: [Bool], tree: Hierarchy) -> Bool {
  every id, kept in is_kept {
    if kept and tree.entries.get(id)?.parent is some(parent) { is_kept[parent] }
  }
}
