// Which loaded nodes a filter keeps: the matches, and their ancestors.
import text_search

import ./hierarchy { Entry, Id }

pub type Filter {
  pub readonly text: Text,
  // The text without case or accents, as in an entry's `search_label`.
  query: Text,
  // Has an item for each node that the filter has seen.
  is_kept: List<Bool> = [],
}

pub fn Filter.new(text: Str, entries: [Entry]) -> Filter {
  var filter = Filter { text, query: text_search.fold(text) }
  filter.catch_up(entries)
  filter
}

pub fn Filter.keeps(self, id: Id) -> Bool { @is_kept[id] }

// Takes in the nodes that were loaded since the last call.
pub fn Filter.catch_up(edit self, entries: [Entry]) {
  for id in @is_kept.size..entries.size {
    @is_kept.push(false)
    if entries[id].search_label.contains(@query) { keep_with_ancestors(edit @is_kept, entries, id) }
  }
}

// The climb stops at a node that's already kept, so all the climbs together visit each node once.
fn keep_with_ancestors(edit is_kept: [Bool], entries: [Entry], id: Id) {
  var next: Id? = id
  while next is some(at) and not is_kept[at] {
    is_kept[at] = true
    next = entries[at].parent
  }
}
