// Which loaded nodes a filter keeps: the matches, and their ancestors.
import text_search

import ./hierarchy { Hierarchy, Id }

pub type Filter {
  pub readonly text: Text,
  // The text without case or accents, as in an entry's `search_label`.
  query: Text,
  // Has an item for each node that the filter has seen.
  pub readonly is_kept: List<Bool>,
  // How many of each node's children are kept. When a match is lost, this says which ancestors go
  // with it, without a search through their other children.
  kept_children: List<Size>,
  kept_roots: Size = 0,
}
  claim @query == text_search.fold(@text)
  claim @kept_children.size == @is_kept.size

pub fn Filter.new(text: Str, tree: Hierarchy) -> Filter {
  claim result.text == text and result.is_right(tree)

  var filter = Filter {
    text,
    query: text_search.fold(text),
    is_kept: List.filled(tree.entries.size, false),
    kept_children: List.filled(tree.entries.size, 0),
  }

  // Going backward reaches children before their parents.
  for id in reverse 0..tree.entries.size {
    filter.kept_children[id] = filter.count_kept(tree.entries[id].children)
    filter.judge(tree, id)
  }

  filter.kept_roots = filter.count_kept(tree.roots)
  filter
}

pub fn Filter.keeps(self, id: Id) -> Bool { @is_kept[id] }

// Returns how many of a branch's children are kept. With no parent, that's the top level.
pub fn Filter.kept_in(self, parent: Id?) -> Size {
  if parent is some(id) { @kept_children[id] } else { @kept_roots }
}

// Takes in a change to one branch's children, or to the top level.
pub fn Filter.catch_up(edit self, tree: Hierarchy, parent: Id?) {
  claim @text == old @text and @is_right(tree)

  @is_kept.grow_to(tree.entries.size, false)
  @kept_children.grow_to(tree.entries.size, 0)
  children = tree.children_of(parent)
  for child in children { @judge(tree, child) }

  var next = parent, count = @count_kept(children)
  while next is some(id) {
    was_kept = @is_kept[id]
    @kept_children[id] = count
    @judge(tree, id)
    if @is_kept[id] == was_kept { return }
    next = tree.entries[id].parent
    count = @kept_in(next) + if was_kept { -1 } else { 1 }
  }

  @kept_roots = count
}

fn Filter.judge(edit self, tree: Hierarchy, id: Id) {
  @is_kept[id] = @kept_children[id] > 0 or tree.entries[id].search_label.contains(@query)
}

fn Filter.count_kept(self, ids: [Id]) -> Size { ids.count(id => @is_kept[id]) }

// Whether the filter keeps just the matches and the parents of what it keeps.
pub spec fn Filter.is_right(self, tree: Hierarchy) -> Bool {
  @is_kept.size == tree.entries.size
    and @kept_roots == kept_among(@is_kept, tree.roots)
    and every id, entry in tree.entries {
      @kept_children[id] == kept_among(@is_kept, entry.children)
        and @is_kept[id] == (@kept_children[id] > 0 or entry.search_label.contains(@query))
    }
}

spec fn kept_among(is_kept: [Bool], ids: [Id]) -> Int { ids.count(id => is_kept.get(id) == true) }
