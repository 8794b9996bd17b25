// Which loaded nodes a filter keeps: the matches, and their ancestors.
import text_search

import ./hierarchy { Hierarchy, Id }

part filter_lemmas

pub type Filter {
  pub readonly text: Text,
  // The text without case or accents, as in an entry's `search_label`.
  query: Text,
  // Has an item for each node that the filter has seen.
  pub readonly is_kept: List<Bool>,
  // How many of each node's children are kept. When a match is lost, this says which ancestors go
  // with it, without a search through their other children.
  kept_children: List<Size>,
  kept_roots: Size = 0,
}
  claim @query == text_search.fold(@text)
  claim @kept_children.size == @is_kept.size

pub fn Filter.new(text: Str, tree: Hierarchy) -> Filter {
  claim result.text == text and result.is_right(tree)

  var filter = Filter {
    text,
    query: text_search.fold(text),
    is_kept: List.filled(tree.entries.size, false),
    kept_children: List.filled(tree.entries.size, 0),
  }

  // Going backward reaches children before their parents.
  for id in reverse 0..tree.entries.size {
    invariant filter.text == text and filter.is_kept.size == tree.entries.size
    invariant every done in id..tree.entries.size {
      filter.has_counted(tree, done) and filter.has_judged(tree, done)
    }

    filter.kept_children[id] = filter.count_kept(tree.entries[id].children)
    filter.judge(tree, id)
  }

  filter.kept_roots = filter.count_kept(tree.roots)
  filter
}

pub fn Filter.keeps(self, id: Id) -> Bool { @is_kept[id] }

// Returns how many of a branch's children are kept. With no parent, that's the top level.
pub fn Filter.kept_in(self, parent: Id?) -> Size {
  if parent is some(id) { @kept_children[id] } else { @kept_roots }
}

// Takes in a change to one branch's children, or to the top level.
pub fn Filter.catch_up(edit self, tree: Hierarchy, parent: Id?) {
  proved require @lags_at(tree, parent)
  claim terminates
  claim @text == old @text and @is_right(tree)

  @is_kept.grow_to(tree.entries.size, false)
  @kept_children.grow_to(tree.entries.size, 0)
  children = tree.children_of(parent)
  proof one_change(old @is_kept, @is_kept, tree, 0)
  for at, child in children {
    invariant @text == old @text and @counts_all_but(tree, parent)
    invariant every id, entry in tree.entries {
      if tree.has(id) and (entry.parent != parent or entry.position < at) { @has_judged(tree, id) }
    }

    @judge(tree, child)
  }

  var next = parent, count = @count_kept(children)
  while next is some(id) {
    invariant @text == old @text and @counts_all_but(tree, next)
    invariant if next is some(upper) { tree.has(upper) }
    invariant count == kept_among(@is_kept, tree.children_of(next))
    invariant every each in 0..tree.entries.size {
      if tree.has(each) { @has_judged(tree, each) }
    }

    decreases if next is some(upper) { upper + 1 } else { 0 }

    was_kept = @is_kept[id]
    @kept_children[id] = count
    @judge(tree, id)
    if @is_kept[id] == was_kept { return }
    next = tree.entries[id].parent
    count = @kept_in(next) + if was_kept { -1 } else { 1 }
  }

  @kept_roots = count
}

fn Filter.judge(edit self, tree: Hierarchy, id: Id) {
  claim moves_one_count(old @is_kept, @is_kept, tree, id) by {
    one_change(old @is_kept, @is_kept, tree, id)
  }

  @is_kept[id] = @kept_children[id] > 0 or tree.entries[id].search_label.contains(@query)
}

fn Filter.count_kept(self, ids: [Id]) -> Size {
  claim result == kept_among(@is_kept, ids)

  ids.count(id => @is_kept[id])
}

// Whether, of the nodes that aren't gone, the filter keeps just the matches and the parents of what
// it keeps.
pub spec fn Filter.is_right(self, tree: Hierarchy) -> Bool {
  @is_kept.size == tree.entries.size
    and @kept_roots == kept_among(@is_kept, tree.roots)
    and every id in 0..tree.entries.size {
      if tree.has(id) { @has_counted(tree, id) and @has_judged(tree, id) }
    }
}

// Whether the filter is right but for a change to one parent's children.
pub spec fn Filter.lags_at(self, tree: Hierarchy, parent: Id?) -> Bool {
  @is_kept.size <= tree.entries.size
    and (if parent is some(id) {
      tree.has(id) and @kept_roots == kept_among(@is_kept, tree.roots)
    })
    and every id, entry in tree.entries {
      if id >= @is_kept.size {
        entry.parent == parent and entry.children.size == 0
      } else if tree.has(id) {
        (parent == id or @has_counted(tree, id))
          and (entry.parent == parent or @has_judged(tree, id))
      }
    }
}

spec fn Filter.counts_all_but(self, tree: Hierarchy, parent: Id?) -> Bool {
  @is_kept.size == tree.entries.size
    and (parent is none or @kept_roots == kept_among(@is_kept, tree.roots))
    and every id in 0..tree.entries.size {
      if tree.has(id) and parent != id { @has_counted(tree, id) }
    }
}

spec fn Filter.has_counted(self, tree: Hierarchy, id: Id) -> Bool {
  id < tree.entries.size
    and id < @kept_children.size
    and @kept_children[id] == kept_among(@is_kept, tree.entries[id].children)
}

spec fn Filter.has_judged(self, tree: Hierarchy, id: Id) -> Bool {
  id < tree.entries.size
    and id < @is_kept.size
    and @is_kept[id] == (@kept_children[id] > 0 or tree.entries[id].search_label.contains(@query))
}

spec fn kept_among(is_kept: [Bool], ids: [Id]) -> Int {
  opaque

  claim result >= 0 and (result > 0) == any id in ids { is_kept.get(id) == true }

  ids.count(id => is_kept.get(id) == true)
}
