// Which branches are open, and so which nodes are shown.
import text_search

import ./filter { Filter }
import ./hierarchy {
  Description, Hierarchy, Id, RequestNumber, changes_only_below, extends, is_merged, only_queues,
}

part chain_lemmas, chains, row_lemmas, shown_lemmas

// All that a filter changes is in here, so dropping it undoes the filter.
type Search { filter: Filter, opened: Set<Id> = Set() }

pub type Outline {
  pub readonly tree: Hierarchy,
  // The branches that are open when there's no filter.
  pub readonly opened: Set<Id> = Set(),
  // Those of them that were opened along with their chains, and not one at a time by a reveal,
  // since the last `close_all`.
  opened_as_chain: Set<Id> = Set(),
  search: Search? = none,
}
  claim every id in @opened { id < @tree.entries.size }
  // The filter is never out of date.
  claim if @search is some(search) { search.filter.is_right(@tree) }

pub fn Outline.new(take tree: Hierarchy) -> Outline { Outline { tree } }

pub fn Outline.filter_text(self) -> Str? { @search?.filter.text }

// Whether a branch was opened, so that it lists all of its children.
pub fn Outline.is_opened(self, id: Id) -> Bool {
  if @search is some(search) { search.opened.has(id) } else { @opened.has(id) }
}

// Whether the filter holds a branch open, because there's a match inside it.
fn Outline.is_held_open(self, id: Id) -> Bool {
  claim if @tree.has(id) {
    result
      == (@search is some(search)
        and any child in @tree.entries[id].children { search.filter.keeps(child) })
  }

  @search is some(search) and search.filter.kept_in(id) > 0
}

pub fn Outline.is_open(self, id: Id) -> Bool { @is_opened(id) or @is_held_open(id) }

// Whether closing a branch would change what's shown. The filter may be keeping all of its
// children.
fn Outline.can_close(self, id: Id) -> Bool {
  claim if not @is_held_open(id) { result == @is_opened(id) }

  if not @is_opened(id) { return false }
  search = @search else return true
  @tree.entries[id].children.any(child => not search.filter.keeps(child)) or not @is_held_open(id)
}

// Returns the last branch of the row that ends at this node, if closing it would change what's
// shown.
pub fn Outline.branch_to_close(self, last: Id) -> Id? {
  branch = if @tree.entries[last].load is :leaf { try @tree.folded_parent(last) } else { last }
  if @can_close(branch) { branch } else { none }
}

// Whether a node is shown whenever its parent is.
pub fn Outline.is_listed(self, id: Id) -> Bool {
  if not @tree.has(id) { return false }
  if @search is some(search) and search.filter.keeps(id) { return true }
  parent = @tree.entries[id].parent else return @search is none
  @is_opened(parent)
}

pub fn Outline.has_rows(self) -> Bool {
  claim result == not @is_blank()

  if @search is some(search) { search.filter.kept_in(none) > 0 } else { not @tree.roots.is_empty() }
}

pub fn Outline.first_shown(self) -> Id? {
  claim if result is some(id) { @is_shown(id) } else { @is_blank() }

  // While there are no rows, each delivery asks this again, so it mustn't search the top level.
  if not @has_rows() { return none }
  search = @search else return @tree.roots[0]
  @tree.roots.first_where(id => search.filter.keeps(id))
}

// Returns a node if it's shown, or else its nearest ancestor that is.
pub fn Outline.nearest_shown(self, id: Id) -> Id? {
  claim terminates
  claim result == @first_shown_from(id)

  if id >= @tree.entries.size { return none }
  var nearest: Id? = id, at = id
  loop {
    invariant @first_shown_from(id) == if @is_shown(at) { nearest } else { @first_shown_from(at) }
    decreases at

    parent = @tree.entries[at].parent
    if not @is_listed(at) { nearest = parent }
    at = parent else return nearest
  }
}

// Returns the node that comes after this one in its row.
pub fn Outline.row_child(self, id: Id) -> Id? {
  claim result == @next_in_row(id)

  child = try @tree.folded_child(id)
  if @is_listed(child) { child } else { none }
}

// Returns the last node in the row that a node has whenever it's shown.
pub fn Outline.row_end(self, id: Id) -> Id {
  claim terminates
  claim result == @last_in_row(id)

  var last = id
  while @row_child(last) is some(child) {
    invariant @last_in_row(last) == @last_in_row(id)
    decreases @tree.entries.size - last

    last = child
  }

  last
}

// Returns the nodes that are shown, from the top of the view to the bottom.
pub fn Outline.shown_nodes(self) -> List<Id> {
  claim terminates
  claim result.size <= @tree.entries.size
  claim result.all_distinct(id => id) and @tree.is_in_order(result)
  claim every id in result { @is_shown(id) }
  claim every id: Id {
    if @is_shown(id) { result.has(id) }
  }

  var shown = List<Id>(), stack = List<Id>()
  @push_listed(edit stack, none)
  while stack.pop() is some(id) {
    invariant every each in shown { @is_shown(each) and @has_parent_among(each, shown) }
    invariant every each in stack { @is_shown(each) and @has_parent_among(each, shown) }
    invariant shown.all_distinct(each => each) and stack.all_distinct(each => each)
    invariant every each in stack { not shown.has(each) }
    invariant every each in 0..@tree.entries.size {
      if @is_listed(each) and @has_parent_among(each, shown) { shown.has(each) or stack.has(each) }
    }

    invariant walks_in_order(@tree, shown, stack)
    decreases @tree.entries.size - shown.size

    spec earlier = shown
    spec waiting = stack
    shown.push(id)
    proof pigeonhole_in_range(shown, each => each, 0, @tree.entries.size)
    if @is_open(id) { @push_listed(edit stack, id) }
    proof step_keeps_order(@tree, earlier, waiting, id, stack)
  }

  prove every id: Id {
    if @is_shown(id) { shown.has(id) }
  } by {
    reaches_all(self, shown, id)
  }

  shown
}

fn Outline.push_listed(self, edit stack: List<Id>, parent: Id?) {
  proved require stack.all_distinct(id => id), every id in stack { @tree.parent_of(id) != parent }
  claim stack.all_distinct(id => id)
  claim every id in stack {
    (old stack).has(id) or (@tree.is_child(id, parent) and @is_listed(id))
  }

  claim every id in old stack { stack.has(id) }
  claim has_pushed(@tree, old stack, stack, parent)
  claim every id in @tree.children_of(parent) {
    if @is_listed(id) { stack.has(id) }
  }

  siblings = @tree.children_of(parent)
  for at, id in reverse siblings {
    invariant every pushed in old stack.size..stack.size {
      @is_listed(stack[pushed]) and @tree.entries[stack[pushed]].position >= at
    }

    if @is_listed(id) { stack.push(id) }
  }
}

pub fn Outline.open(edit self, id: Id) {
  claim @is_opened(id) or @tree.entries[id].load is :leaf
  claim hides_nothing(old self, self) and @is_blank() == (old self).is_blank() by {
    listing_more_hides_nothing(old self, self)
  }

  if @tree.entries[id].load is :leaf { return }
  if edit @search is some(search) { search.opened.add(id) } else { @opened.add(id) }
  @tree.want_children(id)
}

pub fn Outline.close(edit self, id: Id) {
  if edit @search is some(search) {
    search.opened.swap_remove(id)
  } else {
    @opened.swap_remove(id)
    @opened_as_chain.swap_remove(id)
  }
}

// Under a filter, the branches from before it stay open for when it's cleared, but their chains
// stop too.
pub fn Outline.close_all(edit self) {
  if edit @search is some(search) { search.opened = Set() } else { @opened = Set() }
  @opened_as_chain = Set()
}

pub fn Outline.start_filter(edit self, text: Str) {
  @search = Search { filter: Filter(text, @tree) }
}

pub fn Outline.clear_filter(edit self) { @search = none }

pub fn Outline.take_wanted(edit self) -> (Id, RequestNumber)? {
  claim hides_nothing(old self, self) by { listing_more_hides_nothing(old self, self) }

  @tree.take_wanted()
}

pub fn Outline.refresh(edit self, path: [Text]) {
  claim hides_nothing(old self, self)

  @tree.refresh(path)
}

// Replaces a branch's children, or the top level, and returns the nodes that are gone as a result.
pub fn Outline.merge(edit self, parent: Id?, nodes: [Description]) -> List<Id> {
  proved require @tree.takes_children(parent) and nodes.all_distinct(node => node.key)
  claim is_merged(old @tree, @tree, parent, nodes)
    and hierarchy.lists_dropped(result, old @tree.entries, @tree.entries)
  claim filter_shields(old self, self) and opens_the_same(old self, self)
  claim if @search is none or (old @tree).children_of(parent).is_empty() {
    hides_only_gone(old self, self)
  } by {
    merging_hides_only_gone(old self, self, parent)
  }

  gone = @tree.merge(parent, nodes)
  if edit @search is some(search) { search.filter.catch_up(@tree, parent) }
  gone
}

pub fn Outline.finish_load(edit self, id: Id) {
  claim hides_nothing(old self, self)
  claim place_in_chain(@tree, id) == place_in_chain(old @tree, id) by {
    keeps_place_in_chain(old @tree, @tree, id)
  }

  claim every each: Id { @last_in_row(each) == (old self).last_in_row(each) } by {
    same_links_same_rows(old self, self, each)
  }

  @tree.finish_load(id)
}

pub fn Outline.fail_load(edit self, id: Id, reason: Str) {
  claim hides_nothing(old self, self)

  @tree.fail_load(id, reason)
}

// A node is shown if it and all of its ancestors are listed.
pub spec fn Outline.is_shown(self, id: Id) -> Bool {
  decreases id

  id < @tree.entries.size
    and @is_listed(id)
    and if @tree.entries[id].parent is some(parent) { @is_shown(parent) }
}

// The first node that's shown on the way from `id` up to the top level.
pub spec fn Outline.first_shown_from(self, id: Id) -> Id? {
  claim if result is some(found) { @is_shown(found) }
  decreases id

  if @is_shown(id) { return id }
  @first_shown_from(try @tree.entries.get(id)?.parent)
}

pub spec fn Outline.next_in_row(self, id: Id) -> Id? {
  claim if result is some(child) {
    id < child and @tree.has(child) and @tree.parent_of(child) == id
  }

  if id >= @tree.entries.size { return none }
  child = try @tree.folded_child(id)
  if @is_listed(child) { child } else { none }
}

pub spec fn Outline.last_in_row(self, id: Id) -> Id {
  claim if @tree.has(id) { @tree.has(result) }
  claim if @is_shown(id) { @is_shown(result) }
  decreases @tree.entries.size - id

  if @next_in_row(id) is some(child) { @last_in_row(child) } else { id }
}

// Whether there's a filter, and a loaded node's label contains its text.
pub spec fn Outline.is_match(self, id: Id) -> Bool {
  @filter_text() is some(text)
    and @tree.entries.get(id) is some(entry)
    and entry.load is not :gone
    and text_search.fold(entry.label).contains(text_search.fold(text))
}

// Whether a node is a leaf, or else is open, with its children here or on their way.
pub spec fn Outline.has_opened(self, id: Id) -> Bool {
  @tree.entries.get(id) is some(entry)
    and (entry.load is :leaf
      or (@is_opened(id) and entry.load is :queued | :requested(_) | :loaded))
}

// A change that's made under a filter keeps that filter, and leaves alone what's open without it.
pub spec fn filter_shields(before: Outline, after: Outline) -> Bool {
  after.filter_text() == before.filter_text()
    and if before.filter_text() is not none { identical(after.opened, before.opened) }
}

// Whether nothing at the top level is shown, and so nothing at all.
pub spec fn Outline.is_blank(self) -> Bool {
  every id in @tree.roots { not @is_listed(id) }
}

// Whether no branch is opened, and no chain is left to go on when its next link arrives.
pub spec fn Outline.is_collapsed(self) -> Bool {
  every id: Id { not @is_opened(id) and not @opened_as_chain.has(id) }
}

pub spec fn closes_nothing(before: Outline, after: Outline) -> Bool {
  every id: Id {
    if before.is_opened(id) { after.is_opened(id) }
  }
}

pub spec fn opens_the_same(before: Outline, after: Outline) -> Bool {
  identical(after.opened, before.opened)
    and every id: Id { after.is_opened(id) == before.is_opened(id) }
}

pub spec fn hides_only_gone(before: Outline, after: Outline) -> Bool {
  every id: Id {
    if before.is_shown(id) and after.tree.has(id) { after.is_shown(id) }
  }
}

pub spec fn hides_nothing(before: Outline, after: Outline) -> Bool {
  every id: Id {
    if before.is_shown(id) { after.is_shown(id) }
  }
}

// If anything is shown on the way from the top level down to `id`, `found` is the deepest of it.
pub spec fn Outline.is_nearest_shown(self, found: Id, id: Id) -> Bool {
  every upper: Id {
    if @tree.leads_to(upper, id) and @is_shown(upper) {
      @is_shown(found) and @tree.leads_to(found, id) and @tree.leads_to(upper, found)
    }
  }
}
