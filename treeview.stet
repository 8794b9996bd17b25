// Turns a lazily loaded hierarchy into the rows of a tree view. It does no input or output: the
// caller loads children when it's asked to, and draws the rows.

pub module

import text_search
import unicode

import ./core/guides
import ./core/hierarchy {
  Description, Hierarchy, Id, RequestNumber, extends, is_refreshed, only_queues, path_at,
}
import ./core/outline {
  Outline, filter_shields, first_shown_is_nearest, hides_nothing, hides_only_gone, opens_the_same,
  place_in_chain,
}

part filtering, loading, marker, refreshing, revealing, rows

// One of the caller's values, with what the view needs to know about it.
pub data Node<T: Owned> {
  // Names the node in a path, so it has to differ from its siblings' keys.
  key: Text,
  // What a row shows.
  label: Text,
  is_branch: Bool,
  value: T,
}

// A node that can't be opened, whose name is both its key and its label.
pub fn leaf<T: Owned>(name: Str, take value: T) -> Node<T> {
  Node { key: name, label: name, is_branch: false, value }
}

// A node whose children are asked for when it's first opened.
pub fn branch<T: Owned>(name: Str, take value: T) -> Node<T> {
  Node { key: name, label: name, is_branch: true, value }
}

// Refers to a node until it's gone or its view is reset. Use it only with the view that it came
// from.
pub type NodeId { index: Id, resets: Size }

NodeId is Equal

pub type Folding = hierarchy.Folding

pub type TreeView<T: Owned> {
  outline: Outline,
  // The caller's value for each node of the outline, or none for one that's gone.
  values: List<T?>,
  // A node of the active row.
  marker: Id = 0,
  revealing: Reveal = :idle,
  // How often the view has been reset, which tells its ids from those of the nodes it has dropped.
  resets: Size,
}
  claim @values.size == @outline.tree.entries.size
  claim every id, value in @values { (value is not none) == @outline.tree.has(id) }
  claim @outline.is_shown(@marker) or @outline.is_blank()
  // A reveal that's waiting can go on from its branch, which nothing has hidden or closed.
  claim if @revealing is :waiting(wait) {
    @outline.filter_text() is none
      and @outline.is_shown(wait.branch)
      and @outline.is_opened(wait.branch)
  }
  // It has further to go, and the answers that it waits for are due.
  claim if @revealing is :waiting(wait) {
    wait.rest.size > 0
      and @outline.tree.is_loading(wait.branch)
      and if wait.is_behind_older { @outline.tree.entries[wait.branch].asks_again }
  }
  claim every pub method except [reveal_path] {
    if @is_revealing() {
      (old self).is_revealing() and @reveal_target() == (old self).reveal_target()
    }
  }
  // Nothing prolongs a reveal's wait.
  claim every pub method except [reveal_path] {
    every id: NodeId { @answers_left(id) <= (old self).answers_left(id) }
  }
  claim every pub method except [set_filter, clear_filter, reveal_path, reset] {
    filter_shields(old @outline, @outline)
  }
  // Whichever call hides the marked node, the marker goes to its nearest visible ancestor. For a
  // merge, this rule and the next are in `has_kept_place`.
  claim every pub method except [reveal_path, reset, deliver, refresh_roots] {
    if (old @outline).is_shown(old @marker) and not @outline.is_shown(old @marker) {
      @outline.is_nearest_shown(@marker, old @marker)
    }
  }
  // Only the user or a reveal takes the marker from a node that stays visible.
  claim every pub method except [press, select, reveal_path, reset, deliver, refresh_roots] {
    if (old @outline).is_shown(old @marker)
        and @outline.is_shown(old @marker)
        and not (old self).is_revealing() {
      @marker == old @marker
    }
  }
  // A request is waited for until it's answered, and never again after that.
  claim every pub method except [deliver, report_failure, reset, refresh_roots] {
    every request: Request {
      if (old self).is_waiting_for(request) { @is_waiting_for(request) }
    }
  }
  claim every pub method {
    every request: Request {
      if (old self).is_done_with(request) { @is_done_with(request) }
    }
  }
  // An id lasts until a merge or a reset drops it, and never comes back.
  claim every pub method {
    every id: NodeId {
      (if (old self).has(id) { @has(id) or @has_dropped(id) })
        and if (old self).has_dropped(id) { @has_dropped(id) }
    }
  }
  // A node keeps its path.
  claim every pub method except [reset] {
    @resets == old @resets and extends(old @outline.tree.entries, @outline.tree.entries)
  }
  // Only a merge or a reset drops a node, or changes its label or its value.
  claim every pub method except [reset, deliver, refresh_roots] {
    identical(@values, old @values) and every id, entry in old @outline.tree.entries {
      @outline.tree.has(id) == (entry.load is not :gone)
        and @outline.tree.entries[id].label == entry.label
    }
  }

// Makes a view of these top-level nodes, all closed. `folding` says which only children share their
// parent's row: `:everything`, just those that are `:branches`, or none if it's `:off`.
pub fn TreeView.new(take roots: List<Node<T>>, folding: Folding = :everything) -> TreeView<T>
    fails DuplicateKey {
  claim fails == has_duplicate_keys(old roots)
  claim if succeeds { result.holds(none, old roots) }

  new_view(roots, folding)
}

// Starts again from these top-level nodes. It's like a new view,
// except that it refuses all earlier ids and requests, which a new view could take for its
// own. The folding stays as it was unless one is given. If it fails, nothing changes.
pub fn TreeView.reset(edit self, take roots: List<Node<T>>, folding: Folding? = none)
    fails DuplicateKey {
  claim fails == has_duplicate_keys(old roots)
  claim if fails { identical(self, old self) } else { @holds(none, old roots) }
  claim every request: Request {
    if succeeds and (old self).is_waiting_for(request) { @is_done_with(request) }
  }

  claim every id: NodeId {
    if succeeds and (old self).has(id) { @has_dropped(id) }
  }

  self = new_view(roots, folding else @outline.tree.folding, @outline.tree.next_number, @resets + 1)
}

fn new_view<T: Owned>(
  take roots: List<Node<T>>,
  folding: Folding,
  next_number: RequestNumber = 0,
  resets: Size = 0,
) -> TreeView<T> fails DuplicateKey {
  claim if succeeds { result.holds(none, old roots) }

  check_keys(roots)
  var view = TreeView<T> { outline: Outline(Hierarchy(folding, next_number)), values: [], resets }
  view.merge(none, roots)
  view
}

// Whether a branch's children, or the top level if there's no parent, are just these nodes, in
// order.
spec fn TreeView.holds(self, parent: Id?, nodes: [Node<T>]) -> Bool {
  children = @outline.tree.children_of(parent)
  children.size == nodes.size and every at, node in nodes {
    entry = @outline.tree.entries[children[at]]
    identical(@values[children[at]], some(node.value))
      and entry.path == path_at(@outline.tree.entries, parent) + [node.key]
      and entry.label == unicode.nfc(node.label)
      and (entry.load is :leaf) == not node.is_branch
  }
}

// Whether an id still refers to a node. A gone node's doesn't, and nor does one from before a
// reset: it isn't open, and `open`, `close` and `select` ignore it, since a click can land on a row
// that's about to be redrawn.
pub fn TreeView.has(self, id: NodeId) -> Bool {
  id.resets == @resets and @outline.tree.has(id.index)
}

pub spec fn TreeView.has_dropped(self, id: NodeId) -> Bool {
  id.resets < @resets or (id.resets == @resets and @outline.tree.is_gone(id.index))
}

fn TreeView.id_at(self, index: Id) -> NodeId { NodeId { index, resets: @resets } }

fn TreeView.index_of(self, id: NodeId) -> Id {
  if not @has(id) {
    panic("this id's node is gone, or it's from before a reset or from another view")
  }

  id.index
}

// Returns the value that a node was last delivered with. It panics unless the view `has` the id.
pub fn TreeView.value(self, id: NodeId) -> read T {
  claim @has(id) and identical(some(result), @values[id.index])

  @values[@index_of(id)] else panic("a node has a value until it's gone")
}

// Returns the keys from the top level down to a node. It panics unless the view `has` the id.
pub fn TreeView.path_of(self, id: NodeId) -> List<Text> {
  claim @has(id) and result == @outline.tree.entries[id.index].path

  @outline.tree.path_of(@index_of(id))
}

// Whether a branch is open, even if it's inside one that's closed.
pub fn TreeView.is_open(self, id: NodeId) -> Bool { @has(id) and @outline.is_open(id.index) }

// Opens a branch, and asks for its children if they're missing. A branch that's folded into its row
// opens too, so one call opens a whole chain. But an answer that makes the chain 32 nodes long or
// longer leaves its new link closed. On a leaf it does nothing.
pub fn TreeView.open(edit self, id: NodeId) {
  claim @has(id) or identical(self, old self)
  claim if @has(id) { @outline.has_opened(id.index) }

  if @has(id) { @outline.open_chain(id.index) }
}

// Closes a branch. The branches below its chain are as they were when it's next opened. If it hides
// the active row, the marker moves to the nearest visible ancestor. Matches of the filter stay
// visible, so a branch that has some only hides its other children.
pub fn TreeView.close(edit self, id: NodeId) {
  claim @has(id) or identical(self, old self)
  claim if @has(id) {
    not @outline.is_opened(id.index) and @outline.is_nearest_shown(@marker, old @marker)
  }

  if not @has(id) { return }
  @revealing.cancel()
  @outline.close(id.index)
  @marker = visible_marker(@outline, @marker)
}

// Closes every branch, at every depth, so that the marker goes to the top-level node that it was
// inside. What's loaded stays, and requests are still handed out and answered, but their answers
// open nothing. A reveal that's waiting is canceled.
//
// Under a filter it's like `close`: the matches stay visible, a marker that's hidden goes to the
// nearest visible ancestor, and clearing the filter restores what was open before it.
pub fn TreeView.collapse_all(edit self) {
  // The nodes and their loads are untouched, so it makes no request and loses none.
  claim identical(@outline.tree, old @outline.tree)
  claim @revealing == if (old self).is_revealing() { :ended(:canceled) } else { old @revealing }
  claim @is_collapsed()
  claim @outline.is_nearest_shown(@marker, old @marker)
  claim if @filter_text() is none {
    every id: Id { @outline.is_shown(id) == @outline.tree.roots.has(id) }
  }

  claim if @filter_text() is none and not @outline.tree.roots.is_empty() {
    @outline.tree.roots.has(@marker) and @outline.tree.leads_to(@marker, old @marker)
  } by {
    outline.has_shown_ancestor(@outline, old @marker)
  }

  @revealing.cancel()
  @outline.close_all()
  @marker = visible_marker(@outline, @marker)
}

pub spec fn TreeView.is_collapsed(self) -> Bool { @outline.is_collapsed() }
