// Which branches are open, and so which nodes are shown.
import ./hierarchy { Description, Hierarchy, Id, Siblings }

pub type Outline { pub readonly tree: Hierarchy, pub readonly opened: Set<Id> = Set() }

pub fn Outline.new(take tree: Hierarchy) -> Outline { Outline { tree } }

pub fn Outline.is_opened(self, id: Id) -> Bool { @opened.has(id) }

// Whether a node is shown whenever its parent is.
fn Outline.is_listed(self, id: Id) -> Bool {
  parent = @tree.entries[id].parent else return true
  @is_opened(parent)
}

// Returns a node if it's shown, or else its nearest ancestor that is.
pub fn Outline.nearest_shown(self, id: Id) -> Id? {
  if id >= @tree.entries.size { return none }
  var nearest: Id? = id, at = id
  loop {
    parent = @tree.entries[at].parent
    if not @is_listed(at) { nearest = parent }
    at = parent else return nearest
  }
}

// Returns the last node in the row of one that's shown.
pub fn Outline.row_end(self, id: Id) -> Id {
  var last = id
  while @tree.folded_child(last) is some(child) and @is_listed(child) { last = child }
  last
}

// Returns the nodes that are shown, from the top of the view to the bottom.
pub fn Outline.shown_nodes(self) -> List<Id> {
  var shown = List<Id>(), stack = List<Id>()
  @push_listed(edit stack, @tree.roots)
  while stack.pop() is some(id) {
    shown.push(id)
    if @is_opened(id) { @push_listed(edit stack, @tree.entries[id].children) }
  }

  shown
}

fn Outline.push_listed(self, edit stack: List<Id>, siblings: Siblings) {
  for id in reverse siblings.start..siblings.end {
    if @is_listed(id) { stack.push(id) }
  }
}

pub fn Outline.open(edit self, id: Id) {
  if @tree.entries[id].load is :leaf { return }
  @opened.add(id)
  @tree.want_children(id)
}

// Opens a branch and the only children that are folded after it, as far as they're loaded.
pub fn Outline.open_chain(edit self, id: Id) {
  var next: Id? = id
  while next is some(link) {
    @open(link)
    next = @tree.folded_child(link)
  }
}

pub fn Outline.close(edit self, id: Id) { @opened.swap_remove(id) }

pub fn Outline.take_wanted(edit self) -> Id? { @tree.take_wanted() }

pub fn Outline.add_children(edit self, parent: Id, children: [Description]) {
  @tree.add_children(parent, children)
}

pub fn Outline.fail_load(edit self, id: Id, reason: Str) { @tree.fail_load(id, reason) }
