// The active row, and the keys that move it.

part of treeview

pub type ArrowKey = up | down | left | right

// Returns the `id` of the active row, or none if there are no rows.
pub fn TreeView.active(self) -> NodeId? {
  claim result?.index
    == if @outline.is_shown(@marker) { @outline.last_in_row(@marker) } else { none }

  proof outline.blank_shows_nothing(@outline, @outline.first_shown_from(@marker) else @marker)
  @id_at(@outline.row_end(try @outline.nearest_shown(@marker)))
}

// Returns where the active row is among the rows, so that it can be scrolled into sight.
pub fn TreeView.active_position(self) -> Int? {
  chains_of(@outline, @outline.shown_nodes()).find_where(chain => chain.has(@marker))
}

// Makes a node's row the active one, as a click does. For a hidden node, that's the row of its
// nearest visible ancestor.
pub fn TreeView.select(edit self, id: NodeId) {
  claim @has(id) or identical(self, old self)

  if not @has(id) { return }
  @revealing.cancel()
  if @outline.nearest_shown(id.index) is some(shown) { @marker = shown }
}

// Up and Down move by one row, and stop at the ends. Right opens the active branch, or goes to its
// first child. Left closes it, or goes to its parent. In a chain that ends in a leaf, Left closes
// the leaf's parent.
pub fn TreeView.press(edit self, key: ArrowKey) {
  claim if key is :left
      and (old self).active() is some(id)
      and (old @outline).branch_to_close(id.index) is some(closed) {
    not @outline.is_opened(closed) and @outline.is_nearest_shown(@marker, old @marker)
  }

  @revealing.cancel()
  id = @active() else return
  match key {
    :up => @move_by(-1)
    :down => @move_by(1)
    :left => @close_or_leave(id)
    :right => @open_or_enter(id)
  }
}

fn TreeView.move_by(edit self, rows: Int) {
  shown = @outline.shown_nodes()
  chains = chains_of(@outline, shown)
  position =
    chains.find_where(chain => chain.has(@marker)) else panic("the marker is on a visible row")
  if chains.get(position + rows) is some(chain) { @select(@id_at(chain[0])) }
}

fn TreeView.close_or_leave(edit self, id: NodeId) {
  if @outline.branch_to_close(id.index) is some(open) { return @close(@id_at(open)) }
  var row_start = id.index
  while @outline.tree.folded_parent(row_start) is some(link) { row_start = link }
  if @outline.tree.entries[row_start].parent is some(parent) { @select(@id_at(parent)) }
}

fn TreeView.open_or_enter(edit self, id: NodeId) {
  match state_of(@outline, id.index) {
    :closed | :failed(_) => @open(id)
    :open => if @outline.tree.entries[id.index].children.size > 0 { @move_by(1) }
    :leaf | :loading => {}
  }
}

// Returns where the marker belongs after a change to what's shown. While there are no rows it
// stays put, so that a filter which matches nothing doesn't lose the user's place.
fn visible_marker(outline: Outline, marker: Id) -> Id {
  claim outline.is_shown(result) or outline.is_blank()
  claim if outline.is_shown(marker) { result == marker }
  claim outline.is_nearest_shown(result, marker)

  prove every upper: Id {
    if outline.tree.leads_to(upper, marker) and outline.is_shown(upper) {
      outline.first_shown_from(marker) is some(found)
        and outline.tree.leads_to(found, marker)
        and outline.tree.leads_to(upper, found)
    }
  } by {
    first_shown_is_nearest(outline, marker, upper)
  }

  outline.nearest_shown(marker) else outline.first_shown() else marker
}
