// The rows that the caller draws.

part of treeview

// `loading` and `failed` are open branches whose children haven't arrived.
pub type RowState = leaf | closed | open | loading | failed(Text)

pub data Row {
  id: NodeId,
  label: Text,
  // The top level is 0.
  depth: Size,
  state: RowState,
}

// Returns the visible rows, from top to bottom.
pub fn TreeView.rows(self) -> List<Row> {
  @outline.shown_nodes().map(id => {
    entry = @outline.tree.entries[id]
    Row {
      id: NodeId { index: id },
      label: entry.label,
      depth: entry.depth,
      state: state_of(@outline, id),
    }
  })
}

fn state_of(outline: Outline, id: Id) -> RowState {
  match outline.tree.entries[id].load {
    :leaf => :leaf
    :loading if outline.is_opened(id) => :loading
    :failed(reason) if outline.is_opened(id) => :failed(reason)
    :loaded if outline.is_opened(id) => :open
    :unloaded | :loading | :failed(_) | :loaded => :closed
  }
}
