// The rows that the caller draws.

part of treeview

pub type Guide = guides.Guide

// `loading` and `failed` are open branches whose children haven't arrived.
pub type RowState = leaf | closed | open | loading | failed(Text)

pub data Row {
  id: NodeId,
  label: Text,
  // The top level is 0.
  depth: Size,
  // One for each level of depth, from left to right.
  guides: List<Guide>,
  state: RowState,
  is_active: Bool,
}

// Returns the visible rows, from top to bottom.
pub fn TreeView.rows(self) -> List<Row> { @window(0, @row_count()) }

pub fn TreeView.row_count(self) -> Size { @outline.shown_nodes().size }

// Returns up to `count` rows, beginning with the one at `first`. In a long view, that's much faster
// than making them all.
pub fn TreeView.window(self, first: Size, count: Size) -> List<Row> {
  shown = @outline.shown_nodes()
  start = min(first, shown.size)
  end = min(first + count, shown.size)
  depths = shown.map(id => @outline.tree.entries[id].depth)
  var rows = List<Row>()
  for offset, row_guides in guides.guides_between(depths, start, end) {
    id = shown[start + offset]
    rows.push(Row {
      id: NodeId { index: id },
      label: @outline.tree.entries[id].label,
      depth: depths[start + offset],
      guides: row_guides,
      state: state_of(@outline, id),
      is_active: id == @marker,
    })
  }

  rows
}

fn state_of(outline: Outline, id: Id) -> RowState {
  match outline.tree.entries[id].load {
    :leaf => :leaf
    :loading if outline.is_opened(id) => :loading
    :failed(reason) if outline.is_opened(id) => :failed(reason)
    :loaded if outline.is_opened(id) => :open
    :unloaded | :loading | :failed(_) | :loaded => :closed
  }
}
