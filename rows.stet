// The rows that the caller draws.

part of treeview

pub type Guide = guides.Guide

// `loading` and `failed` are open branches whose children haven't arrived.
pub type RowState = leaf | closed | open | loading | failed(Text)

// One node of a row.
pub data Part {
  id: NodeId,
  label: Text,
  // The bytes of the label that match the filter, for highlighting.
  matches: List<text_search.Span>,
}

pub data Row {
  // The last of the parts, which is the node that the row opens and closes. If that's a leaf, the
  // part before it is the one to close.
  id: NodeId,
  // One node, or a folded chain from its top down.
  parts: List<Part>,
  // The top level is 0.
  depth: Size,
  // One for each level of depth, from left to right.
  guides: List<Guide>,
  state: RowState,
  is_active: Bool,
}

// Returns the labels of a row's parts as one text, such as "src/main/java".
pub fn Row.label(self, separator: Str = "/") -> Text {
  @parts.map(part => part.label[..]).join(separator)
}

// Returns the visible rows, from top to bottom.
pub fn TreeView.rows(self) -> List<Row> {
  claim nodes_in(result).all_distinct(id => id) and @outline.tree.is_in_order(nodes_in(result))
  claim every id: Id { nodes_in(result).has(id) == @outline.is_shown(id) }

  // All that's in a visible branch appears if that was opened. Without a filter, nothing else does.
  claim every id, entry in @outline.tree.entries {
    is_listed = entry.load is not :gone
      and if entry.parent is some(parent) {
        nodes_in(result).has(parent) and @outline.is_opened(parent)
      } else {
        @filter_text() is none
      }

    if is_listed or @filter_text() is none { nodes_in(result).has(id) == is_listed }
  }

  claim every row in result { @owns(row) }
  claim result.is_empty() or result.count(row => row.is_active) == 1
  claim marks(result, @marker) and result.any(row => row.is_active) == @outline.is_shown(@marker)
  claim every row in result {
    if row.is_active { row.id.index == @outline.last_in_row(@marker) }
  }

  // Every loaded match appears, with all of its ancestors.
  claim every id: Id {
    every upper: Id {
      if @outline.is_match(id) and @outline.tree.leads_to(upper, id) { nodes_in(result).has(upper) }
    }
  }

  prove every id: Id {
    every upper: Id {
      if @outline.is_match(id) and @outline.tree.leads_to(upper, id) { @outline.is_shown(upper) }
    }
  } by {
    outline.matches_are_shown(@outline, id, upper)
  }

  rows = @window(0, @outline.tree.entries.size)
  proof active_rows_have_the_marker(rows, @marker)
  prove rows.is_empty() or @outline.is_shown(@marker) by {
    if rows.first() is some(row) { outline.blank_shows_nothing(@outline, row.parts[0].id.index) }
  }

  rows
}

pub fn TreeView.row_count(self) -> Size { chains_of(@outline, @outline.shown_nodes()).size }

// Returns up to `count` rows, beginning with the one at `first`. In a long view, that's much faster
// than making them all.
pub fn TreeView.window(self, first: Size, count: Size) -> List<Row> {
  claim marks(result, @marker)
  claim every row in result { not row.parts.is_empty() and @owns(row) }
  claim every row in result {
    if row.is_active { row.id.index == @outline.last_in_row(@marker) }
  }

  claim if first == 0 and count >= @outline.tree.entries.size {
    nodes_in(result) == @outline.shown_nodes()
  }

  shown = @outline.shown_nodes()
  chains = chains_of(@outline, shown)
  proof outline.rows_are_together(@outline, shown)
  start = min(first, chains.size)
  end = min(first + count, chains.size)
  row_guides = guides.guides_between(depths_of(@outline.tree, chains), start, end)
  rows = List.filled_by(end - start, at => @row_of(chains[start + at], row_guides[at]))

  prove if rows.size == chains.size { nodes_in(rows) == shown } by {
    flat_map_same(rows, row => row.parts.map(part => part.id.index), chains, chain => chain)
  }

  rows
}

fn TreeView.row_of(self, chain: [Id], row_guides: [Guide]) -> Row {
  claim result.parts.map(part => part.id.index) == chain and @owns(result)
  claim result.is_active == chain.has(@marker) and result.id.index == chain.last()

  last = chain[chain.size - 1]
  Row {
    id: @id_at(last),
    parts: chain.map(id => part_of(@outline, @id_at(id))),
    depth: row_guides.size,
    guides: copy row_guides,
    state: state_of(@outline, last),
    is_active: chain.has(@marker),
  }
}

// Splits the nodes that are shown into the nodes of each row.
fn chains_of(outline: Outline, shown: [Id]) -> List<[Id]> {
  from shown
  claim result.size <= shown.size
  claim result.flat_map(chain => chain) == shown
  claim every chain in result { chain.size > 0 }
  claim if outline.keeps_rows_together(shown) {
    every chain in result {
      every id in chain { outline.last_in_row(id) == chain[chain.size - 1] }
    }
  }

  var chains = List<[Id]>(), start: Size = 0
  for at, id in shown {
    invariant chains.size <= start <= at and (at < shown.size or start == at)
    invariant chains.flat_map(chain => chain) == shown[..start]

    invariant if outline.keeps_rows_together(shown) {
      every link in start..at {
        outline.last_in_row(shown[link]) == outline.last_in_row(shown[at])
      }
    }

    if at == shown.size - 1 or outline.row_child(id) is none {
      chains.push(shown[start..at + 1])
      start = at + 1
    }
  }

  chains
}

// Depths aren't stored, since a chain that joins or splits would change all of those below it.
fn depths_of(tree: Hierarchy, chains: [[Id]]) -> List<Size> {
  claim result.size == chains.size

  var depths = List<Size>()
  var lineage = List<Id>()  // The last nodes of the previous row and its ancestors.
  for chain in chains {
    parent = tree.entries[chain[0]].parent
    while lineage.last() is some(upper) and parent != upper { lineage.pop() }
    depths.push(lineage.size)
    lineage.push(chain[chain.size - 1])
  }

  depths
}

fn part_of(outline: Outline, id: NodeId) -> Part {
  label = outline.tree.entries[id.index].label
  Part {
    id,
    label,
    matches: if outline.filter_text() is some(text) {
      text_search.find_all(label, text)
    } else {
      []
    },
  }
}

fn state_of(outline: Outline, id: Id) -> RowState {
  entry = outline.tree.entries[id]
  if entry.has_loaded {
    return if outline.is_open(id) { :open } else { :closed }
  }

  match entry.load {
    :leaf => :leaf
    :queued | :requested(_) if outline.is_opened(id) => :loading
    :failed(reason) if outline.is_opened(id) => :failed(reason)
    :unloaded | :queued | :requested(_) | :failed(_) | :loaded | :gone => :closed
  }
}

spec fn nodes_in(rows: [Row]) -> [Id] { rows.flat_map(row => row.parts.map(part => part.id.index)) }

// Whether none of a row's ids is from before a reset.
spec fn TreeView.owns(self, row: Row) -> Bool {
  row.id.resets == @resets and every part in row.parts { part.id.resets == @resets }
}

spec fn marks(rows: [Row], marker: Id) -> Bool {
  every row in rows {
    row.is_active == row.parts.map(part => part.id.index).has(marker)
  }
}

proof fn active_rows_have_the_marker(rows: [Row], marker: Id) {
  require marks(rows, marker)
  claim rows.count(row => row.is_active) <= nodes_in(rows).count_of(marker)
  claim if nodes_in(rows).has(marker) { rows.count(row => row.is_active) >= 1 }

  if rows.size > 0 { active_rows_have_the_marker(rows[..rows.size - 1], marker) }
}
