// The filter, which changes what's open only while it's on.

part of treeview

// Shows just the loaded nodes whose labels contain this text, ignoring case and accents, along with
// their ancestors. It loads nothing. Blank text clears the filter.
//
// Branches can still be opened and closed, but that lasts only until the text changes.
pub fn TreeView.set_filter(edit self, text: Str) {
  claim (@filter_text() else "") == unicode.nfc(unicode.trim(text))
  claim identical(@outline.opened, old @outline.opened)
  claim @outline.is_nearest_shown(@marker, old @marker)

  typed = unicode.nfc(unicode.trim(text))
  if typed.is_empty() { return @clear_filter() }
  @revealing.cancel()
  if @outline.filter_text() != typed { @outline.start_filter(typed) }
  @marker = visible_marker(@outline, @marker)
}

// Restores the branches that were open before the filter.
pub fn TreeView.clear_filter(edit self) {
  claim @filter_text() is none and identical(@outline.opened, old @outline.opened)
  claim @outline.is_nearest_shown(@marker, old @marker)

  @outline.clear_filter()
  @marker = visible_marker(@outline, @marker)
}

// Returns the filter's text without the spaces around it, or none if there's no filter.
pub fn TreeView.filter_text(self) -> Str? { @outline.filter_text() }

pub spec fn TreeView.is_open_without_filter(self, id: NodeId) -> Bool {
  @has(id) and @outline.opened.has(id.index)
}
