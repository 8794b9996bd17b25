// Laws about several calls. This file is only here for its proofs, and users can't import it.
import ./treeview { ArrowKey, Node, NodeId, Request, TreeView }

pub type Action =
  | press(ArrowKey)
  | open(NodeId)
  | close(NodeId)
  | select(NodeId)
  | next_request
  | deliver(Request, List<Node<Int>>)
  | report_failure(Request, Text)
  | set_filter(Text)

// Clearing the filter restores exactly the branches that were open before it, whatever was done
// while it was on.
pub fn filter_then_clear(edit view: TreeView<Int>, text: Str, actions: [Action]) {
  require view.filter_text() is none
  claim every id: NodeId { view.is_open(id) == (old view).is_open(id) }

  view.set_filter(text)
  for action in actions {
    invariant every id: NodeId { view.is_open_without_filter(id) == (old view).is_open(id) }

    // Blank text has cleared it already.
    if view.filter_text() is none { return }
    match action {
      :press(key) => view.press(key)
      :open(id) => view.open(id)
      :close(id) => view.close(id)
      :select(id) => view.select(id)
      :next_request => _ = view.next_request()
      :deliver(request, children) => view.deliver(request, children) catch _ { continue }
      :report_failure(request, reason) => view.report_failure(request, reason) catch _ { continue }
      :set_filter(other) => view.set_filter(other)
    }
  }

  view.clear_filter()
}
