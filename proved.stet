// Laws about several calls. This file is only here for its proofs, and users can't import it.
import ./treeview { ArrowKey, DuplicateKey, Node, NodeId, NotRequested, Request, TreeView }

pub type Action =
  | press(ArrowKey)
  | open(NodeId)
  | close(NodeId)
  | collapse_all
  | select(NodeId)
  | next_request
  | deliver(Request, List<Node<Int>>)
  | report_failure(Request, Text)
  | set_filter(Text)
  | clear_filter
  | reveal_path(List<Text>)
  | refresh(List<Text>)
  | refresh_roots(List<Node<Int>>)
  | reset(List<Node<Int>>)

fn perform(edit view: TreeView<Int>, action: Action) {
  match action {
    :press(key) => view.press(key)
    :open(id) => view.open(id)
    :close(id) => view.close(id)
    :collapse_all => view.collapse_all()
    :select(id) => view.select(id)
    :next_request => _ = view.next_request()
    :deliver(request, children) => view.deliver(request, children) catch _ {}
    :report_failure(request, reason) => view.report_failure(request, reason) catch _ {}
    :set_filter(text) => view.set_filter(text)
    :clear_filter => view.clear_filter()
    :reveal_path(path) => view.reveal_path(path)
    :refresh(path) => view.refresh(path)
    :refresh_roots(roots) => view.refresh_roots(roots) catch _ {}
    :reset(roots) => view.reset(roots) catch _ {}
  }
}

// At most one answer to a request is taken, whatever else is done. Returns how many were.
pub fn answer_often(edit view: TreeView<Int>, request: Request, actions: [Action]) -> Size {
  claim result <= 1

  var taken: Size = 0
  for action in actions {
    invariant taken == 0 or (taken == 1 and view.is_done_with(request))

    match action {
      :deliver(answered, children) if answered == request => {
        view.deliver(request, children) catch _ { continue }
        taken += 1
      }
      :report_failure(answered, reason) if answered == request => {
        view.report_failure(request, reason) catch _ { continue }
        taken += 1
      }
      else => perform(edit view, action)
    }
  }

  taken
}

// An answer to a request from before a reset is refused, whatever was done since.
pub fn is_refused_after_reset(
  edit view: TreeView<Int>,
  request: Request,
  roots: [Node<Int>],
  actions: [Action],
  children: [Node<Int>],
) -> Bool {
  proved require view.is_waiting_for(request)
  claim if succeeds { result }

  view.reset(copy roots)
  for action in actions {
    invariant view.is_done_with(request)

    perform(edit view, action)
  }

  view.deliver(request, copy children) catch NotRequested(_) { return true }
  false
}

// An id from before a reset refers to no node, whatever was done since.
pub fn reset_then_use(edit view: TreeView<Int>, roots: [Node<Int>], actions: [Action]) {
  claim every id: NodeId {
    if succeeds and (old view).has(id) { not view.has(id) }
  }

  view.reset(copy roots)
  for action in actions {
    invariant every id: NodeId {
      if (old view).has(id) { view.has_dropped(id) }
    }

    perform(edit view, action)
  }
}

// Nor does an id that any other action dropped. Returns whether the first action dropped it.
pub fn drop_then_use(
  edit view: TreeView<Int>,
  id: NodeId,
  first: Action,
  actions: [Action],
) -> Bool {
  proved require view.has(id)
  claim if result { not view.has(id) }

  perform(edit view, first)
  if view.has(id) { return false }
  for action in actions {
    invariant view.has_dropped(id)

    perform(edit view, action)
  }

  true
}

// Clearing the filter restores exactly the branches that were open before it, less those that are
// gone, whatever was done while it was on.
pub fn filter_then_clear(edit view: TreeView<Int>, text: Str, actions: [Action]) {
  require view.filter_text() is none
  claim every id: NodeId {
    view.is_open(id) == ((old view).is_open(id) and view.has(id))
  }

  browse_filtered(edit view, text, actions)
  if view.filter_text() is not none { view.clear_filter() }
}

// So does a reveal, apart from the branches that it opens on the way down its path.
pub fn filter_then_reveal(edit view: TreeView<Int>, text: Str, actions: [Action], path: [Text]) {
  require view.filter_text() is none
  claim view.filter_text() is none
  claim every id: NodeId {
    view.is_open(id) == ((old view).is_open(id) and view.has(id))
      or (view.is_open(id) and view.is_above(id, path))
  }

  browse_filtered(edit view, text, actions)
  view.reveal_path(path)
}

// Sets a filter, and performs the actions until one clears it or is a reveal or a reset.
fn browse_filtered(edit view: TreeView<Int>, text: Str, actions: [Action]) {
  claim every id: NodeId {
    view.is_open_without_filter(id) == ((old view).is_open_without_filter(id) and view.has(id))
  }

  view.set_filter(text)
  for action in actions {
    invariant every id: NodeId {
      if (old view).is_open_without_filter(id) {
        view.is_open_without_filter(id) or view.has_dropped(id)
      } else {
        not view.is_open_without_filter(id)
      }
    }

    if view.filter_text() is none or action is :reveal_path(_) | :reset(_) { return }
    perform(edit view, action)
  }
}

// A second collapse changes nothing.
pub fn collapse_twice(edit view: TreeView<Int>) -> ProofOnly<Bool> {
  claim result

  view.collapse_all()
  spec once = view
  view.collapse_all()
  proof_only(identical(view, once))
}

// After a collapse every branch is closed, and stays closed however the requests are answered.
pub fn collapse_then_answer(edit view: TreeView<Int>, actions: [Action]) {
  require view.filter_text() is none
  claim every id: NodeId { not view.is_open(id) }

  view.collapse_all()
  for action in actions {
    invariant view.filter_text() is none and view.is_collapsed()

    if action is :next_request | :deliver(_, _) | :report_failure(_, _) {
      perform(edit view, action)
    }
  }
}

// By itself, opening a branch leads to fewer than 32 requests, whatever their answers are. Returns
// how many there were. An answer that's none or is refused is reported as a failure.
pub fn open_then_answer(edit view: TreeView<Int>, id: NodeId, answers: [List<Node<Int>>?]) -> Size {
  require not view.is_revealing()
  claim if succeeds { result < 32 }

  // The requests from before it don't count.
  while view.next_request() is not none {}

  view.open(id)
  var requests: Size = 0
  for answer in answers {
    invariant requests < 32 and not view.is_revealing() and view.has_asked_along_chain(requests)

    request = view.next_request() else break
    requests += 1
    if answer is some(children) {
      view.deliver(request, children) catch DuplicateKey(_) { view.report_failure(request, "") }
    } else {
      view.report_failure(request, "")
    }
  }

  requests
}

// A reveal waits for at most two answers at any branch, whatever is done short of another reveal.
// Returns how many answers that branch took while the reveal was waiting there.
pub fn reveal_then_use(
  edit view: TreeView<Int>,
  path: [Text],
  branch: NodeId,
  actions: [Action],
) -> ProofOnly<Int> {
  claim result <= 2

  view.reveal_path(path)
  spec var answers = 0
  for action in actions {
    invariant answers + view.answers_left(branch) <= 2

    spec is_waiting = view.reveal_waits_at(branch)
    match action {
      :reveal_path(_) => break
      :deliver(request, children) if request.id == branch => {
        view.deliver(request, children) catch _ { continue }
        spec answers += if is_waiting { 1 } else { 0 }
      }
      :report_failure(request, reason) if request.id == branch => {
        view.report_failure(request, reason) catch _ { continue }
        spec answers += if is_waiting { 1 } else { 0 }
      }
      else => perform(edit view, action)
    }
  }

  proof_only(answers)
}

// A window is that part of the rows, cut off where they end.
pub proof fn window_is_a_slice(view: TreeView<Int>, first: Size, count: Size) {
  claim if view.rows() returns rows and view.window(first, count) returns window {
    window == rows[min(first, rows.size)..min(first + count, rows.size)]
  }
}

pub proof fn count_and_marker_agree(view: TreeView<Int>) {
  claim if view.rows() returns rows { view.row_count() == rows.size }
  claim if view.rows() returns rows {
    view.active_position() == rows.find_where(row => row.is_active)
  }

  claim if view.rows() returns rows and view.active() returns active {
    active == if rows.find_where(row => row.is_active) is some(at) { rows[at].id } else { none }
  }
}
