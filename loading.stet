// Asking the caller for children, and taking its answers.

part of treeview

// Asks for the children of one branch. Answer it with `deliver` or `report_failure`, at any time
// and in any order.
pub type Request { pub readonly id: NodeId, pub readonly path: List<Text>, number: RequestNumber }

Request is Equal

// Two siblings have this key, so a path couldn't tell them apart.
pub data DuplicateKey { key: Text }

DuplicateKey is Shown {
  fn text(self) -> Text { "two siblings have the key \"{@key}\"" }
}

// The view isn't waiting for this answer: the request has had one already, or the view has been
// reset since. Another view's request is refused too, unless this view is waiting on an equal one.
// Two views that are made and used alike make equal requests, so replace a view's nodes by `reset`.
pub data NotRequested {}

NotRequested is Shown {
  fn text(self) -> Text { "the tree view isn't waiting for these children" }
}

// Returns the oldest request that hasn't been handed out. After any change to the view, call this
// until it returns none.
pub fn TreeView.next_request(edit self) -> Request? {
  (id, number) = try @outline.take_wanted()
  Request { id: NodeId { index: id }, path: @outline.tree.path_of(id), number }
}

// Answers a request with the branch's children, in the order to show them. If it fails, nothing
// changes.
pub fn TreeView.deliver(edit self, request: Request, take children: List<Node<T>>)
    fails NotRequested | DuplicateKey {
  claim if fails { identical(self, old self) } else { (old self).is_waiting_for(request) }
  claim if succeeds { @holds_from(old @values.size, old children, request.path) }
  claim @outline.tree.wanted.size <= old @outline.tree.wanted.size + 1

  if not @is_waiting_for(request) { fail NotRequested {} }
  id = request.id.index
  @outline.add_children(id, describe(children))
  push_values(edit @values, children)
  @marker = visible_marker(@outline, @marker)
  if @path_waiting_on(id) is some(rest) {
    @reveal_below(id, rest)
  } else if @outline.is_opened(id) {
    @outline.open_chain(id)
  }
}

// Answers a request with the reason why the children couldn't be loaded. The branch's row shows it,
// and opening the branch again makes a new request.
pub fn TreeView.report_failure(edit self, request: Request, reason: Str) fails NotRequested {
  if not @is_waiting_for(request) { fail NotRequested {} }
  @outline.fail_load(request.id.index, reason)
  if @path_waiting_on(request.id.index) is not none { @revealing = :ended(:load_failed) }
}

// The path is compared too, since another view's request may have the same id and number.
fn TreeView.is_waiting_for(self, request: Request) -> Bool {
  @outline.tree.awaits(request.id.index, request.number) and @path_of(request.id) == request.path
}

fn describe<T: Owned>(siblings: [Node<T>]) -> List<Description> fails DuplicateKey {
  var keys = Set<Str>()
  for node in siblings {
    if not keys.add(node.key) { fail DuplicateKey { key: node.key } }
  }

  siblings.map(node => Description { key: node.key, label: node.label, is_branch: node.is_branch })
}
