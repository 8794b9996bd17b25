// Asking the caller for children, and taking its answers.

part of treeview

// Asks for the children of one branch. Answer it with `deliver` or `report_failure`, at any time
// and in any order.
pub type Request { pub readonly id: NodeId, pub readonly path: List<Text>, number: RequestNumber }

Request is Equal

// Two siblings have this key, so a path couldn't tell them apart.
pub data DuplicateKey { key: Text }

DuplicateKey is Shown {
  fn text(self) -> Text { "two siblings have the key \"{@key}\"" }
}

// The view isn't waiting for this answer: the request has had one already, its branch is gone, or
// the view has been reset since. Another view's request is refused too, unless this view is waiting
// on an equal one. Two views that are made and used alike make equal requests, so replace a view's
// nodes by `reset`.
pub data NotRequested {}

NotRequested is Shown {
  fn text(self) -> Text { "the tree view isn't waiting for these children" }
}

// Returns the oldest request that hasn't been handed out. After any change to the view, call this
// until it returns none.
pub fn TreeView.next_request(edit self) -> Request? {
  claim result?.id.index == (old @outline.tree).first_wanted()
  claim if result is some(request) {
    @has(request.id)
      and @is_waiting_for(request)
      and not (old self).is_waiting_for(request)
      and not (old self).is_done_with(request)
  }

  claim if result is some(request) {
    @outline.tree.wanted.size < old @outline.tree.wanted.size
      and (old @outline.tree.wanted).has(request.id.index)
      and not @outline.tree.entries[request.id.index].asks_again
  } else {
    @outline.tree.wanted.size == 0
  }

  claim every id in 0..@outline.tree.entries.size {
    place_in_chain(@outline.tree, id) == place_in_chain(old @outline.tree, id)
  } by {
    outline.keeps_place_in_chain(old @outline.tree, @outline.tree, id)
  }

  (id, number) = try @outline.take_wanted()
  Request { id: @id_at(id), path: @outline.tree.path_of(id), number }
}

// Answers a request with the branch's children, in the order to show them. If it fails, nothing
// changes. So after a `DuplicateKey` the request is still waited for, and needs another answer,
// such as `report_failure`.
//
// After a refresh, a child with the same key and kind as before remains. It takes its new label and
// value, and keeps its id, whether it was opened, and all that's below it. The other old children
// are gone, with all that's below them.
pub fn TreeView.deliver(edit self, request: Request, take children: List<Node<T>>)
    fails NotRequested | DuplicateKey {
  spec id = request.id.index
  spec is_first_load = (old @outline.tree.entries).get(id)?.has_loaded != true
  spec is_awaited_by_reveal = (old self).reveal_waits_at(request.id)
  spec due = (old @outline.tree).wanted_after(id)

  // Any answer is refused whole, or else merged. Besides the requests that were due, it makes at
  // most one, and only a reveal lets it take the marker from its place.
  claim succeeds == ((old self).is_waiting_for(request) and not has_duplicate_keys(old children))
  claim if fails { identical(self, old self) } else { answers_only(old self, self, request) }
  claim if succeeds { @has_merged(old self, id, old children) }
  claim if succeeds { @has_reused(old self, id, old children) }
  claim @outline.tree.wanted.size <= due.size + 1
  claim if succeeds and not is_awaited_by_reveal { @has_kept_place(old self) }

  // A first load hides nothing. It may ask for the next link of a chain that's under the limit, but
  // not after a collapse.
  claim if is_first_load { hides_nothing(old @outline, @outline) }
  claim if succeeds and not (old self).is_revealing() {
    @outline.tree.wanted.items() == due
      or outline.has_lengthened_chain(old @outline.tree, @outline.tree, id, due)
  }

  claim if succeeds and (old self).is_collapsed() {
    @is_collapsed() and @has_started_nothing(old self, due)
  }

  // A refresh by itself opens nothing and asks for nothing.
  claim if succeeds and not is_first_load and not is_awaited_by_reveal {
    @has_started_nothing(old self, due)
  }

  // A reveal uses up one of the answers that it may wait for here, and keeps to its path.
  claim if succeeds and is_awaited_by_reveal {
    @answers_left(request.id) < (old self).answers_left(request.id)
      and @has_followed((old self).reveal_target(), due)
      and @has_opened_only_above((old self).reveal_target(), old @outline.opened)
  }

  @check_awaited(request)
  check_keys(children)
  @take_answer(request.id.index, children)
}

// Takes a branch's children, and goes on with the reveal or the chain that was waiting for them.
fn TreeView.take_answer(edit self, id: Id, take children: List<Node<T>>) {
  proved require @outline.tree.entries.get(id)?.load is some(:requested(_))
  proved require not has_duplicate_keys(children)
  claim @has_merged(old self, id, old children)

  is_first_load = not @outline.tree.entries[id].has_loaded
  paused = @revealing.pause_at(id)
  @take_children(id, children)
  spec merged = self
  if paused is some(wait) {
    @resume_reveal(wait)
  } else if is_first_load {
    @outline.continue_chain(id)
  }

  proof queuing_keeps_merge(old self, merged, self, id, old children)
}

// Ends a branch's request with these children.
fn TreeView.take_children(edit self, id: Id, take children: List<Node<T>>) {
  proved require @outline.tree.entries.get(id)?.load is some(:requested(_))
  proved require not has_duplicate_keys(children) and not @reveal_waits_at(@id_at(id))
  claim @has_merged(old self, id, old children) and @has_kept_place(old self)
  claim @has_reused(old self, id, old children) by {
    repeating_adds_nothing(old self, self, id, old children)
  }

  claim @has_started_nothing(old self, (old @outline.tree).wanted_after(id))
  claim extends(old @outline.tree.entries, @outline.tree.entries) and @resets == old @resets
  claim filter_shields(old @outline, @outline)
  claim if (old self).is_collapsed() { @is_collapsed() }
  claim if not (old @outline.tree.entries)[id].has_loaded {
    hides_nothing(old @outline, @outline)
      and place_in_chain(@outline.tree, id) == place_in_chain(old @outline.tree, id)
  }

  claim @outline.tree.next_number == old @outline.tree.next_number
  claim every other: Id {
    every number: RequestNumber {
      @outline.tree.awaits(other, number)
        == (other != id and @outline.tree.has(other) and (old @outline.tree).awaits(other, number))
    }
  }

  claim if @is_revealing() { @revealing == old @revealing }

  @outline.finish_load(id)
  spec finished = @outline.tree
  @merge(id, children)
  proof outline.first_load_keeps_place(finished, @outline.tree, id)
}

// Answers a request with the reason why the children couldn't be loaded. The branch's row shows it,
// and opening the branch again makes a new request. But a branch that's loaded already keeps its
// children, and its row shows nothing.
pub fn TreeView.report_failure(edit self, request: Request, reason: Str) fails NotRequested {
  claim succeeds == (old self).is_waiting_for(request)
  claim if fails { identical(self, old self) } else { answers_only(old self, self, request) }
  claim if succeeds {
    @has_started_nothing(old self, (old @outline.tree).wanted_after(request.id.index))
  }

  claim if succeeds and (old self).reveal_waits_at(request.id) {
    @answers_left(request.id) < (old self).answers_left(request.id)
  }

  @check_awaited(request)
  @outline.fail_load(request.id.index, reason)
  @revealing.take_failure(request.id.index)
}

// The path is compared too, since another view's request may have the same id and number.
fn TreeView.check_awaited(self, request: Request) fails NotRequested {
  claim succeeds == @is_waiting_for(request)

  if not @outline.tree.awaits(request.id.index, request.number)
      or @outline.tree.path_of(request.id.index) != request.path {
    fail NotRequested {}
  }
}

fn check_keys<T: Owned>(siblings: [Node<T>]) fails DuplicateKey {
  claim fails == has_duplicate_keys(siblings)

  var keys = Set<Str>()
  for node in siblings {
    if not keys.add(node.key) { fail DuplicateKey { key: node.key } }
  }
}

fn describe<T: Owned>(siblings: [Node<T>]) -> List<Description> {
  siblings.map(node => Description { key: node.key, label: node.label, is_branch: node.is_branch })
}

pub spec fn TreeView.is_waiting_for(self, request: Request) -> Bool {
  @outline.tree.entries.get(request.id.index) is some(entry)
    and entry.load == :requested(request.number)
    and entry.path == request.path
}

// Whether a request's number has been used, and its branch isn't waiting under that number.
pub spec fn TreeView.is_done_with(self, request: Request) -> Bool {
  request.number < @outline.tree.next_number
    and not @outline.tree.awaits(request.id.index, request.number)
}

spec fn answers_only<T: Owned>(before: TreeView<T>, after: TreeView<T>, request: Request) -> Bool {
  after.is_done_with(request) and every other: Request {
    if other.id.index != request.id.index and before.is_waiting_for(other) {
      after.is_waiting_for(other) == after.outline.tree.has(other.id.index)
    }
  }
}

// This lets proved.stet, which can't see the outline, state the chain limit's invariant.
pub spec fn TreeView.has_asked_along_chain(self, links: Int) -> Bool {
  outline.has_asked_along_chain(@outline.tree, links)
}

spec fn has_duplicate_keys<T: Owned>(siblings: [Node<T>]) -> Bool {
  not siblings.all_distinct(node => node.key)
}
