// Revealing a path whose branches may not be loaded yet.

part of treeview

pub type RevealOutcome =
  | found
  // The path is empty, one of its keys isn't there, a leaf is in its way, or the branch that the
  // reveal was waiting at is gone.
  | missing
  | load_failed
  | canceled

type Reveal = idle | waiting(Wait) | ended(RevealOutcome)

// Where a reveal has stopped until a branch's children arrive.
type Wait {
  branch: Id,
  // The keys of the path below that branch.
  rest: List<Text>,
  // Whether an older request has to be answered before the one that the reveal waits for. This is
  // settled when the wait begins, so that later refreshes don't prolong it.
  is_behind_older: Bool,
}

// Opens the branches on the way to a path, and makes its row the active one. At each branch that
// isn't loaded it makes one request, and goes on when that's delivered. It also waits at a branch
// that has a refresh due, if the next key isn't there or is a leaf's and the path goes further. The
// marker follows it down, and stays on the deepest node that was found. At each branch it waits
// only for the loads that were due when it got there.
//
// It first clears the filter, which could hide the path. A key, a selection, a close, a collapse or
// a new filter cancels it, so that a slow load can't take the marker away from the user.
pub fn TreeView.reveal_path(edit self, path: [Text]) {
  claim @filter_text() is none and @has_opened_only_above(path, old @outline.opened)
  claim @has_followed(path, old @outline.tree.wanted.items())

  @clear_filter()
  @reveal_below(none, path, is_behind_older: false)
}

pub fn TreeView.is_revealing(self) -> Bool { @revealing is :waiting(_) }

// Returns how the latest reveal ended, or none if it's still waiting or there hasn't been one.
pub fn TreeView.reveal_outcome(self) -> RevealOutcome? {
  if @revealing is :ended(outcome) { outcome } else { none }
}

// Follows a path from a branch, or from the top level if there's no start, until the reveal ends or
// has to wait. It has had an answer at `start` already, so it waits there again only if it was
// behind an older request.
fn TreeView.reveal_below(edit self, start: Id?, path: [Text], is_behind_older: Bool) {
  require @filter_text() is none
  require if start is some(id) { @outline.nearest_shown(id) == id and @outline.is_opened(id) }
  spec target = path_at(old @outline.tree.entries, start) + path

  claim @has_followed(target, old @outline.tree.wanted.items())
  claim @has_opened_only_above(target, old @outline.opened)
  claim filter_shields(old @outline, @outline) and hides_nothing(old @outline, @outline)
  claim only_queues(old @outline.tree, @outline.tree) and identical(@values, old @values)
  claim if start is some(first) and @revealing is :waiting(wait) {
    first < wait.branch
      or (first == wait.branch
        and is_behind_older
        and wait.is_behind_older == (old @outline.tree.entries)[first].asks_again)
  }

  var parent = start
  for at, key in path {
    invariant filter_shields(old @outline, @outline) and hides_nothing(old @outline, @outline)
    invariant only_queues(old @outline.tree, @outline.tree)
    invariant @outline.tree.wanted.items() == (old @outline.tree.wanted).items()
      or (parent is some(upper)
        and @outline.tree.wanted.items() == (old @outline.tree.wanted).items() + [upper]
        and @outline.tree.is_loading(upper)
        and not @outline.tree.entries[upper].has_loaded
        and at < path.size)
    invariant path_at(@outline.tree.entries, parent) + path[at..] == target
    invariant @has_opened_only_above(target, old @outline.opened)
    invariant if at == 0 {
      parent == start
    } else {
      parent is some(upper) and if start is some(first) { first < upper }
    }

    invariant if parent is some(upper) { @outline.is_shown(upper) and @outline.is_opened(upper) }

    child = @outline.tree.find_child(parent, key)
    is_last = at == path.size - 1
    has_way_on = child is some(next) and (is_last or @outline.tree.entries[next].load is not :leaf)
    may_wait = at > 0 or is_behind_older
    if not has_way_on and may_wait and parent is some(upper) and @outline.tree.is_loading(upper) {
      return @revealing.begin_wait(@outline.tree, upper, path[at..])
    }

    id = child else return @revealing.end(:missing)
    @marker = id
    if is_last { return @revealing.end(:found) }
    if not has_way_on { return @revealing.end(:missing) }  // A leaf is in the way.
    @outline.open(id)
    parent = id
  }

  @revealing.end(:missing)  // The path is empty.
}

fn Reveal.begin_wait(edit self, tree: Hierarchy, branch: Id, rest: [Text]) {
  self =
    :waiting(Wait { branch, rest: copy rest, is_behind_older: tree.entries[branch].asks_again })
}

fn Reveal.end(edit self, outcome: RevealOutcome) { self = :ended(outcome) }

fn Reveal.wait_at(self, id: Id) -> Wait? {
  if self is :waiting(wait) and wait.branch == id { wait } else { none }
}

// If the reveal is waiting at this branch, returns its wait for `resume_reveal`, and leaves it idle
// until then. A reveal may only be waiting at a branch that's loading, and in between, the branch's
// load ends and its children are merged.
fn Reveal.pause_at(edit self, id: Id) -> Wait? {
  wait = try @wait_at(id)
  self = :idle
  wait
}

// Goes on from the branch whose children have just arrived.
fn TreeView.resume_reveal(edit self, wait: Wait) {
  @reveal_below(wait.branch, wait.rest, wait.is_behind_older)
}

// A reveal fails with the load that it waits for, and outlasts the failure of an older one.
fn Reveal.take_failure(edit self, id: Id) {
  wait = @wait_at(id) else return
  if not wait.is_behind_older { return @end(:load_failed) }
  self = :waiting(Wait { ..wait, is_behind_older: false })
}

fn Reveal.end_if_branch_is_gone(edit self, tree: Hierarchy) {
  if self is :waiting(wait) and not tree.has(wait.branch) { @end(:missing) }
}

fn Reveal.cancel(edit self) {
  if self is :waiting(_) { @end(:canceled) }
}

// The whole path of a reveal that's waiting.
spec fn TreeView.reveal_target(self) -> [Text] {
  if @revealing is :waiting(wait) {
    path_at(@outline.tree.entries, wait.branch) + wait.rest
  } else {
    []
  }
}

pub spec fn TreeView.reveal_waits_at(self, id: NodeId) -> Bool {
  @revealing is :waiting(wait) and wait.branch == id.index
}

// How many more of a branch's answers the reveal may wait for. A child comes after its parent, so
// the reveal has left behind any branch that's before the one that it waits at.
pub spec fn TreeView.answers_left(self, id: NodeId) -> Int {
  if @revealing is :waiting(wait) and wait.branch <= id.index {
    if wait.branch == id.index and not wait.is_behind_older { 1 } else { 2 }
  } else {
    0
  }
}

// Whether a node is on the way down to the path `target`, and isn't its end.
pub spec fn TreeView.is_above(self, id: NodeId, target: [Text]) -> Bool {
  @outline.tree.entries.get(id.index) is some(entry)
    and entry.path.size < target.size
    and entry.path == target[..entry.path.size]
}

// Whether the branches that were open still are, and any others that are open are on the way down
// to `target`.
spec fn TreeView.has_opened_only_above(self, target: [Text], before: Set<Id>) -> Bool {
  every id: Id {
    if before.has(id) {
      @outline.opened.has(id)
    } else if @outline.opened.has(id) {
      @is_above(@id_at(id), target)
    }
  }
}

// Whether a step of a reveal has kept to its path. The only load that it may have asked for is the
// one that it now waits for, and if it has found the path, the marker is there.
spec fn TreeView.has_followed(self, target: [Text], before: [Id]) -> Bool {
  asked = @outline.tree.wanted.items()
  match @revealing {
    :waiting(wait) => @reveal_target() == target
      and @is_above(@id_at(wait.branch), target)
      and (asked == before or asked == before + [wait.branch])
    :ended(:found) => asked == before and path_at(@outline.tree.entries, @marker) == target
    :ended(:missing) => asked == before
    :idle | :ended(:load_failed) | :ended(:canceled) => false
  }
}
