// A slow, plain tree view, written from SPEC.md and NOTES.md. It names a node by its path, in which
// each key is one letter, so "ab" is the child "b" of "a", and "" is above the top level.
import treeview { ArrowKey, Folding, Guide, Node, RevealOutcome, RowState }

pub data ModelRow { nodes: List<Text>, guides: List<Guide>, state: RowState, is_active: Bool }

pub data Model {
  folding: Folding,
  children: Map<Text, List<Text>> = Map(),
  leaves: Set<Text> = Set(),
  labels: Map<Text, Text> = Map(),
  loading: Set<Text> = Set(),
  // The branches that were refreshed while their requests were out.
  asks_again: Set<Text> = Set(),
  failed: Set<Text> = Set(),
  requests: List<Text> = [],
  open: Set<Text> = Set(),
  filter: Text? = none,
  open_before_filter: Set<Text> = Set(),
  // The branches that are open when there's no filter, but whose chains don't go on: a reveal only
  // passed through them, or a collapse stopped them.
  stopped: Set<Text> = Set(),
  marker: Text = "",
  target: Text? = none,
  // The branch that the reveal waits at, and how many of the answers then due are still to come.
  awaited: Text = "",
  answers_due: Int = 0,
  outcome: RevealOutcome? = none,
}

fn parent_of(node: Str) -> Text { node[..node.size - 1] }

pub fn Model.children_of(self, node: Str) -> List<Text> { @children.get(node) else [] }

fn Model.leads_to_match(self, node: Str) -> Bool {
  text = @filter else return false
  @labels[node].lower_ascii().contains(text) or @holds_match(node)
}

fn Model.holds_match(self, node: Str) -> Bool {
  @children_of(node).any(child => @leads_to_match(child))
}

pub fn Model.is_open(self, node: Str) -> Bool { @open.has(node) or @holds_match(node) }

fn Model.visible_children(self, node: Str) -> List<Text> {
  lists_all = if node.is_empty() { @filter is none } else { @open.has(node) }
  @children_of(node).filter(child => lists_all or @leads_to_match(child))
}

fn Model.joined_child(self, node: Str) -> Text? {
  children = @children_of(node)
  if children.size != 1 or @folding == :off { return none }
  if @folding == :branches and @leaves.has(children[0]) { none } else { children[0] }
}

fn Model.state(self, node: Str) -> RowState {
  if @leaves.has(node) { return :leaf }
  if not @is_open(node) { return :closed }
  if @children.has(node) { return :open }
  if @loading.has(node) { :loading } else if @failed.has(node) { :failed("no") } else { :open }
}

pub fn Model.rows(self) -> List<ModelRow> { @rows_below("", []) }

fn Model.rows_below(self, parent: Str, indent: List<Guide>) -> List<ModelRow> {
  var rows = List<ModelRow>()
  siblings = @visible_children(parent)
  for at, first in siblings {
    var nodes: List<Text> = [first], last = copy first
    while @joined_child(last) is some(child) and @visible_children(last).has(child) {
      nodes.push(child)
      last = child
    }

    var guides = copy indent, below = copy indent
    if not parent.is_empty() {
      guides.push(if at == siblings.size - 1 { :corner } else { :tee })
      below.push(if at == siblings.size - 1 { :blank } else { :line })
    }

    rows.push(ModelRow { is_active: nodes.has(@marker), nodes, guides, state: @state(last) })
    rows.append(@rows_below(last, below))
  }

  rows
}

fn Model.nearest_visible(self, node: Str) -> Text? {
  @rows().flat_map(row => row.nodes).filter(shown => node.starts_with(shown)).max_by(n => n.size)
}

pub fn Model.settle(edit self) {
  first = @rows().first()?.nodes[0] else return
  @marker = @nearest_visible(@marker) else first
}

fn Model.open_one(edit self, node: Str) {
  if @leaves.has(node) { return }
  @open.add(node)
  if not @children.has(node) and @loading.add(node) { @requests.push(node) }
  @failed.swap_remove(node)
}

pub fn Model.open_chain(edit self, node: Str) {
  @open_one(node)
  if @filter is none { @stopped.swap_remove(node) }
  if @joined_child(node) is some(child) { @open_chain(child) }
}

fn Model.end_reveal(edit self, outcome: RevealOutcome) {
  if @target.take() is not none { @outcome = outcome }
}

pub fn Model.close(edit self, node: Str) {
  @end_reveal(:canceled)
  @open.swap_remove(node)
}

pub fn Model.collapse_all(edit self) {
  @end_reveal(:canceled)
  @open = Set()
  if @filter is none {
    @marker = @marker.first_bytes(1)
  } else {
    @stopped.add_all(@open_before_filter)
  }
}

pub fn Model.select(edit self, node: Str) {
  @end_reveal(:canceled)
  if @nearest_visible(node) is some(shown) { @marker = shown }
}

fn Model.rows_after_closing(self, node: Str) -> List<ModelRow> {
  var closed = copy self
  closed.close(node)
  closed.rows()
}

pub fn Model.press(edit self, key: ArrowKey) {
  @end_reveal(:canceled)
  rows = @rows()
  at = rows.find_where(row => row.is_active) else return
  row = rows[at]
  last = row.nodes[row.nodes.size - 1]
  last_branch = row.nodes.last_where(node => not @leaves.has(node)) else last
  match key {
    :up => if at > 0 { @marker = rows[at - 1].nodes[0] }
    :down => if at + 1 < rows.size { @marker = rows[at + 1].nodes[0] }
    :left if @rows_after_closing(last_branch) != rows => @close(last_branch)
    :left => if row.nodes[0].size > 1 { @marker = parent_of(row.nodes[0]) }
    :right if row.state is :closed | :failed(_) => @open_chain(last)
    :right => if @visible_children(last).first() is some(child) { @marker = child }
  }
}

pub fn Model.set_filter(edit self, text: Str) {
  if text.is_empty() {
    if @filter.take() is not none { @open = @open_before_filter }
  } else if @filter != text {
    @end_reveal(:canceled)
    if @filter is none { @open_before_filter = @open }
    @open = Set()
    @filter = text
  }
}

pub fn Model.reveal_path(edit self, node: Str) {
  @set_filter("")
  @settle()
  @target = node
  @awaited = ""
  @outcome = none
  @walk_to(node)
}

fn Model.walk_to(edit self, target: Str) {
  for size in @awaited.size + 1..=target.size {
    node = target[..size]
    parent = parent_of(node)
    is_there = @children_of(parent).has(node)
    if @loading.has(parent) and (not is_there or (@leaves.has(node) and node != target)) {
      if @awaited != parent {
        @answers_due = if @asks_again.has(parent) { 2 } else { 1 }
      }

      @awaited = parent
      if @answers_due > 0 { return }
    }

    if not is_there { break }
    @marker = node
    if node == target { return @end_reveal(:found) }
    if not @open.has(node) { @stopped.add(node) }
    @open_one(node)
  }

  @end_reveal(:missing)
}

// Returns the reveal's path, if it's waiting for this branch.
fn Model.target_below(self, node: Str) -> Text? {
  if @awaited == node { @target } else { none }
}

// Whether an earlier link of a node's chain is closed.
fn Model.is_cut_off(self, node: Str) -> Bool {
  parent = parent_of(node)
  if parent.is_empty() or @joined_child(parent) is none { return false }
  not @is_open(parent) or @is_cut_off(parent)
}

// The nodes from the top of a node's chain down to it.
fn Model.chain_to(self, node: Str) -> List<Text> {
  parent = parent_of(node)
  if parent.is_empty() or @joined_child(parent) is none {
    [node]
  } else {
    @chain_to(parent) + [copy node]
  }
}

pub fn Model.refresh(edit self, node: Str) {
  if node.is_empty() or @requests.has(node) { return }
  if @loading.has(node) {
    @asks_again.add(node)
  } else if @children.has(node) or @failed.has(node) {
    @failed.swap_remove(node)
    @loading.add(node)
    @requests.push(node)
  }
}

fn Model.end_request(edit self, node: Str) {
  @loading.swap_remove(node)
  if @asks_again.swap_remove(node) { @refresh(node) }
}

// Returns the old children that have no node of the same key and kind. A node's value is its path.
pub fn Model.lost_children(self, parent: Str, nodes: [Node<Text>]) -> List<Text> {
  @children_of(parent).filter(child => {
    not nodes.any(node => node.value == child and node.is_branch != @leaves.has(child))
  })
}

fn Model.forget(edit self, node: Str) {
  for child in @children.swap_remove(node) else [] { @forget(child) }
  @leaves.swap_remove(node)
  @loading.swap_remove(node)
  @asks_again.swap_remove(node)
  @failed.swap_remove(node)
  @open.swap_remove(node)
  @open_before_filter.swap_remove(node)
  @stopped.swap_remove(node)
  @requests.retain(request => request != node)
  if @awaited == node { @end_reveal(:missing) }
}

pub fn Model.merge(edit self, parent: Str, nodes: [Node<Text>]) {
  if @rows().first_where(row => row.is_active)?.nodes.last() is some(last) { @marker = last }
  earlier = @children_of(parent)
  lost = @lost_children(parent, nodes)
  for child in lost { @forget(child) }
  @children[parent] = nodes.map(node => node.value)
  for node in nodes {
    @labels[node.value] = node.label
    if not node.is_branch { @leaves.add(node.value) }
  }

  if earlier.find_where(child => lost.has(child) and @marker.starts_with(child)) is some(at) {
    siblings = (earlier[at..] + earlier[..at].reversed()).filter(child => not lost.has(child))
    @marker = siblings.first_where(child => @nearest_visible(child) == child) else parent
  }

  @settle()
}

pub fn Model.deliver(edit self, node: Str, children: [Node<Text>]) {
  is_first_load = not @children.has(node)
  @merge(node, children)
  @end_request(node)
  if @target_below(node) is some(target) {
    @answers_due -= 1
    @walk_to(target)
  } else if is_first_load and @open.has(node) and not @is_cut_off(node) {
    if @joined_child(node) is some(link) and @chain_to(link).size >= 32 { return }
    if @filter is not none or not @stopped.has(node) { @open_chain(node) }
  }
}

pub fn Model.report_failure(edit self, node: Str) {
  if not @children.has(node) { @failed.add(node) }
  @end_request(node)
  if @target_below(node) is none { return }
  @answers_due -= 1
  if @answers_due == 0 { @end_reveal(:load_failed) }
}
