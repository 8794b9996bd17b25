// A view and the model, which take the same steps and are checked after each.
import treeview { ArrowKey, Folding, Node, NodeId, NotRequested, Request, Row, TreeView }

import ./model { Model, ModelRow }
import ./without_model { check_keys_act, check_rows_agree }

// Each number picks from what there is at the time: a node that has been seen, a request, some
// children, a filter or a path.
pub type Step =
  | press(ArrowKey)
  | open(u8)
  | close(u8)
  | collapse_all
  | select(u8)
  | deliver(u8, u8)
  | report_failure(u8)
  | answer_again(u8)
  | click_stale(u8)
  | set_filter(u8)
  | reveal_path(u8)
  | refresh(u8)
  | refresh_roots(u8)
  | reset
  | collect_requests(Bool)

// A capital is a branch, and a small letter is a leaf. The first two are a branch by itself, which
// `link_step` relies on.
const families: List<Text> = ["A", "B", "c", "AB", "Ba", "CbA", "ABC", "bc", ""]

// A filter can match one of these, two or none.
const labels: List<Text> = ["Ax", "Bxy", "Cyz."]
const filters: List<Text> = ["", "", "a", "b", "z", "x", "y", "nothing"]
const targets: List<Text> = ["", "a", "ab", "bb", "aab", "bac", "aba", "abab", "baaba", "cc"]

pub type Pair {
  pub readonly view: TreeView<Text>,
  model: Model,
  // The id of each node that has been in a row and is still there, by its path.
  pub readonly seen: Map<Text, NodeId> = Map(),
  // While this is false, requests are left in the view's queue.
  pub is_collecting: Bool = true,
  unanswered: List<Request> = [],
  // Those that were answered, made before a reset, or for a branch that's gone.
  spent: List<Request> = [],
  // The ids that were seen before a reset, or whose nodes are gone.
  stale: List<NodeId> = [],
}

// A `shift` gives each key another's label.
fn nodes_of(parent: Str, family: Str, shift: Size = 0) -> List<Node<Text>> {
  family.char_list().map(letter => {
    key = "{letter.lower_ascii()}"
    label = labels[(Int(key[0] - 'a') + shift) % labels.size]
    Node { key, label, is_branch: letter is 'A'..='Z', value: "{parent}{key}" }
  })
}

fn pick_nodes(parent: Str, pick: u8) -> List<Node<Text>> {
  nodes_of(parent, families[pick % families.size], pick / families.size)
}

// A delivery that adds a link to a chain.
pub fn link_step(pick: u8) -> Step { :deliver(pick, pick % 2) }

fn roots() -> List<Node<Text>> { nodes_of("", "ABc") }

fn new_model(folding: Folding) -> Model {
  var model = Model { folding }
  model.merge("", roots())
  model
}

pub fn Pair.new(folding: Folding) -> Pair {
  var pair = Pair { view: TreeView<Text>.new(roots(), folding), model: new_model(folding) }
  pair.check()
  pair
}

pub fn Pair.apply(edit self, step: Step) {
  match step {
    :press(key) => {
      @view.press(key)
      @model.press(key)
    }
    :open(pick) => if not @seen.is_empty() {
      @view.open(@seen.value_at(pick % @seen.size))
      @model.open_chain(@seen.key_at(pick % @seen.size))
    }
    :close(pick) => if not @seen.is_empty() {
      @view.close(@seen.value_at(pick % @seen.size))
      @model.close(@seen.key_at(pick % @seen.size))
    }
    :collapse_all => {
      @view.collapse_all()
      @model.collapse_all()
    }
    :select(pick) => if not @seen.is_empty() {
      @view.select(@seen.value_at(pick % @seen.size))
      @model.select(@seen.key_at(pick % @seen.size))
    }
    :deliver(pick, family) => if @take_request(pick) is some(request) {
      parent = request.path.join("")
      nodes = pick_nodes(parent, family)
      @retire(@model.lost_children(parent, nodes))
      @view.deliver(request, nodes)
      @model.deliver(parent, nodes)
    }
    :report_failure(pick) => if @take_request(pick) is some(request) {
      @view.report_failure(request, "no")
      @model.report_failure(request.path.join(""))
    }
    :answer_again(pick) => if not @spent.is_empty() {
      request = @spent[pick % @spent.size]
      expect @view.deliver(request, nodes_of("stale", "c")) fails NotRequested {}
      expect @view.report_failure(request, "stale") fails NotRequested {}
    }
    :click_stale(pick) => if not @stale.is_empty() {
      id = @stale[pick / 3 % @stale.size]
      match pick % 3 {
        0 => @view.open(id)
        1 => @view.close(id)
        else => @view.select(id)
      }
    }
    :set_filter(pick) => {
      @view.set_filter(filters[pick % filters.size])
      @model.set_filter(filters[pick % filters.size])
    }
    :reveal_path(pick) => {
      target = targets[pick % targets.size]
      @view.reveal_path(target.char_list().map(key => "{key}"))
      @model.reveal_path(target)
    }
    :refresh(pick) => {
      // Half of these are loaded branches, and the rest are any kind of path.
      choices = if pick % 2 == 0 { @model.children.keys() } else { @seen.keys() + targets }
      node = choices[pick / 2 % choices.size]
      @view.refresh(node.char_list().map(key => "{key}"))
      @model.refresh(node)
    }
    :refresh_roots(family) => {
      nodes = pick_nodes("", family)
      @retire(@model.lost_children("", nodes))
      @view.refresh_roots(nodes)
      @model.merge("", nodes)
    }
    :collect_requests(is_collecting) => @is_collecting = is_collecting
    :reset => {
      @view.reset(roots())
      @model = new_model(@model.folding)
      @retire([""])
    }
  }

  @check()
}

// Sets aside the ids and requests of these nodes and all that's below them.
fn Pair.retire(edit self, lost: [Text]) {
  for top in lost {
    @stale.append(@seen.filter((node, _) => node.starts_with(top)).values())
    @seen.retain((node, _) => not node.starts_with(top))
    @spent.append(@unanswered.filter(request => request.path.join("").starts_with(top)))
    @unanswered.retain(request => not request.path.join("").starts_with(top))
  }
}

fn Pair.take_request(edit self, pick: u8) -> Request? {
  if @unanswered.is_empty() { return none }
  request = @unanswered.remove(pick % @unanswered.size)
  @spent.push(request)
  request
}

fn Pair.check(edit self) {
  @model.settle()
  if @is_collecting { @compare_requests() }
  rows = @view.rows()
  @compare_rows(rows)
  @compare_reveal()
  @record_ids(rows)
  @compare_ids()
  check_rows_agree(@view, rows, shift: @spent.size)
  check_keys_act(@view, rows)
}

fn Pair.compare_requests(edit self) {
  var requested = List<Text>()
  while @view.next_request() is some(request) {
    requested.push(request.path.join(""))
    @unanswered.push(request)
  }

  expect requested == replace(edit @model.requests, [])
}

fn Pair.compare_rows(self, rows: [Row]) {
  expect @model.rows() == rows.map(row => ModelRow {
    nodes: row.parts.map(part => copy @view.value(part.id)),
    guides: row.guides,
    state: row.state,
    is_active: row.is_active,
  })

  for row in rows {
    for part in row.parts { expect part.label == @model.labels[@view.value(part.id)] }
  }
}

fn Pair.compare_reveal(self) {
  expect @view.reveal_outcome() == @model.outcome
  expect @view.is_revealing() == (@model.target is not none)
}

// A node that has been seen before has to have the same id.
fn Pair.record_ids(edit self, rows: [Row]) {
  for row in rows {
    for part in row.parts {
      expect @seen.get_or_insert(@view.value(part.id), part.id) == part.id
    }
  }
}

fn Pair.compare_ids(self) {
  for node, id in @seen {
    expect @view.path_of(id).join("") == node and @view.is_open(id) == @model.is_open(node)
    expect @view.has(id) and not @stale.has(id)
  }

  for id in @stale { expect not @view.has(id) and not @view.is_open(id) }
}
