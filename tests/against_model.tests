import random
import treeview { ArrowKey, Folding, Node, NodeId, NotRequested, Request, Row, TreeView }

import ./model { Model, ModelRow, label_of }

// Each number picks from what there is at the time: a node that has been seen, a request, some
// children, a filter or a path.
type Step =
  | press(ArrowKey)
  | open(u8)
  | close(u8)
  | select(u8)
  | deliver(u8, u8)
  | report_failure(u8)
  | answer_again(u8)
  | click_stale(u8)
  | set_filter(u8)
  | reveal_path(u8)
  | reset
  | collect_requests(Bool)

// A capital is a branch, and a small letter is a leaf.
const families: List<Text> = ["A", "B", "c", "AB", "Ba", "CbA", "ABC", "bc", ""]
const filters: List<Text> = ["", "", "a", "b", "z", "x", "y", "nothing"]
const targets: List<Text> = ["", "a", "ab", "bb", "aab", "bac", "aba", "abab", "baaba", "cc"]

type Pair {
  view: TreeView<Text>,
  model: Model,
  seen: Map<Text, NodeId> = Map(),
  // While this is false, requests are left in the view's queue.
  is_collecting: Bool = true,
  unanswered: List<Request> = [],
  // Those that were answered, or made before a reset.
  spent: List<Request> = [],
  // The ids that were seen before a reset.
  stale: List<NodeId> = [],
}

fn nodes_of(parent: Str, family: Str) -> List<Node<Text>> {
  family.char_list().map(letter => {
    key = "{letter.lower_ascii()}"
    Node { key, label: label_of(key), is_branch: letter is 'A'..='Z', value: "{parent}{key}" }
  })
}

fn roots() -> List<Node<Text>> { nodes_of("", "ABc") }

fn new_model(folding: Folding) -> Model {
  var model = Model { folding, leaves: Set.of(["c"]) }
  model.deliver("", roots().map(root => root.value))
  model
}

fn Pair.new(folding: Folding) -> Pair {
  var pair = Pair { view: TreeView<Text>.new(roots(), folding), model: new_model(folding) }
  pair.compare()
  pair
}

fn Pair.apply(edit self, step: Step) {
  match step {
    :press(key) => {
      @view.press(key)
      @model.press(key)
    }
    :open(pick) => {
      @view.open(@seen.value_at(pick % @seen.size))
      @model.open_chain(@seen.key_at(pick % @seen.size))
    }
    :close(pick) => {
      @view.close(@seen.value_at(pick % @seen.size))
      @model.close(@seen.key_at(pick % @seen.size))
    }
    :select(pick) => {
      @view.select(@seen.value_at(pick % @seen.size))
      @model.select(@seen.key_at(pick % @seen.size))
    }
    :deliver(pick, family) => if @take_request(pick) is some(request) {
      parent = request.path.join("")
      nodes = nodes_of(parent, families[family % families.size])
      @view.deliver(request, nodes)
      @model.leaves.extend(nodes.filter(node => not node.is_branch).map(node => node.value))
      @model.deliver(parent, nodes.map(node => node.value))
    }
    :report_failure(pick) => if @take_request(pick) is some(request) {
      @view.report_failure(request, "no")
      @model.report_failure(request.path.join(""))
    }
    :answer_again(pick) => if not @spent.is_empty() {
      request = @spent[pick % @spent.size]
      expect @view.deliver(request, nodes_of("stale", "c")) fails NotRequested {}
      expect @view.report_failure(request, "stale") fails NotRequested {}
    }
    :click_stale(pick) => if not @stale.is_empty() {
      id = @stale[pick / 3 % @stale.size]
      match pick % 3 {
        0 => @view.open(id)
        1 => @view.close(id)
        else => @view.select(id)
      }
    }
    :set_filter(pick) => {
      @view.set_filter(filters[pick % filters.size])
      @model.set_filter(filters[pick % filters.size])
    }
    :reveal_path(pick) => {
      target = targets[pick % targets.size]
      @view.reveal_path(target.char_list().map(key => "{key}"))
      @model.reveal_path(target)
    }
    :collect_requests(is_collecting) => @is_collecting = is_collecting
    :reset => {
      @view.reset(roots())
      @model = new_model(@model.folding)
      @stale.append(@seen.values())
      @seen.clear()
      @spent.append(replace(edit @unanswered, []))
    }
  }

  @compare()
}

// Whether a user can see that a key has nowhere to go. Anywhere else, it has to do something.
fn is_dead_end(rows: [Row], key: ArrowKey) -> Bool {
  at = rows.find_where(row => row.is_active) else return true
  match key {
    :up => at == 0
    :down => at == rows.size - 1
    :left => rows[at].depth == 0
    :right =>
      rows[at].state is :leaf | :loading | :open and rows.get(at + 1)?.depth != rows[at].depth + 1
  }
}

fn Pair.take_request(edit self, pick: u8) -> Request? {
  if @unanswered.is_empty() { return none }
  request = @unanswered.remove(pick % @unanswered.size)
  @spent.push(request)
  request
}

fn Pair.compare_requests(edit self) {
  var requested = List<Text>()
  while @view.next_request() is some(request) {
    requested.push(request.path.join(""))
    @unanswered.push(request)
  }

  expect requested == replace(edit @model.requests, [])
}

fn Pair.compare(edit self) {
  @model.settle()
  if @is_collecting { @compare_requests() }
  expect @view.reveal_outcome() == @model.outcome
  expect @view.is_revealing() == (@model.target is not none)

  rows = @view.rows()
  expect @model.rows() == rows.map(row => ModelRow {
    nodes: row.parts.map(part => copy @view.value(part.id)),
    guides: row.guides,
    state: row.state,
    is_active: row.is_active,
  })

  expect @view.row_count() == rows.size
  for first in 0..=rows.size + 1 {
    count = (first + @spent.size) % 4
    expect @view.window(first, count) == rows[min(first, rows.size)..].first_items(count)
  }

  for key in ArrowKey.all {
    var pressed = copy @view
    pressed.press(key)
    expect pressed.rows() != rows or is_dead_end(rows, key)
  }

  expect rows.count(row => row.is_active) == min(rows.size, 1)
  expect @view.active_position() == rows.find_where(row => row.is_active)
  expect @view.active() == rows.first_where(row => row.is_active)?.id
  for row in rows {
    expect row.depth == row.guides.size and row.id == row.parts.last()?.id
    for part in row.parts { @seen[@view.value(part.id)] = part.id }
  }

  for node, id in @seen {
    expect @view.path_of(id).join("") == node and @view.is_open(id) == @model.is_open(node)
    expect @view.has(id) and not @stale.has(id)
  }

  for id in @stale { expect not @view.has(id) and not @view.is_open(id) }
}

test "the view agrees with the model" (folding: Folding, steps: List<Step>) {
  var pair = Pair(folding)
  for step in steps { pair.apply(step) }
}

// Generated lists are too short to grow a deep tree, and these runs lean toward loading.
test "the view agrees with the model over long sessions" {
  var pair = Pair(each(Folding.all)), rng = random.new(each(0..20))
  collect_every = each(1, 5)
  for at in 0..400 {
    pair.is_collecting = at % collect_every == 0
    if at == 300 { pair.apply(:reset) }
    pick = u8(rng.below(256))
    if at >= 300 { pair.apply(:click_stale(pick)) }
    pair.apply(match rng.below(17) {
      0..=3 => :press(ArrowKey.all[pick % 4])
      4..=6 => :open(pick)
      7 => :close(pick)
      8 => :select(pick)
      9..=12 => :deliver(pick, u8(rng.below(256)))
      13 => :report_failure(pick)
      14 => :set_filter(pick)
      15 => :answer_again(pick)
      else => :reveal_path(pick)
    })
  }
}
