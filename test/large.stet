// Takes views of a million nodes, and very deep ones, through each kind of call, and prints how
// long they take.
import treeview { Folding, Node, TreeView, branch, leaf }

data WrongAnswer { job: Text }

fn timed(job: Str, is_right: fn() -> Bool fails treeview.DuplicateKey | treeview.NotRequested) {
  start = Clock.monotonic()
  if not is_right() { fail WrongAnswer { job } }
  Console.print("  {job}: {(Clock.monotonic() - start).ms()} ms")
}

// A node's value is its level, and the last level has leaves.
fn family(level: Int, width: Size, levels: Int) -> List<Node<Int>> {
  List.filled_by(width, at => {
    if level == levels { leaf("File {at}.txt", level) } else { branch("Folder {at}", level) }
  })
}

fn open_everything(edit view: TreeView<Int>, width: Size, levels: Int) {
  loop {
    closed = view.rows().filter(row => row.state == :closed)
    if closed.is_empty() { return }
    for row in closed { view.open(row.id) }
    while view.next_request() is some(request) {
      view.deliver(request, family(view.value(request.id) + 1, width, levels))
    }
  }
}

fn try_wide(width: Size, levels: Int, nodes: Int) {
  Console.print("{nodes} nodes, {width} to a branch")
  var view = TreeView<Int>.new([branch("Top", 0)])
  timed("load and open all", () => {
    open_everything(edit view, width, levels)
    view.row_count() == nodes
  })

  timed("all rows", () => view.rows().size == nodes)
  timed("the last 50 rows", () => view.window(nodes - 50, 50).size == 50)
  timed("a key, and the active position", () => {
    view.press(:down)
    view.active_position() == 1
  })

  timed("a filter that matches everything but the top", () => {
    view.set_filter("f")
    view.row_count() == nodes
  })

  timed("a filter that matches one file in each folder", () => {
    view.set_filter("file {width - 1}.")
    view.row_count() == nodes - width.pow(levels) + width.pow(levels - 1)
  })

  timed("clear the filter", () => {
    view.clear_filter()
    view.row_count() == nodes
  })
}

fn try_deep(levels: Int, folding: Folding) {
  Console.print("a chain of {levels} nodes, folding {folding.name}")
  var view = TreeView<Int>.new(family(1, 1, levels), folding)
  timed("reveal its end", () => {
    view.reveal_path(List.filled(levels - 1, "Folder 0") + ["File 0.txt"])
    while view.next_request() is some(request) {
      view.deliver(request, family(view.value(request.id) + 1, 1, levels))
    }

    view.reveal_outcome() == :found
  })

  timed("filter for its end", () => {
    view.set_filter("file")
    view.window(view.row_count() - 1, 1).any(row => row.is_active and row.state == :leaf)
  })
}

// This takes a fraction of a second, or minutes if each call looks through the whole top level.
fn try_many_calls(width: Size) {
  Console.print("{width} top-level branches, under a filter that matches nothing")
  var view = TreeView<Int>.new(family(1, width, 2))
  for row in view.rows() { view.open(row.id) }
  view.set_filter("nothing")
  deadline = Clock.monotonic() + 20s
  timed("answer each one's request", () => {
    while view.next_request() is some(request) {
      view.deliver(request, family(2, 1, 2))
      if Clock.monotonic() > deadline { return false }
    }

    true
  })
}

fn main() {
  try_wide(1_000_000, 1, 1_000_001)
  try_wide(10, 6, 1_111_111)
  try_deep(5_000, :everything)
  try_deep(5_000, :off)
  try_many_calls(200_000)
}
