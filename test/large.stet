// Takes views of a million nodes, and very deep ones, through each kind of call, and prints how
// long they take.
import treeview { Folding, Node, TreeView, branch, leaf }

data WrongAnswer { job: Text }
data TooSlow { job: Text }

fn timed(job: Str, is_right: fn() -> Bool fails treeview.DuplicateKey | treeview.NotRequested) {
  start = Clock.monotonic()
  if not is_right() { fail WrongAnswer { job } }
  Console.print("  {job}: {(Clock.monotonic() - start).ms()} ms")
}

// A node's value is its level, and the last level has leaves.
fn family(level: Int, width: Size, levels: Int) -> List<Node<Int>> {
  List.filled_by(width, at => {
    if level == levels { leaf("File {at}.txt", level) } else { branch("Folder {at}", level) }
  })
}

fn open_everything(edit view: TreeView<Int>, width: Size, levels: Int) {
  loop {
    closed = view.rows().filter(row => row.state == :closed)
    if closed.is_empty() { return }
    for row in closed { view.open(row.id) }
    while view.next_request() is some(request) {
      view.deliver(request, family(view.value(request.id) + 1, width, levels))
    }
  }
}

fn refresh_to(edit view: TreeView<Int>, path: [Text], take children: List<Node<Int>>) {
  view.refresh(path)
  view.deliver(view.next_request() else panic("it was refreshed"), children)
}

fn try_wide(width: Size, levels: Int, nodes: Int) {
  Console.print("{nodes} nodes, {width} to a branch")
  var view = TreeView<Int>.new([branch("Top", 0)])
  timed("load and open all", () => {
    open_everything(edit view, width, levels)
    view.row_count() == nodes
  })

  timed("all rows", () => view.rows().size == nodes)
  timed("the last 50 rows", () => view.window(nodes - 50, 50).size == 50)
  timed("a key, and the active position", () => {
    view.press(:down)
    view.active_position() == 1
  })

  timed("a filter that matches everything but the top", () => {
    view.set_filter("f")
    view.row_count() == nodes
  })

  timed("a filter that matches one file in each folder", () => {
    view.set_filter("file {width - 1}.")
    view.row_count() == nodes - width.pow(levels) + width.pow(levels - 1)
  })

  timed("clear the filter", () => {
    view.clear_filter()
    view.row_count() == nodes
  })

  timed("refresh the top's children into the opposite order", () => {
    refresh_to(edit view, ["Top"], family(1, width, levels).reversed())
    view.row_count() == nodes
  })

  timed("drop everything", () => {
    view.refresh_roots([])
    view.row_count() == 0
  })
}

fn try_deep(levels: Int, folding: Folding) {
  Console.print("a chain of {levels} nodes, folding {folding.name}")
  var view = TreeView<Int>.new(family(1, 1, levels), folding)
  timed("reveal its end", () => {
    view.reveal_path(List.filled(levels - 1, "Folder 0") + ["File 0.txt"])
    while view.next_request() is some(request) {
      view.deliver(request, family(view.value(request.id) + 1, 1, levels))
    }

    view.reveal_outcome() == :found
  })

  var collapsed = copy view
  timed("collapse it from its end", () => {
    collapsed.collapse_all()
    collapsed.rows().map(row => row.label()) == ["Folder 0"] and collapsed.active_position() == 0
  })

  var pressed = copy view
  timed("press Left on its end", () => {
    pressed.press(:left)
    parent = pressed.active() else return false
    pressed.value(parent) == levels - 1 and pressed.is_open(parent) == (folding == :off)
  })

  timed("filter for its end", () => {
    view.set_filter("file")
    view.window(view.row_count() - 1, 1).any(row => row.is_active and row.state == :leaf)
  })

  timed("drop it from under the marker", () => {
    view.refresh_roots(family(1, 1, 1))
    view.row_count() == 1 and view.active_position() == 0
  })
}

// This takes a fraction of a second, or minutes if each call looks through the whole top level.
fn timed_calls(
  job: Str,
  count: Size,
  call: fn(Size) fails treeview.DuplicateKey | treeview.NotRequested,
) {
  start = Clock.monotonic()
  for at in 0..count {
    call(at)
    if Clock.monotonic() - start > 20s { fail TooSlow { job } }
  }

  Console.print("  {job}: {(Clock.monotonic() - start).ms()} ms")
}

// Makes each call that's about one node on every node of a wide top level.
fn try_many_calls(width: Size, filter: Str, rows: Size) {
  Console.print("{width} top-level branches, with the filter \"{filter}\"")
  var view = TreeView<Int>.new(family(1, width, 2))
  ids = view.rows().map(row => row.id)
  view.set_filter(filter)
  timed_calls("open, fail, retry and deliver", width, at => {
    view.open(ids[at])
    view.report_failure(view.next_request() else panic("it was opened"), "offline")
    view.open(ids[at])
    view.deliver(view.next_request() else panic("it was opened again"), family(2, 1, 2))
  })

  timed_calls("refresh", width, at => refresh_to(edit view, ["Folder {at}"], family(2, 1, 2)))
  timed_calls("select and close", width, at => {
    view.select(ids[at])
    if view.is_open(ids[at]) { view.close(ids[at]) }
  })

  timed("count the rows", () => view.row_count() == rows)
}

// Refreshes small folders that have a million nodes below them or beside them.
fn try_small_refreshes(filter: Str, rows: Size) {
  Console.print("small refreshes among a million nodes, with the filter \"{filter}\"")
  var view = TreeView<Int>.new([branch("Top", 0)])
  last: List<Text> = ["Top", "Wide", "Folder 999999"]
  view.reveal_path(last + ["Note"])
  levels: List<List<Node<Int>>> = [[branch("Wide", 0)], family(1, 1_000_000, 2), [leaf("Note", 2)]]
  for nodes in take levels {
    view.deliver(view.next_request() else panic("it's revealed"), nodes)
  }

  view.set_filter(filter)

  timed_calls("split and join the chain above them", 200_000, at => {
    var children: List<Node<Int>> = [branch("Wide", 0)]
    if at % 2 == 0 { children.push(leaf("Extra", 0)) }
    refresh_to(edit view, ["Top"], children)
  })

  timed_calls("lose and regain a file in the last of them", 200_000, at => {
    refresh_to(edit view, last, if at % 2 == 0 { [] } else { [leaf("Note", 2)] })
  })

  timed("count the rows", () => view.row_count() == rows)
}

// The only match keeps moving between the last two branches, so the marker has to find the first
// row.
fn try_moving_match(width: Size) {
  Console.print("a match that moves at the end of {width} top-level branches")
  var view = TreeView<Int>.new(family(1, width, 2))
  for row in view.window(width - 2, 2) { view.open(row.id) }
  while view.next_request() is some(request) { view.deliver(request, []) }
  view.set_filter("file")
  timed_calls("gain and lose it 100 times", 100, at => {
    path: List<Text> = ["Folder {width - 2 + at % 2}"]
    refresh_to(edit view, path, family(2, 1, 2))
    refresh_to(edit view, path, [])
  })
}

// Collapses a wide top level whose branches are all open, and then again after opening each one.
fn try_collapsing(width: Size, filter: Str, rows: Size) {
  Console.print("collapsing {width} open branches, with the filter \"{filter}\"")
  var view = TreeView<Int>.new(family(1, width, 2), :off)
  ids = view.rows().map(row => row.id)
  view.set_filter(filter)
  for id in ids { view.open(id) }
  while view.next_request() is some(request) { view.deliver(request, family(2, 1, 2)) }
  timed_calls("collapse them all", 1, _ => view.collapse_all())
  timed("count the rows", () => view.row_count() == rows)
  timed_calls("open each and collapse", width, at => {
    view.open(ids[at])
    view.collapse_all()
  })
}

// Opens every branch of a wide top level at once, where each is a cycle.
fn try_cycles(width: Size) {
  Console.print("{width} top-level branches that are cycles")
  var view = TreeView<Int>.new(family(1, width, 2))
  timed("open them all", () => {
    for row in view.rows() { view.open(row.id) }
    for _ in 0..31 * width {
      view.deliver(view.next_request() else return false, family(1, 1, 2))
    }

    view.next_request() is none
  })
}

// Reveals a path through the last file of a folder that's refreshed before each answer.
fn try_busy_reveal(width: Size) {
  Console.print("a reveal in a busy folder of {width} files")
  var view = TreeView<Int>.new([branch("Top", 0)])
  view.press(:right)
  timed("wait for two answers", () => {
    for at in 0..2 {
      request = view.next_request() else return false
      view.refresh(["Top"])
      if at == 0 { view.reveal_path(["Top", "File {width - 1}.txt", "Inside"]) }
      view.deliver(request, family(1, width, 1))
    }

    view.reveal_outcome() == :missing and view.active_position() == width
  })
}

fn main() {
  try_wide(1_000_000, 1, 1_000_001)
  try_wide(10, 6, 1_111_111)
  try_deep(5_000, :everything)
  try_deep(5_000, :off)
  try_cycles(30_000)
  try_busy_reveal(1_000_000)
  try_many_calls(200_000, "", rows: 200_000)
  try_many_calls(200_000, "folder", rows: 200_000)
  try_many_calls(200_000, "folder 199999", rows: 1)
  try_many_calls(200_000, "nothing", rows: 0)
  try_small_refreshes("", rows: 1_000_001)
  try_small_refreshes("folder", rows: 1_000_001)
  try_small_refreshes("note", rows: 2)
  try_moving_match(1_000_000)
  try_collapsing(1_000_000, "", rows: 1_000_000)
  try_collapsing(1_000_000, "folder", rows: 1_000_000)
  try_collapsing(1_000_000, "nothing", rows: 0)
}
