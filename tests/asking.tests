// Checks that nothing is loaded that the user doesn't want, without the model and its rules. Each
// branch here has one child, which is a branch too, so a chain that should have stopped never does.
import treeview { ArrowKey, Request, TreeView, branch }

type Step = press(ArrowKey) | open(u8) | close(u8) | deliver(u8) | set_filter(u8) | reveal_path(u8)

const filters: List<Text> = ["", "a", "x"]
const targets: List<List<Text>> = [["a"], ["a", "x"], ["a", "x", "x"], ["b", "x"], ["b", "nope"]]

type Session { view: TreeView<Int>, unanswered: List<Request> = [] }

fn Session.new() -> Session {
  Session { view: TreeView<Int>.new([branch("a", 0), branch("b", 0)]) }
}

// Returns the requests that the step made.
fn Session.apply(edit self, step: Step) -> List<Request> {
  visible = @view.rows().flat_map(row => row.parts)
  match step {
    :press(key) => @view.press(key)
    :open(pick) => if not visible.is_empty() { @view.open(visible[pick % visible.size].id) }
    :close(pick) => if not visible.is_empty() { @view.close(visible[pick % visible.size].id) }
    :deliver(pick) => if not @unanswered.is_empty() {
      @view.deliver(@unanswered.remove(pick % @unanswered.size), [branch("x", 0)])
    }
    :set_filter(pick) => @view.set_filter(filters[pick % filters.size])
    :reveal_path(pick) => @view.reveal_path(targets[pick % targets.size])
  }

  var asked = List<Request>()
  while @view.next_request() is some(request) { asked.push(request) }
  @unanswered.extend(asked)
  asked
}

test "a chain only asks for a link whose row shows that it's loading" (steps: List<Step>) {
  var session = Session()
  for step in steps {
    for request in session.apply(step) {
      expect session.view.rows().any(row => row.id == request.id and row.state == :loading)
    }
  }
}

test "unless the user opens a branch, only the reveal under way asks, and only on its path" (
  steps: List<Step>,
) {
  var session = Session(), target = List<Text>()
  for step in steps {
    if step is :open(_) | :press(:right) { continue }
    if step is :reveal_path(pick) { target = targets[pick % targets.size] }
    for request in session.apply(step) {
      expect session.view.is_revealing()
      expect request.path.size < target.size and request.path == target[..request.path.size]
    }
  }
}

test "after a collapse, no answer asks for more, even if the filter changes" (steps: List<Step>) {
  var session = Session()
  for step in steps { _ = session.apply(step) }
  session.view.collapse_all()
  session.view.set_filter(each(filters))
  expect session.view.next_request() is none
  while not session.unanswered.is_empty() { expect session.apply(:deliver(0)).is_empty() }
}
