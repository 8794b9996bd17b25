// A browser for a shop's categories. It reads a command from each line of its input, and draws the
// tree after each.
import io
import treeview { ArrowKey, DuplicateKey, Node, Part, Row, TreeView, branch, leaf }

const usage =
  "Type up, down, left, right, collapse, filter TEXT, filter, or reveal Garden/Tools/Rakes."

// The caller's own data, which each node carries.
data Category { products: Int? = none }

// Stands in for a database or a server.
fn fetch_children(path: [Text]) -> List<Node<Category>>? {
  match path.join("/") {
    "" => [group("Kitchen"), group("Garden"), group("Clearance")]
    "Kitchen" => [group("Cookware"), group("Coffee")]
    "Kitchen/Cookware" => [shelf("Pans", 41), shelf("Pots", 28), shelf("Baking tools", 17)]
    "Kitchen/Coffee" => [group("Machines")]
    "Kitchen/Coffee/Machines" => [shelf("Cafetières", 9), shelf("Espresso", 12)]
    "Garden" => [group("Tools")]
    "Garden/Tools" => [shelf("Rakes", 6), shelf("Spades", 11)]
    else => none
  }
}

fn group(name: Str) -> Node<Category> { branch(name, Category {}) }
fn shelf(name: Str, products: Int) -> Node<Category> { leaf(name, Category { products }) }

// A real program could start each load here, and answer whenever it's done.
fn answer_requests(edit view: TreeView<Category>, fetch: fn([Text]) -> List<Node<Category>>?) {
  while view.next_request() is some(request) {
    if fetch(request.path) is some(children) {
      // An answer that's refused leaves its request waiting, so report that as the failure.
      view.deliver(request, children) catch DuplicateKey(e) { view.report_failure(request, "{e}") }
    } else {
      view.report_failure(request, "not available")
    }
  }
}

fn obey(edit view: TreeView<Category>, line: Str) {
  (command, argument) = line.trim().cut(' ')
  if ArrowKey.from_name(command) is some(key) {
    view.press(key)
  } else if command == "collapse" {
    view.collapse_all()
  } else if command == "filter" {
    view.set_filter(argument else "")
  } else if command == "reveal" and argument is some(path) {
    view.reveal_path(path.split('/').map(key => copy key))
  } else {
    Console.print(usage)
  }
}

fn draw(view: TreeView<Category>) {
  for row in view.rows() {
    marker = if row.is_active { ">" } else { " " }
    guides = row.guides.map(guide => guide.drawing).join("")
    label = row.parts.map(highlighted).join(" / ")
    Console.print("{marker} {guides}{decorated(label, row, view.value(row.id))}")
  }

  Console.print("")
}

fn decorated(label: Str, row: Row, category: Category) -> Text {
  match row.state {
    :leaf => if category.products is some(count) { "{label} ({count})" } else { label }
    :closed => "▸ {label}"
    :open => "▾ {label}"
    :loading => "▾ {label}: loading"
    :failed(reason) => "▾ {label}: {reason}"
  }
}

fn highlighted(part: Part) -> Text {
  var text = copy part.label
  for span in reverse part.matches {
    text.insert(span.end, "]")
    text.insert(span.start, "[")
  }

  text
}

fn main() {
  var view = TreeView<Category>.new(fetch_children([]) else panic("the shop has a top level"))
  Console.print(usage)
  draw(view)
  io.each_stdin_line(line => {
    obey(edit view, line.utf8_lossy())
    answer_requests(edit view, fetch_children)
    draw(view)
  })
}
