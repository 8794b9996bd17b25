import treeview { ArrowKey, Folding, Node, NodeId, Row, TreeView, branch, leaf }

// A hierarchy for tests is a list of paths, where "a/b" is a leaf and "a/c/" is an empty branch.
// Each node's value is its path.
pub fn children_in(paths: [Text], parent: [Text]) -> List<Node<Text>> {
  prefix = parent.map(key => "{key}/").join("")
  var children = List<Node<Text>>()
  for path in paths {
    rest = path.strip_prefix(prefix) else continue
    (name, below) = rest.cut('/')
    if name.is_empty() or children.any(child => child.key == name) { continue }
    value = "{prefix}{name}"
    children.push(if below is none { leaf(name, value) } else { branch(name, value) })
  }

  children
}

pub fn view_of(paths: [Text], folding: Folding = :everything) -> TreeView<Text> {
  TreeView<Text>.new(children_in(paths, []), folding)
}

// The top level is "src/ docs/ z". "src" is open with this listing, and its "lib" is open with
// "x y". "docs" isn't loaded, and the marker is on "src".
pub fn sample_view(src: Str = "lib/ a") -> TreeView<Text> {
  var view = TreeView<Text>.new(parse_listing([], "src/ docs/ z"))
  view.open(id_of(view, "src"))
  answer(edit view, ["src"], src)
  view.open(id_of(view, "src/lib"))
  answer(edit view, ["src", "lib"], "x y")
  view
}

// Answers requests until there are none, and returns the paths that were asked for.
pub fn serve(edit view: TreeView<Text>, paths: [Text]) -> List<Text> {
  var asked = List<Text>()
  while view.next_request() is some(request) {
    asked.push(request.path.join("/"))
    view.deliver(request, children_in(paths, request.path))
  }

  asked
}

// Reads a listing such as "lib/ a b=Label". Each node's value is its path.
pub fn parse_listing(parent: [Text], listing: Str) -> List<Node<Text>> {
  listing.words().map(word => {
    (name, label) = word.cut('=')
    key = name.trim_suffix("/")
    value = (parent + [copy key]).join("/")
    Node { key, label: label else key, is_branch: name.ends_with("/"), value }
  })
}

// Collects the next request, which has to be for this path, and answers it with a listing. A branch
// that's busy is refreshed again in between.
pub fn answer(edit view: TreeView<Text>, path: [Text], listing: Str, is_busy: Bool = false) {
  request = view.next_request() else panic("there's no request")
  expect request.path == path
  if is_busy { view.refresh(path) }
  view.deliver(request, parse_listing(path, listing))
}

// Refreshes a branch and answers, which has to take just one request.
pub fn refresh_to(edit view: TreeView<Text>, path: [Text], listing: Str) {
  view.refresh(path)
  answer(edit view, path, listing)
  expect view.next_request() is none
}

// Returns the id of the visible node that has this path.
pub fn id_of(view: TreeView<Text>, path: Str) -> NodeId {
  parts = view.rows().flat_map(row => row.parts)
  parts.first_where(part => view.value(part.id) == path)?.id else panic("{path} isn't visible")
}

// Opens each of these branches in turn, and loads what that asks for.
pub fn open_each(edit view: TreeView<Text>, paths: [Text], branches: [Str]) {
  for path in branches {
    view.open(id_of(view, path))
    _ = serve(edit view, paths)
  }
}

// Presses each key in turn, and loads what that asks for.
pub fn press_each(edit view: TreeView<Text>, paths: [Text], keys: [ArrowKey]) {
  for key in keys {
    view.press(key)
    _ = serve(edit view, paths)
  }
}

// Returns the paths of the rows that are marked as active.
pub fn marked(view: TreeView<Text>) -> List<Text> {
  view.rows().filter(row => row.is_active).map(row => copy view.value(row.id))
}

// Returns a line for each row, with a dot for each level of depth.
pub fn sketch(view: TreeView<Text>) -> List<Text> {
  view.rows().map(row => "{".".repeat(row.depth)}{row.label()}{state_mark(row)}")
}

fn state_mark(row: Row) -> Text {
  match row.state {
    :leaf => ""
    :closed => "+"
    :open => "-"
    :loading => "?"
    :failed(reason) => "!{reason}"
  }
}
