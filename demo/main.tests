import system { FakeLog, FakeStdin, FakeStdout }

// Returns the lines that are drawn after the last command.
fn last_screen(commands: Str) -> List<Text> {
  var stdout = FakeStdout.new()
  code = with Console = edit stdout, Log = FakeLog.new(), Stdin = FakeStdin.new(commands) { main() }
  expect code == 0
  output = stdout.out.utf8_lossy()
  screen = output.trim_end().split_text("\n\n").last() else panic("a split has a part")
  screen.lines().map(line => copy line)
}

test "a filter finds what was revealed" {
  expect last_screen("reveal Kitchen/Coffee/Machines/Espresso\nfilter cafe\n")
    == ["  ▾ Kitchen", "> └─ ▾ Coffee / Machines", "     └─ [Cafe]tières (9)"]
}

test "the keys open a chain, and a branch that can't be loaded" {
  expect last_screen("down\ndown\nright\nup\nright\n") == [
    "  ▸ Kitchen",
    "> ▾ Garden / Tools",
    "  ├─ Rakes (6)",
    "  └─ Spades (11)",
    "  ▾ Clearance: not available",
  ]
}

test "collapse goes back to the top level, and closes what was open inside" {
  commands = "reveal Kitchen/Cookware/Pots\ncollapse\n"
  expect last_screen(commands) == ["> ▸ Kitchen", "  ▸ Garden", "  ▸ Clearance"]
  expect last_screen("{commands}right\n")
    == ["> ▾ Kitchen", "  ├─ ▸ Cookware", "  └─ ▸ Coffee", "  ▸ Garden", "  ▸ Clearance"]
}

test "a listing with a duplicate key is shown as a failure" {
  var view = TreeView<Category>.new([group("Garden")])
  view.press(:right)
  answer_requests(edit view, _ => [shelf("Rakes", 6), shelf("Rakes", 7)])
  expect view.rows()[0].state == :failed("two siblings have the key \"Rakes\"")
}

// There's a listing for each depth, whose items are a key and whether it's a branch.
test "whatever the listings are, the demo goes on and leaves nothing loading" (
  listings: List<List<(Bool, Bool)>?>,
) {
  var view = TreeView<Category>.new([group("a"), group("b")])
  view.press(:right)
  view.reveal_path(["b", "true", "false"])
  answer_requests(edit view, path => {
    listing = try try listings.get(path.size - 1)
    listing.map(((key, is_branch)) => Node { ..group("{key}"), is_branch })
  })

  expect view.rows().all(row => row.state != :loading) and not view.is_revealing()
}
