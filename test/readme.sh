#!/bin/sh
# Callers copy the examples in README.md, so this tests that very text.
set -e
mkdir -p tmp/readme
trap 'rm -r tmp/readme' EXIT

# Prints what's inside the nth fenced block.
block() {
  awk -v n="$1" '/^```/ { fences++; next } fences == 2 * n - 1' README.md
}

# Each example is a whole program, and the block after it is what it prints.
for example in 1 3; do
  block $example | sed 's|acme/||' > tmp/readme/example.stet
  stet run tmp/readme/example.stet > tmp/readme/printed
  block $((example + 1)) | diff - tmp/readme/printed
done

# The first example's loop also has to cope with any listing.
imports=$(grep -m 1 '^import acme/treeview' README.md | sed 's|acme/||')
loop=$(sed -n '/^  while view.next_request()/,/^  }/p; /^```$/q' README.md)
cat > tmp/readme/first_loop.stet <<END
$imports

fn answer_requests(edit view: TreeView<Int>, list_folder: fn([Text]) -> List<Node<Int>>?) {
$loop
}

test "a listing with a duplicate key fails its request, which can be tried again" {
  var view = TreeView<Int>.new([branch("src", 0), branch("docs", 0), leaf("z", 0)])
  view.reveal_path(["docs", "faq"])
  answer_requests(edit view, _ => [leaf("faq", 1), leaf("faq", 2)])
  expect view.rows()[1].state is :failed(reason) and reason.contains("faq")
  expect view.reveal_outcome() == :load_failed
  view.press(:right)
  expect view.next_request()?.path == ["docs"]
}

// There's a listing for each depth, whose items are a key and whether it's a branch.
test "whatever the listings are, the loop goes on and leaves nothing loading" (
  listings: List<List<(Bool, Bool)>?>,
) {
  var view = TreeView<Int>.new([branch("a", 0), branch("b", 0)])
  view.press(:right)
  view.reveal_path(["b", "true", "false"])
  answer_requests(edit view, path => {
    listing = try try listings.get(path.size - 1)
    listing.map(((key, is_branch)) => Node { ..leaf("{key}", 0), is_branch })
  })

  expect view.rows().all(row => row.state != :loading) and not view.is_revealing()
}
END

stet test tmp/readme/first_loop.stet
