import text_search
import treeview { Node, Part, TreeView, branch }
import unicode

// Ways to write a letter whose sizes differ before and after composing or folding, so that a span
// that's counted in the wrong form of the label lands in the wrong place.
table Letter | written: Str               | shown: Str | plain: Str {
  a          | "a"                        | "a"        | "a"
  capital    | "A"                        | "A"        | "a"
  accented   | "á"                        | "á"        | "a"
  decomposed | "A\u{301}"                 | "Á"        | "a"
  q          | "q"                        | "q"        | "q"
  marked_q   | "q\u{301}"                 | "q\u{301}" | "q"
  dotted_i   | "İ"                        | "İ"        | "i"
  hangul     | "\u{1112}\u{1161}\u{11ab}" | "한"       | "한"
}

fn spelled(word: [Letter]) -> Text { word.map(letter => letter.written).join("") }
fn shown(word: [Letter]) -> Text { word.map(letter => letter.shown).join("") }

// Finds the filter letter by letter, from the left and without overlaps.
fn expected_spans(label: [Letter], filter: [Letter]) -> List<text_search.Span> {
  var spans = List<text_search.Span>(), at = 0
  while at + filter.size <= label.size {
    end = at + filter.size
    if label[at..end].map(letter => letter.plain) == filter.map(letter => letter.plain) {
      spans.push(text_search.Span { start: shown(label[..at]).size, end: shown(label[..end]).size })
      at = end
    } else {
      at += 1
    }
  }

  spans
}

// Returns a chain of two nodes with these labels, which is loaded and open.
fn chain_of(upper: Str, lower: Str) -> TreeView<Int> {
  var view = TreeView<Int>.new([Node { ..branch("upper", 0), label: upper }])
  view.press(:right)
  request = view.next_request() else panic("Right opens the branch")
  view.deliver(request, [Node { key: "lower", label: lower, is_branch: false, value: 1 }])
  view
}

fn parts_in(view: TreeView<Int>) -> List<Part> { view.rows().flat_map(row => row.parts) }

test "each part of a row highlights just the filter's letters" (
  upper: List<Letter>,
  lower: List<Letter>,
  first: Letter,
  second: Letter?,
) {
  var filter: List<Letter> = [first]
  if second is some(letter) { filter.push(letter) }
  var view = chain_of(spelled(upper), spelled(lower))
  view.set_filter(" {spelled(filter)} ")

  var expected = [upper, lower].map(label => (shown(label), expected_spans(label, filter)))
  while expected.last() is some((_, spans)) and spans.is_empty() { _ = expected.pop() }
  expect parts_in(view).map(part => (part.label, part.matches)) == expected

  view.clear_filter()
  expect parts_in(view).map(part => part.matches.size) == [0, 0]
}

// A caller slices the label by the spans, and would panic on one that splits a character.
fn check_spans(label: Str, filter: Str) {
  var view = chain_of("", label)
  view.set_filter(filter)
  query = text_search.fold(view.filter_text() else "")
  part = parts_in(view).get(1)
  expect (part is not none) == text_search.fold(unicode.nfc(label)).contains(query)

  found = part else return
  expect found.matches.is_empty() == query.is_empty()
  var end = 0
  for span in found.matches {
    expect end <= span.start < span.end <= found.label.size
    expect text_search.fold(found.label[span.start..span.end]).contains(query)
    end = span.end
  }
}

test "any label that's kept has spans, in order, that hold the filter" (
  before: Text,
  middle: Text,
  after: Text,
) {
  check_spans("{before}{middle}{after}{middle}", middle)
  check_spans(before, after)
}

test "so does one whose letters fold to several, or to none" {
  texts: List<Text> = [
    "ß",
    "s",
    "SS",
    "æ",
    "e",
    "ﬁ",
    "f",
    "\u{301}",
    "e\u{301}",
    "Σ",
    "ς",
    "й",
    "и",
    "😀",
  ]
  check_spans(each(texts) + each(texts), each(texts))
}
