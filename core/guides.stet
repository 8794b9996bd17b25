// The guide lines to the left of each row, which depend only on the rows' depths.

// One column of a row's indentation, with a way to draw it in a terminal.
pub table Guide | drawing: Str {
  blank         | "   "  // The ancestor at this depth is the last of its visible siblings.
  line          | "│  "  // That ancestor has a sibling further down.
  tee           | "├─ "  // Leads to this row, which has a sibling further down.
  corner        | "└─ "  // Leads to this row, which is the last of its visible siblings.
}

// Returns the guides of the rows in start..end, one for each level of a row's depth. The first row
// has to be at depth 0, and no row more than one level below the row above it.
pub fn guides_between(depths: [Size], start: Size, end: Size) -> List<List<Guide>> {
  require start <= end <= depths.size
  claim result.size == end - start

  // A row's guides don't depend on the window that it's in.
  claim every at, row in result {
    row == guides_at(depths, has_next_sibling(depths), start + at)
  }

  has_next = has_next_sibling(depths)
  var guides = List<List<Guide>>()
  var passing = List<Guide>()  // What the ancestors of the current row leave in its columns.
  for at, depth in depths[..end] {
    invariant guides.size == max(at - start, 0)
    invariant passing == passing_before(depths, has_next, at)

    passing.truncate(max(depth - 1, 0))
    if depth == 0 {
      if at >= start { guides.push([]) }
      continue
    }

    if at >= start {
      guides.push(passing + [if has_next[at] { Guide.tee } else { Guide.corner }])
    }

    passing.push(if has_next[at] { :line } else { :blank })
  }

  guides
}

fn has_next_sibling(depths: [Size]) -> List<Bool> {
  var has_next = List.filled(depths.size, false)
  var lineage = List<Size>()  // The previous row and its ancestors, by depth.
  for at, depth in depths {
    if lineage.get(depth) is some(sibling) { has_next[sibling] = true }
    lineage.truncate(depth)
    lineage.push(at)
  }

  has_next
}

spec fn guides_at(depths: [Size], has_next: [Bool], at: Int) -> [Guide] {
  depth = depths.get(at) else 0
  if depth == 0 { return [] }
  passing = passing_before(depths, has_next, at)
  passing[..min(depth - 1, passing.size)]
    + [if has_next.get(at) == true { Guide.tee } else { Guide.corner }]
}

// What the rows above `at` leave in the columns.
spec fn passing_before(depths: [Size], has_next: [Bool], at: Int) -> [Guide] {
  decreases at

  depth = depths.get(at - 1) else 0
  if depth == 0 { return [] }
  passing = passing_before(depths, has_next, at - 1)
  passing[..min(depth - 1, passing.size)]
    + [if has_next.get(at - 1) == true { Guide.line } else { Guide.blank }]
}
