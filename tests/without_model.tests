// What has to hold of any view, judged only by its rows. These checks mustn't use the model, so
// that they catch a mistake that it shares with the code.
import treeview { ArrowKey, Row, TreeView }

// Checks the other ways to read the rows and the marker. `shift` varies the sizes of the windows.
pub fn check_rows_agree(view: TreeView<Text>, rows: [Row], shift: Size) {
  expect view.row_count() == rows.size
  for first in 0..=rows.size + 1 {
    count = (first + shift) % 4
    expect view.window(first, count) == rows[min(first, rows.size)..].first_items(count)
  }

  expect rows.count(row => row.is_active) == min(rows.size, 1)
  expect view.active_position() == rows.find_where(row => row.is_active)
  expect view.active() == rows.first_where(row => row.is_active)?.id
  for row in rows {
    expect row.depth == row.guides.size and row.id == row.parts.last()?.id
  }
}

pub fn check_keys_act(view: TreeView<Text>, rows: [Row]) {
  for key in ArrowKey.all {
    expect rows_after(view, key) != rows or is_dead_end(rows, key)
  }

  // Left closes whatever looks as if it can be closed, and stays on its row.
  if view.active_position() is some(at) and looks_closable(rows, at) {
    row = rows_after(view, :left)[at]
    expect row.state == :closed and row.is_active and row.parts[0] == rows[at].parts[0]
  }
}

fn rows_after(view: TreeView<Text>, key: ArrowKey) -> List<Row> {
  var pressed = copy view
  pressed.press(key)
  pressed.rows()
}

// Whether a user can see that a key has nowhere to go. Anywhere else, it has to do something.
fn is_dead_end(rows: [Row], key: ArrowKey) -> Bool {
  at = rows.find_where(row => row.is_active) else return true
  match key {
    :up => at == 0
    :down => at == rows.size - 1
    :left => rows[at].depth == 0
    :right =>
      rows[at].state is :leaf | :loading | :open and rows.get(at + 1)?.depth != rows[at].depth + 1
  }
}

// Whether a user can see that a row's last branch is open, and that no match inside keeps it so.
fn looks_closable(rows: [Row], at: Int) -> Bool {
  row = rows[at]
  if row.state == :leaf {
    return row.parts.size > 1 and row.parts[row.parts.size - 1].matches.is_empty()
  }

  below = rows[at + 1..]
  inside = below[..below.find_where(other => other.depth <= row.depth) else below.size]
  row.state != :closed and inside.all(other => other.parts.all(part => part.matches.is_empty()))
}
