fn drawn(start: Size, end: Size) -> List<Text> {
  guides_between(depths, start, end)
    .map(guides => guides.map(guide => guide.drawing).join("") + "*")
}

const depths: List<Size> = [0, 1, 2, 3, 2, 1, 2, 0, 1]

test "a line runs down to the last sibling, and no further" {
  expect drawn(0, depths.size) == [
    "*",
    "├─ *",
    "│  ├─ *",
    "│  │  └─ *",
    "│  └─ *",
    "└─ *",
    "   └─ *",
    "*",
    "└─ *",
  ]
}

test "a window has the same guides as the whole" {
  start = each(0..=depths.size)
  end = each(start..=depths.size)
  expect drawn(start, end) == drawn(0, depths.size)[start..end]
}
