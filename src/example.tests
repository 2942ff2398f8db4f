// These pictures are drawn at half size.
fn frame(left: Int, top: Int) -> Rect { Rect { left, top, width: 600, height: 400 } }

// How far a ring may stick out: to the left, above, to the right and below.
fn leeway(first: Rect, second: Rect, free: Rect) -> (Int, Int, Int, Int) {
  found = room(first, second, free)
  (-found.left, -found.top, found.right() - 1200, found.bottom() - 800)
}

test "a ring may use the free space around the pictures" {
  stacked = Rect { left: 10, top: 20, width: 603, height: 837 }
  expect leeway(frame(10, 21), frame(10, 451), stacked) == (0, 2, 6, 12)

  side_by_side = Rect { left: 10, top: 20, width: 1233, height: 407 }
  expect leeway(frame(10, 21), frame(640, 21), side_by_side) == (0, 2, 6, 12)
}

test "a ring may cross the gap between the pictures, and no more" {
  free = Rect { left: 0, top: 0, width: 1410, height: 1010 }
  expect leeway(frame(100, 100), frame(100, 510), free) == (200, 20, 1420, 20)
  expect leeway(frame(100, 100), frame(710, 100), free) == (20, 200, 20, 1020)
}
