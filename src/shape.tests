test "a circle's points are all on it" {
  expect circle((10, 20), 5).all(((x, y)) => (x - 10.0).hypot(y - 20.0).is_near(5, 1e-9))
}

test "a scallop that runs to the right bulges upward, and keeps its ends" {
  curve = scalloped([(0, 0), (10, 0)], 0.5)
  expect curve[0] == (0.0, 0.0) and curve[5] == (5.0, -5.0) and curve[10] == (10.0, 0.0)
}

test "rounding keeps a square inside itself, and takes its corners off" {
  blob = rounded(rectangle(0, 0, 8, 8))
  expect blob.all(((x, y)) => 0.0 <= x <= 8.0 and 0.0 <= y <= 8.0 and x + y > 1.0)
}

test "a move mirrors and scales about its pivot, and then shifts" {
  move = Move { pivot: (10, 10), is_mirrored: true, scale: 2, shift: (100, 0) }
  expect move.apply([line([(10, 10), (13, 14)], 3)]) == [line([(110, 10), (104, 18)], 6)]
}

test "a quarter turn is clockwise" {
  (x, y) = Move { turn: 0.25 }.point((1, 0))
  expect x.abs() < 1e-9 and y.is_near(1, 1e-9)
}
