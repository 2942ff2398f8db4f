import ./ring { Pixel, Radius, X, Y }

fn ring_at(x: X, y: Y, radius: Radius) -> Ring { Ring { center: Pixel { x, y }, radius } }

test "a ring's line runs from its radius outward, and the rings are numbered in order" {
  drawn = marks([ring_at(100, 200, 40), ring_at(600, 200, 40)], :black_and_white).into_text()
  expect drawn.contains(`cx="100" cy="200" r="43.5" fill="none" stroke="#000000" stroke-width="7"`)
  expect drawn.cut_text(">1</text>").1 is some(rest) and rest.contains(">2</text>")
}

test "a number keeps away from the next ring, and from the corner" {
  expect badge_spots([ring_at(500, 400, 40), ring_at(600, 400, 40)])
    == [(438.0, 400.0), (662.0, 400.0)]
  expect badge_spots([ring_at(10, 10, 40)]) == [(54.0, 54.0)]
}
