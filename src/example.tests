import ./key
import ./printout
import ./ring { ring_at }

// These pictures are drawn at half size.
fn frame(left: Int, top: Int) -> Rect { Rect { left, top, width: 600, height: 400 } }

// How far a ring may stick out: to the left, above, to the right and below.
fn leeway(first: Rect, second: Rect, free: Rect) -> (Int, Int, Int, Int) {
  found = room(first, second, free)
  (-found.left, -found.top, found.right() - 1200, found.bottom() - 800)
}

test "a ring may use the free space around the pictures" {
  stacked = Rect { left: 10, top: 20, width: 603, height: 837 }
  expect leeway(frame(10, 21), frame(10, 451), stacked) == (0, 2, 6, 12)

  side_by_side = Rect { left: 10, top: 20, width: 1233, height: 407 }
  expect leeway(frame(10, 21), frame(640, 21), side_by_side) == (0, 2, 6, 12)
}

test "a ring may cross the gap between the pictures, and no more" {
  free = Rect { left: 0, top: 0, width: 1410, height: 1010 }
  expect leeway(frame(100, 100), frame(100, 510), free) == (200, 20, 1420, 20)
  expect leeway(frame(100, 100), frame(710, 100), free) == (20, 200, 20, 1020)
}

const picture = Rect { left: 0, top: 0, width: 1200, height: 800 }

test "a ring that has room, if only just, is the key's without its number" {
  (own, inks) = (each(ring_at(47, 47, 40), ring_at(1153, 753, 40)), each(Inks.all))
  number = key.badge(1, key.only_badge_spot(own), inks)
  expect ring_within(picture, own, inks).into_text() + number.text()
    == key.marks([own], inks).into_text()
}

test "a ring that lacks room is flat along that edge, and the key's everywhere else" {
  own = each(
    ring_at(46, 400, 40),
    ring_at(1154, 400, 40),
    ring_at(600, 46, 40),
    ring_at(600, 754, 40),
    ring_at(125, 125, 162),
    ring_at(1190, 790, 40),
  )
  drawn = ring_within(picture, own, :color)
  expect drawn.text().contains(`stroke="#ffffff" stroke-width="6"`)
  expect drawn.text().contains(`stroke="#c8104b" stroke-width="7"`)

  [lining, line] = printout.polygons(drawn.text()) else panic("it has a lining and a line")
  for (points, radius) in [(lining, F64(own.radius) - 1.0), (line, F64(own.radius) + 3.5)] {
    for (x, y) in points {
      to_edge = min(min(x, 1200.0 - x), min(y, 800.0 - y))
      bulge = (x - F64(own.center.x)).hypot(y - F64(own.center.y)) - radius
      expect to_edge >= 3.5 and bulge < 0.1 and (to_edge == 3.5 or bulge > -0.1)
    }
  }

  // It goes the whole way round, in short steps.
  for at, (x, y) in line {
    (next_x, next_y) = line[(at + 1) % line.size]
    expect (x - next_x).hypot(y - next_y) < F64(own.radius) / 10.0
  }
}
