import random
import ./ring { ring_at }

test "a ring's line runs from its radius outward, and the rings are numbered in order" {
  drawn = marks([ring_at(100, 200, 40), ring_at(600, 200, 40)], :black_and_white).into_text()
  expect drawn.contains(`cx="100" cy="200" r="43.5" fill="none" stroke="#000000" stroke-width="7"`)
  expect drawn.cut_text(">1</text>").1 is some(rest) and rest.contains(">2</text>")
}

// Where the number goes, on a key that has just this ring.
pub fn only_badge_spot(own: Ring) -> Point { badge_spots([own])[0] }

test "a number keeps away from the next ring, and from the corner" {
  expect badge_spots([ring_at(500, 400, 40), ring_at(600, 400, 40)])
    == [(438.0, 400.0), (662.0, 400.0)]
  expect badge_spots([ring_at(10, 10, 40)]) == [(54.0, 54.0)]
}

// The numbers that a reader could match with the wrong ring, or couldn't read whole. With its white
// edge, a number reaches 23.5 units from its spot, and a picture's border is 50 wide.
fn unclear_numbers(rings: [Ring]) -> List<Int> {
  spots = badge_spots(rings)
  var unclear = List<Int>()
  for at, (x, y) in spots {
    touched = rings.filter(each => {
      (x - F64(each.center.x)).hypot(y - F64(each.center.y)) <= F64(each.radius + 7) + 23.5
    })

    is_alone = spots.count(other => (x - other.0).hypot(y - other.1) <= 23.5 + 22.0) == 1
    is_on_key = -26.5 <= x <= 1226.5 and -26.5 <= y <= 826.5
    if not (touched == [rings[at]] and is_alone and is_on_key) { unclear.push(at + 1) }
  }

  unclear
}

test "the number of a window that's hemmed in doesn't touch the next window's ring" {
  rings = [
    ring_at(868, 267, 127),
    ring_at(1025, 472, 64),
    ring_at(1035, 350, 42),
    ring_at(1087, 279, 31),
    ring_at(1139, 354, 46),
  ]
  expect unclear_numbers(rings) == []
}

// Fills one corner of a picture with rings, as tightly as a puzzle could. The smallest is what a
// change of 4 mm gets on the widest page.
fn crowded_rings(seed: Int) -> List<Ring> {
  var rng = random.new(seed), rings = List<Ring>()
  (left, top) = (800 * rng.below(2), 400 * rng.below(2))
  for _ in 0..2000 {
    (x, y) = (left + rng.between(0, 400), top + rng.between(0, 400))
    next = ring_at(x, y, rng.between(25, 70))
    to_edge = min(min(x, 1200 - x), min(y, 800 - y))
    if next.radius + 7 <= to_edge + overhang and rings.all(each => each.is_clear_of(next)) {
      rings.push(next)
    }
  }

  rings
}

test "however crowded the key is, each number touches its own ring and nothing else" (seed: Int) {
  expect unclear_numbers(crowded_rings(seed)) == []
}
