pub fn ring_at(x: X, y: Y, radius: Radius) -> Ring { Ring { center: Pixel { x, y }, radius } }

test "rings whose lines would touch aren't clear of each other, and a unit further they are" {
  expect not ring_at(100, 100, 20).is_clear_of(ring_at(164, 100, 30))
  expect ring_at(100, 100, 20).is_clear_of(ring_at(165, 100, 30))
}

test "a ring isn't clear of itself, or of one inside it" {
  expect not ring_at(5, 5, 0).is_clear_of(ring_at(5, 5, 0))
  expect not ring_at(300, 300, 200).is_clear_of(ring_at(320, 300, 10))
}

test "a ring fits snugly" {
  expect around([Pixel { x: 100, y: 100 }, Pixel { x: 160, y: 180 }]) == ring_at(130, 140, 59)
  expect around([Pixel { x: 0, y: 0 }]) == ring_at(0, 0, 9)
  expect around([Pixel { x: 0, y: 800 }, Pixel { x: 1200, y: 0 }]) == ring_at(600, 400, 730)
}
