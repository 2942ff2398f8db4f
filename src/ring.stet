// The rings that the key draws around the differences.
import ./shape { picture_height, picture_width }

pub type X = Int where 0 <= it <= picture_width
pub type Y = Int where 0 <= it <= picture_height
pub type Radius = Int where 0 <= it <= 2 * picture_width

pub data Pixel { x: X, y: Y }
pub data Ring { center: Pixel, radius: Radius }

// A ring's line is drawn outside its radius, and is this wide.
pub const line_width = 7

// The room that's left between a ring and what it's drawn around.
const padding = 8

pub spec fn is_within(x: Int, y: Int, center: Pixel, distance: Int) -> Bool {
  (x - center.x) * (x - center.x) + (y - center.y) * (y - center.y) <= distance * distance
}

// Whether the point is inside the ring or under its line.
pub spec fn covers(ring: Ring, x: Int, y: Int) -> Bool {
  is_within(x, y, ring.center, ring.radius + line_width)
}

pub spec fn never_meet(a: Ring, b: Ring) -> Bool {
  every x: Int {
    every y: Int { not (covers(a, x, y) and covers(b, x, y)) }
  }
}

fn Pixel.distance_squared(self, other: Pixel) -> Int {
  (@x - other.x) * (@x - other.x) + (@y - other.y) * (@y - other.y)
}

pub fn Ring.holds(self, pixel: Pixel) -> Bool {
  claim result == is_within(pixel.x, pixel.y, @center, @radius)

  @center.distance_squared(pixel) <= @radius * @radius
}

pub fn Ring.is_clear_of(self, other: Ring) -> Bool {
  claim if result { never_meet(self, other) }

  prove every x: Int {
    every y: Int {
      if covers(self, x, y) and covers(other, x, y) {
        is_within(@center.x, @center.y, other.center, @radius + other.radius + 2 * line_width)
      }
    }
  } by {
    through_a_point(self, other, x, y)
  }

  needed = @radius + other.radius + 2 * line_width
  @center.distance_squared(other.center) > needed * needed
}

// Two rings that share a point have their centers within their two reaches of each other.
proof fn through_a_point(a: Ring, b: Ring, x: Int, y: Int) {
  claim if covers(a, x, y) and covers(b, x, y) {
    is_within(a.center.x, a.center.y, b.center, a.radius + b.radius + 2 * line_width)
  }

  if covers(a, x, y) and covers(b, x, y) {
    triangle(
      a.center.x - x,
      a.center.y - y,
      a.radius + line_width,
      x - b.center.x,
      y - b.center.y,
      b.radius + line_width,
    )
  }
}

// The triangle inequality, for a step (a, b) no longer than r and a step (c, d) no longer than s.
proof fn triangle(a: Int, b: Int, r: Int, c: Int, d: Int, s: Int) {
  require r >= 0, s >= 0, a * a + b * b <= r * r, c * c + d * d <= s * s
  claim (a + c) * (a + c) + (b + d) * (b + d) <= (r + s) * (r + s)

  spec dot = a * c + b * d
  spec cross = a * d - b * c
  prove dot * dot + cross * cross == (a * a + b * b) * (c * c + d * d)
  prove (a * a + b * b) * (c * c + d * d) <= (r * r) * (s * s)
  prove dot * dot <= (r * s) * (r * s)
  smaller_root(dot, r * s)
}

proof fn smaller_root(a: Int, b: Int) {
  require b >= 0, a * a <= b * b
  claim a <= b
}

// The box around some pixels, from its top left one to its bottom right one.
pub fn corners(pixels: [Pixel]) -> (Pixel, Pixel) {
  require pixels.size > 0

  var low = pixels[0], high = pixels[0]
  for pixel in pixels {
    low = Pixel { x: min(low.x, pixel.x), y: min(low.y, pixel.y) }
    high = Pixel { x: max(high.x, pixel.x), y: max(high.y, pixel.y) }
  }

  (low, high)
}

pub fn around(pixels: [Pixel]) -> Ring {
  require pixels.size > 0
  claim every pixel in pixels { is_within(pixel.x, pixel.y, result.center, result.radius) }

  (low, high) = corners(pixels)
  center = Pixel { x: (low.x + high.x) / 2, y: (low.y + high.y) / 2 }
  var farthest = 0
  for at, pixel in pixels {
    invariant every done in pixels[..at] { center.distance_squared(done) <= farthest }

    farthest = max(farthest, center.distance_squared(pixel))
  }

  radius = farthest.isqrt() + 1 + padding
  Ring { center, radius }
}
