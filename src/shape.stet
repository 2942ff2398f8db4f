// The simple shapes that everything is made of. Curves are cut into short straight pieces here,
// so a shape is only ever a list of points.
import math { tau }
import ./paint { Paint }

// A picture's size in its own units. The origin is at the top left, and y grows downward.
pub const picture_width = 1200
pub const picture_height = 800

// On a sheet, a picture has a border on every side, for the rings and numbers that stick out of it.
pub const border = 50
pub const bordered_width = picture_width + 2 * border
pub const bordered_height = picture_height + 2 * border

pub const frame_width = 3
pub const outline_width = 3.0

pub type Point = (F64, F64)

pub type Style =
  | outlined(Paint)   // filled, with an ink outline
  | flat(Paint)       // filled, with no outline
  | line(Paint, F64)  // an open line of this width, with round ends and corners

pub data Shape { points: List<Point>, style: Style }

pub fn outlined(paint: Paint, points: [Point]) -> Shape {
  Shape { points, style: :outlined(paint) }
}

pub fn flat(paint: Paint, points: [Point]) -> Shape { Shape { points, style: :flat(paint) } }

pub fn line(points: [Point], width: F64 = outline_width, paint: Paint = :ink) -> Shape {
  Shape { points, style: :line(paint, width) }
}

pub fn rectangle(left: F64, top: F64, right: F64, bottom: F64) -> List<Point> {
  [(left, top), (right, top), (right, bottom), (left, bottom)]
}

// Part of an ellipse. Angles are in turns, clockwise from three o'clock.
pub fn arc(center: Point, radius_x: F64, radius_y: F64, from: F64, to: F64) -> List<Point> {
  (x, y) = center
  per_turn = 8.0 + 5.0 * max(radius_x, radius_y).sqrt()
  steps = ((to - from).abs() * per_turn).ceil().to_int(1, 1000) else panic("an arc has a length")
  List.filled_by(steps + 1, step => {
    angle = tau * (from + (to - from) * F64(step) / F64(steps))
    (x + radius_x * angle.cos(), y + radius_y * angle.sin())
  })
}

pub fn oval(center: Point, radius_x: F64, radius_y: F64) -> List<Point> {
  copy arc(center, radius_x, radius_y, 0, 1)[1..]
}

pub fn circle(center: Point, radius: F64) -> List<Point> { oval(center, radius, radius) }

// Joins the points by curves, which bulge to the left of the way that they run by this share of
// their length.
pub fn scalloped(points: [Point], bulge: F64) -> List<Point> {
  var curve = copy points.first_items(1)
  for at in 1..points.size {
    (x, y) = points[at - 1]
    (dx, dy) = (points[at].0 - x, points[at].1 - y)
    for step in 1..=10 {
      along = F64(step) / 10.0
      out = 4.0 * along * (1.0 - along) * bulge
      curve.push((x + dx * along + dy * out, y + dy * along - dx * out))
    }
  }

  curve
}

// Rounds off a polygon's corners. A point that's given twice stays nearly sharp.
pub fn rounded(polygon: [Point]) -> List<Point> { cut_corners(cut_corners(cut_corners(polygon))) }

fn cut_corners(polygon: [Point]) -> List<Point> {
  var cut = List<Point>()
  for at, (x, y) in polygon {
    (next_x, next_y) = polygon[(at + 1) % polygon.size]
    for along in [0.25, 0.75] {
      cut.push((x + (next_x - x) * along, y + (next_y - y) * along))
    }
  }

  cut.dedup()
  cut
}

// Mirrors, scales and turns shapes about `pivot`, and then shifts them.
pub data Move {
  pivot: Point = (0, 0),
  is_mirrored: Bool = false,
  scale: F64 = 1,
  turn: F64 = 0,
  shift: Point = (0, 0),
}

fn Move.point(self, point: Point) -> Point {
  x = (point.0 - @pivot.0) * if @is_mirrored { -@scale } else { @scale }
  y = (point.1 - @pivot.1) * @scale
  (sin, cos) = ((tau * @turn).sin(), (tau * @turn).cos())
  (x * cos - y * sin + @pivot.0 + @shift.0, x * sin + y * cos + @pivot.1 + @shift.1)
}

pub fn Move.apply(self, shapes: [Shape]) -> List<Shape> {
  shapes.map(shape => Shape {
    points: shape.points.map(point => @point(point)),
    style: match shape.style {
      :line(paint, width) => :line(paint, width * @scale)
      :outlined(_) | :flat(_) => shape.style
    },
  })
}
