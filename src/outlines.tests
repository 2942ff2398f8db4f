// Helpers for tests that judge a drawing by its points alone, as a reader would by its look.
import ./paint { Paint }
import ./shape { Point, Shape }

pub data Bounds { left: F64, top: F64, right: F64, bottom: F64 }

pub fn bounds(shapes: [Shape]) -> Bounds {
  xs = shapes.flat_map(each => each.points.map(point => point.0)).sorted_by(x => x)
  ys = shapes.flat_map(each => each.points.map(point => point.1)).sorted_by(y => y)
  Bounds { left: xs[0], top: ys[0], right: xs[xs.size - 1], bottom: ys[ys.size - 1] }
}

pub fn Bounds.width(self) -> F64 { @right - @left }

pub fn Bounds.height(self) -> F64 { @bottom - @top }

pub fn Bounds.middle(self) -> Point { ((@left + @right) / 2.0, (@top + @bottom) / 2.0) }

pub fn Bounds.holds(self, point: Point) -> Bool {
  @left <= point.0 <= @right and @top <= point.1 <= @bottom
}

pub fn distance(a: Point, b: Point) -> F64 { (a.0 - b.0).hypot(a.1 - b.1) }

pub fn sides(polygon: Shape) -> List<(Point, Point)> {
  points = polygon.points
  List.filled_by(points.size, at => (points[at], points[(at + 1) % points.size]))
}

pub fn area(polygon: Shape) -> F64 {
  sides(polygon).sum(((a, b)) => a.0 * b.1 - b.0 * a.1).abs() / 2.0
}

// The shapes that have an outline, from the largest down.
pub fn pieces(shapes: [Shape]) -> List<Shape> {
  shapes.filter(each => each.style is :outlined(_)).sorted_by(each => -area(each))
}

pub fn body(shapes: [Shape]) -> Shape { pieces(shapes)[0] }

pub fn has_paint(shapes: [Shape], paint: Paint) -> Bool {
  shapes.any(each => each.style == :outlined(paint))
}

// How much of the box around it a polygon fills.
pub fn fullness(polygon: Shape) -> F64 {
  box = bounds([polygon])
  area(polygon) / (box.width() * box.height())
}

pub fn has_corner(polygon: Shape, corner: Point) -> Bool {
  polygon.points.any(point => distance(point, corner) < 0.01)
}

pub fn is_level(side: (Point, Point)) -> Bool { side.0.1.is_near(side.1.1, 0.01) }

pub fn is_upright(side: (Point, Point)) -> Bool { side.0.0.is_near(side.1.0, 0.01) }

pub fn is_round(polygon: Shape) -> Bool {
  box = bounds([polygon])
  radius = box.width() / 2.0
  polygon.points.size > 8
    and polygon.points.all(point => distance(point, box.middle()).is_near(radius, radius / 20.0))
}

pub fn is_square(polygon: Shape) -> Bool { fullness(polygon) > 0.999 }

// Square at the bottom, and curved at the top.
pub fn is_arch(polygon: Shape) -> Bool {
  box = bounds([polygon])
  polygon.points.size > 8 and [box.left, box.right].all(x => {
    has_corner(polygon, (x, box.bottom)) and not has_corner(polygon, (x, box.top))
  })
}

pub fn is_diamond(polygon: Shape) -> Bool {
  box = bounds([polygon])
  (x, y) = box.middle()
  tips = [(x, box.top), (box.right, y), (x, box.bottom), (box.left, y)]
  polygon.points.size == 4 and tips.all(tip => has_corner(polygon, tip))
}

// Whether one drawing is the other's reflection in some upright line.
pub fn is_mirror_image(was: [Shape], now: [Shape]) -> Bool {
  (before, after) = (was.flat_map(each => each.points), now.flat_map(each => each.points))
  if was.map(each => each.style) != now.map(each => each.style) { return false }

  twice_the_line = before[0].0 + after[0].0
  for at, (x, y) in before {
    if distance((twice_the_line - x, y), after[at]) > 0.01 { return false }
  }

  true
}
