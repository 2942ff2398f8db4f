// Paints shapes onto a grid with one pixel for each picture unit, as an SVG viewer would, so that
// what a reader will see can be measured. A pixel takes the paint that's at its center.
import ./paint { Inks, Paint }
import ./shape { Point, Shape, frame_width, outline_width, picture_height, picture_width }

// A pixel's center is nudged, so that a line whose edges both run through centers gets one of
// those rows and not both. Otherwise an outline would measure a third wider than it prints.
const center = 0.5001

// The pixels from `left` and `top`, up to but not including `right` and `bottom`.
pub data Area { left: Int, top: Int, right: Int, bottom: Int } where left <= right, top <= bottom

// All that shows of a picture. The frame covers its outermost pixels.
pub const inside_frame = Area {
  left: frame_width,
  top: frame_width,
  right: picture_width - frame_width,
  bottom: picture_height - frame_width,
}

pub fn Area.width(self) -> Int { @right - @left }

pub fn Area.height(self) -> Int { @bottom - @top }

pub fn Area.is_empty(self) -> Bool { @width() == 0 or @height() == 0 }

// The part of this area that's within `distance` of the box around these points.
fn Area.near(self, points: [Point], distance: F64) -> Area {
  var left = F64.infinity(), top = F64.infinity(), right = -F64.infinity(), bottom = -F64.infinity()
  for (x, y) in points {
    left = min(left, x)
    top = min(top, y)
    right = max(right, x)
    bottom = max(bottom, y)
  }

  first_x = (left - distance).floor().to_int_clamped(@left, @right)
  first_y = (top - distance).floor().to_int_clamped(@top, @bottom)
  Area {
    left: first_x,
    top: first_y,
    right: (right + distance).ceil().to_int_clamped(first_x, @right),
    bottom: (bottom + distance).ceil().to_int_clamped(first_y, @bottom),
  }
}

// A part of this area that holds every pixel that the shapes paint in it, and this distance around
// them.
pub fn Area.around(self, shapes: [Shape], distance: F64) -> Area {
  thickest = shapes.map(each => stroke_width(each)).max() else 0.0
  @near(shapes.flat_map(each => each.points), distance + thickest / 2.0)
}

fn stroke_width(shape: Shape) -> F64 {
  match shape.style {
    :outlined(_) => outline_width
    :flat(_) => 0
    :line(_, width) => width
  }
}

// `pixels` has the area's rows from the top down, in the paints that are printed.
pub type Canvas { pub readonly area: Area, inks: Inks, pub readonly pixels: List<Paint> }

pub fn Canvas.new(area: Area, inks: Inks) -> Canvas {
  Canvas { area, inks, pixels: List.filled(area.width() * area.height(), Paint.white) }
}

// `thinning` is taken off the width of every line and outline.
pub fn Canvas.draw(edit self, shapes: [Shape], thinning: F64 = 0) {
  for each in shapes {
    touched = @area.near(each.points, stroke_width(each) / 2.0)
    if touched.is_empty() { continue }

    match each.style {
      :outlined(paint) => {
        @fill(each.points, touched, @inks.printed(paint))
        @stroke(each.points + each.points[..1], outline_width - thinning, @inks.printed(:ink))
      }
      :flat(paint) => @fill(each.points, touched, @inks.printed(paint))
      :line(paint, width) => @stroke(each.points, width - thinning, @inks.printed(paint))
    }
  }
}

fn Canvas.row_start(self, y: Int) -> Int { (y - @area.top) * @area.width() - @area.left }

// Fills by the even-odd rule.
fn Canvas.fill(edit self, polygon: [Point], touched: Area, paint: Paint) {
  var crossings = List<Int>()
  for y in touched.top..touched.bottom {
    level = F64(y) + center
    crossings.clear()
    var previous = polygon[polygon.size - 1]
    for next in polygon {
      if (previous.1 <= level) != (next.1 <= level) {
        x = previous.0 + (next.0 - previous.0) * (level - previous.1) / (next.1 - previous.1)
        crossings.push((x - center).ceil().to_int_clamped(touched.left, touched.right))
      }

      previous = next
    }

    crossings.sort()
    start = @row_start(y)
    for at in 0..crossings.size by 2 {
      for x in crossings[at]..crossings[at + 1] { @pixels[start + x] = paint }
    }
  }
}

// With round ends and corners, a line is just the points that are within half its width of it.
fn Canvas.stroke(edit self, points: [Point], width: F64, paint: Paint) {
  if width <= 0.0 { return }

  radius = width / 2.0
  for at in 1..points.size {
    (from_x, from_y) = points[at - 1]
    (dx, dy) = (points[at].0 - from_x, points[at].1 - from_y)
    length_squared = dx * dx + dy * dy
    touched = @area.near(points[at - 1..at + 1], radius)
    for y in touched.top..touched.bottom {
      start = @row_start(y)
      for x in touched.left..touched.right {
        (px, py) = (F64(x) + center - from_x, F64(y) + center - from_y)
        along = if length_squared == 0.0 {
          0.0
        } else {
          ((px * dx + py * dy) / length_squared).clamp(0, 1)
        }

        (off_x, off_y) = (px - along * dx, py - along * dy)
        if off_x * off_x + off_y * off_y <= radius * radius { @pixels[start + x] = paint }
      }
    }
  }
}
