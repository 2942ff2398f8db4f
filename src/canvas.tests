import math { pi }
import ./shape { circle, flat, line, outlined, rectangle }

fn drawn(shapes: [Shape], area: Area, inks: Inks = :color) -> Canvas {
  var canvas = Canvas(area, inks)
  canvas.draw(shapes)
  canvas
}

fn square(size: Int) -> Area { Area { left: 0, top: 0, right: size, bottom: size } }

// One letter for each pixel, which is the first of its paint's name.
fn letters(canvas: Canvas) -> Text {
  rows = canvas.pixels.chunks(canvas.area.width())
  rows.map(row => row.map(paint => "{paint.name[..1]}").join("")).join(" ")
}

test "a later shape covers an earlier one" {
  shapes = [flat(:red, rectangle(0, 0, 3, 2)), flat(:green, rectangle(2, 1, 9, 3))]
  expect letters(drawn(shapes, square(4))) == "rrrw rrgg wwgg wwww"
}

test "an outline is centered on the edge, and black and white drops a light fill" {
  box = [outlined(:red, rectangle(0.2, -9, 5.2, 9))]
  strip = Area { left: -2, top: 0, right: 8, bottom: 1 }
  expect letters(drawn(box, strip)) == "wiiirriiiw"
  expect letters(drawn(box, strip, :black_and_white)) == "wbbbwwbbbw"
}

test "a line three units wide covers three pixels, wherever it falls" {
  at = 4.0 + F64(each(0..10)) / 10.0
  for points in [[(at, -9.0), (at, 19.0)], [(-9.0, at), (19.0, at)]] {
    expect drawn([line(points, 3)], square(10)).pixels.count(paint => paint == :ink) == 30
  }
}

test "a disc and a slanted line cover the areas that geometry says" {
  disc = drawn([flat(:red, circle((50, 50), 40))], square(100))
  expect F64(disc.pixels.count(paint => paint == :red)).is_near(pi * 1600.0, 40)
  bar = drawn([line([(20, 20), (50, 60)], 10)], square(100))
  expect F64(bar.pixels.count(paint => paint == :ink)).is_near(500.0 + pi * 25.0, 12)
}

type Near = Int where -8 <= it <= 24
type Sketch = List<(Near, Near)> where 3 <= it.size <= 6

fn sketched(sketch: Sketch) -> List<Shape> {
  points = sketch.map(((x, y)) => (F64(x) * 0.9, F64(y) * 1.1))
  [outlined(:red, points), line(points[..2], 7, :blue)]
}

test "a window of the picture has the same pixels as the whole" (sketch: Sketch) {
  whole = drawn(sketched(sketch), square(16))
  window = drawn(sketched(sketch), Area { left: 5, top: 7, right: 11, bottom: 10 })
  for y in 0..3 {
    for x in 0..6 {
      expect window.pixels[y * 6 + x] == whole.pixels[(y + 7) * 16 + x + 5]
    }
  }
}

test "the area around some shapes holds all that they paint" (sketch: Sketch) {
  shapes = sketched(sketch)
  painted = drawn(shapes, square(32)).pixels.count(paint => paint != :white)
  expect drawn(shapes, square(32).around(shapes, 0)).pixels.count(paint => paint != :white)
    == painted
}
