import ./shape { flat, line, rectangle }

// At this width, a millimeter is ten units.
const in_color = Print { width: 120, inks: :color }
const in_black = Print { width: 120, inks: :black_and_white }

fn block(paint: Paint, left: F64, right: F64, height: F64 = 50) -> List<Shape> {
  [flat(paint, rectangle(left, 100, right, 100.0 + height))]
}

fn look(was: [Shape], now: [Shape], print: Print, in_front: [Shape] = []) -> Sighting? {
  measure([part.fixed(was), part.fixed(in_front)], 0, now, print)
}

fn passes(was: [Shape], now: [Shape], print: Print, in_front: [Shape] = []) -> Bool {
  look(was, now, print, in_front) is some(seen) and seen.is_plain(print)
}

test "all of a change shows when nothing is in front" {
  expect look(block(:red, 100, 200), [], in_color) is some(seen)
    and (seen.whole, seen.shown, seen.span, seen.places) == (5000, 5000, 100, 1)
}

test "what's in front is taken off, and the ring goes around what's left" {
  expect look(block(:red, 100, 200), [], in_color, block(:blue, 170, 300)) is some(seen)
    and (seen.whole, seen.shown, seen.span) == (5000, 3500, 70)
    and seen.ring.center == Pixel { x: 134, y: 124 }
}

test "every layer in front is taken off" {
  layers = [block(:red, 100, 200), block(:blue, 190, 300), block(:green, 0, 120)]
  expect measure(layers.map(shapes => part.fixed(shapes)), 0, [], in_color)?.shown == 3500
}

test "a slight change of shade doesn't lengthen the change beside it" {
  was = block(:red, 100, 130) + block(:cream, 130, 200)
  expect look(was, block(:glow, 130, 200), in_color)?.span == 50  // The red block's height.
}

test "what's behind hides nothing" {
  parts = [part.fixed(block(:blue, 0, 300)), part.fixed(block(:red, 100, 200))]
  expect measure(parts, 1, [], in_color) is some(seen) and seen.shown == 5000
}

test "half of a change has to show" {
  expect passes(block(:red, 100, 200), [], in_color, block(:blue, 150, 300))
  expect not passes(block(:red, 100, 200), [], in_color, block(:blue, 149, 300))
  expect look(block(:red, 100, 200), [], in_color, block(:blue, 90, 300)) is none
}

test "a change that shows on both sides of something is in two places" {
  expect look(block(:red, 100, 300), [], in_color, block(:blue, 180, 220)) is some(seen)
    and seen.places == 2
    and not seen.is_plain(in_color)
  expect passes(block(:red, 100, 300), [], in_color, block(:blue, 195, 205))
}

test "wherever it stands, a thing 11 wide doesn't cut a change in two, and one 24 wide does" {
  left = F64(each(180..192))
  expect passes(block(:red, 100, 300), [], in_color, block(:blue, left, left + 11.0))
  expect not passes(block(:red, 100, 300), [], in_color, block(:blue, left, left + 24.0))
}

test "one shape that changes only at its two ends is in two places" {
  expect look(block(:red, 150, 250), block(:red, 100, 300), in_color) is some(seen)
    and seen.places == 2
}

test "a sliver that's thinner than a pixel counts as a place, and is inside the ring" {
  post = [line([(279.8, 0), (279.8, 400)], 40)]
  expect look(block(:red, 100, 300), [], in_color, post) is some(seen)
    and seen.places == 2
    and seen.ring.holds(Pixel { x: 299, y: 149 })
}

test "the ring takes in a shape that moves by less than a pixel, but not one that stays" {
  stays = block(:blue, 400, 500)
  was = block(:red, 100, 200) + block(:green, 200, 300) + stays
  expect look(was, block(:green, 200, 300.2) + stays, in_color) is some(seen)
    and seen.ring.holds(Pixel { x: 300, y: 149 })
    and not seen.ring.holds(Pixel { x: 400, y: 125 })
}

test "a change has to be long enough and large enough on paper" {
  expect passes(block(:red, 100, 140, 15), [], in_color)
  expect not passes(block(:red, 100, 139, 39), [], in_color)
  expect not passes(block(:red, 100, 140, 14), [], in_color)
  expect not passes(block(:red, 100, 140, 15), [], Print { width: 119, inks: :color })
  expect passes(block(:ink, 100, 150, 6), [], in_black)
  expect not passes(block(:ink, 100, 149, 6), [], in_black)
}

test "a poster doesn't get finer changes, and a speck gets none" {
  expect not passes(block(:red, 100, 120, 20), [], Print { width: Int.max_value(), inks: :color })
  expect not passes(block(:red, 100, 300), [], Print { width: 1, inks: :color })
}

test "a nudged line and a slight change of shade don't count" {
  rule = [line([(100, 100), (400, 100)], 4)]
  expect look(rule, [line([(100, 104), (400, 104)], 4)], in_color) is none
  expect passes(rule, [line([(100, 110), (400, 110)], 4)], in_color)
  expect look(block(:cream, 100, 200), block(:glow, 100, 200), in_color) is none
}

test "an edge counts once it moves by more than 0.4 mm on paper" {
  (width, slack) = each((120, 4.0), (60, 8.0), (30, 16.0))
  print = Print { width, inks: :color }
  expect look(block(:red, 100, 200), block(:red, 100, 200.0 + slack), print) is none
  expect look(block(:red, 100, 200), block(:red, 100, 201.0 + slack), print) is not none
}

test "a nudged edge doesn't count just because it peeps out from behind something" {
  in_front = block(:blue, 190, 200)
  was = block(:red, 100, 200) + block(:red, 400, 450)
  expect look(was, block(:red, 100, 203), in_color, in_front) is some(seen)
    and (seen.whole, seen.shown) == (2500, 2500)
}

test "a change that depends on color doesn't count in black and white" {
  expect passes(block(:red, 100, 200), block(:green, 100, 200), in_color)
  expect look(block(:red, 100, 200), block(:green, 100, 200), in_black) is none
  expect look(block(:yellow, 100, 200), [], in_black) is none
}

test "two paints of one color don't differ" {
  var orange = Canvas(inside_frame, :color), ginger = Canvas(inside_frame, :color)
  orange.draw(block(:orange, 100, 200))
  ginger.draw(block(:ginger, 100, 200))
  expect differing(orange, ginger).is_empty()
}

test "a change beyond the frame doesn't count" {
  expect look(block(:red, -200, 3), [], in_color) is none
}

test "a change that's wholly left of the frame doesn't count" {
  expect look(block(:red, -200, -100), [], in_color) is none
}

test "wherever a change is, just what's inside the frame counts" {
  left = each(-500, -104, -101, -97, -96, -50, 500, 1150, 1196, 1197, 1201, 1700)
  top = each(-500, -54, -47, -46, 400, 796, 797, 801, 1300)
  was = [flat(:red, rectangle(F64(left), F64(top), F64(left + 100), F64(top + 50)))]
  (width, height) = (min(left + 100, 1197) - max(left, 3), min(top + 50, 797) - max(top, 3))
  seen = look(was, [], in_color)
  if width <= 0 or height <= 0 or max(width, height) < 10 {  // Under a millimeter isn't measured.
    expect seen is none
  } else {
    expect seen?.whole == width * height and seen?.shown == width * height
  }
}

type Swatch = ink | navy | red | white
type Patch = List<(Swatch, Small, Small)> where it.size <= 5
type Small = Int where 0 <= it <= 8

fn patchwork(patches: Patch) -> Canvas {
  var canvas = Canvas(Area { left: 0, top: 0, right: 9, bottom: 7 }, :color)
  for (swatch, x, y) in patches {
    paint = Paint.from_name(swatch.name) else panic("each swatch is a paint")
    canvas.draw([flat(paint, rectangle(F64(x), F64(y), F64(x + 3), F64(y + 2)))])
  }

  canvas
}

// The slow and obvious way to ask whether anything near a pixel looks like a paint.
fn has_match(canvas: Canvas, index: Int, paint: Paint, reach: Int) -> Bool {
  for other, there in canvas.pixels {
    is_near = (other % 9 - index % 9).abs() <= reach and (other / 9 - index / 9).abs() <= reach
    if is_near and there.looks_like(paint) { return true }
  }

  false
}

test "plain changes match a search of every pixel's neighbors" (was: Patch, now: Patch) {
  reach = each(1..=10)  // The last ones reach across the whole canvas.
  before = patchwork(was)
  after = patchwork(now)
  for index, is_plain in plain_changes(before, after, reach) {
    is_matched = has_match(after, index, before.pixels[index], reach)
      and has_match(before, index, after.pixels[index], reach)
    expect is_plain == not is_matched
  }
}
