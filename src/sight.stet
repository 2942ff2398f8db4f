// Measures how much of a change a reader can see, and decides whether that's enough.
import ./canvas { Area, Canvas, inside_frame }
import ./paint { Paint }
import ./part { Part }
import ./print { Print }
import ./ring { Pixel, Ring }
import ./shape { Shape, picture_width }

const least_span_mm = 4

// An edge that moves by less than this looks as if it hasn't moved.
const slack_mm = 0.4

// Changed pixels are in one place if squares of this many units link them up.
const place_cell = 12

// Drawing the lines of what's in front this much thinner opens any gap by more than a pixel.
const hairline = 2.8

// A picture that's wider than this is seen from further away, so its changes mustn't be finer.
const widest_judged_mm = 150

type Count = Int where 0 <= it <= 1_000_000

// Areas and lengths are in picture units, and count only the pixels that change plainly.
pub data Sighting {
  whole: Count,   // the area that would show if nothing stood in front
  shown: Count,   // the part of that which does show
  span: Count,    // the longer side of the box around what shows
  places: Count,  // how many separate patches the pictures differ in, however faintly
  ring: Ring,     // around all of those patches
}

fn judged_width(print: Print) -> Int { min(print.width, widest_judged_mm) }

// Rule 3 in NOTES.md, with its own numbers. One picture unit prints as `print.width / 1200` mm.
pub spec fn is_fair(seen: Sighting, print: Print) -> Bool {
  least_area = if print.inks == :color { 6 } else { 3 }
  seen.places == 1
    and 2 * seen.shown >= seen.whole
    and seen.span * print.width >= 4 * 1200
    and seen.shown * print.width * print.width >= least_area * 1200 * 1200
}

pub fn Sighting.is_plain(self, print: Print) -> Bool {
  claim if result { is_fair(self, print) }
  claim if print.width <= 150 { result == is_fair(self, print) }
  claim if print.width > 150 {
    result == is_fair(self, Print { width: 150, inks: print.inks })
  }

  width = judged_width(print)
  least_area_mm = match print.inks {
    :color => 6
    :black_and_white => 3
  }

  @places == 1
    and @shown >= @whole - @shown
    and @span * width >= least_span_mm * picture_width
    and @shown * width * width >= least_area_mm * picture_width * picture_width
}

// Compares the street with one in which the part at `at` is drawn as `replacement`. Returns none
// if nothing of that shows plainly.
pub fn measure(parts: [Part], at: Int, replacement: [Shape], print: Print) -> Sighting? {
  both = parts[at].shapes + replacement
  own = inside_frame.around(both, 0)
  if own.is_empty() { return none }

  // This saves painting a part that's too small anyway, where the slack would be huge.
  if max(own.width(), own.height()) * judged_width(print) < picture_width { return none }

  slack = (slack_mm * F64(picture_width) / F64(judged_width(print))).ceil()
  reach = slack.to_int() else panic("the slack is less than a picture's width")
  var before = Canvas(inside_frame.around(both, slack), print.inks)
  for behind in parts[..at] { before.draw(behind.shapes) }
  var after = copy before
  before.draw(parts[at].shapes)
  after.draw(replacement)
  uncovered = plain_changes(before, after, reach)

  in_front = parts[at + 1..]
  seen_before = overlaid(before, in_front, 0)
  seen_after = overlaid(after, in_front, 0)
  covered = plain_changes(seen_before, seen_after, reach)
  shown = pixels_where(before.area, index => uncovered[index] and covered[index])
  if shown.is_empty() { return none }

  (low, high) = ring.corners(shown)
  changed = differing(seen_before, seen_after)
  altered = both.filter(each => not (parts[at].shapes.has(each) and replacement.has(each)))
  glimpsed = changed + glimpses(altered, in_front, before.area)
  Sighting {
    whole: uncovered.count(is_plain => is_plain),
    shown: shown.size,
    span: max(high.x - low.x, high.y - low.y) + 1,
    places: max(count_places(changed), count_places(glimpsed)),
    ring: ring.around(glimpsed),
  }
}

// Where anything of these shapes may show. A sliver of a change could slip between two pixels'
// centers and still print, so the ring goes around all of this, and not just the changed pixels.
fn glimpses(shapes: [Shape], in_front: [Part], area: Area) -> List<Pixel> {
  blank = Canvas(area, :color)
  var drawn = copy blank
  drawn.draw(shapes)
  differing(overlaid(blank, in_front, hairline), overlaid(drawn, in_front, hairline))
}

fn overlaid(take canvas: Canvas, parts: [Part], thinning: F64) -> Canvas {
  for piece in parts { canvas.draw(piece.shapes, thinning) }
  canvas
}

// Every pixel in which two canvases of one area differ at all. Two paints can share a color.
pub fn differing(first: Canvas, second: Canvas) -> List<Pixel> {
  pixels_where(first.area, index => first.pixels[index].rgb != second.pixels[index].rgb)
}

fn pixels_where(area: Area, is_wanted: fn(Int) -> Bool) -> List<Pixel> {
  var found = List<Pixel>(), index = 0
  for y in area.top..area.bottom {
    for x in area.left..area.right {
      if is_wanted(index) { found.push(Pixel { x, y }) }
      index += 1
    }
  }

  found
}

// A pixel changes plainly if one picture's paint there is like nothing within `reach` of it in the
// other. So a line that has only been nudged doesn't count, and nor does a slight change of shade.
fn plain_changes(before: Canvas, after: Canvas, reach: Int) -> List<Bool> {
  near_before = paints_near(before, reach)
  near_after = paints_near(after, reach)
  List.filled_by(before.pixels.size, index => {
    (near_after[index] & lookalikes[Int(before.pixels[index])]) == 0
      or (near_before[index] & lookalikes[Int(after.pixels[index])]) == 0
  })
}

// A set of paints, with a bit for each.
type Paints = u64

fn just(paint: Paint) -> Paints { u64(1) << Int(paint) }

const lookalikes: List<Paints> = Paint.all.map(paint => {
  Paint.all.filter(other => paint.looks_like(other)).sum(other => just(other))
})

// For each pixel, the paints in the square that reaches this far on each side of it.
fn paints_near(canvas: Canvas, reach: Int) -> List<Paints> {
  width = canvas.area.width()
  var near = canvas.pixels.map(paint => just(paint)), reached = 0
  while reached < reach {
    step = min(reached + 1, reach - reached)  // A longer one would miss pixels by the edge.
    for start in 0..near.size by width { spread(edit near[start..start + width], step) }
    spread(edit near, step * width)
    reached += step
  }

  near
}

// Adds to each set those that are `step` before and after it.
fn spread(edit sets: [Paints], step: Int) {
  for at in step..sets.size { sets[at - step] |= sets[at] }
  for at in reverse step..sets.size { sets[at] |= sets[at - step] }
}

fn count_places(changed: [Pixel]) -> Int {
  var unvisited = Set.of(changed.map(pixel => (pixel.x / place_cell, pixel.y / place_cell)))
  var places = 0
  for cell in unvisited.keys() {
    if not unvisited.swap_remove(cell) { continue }

    places += 1
    var waiting: List<(Int, Int)> = [cell]
    while waiting.pop() is some((x, y)) {
      for near_y in y - 1..=y + 1 {
        for near_x in x - 1..=x + 1 {
          if unvisited.swap_remove((near_x, near_y)) { waiting.push((near_x, near_y)) }
        }
      }
    }
  }

  places
}
