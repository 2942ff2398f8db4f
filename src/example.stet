// The difference that's ringed on the page, to show what the puzzle wants.
import markup
import math { tau }
import ./key { accent, line_radius, lining_radius, lining_width, round_ring }
import ./paint { Inks }
import ./puzzle { Puzzle }
import ./rect { Rect, is_inside }
import ./ring { Ring, line_width }
import ./shape { Point, picture_height, picture_width }
import ./svg

// What to draw over each of the page's pictures, in a picture's own units. `first` and `second` are
// their frames on the sheet, and `free` is the space around them that has nothing else in it.
pub fn mark(puzzle: Puzzle, number: Int, first: Rect, second: Rect, free: Rect) -> Html {
  ring_within(room(first, second, free), ring_of(puzzle, number), puzzle.print.inks)
}

fn ring_of(puzzle: Puzzle, number: Int) -> Ring {
  require 1 <= number <= puzzle.differences.size

  claim result == puzzle.differences[number - 1].seen.ring
  claim every at in 0..puzzle.differences.size {
    at == number - 1 or ring.never_meet(result, puzzle.differences[at].seen.ring)
  }

  puzzle.differences[number - 1].seen.ring
}

// How far a ring may reach, in a picture's own units. It's the same for both pictures, so that the
// ring doesn't look like another difference.
fn room(first: Rect, second: Rect, free: Rect) -> Rect {
  require first.width > 0 and 3 * first.height == 2 * first.width
  require second.width == first.width and second.height == first.height
  require first.left == second.left and first.bottom() <= second.top
    or first.top == second.top and first.right() <= second.left
  require free.left <= first.left and second.right() <= free.right()
  require free.top <= first.top and second.bottom() <= free.bottom()

  claim is_inside(Rect { left: 0, top: 0, width: 1200, height: 800 }, result)
  claim keeps_clear(result, first, second, free) and keeps_clear(result, second, first, free)

  var left = first.left - free.left, right = free.right() - second.right()
  var above = first.top - free.top, below = free.bottom() - second.bottom()
  if first.left == second.left {
    gap = second.top - first.bottom()
    (above, below) = (min(above, gap), min(below, gap))
  } else {
    gap = second.left - first.right()
    (left, right) = (min(left, gap), min(right, gap))
  }

  Rect {
    left: -in_units(left, first),
    top: -in_units(above, first),
    width: in_units(left, first) + picture_width + in_units(right, first),
    height: in_units(above, first) + picture_height + in_units(below, first),
  }
}

// Whether `reach`, around the picture in `own`, is in the free space and off the other picture.
// Lengths on the sheet are multiplied by 1200, so that they're all whole numbers.
spec fn keeps_clear(reach: Rect, own: Rect, other: Rect, free: Rect) -> Bool {
  left = 1200 * own.left + reach.left * own.width
  top = 1200 * own.top + reach.top * own.width
  (right, bottom) = (left + reach.width * own.width, top + reach.height * own.width)
  is_free = 1200 * free.left <= left
    and 1200 * free.top <= top
    and right <= 1200 * (free.left + free.width)
    and bottom <= 1200 * (free.top + free.height)
  is_off_other = right <= 1200 * other.left
    or bottom <= 1200 * other.top
    or 1200 * (other.left + other.width) <= left
    or 1200 * (other.top + other.height) <= top
  is_free and is_off_other
}

// A length on the sheet, in the units of the picture that's in this frame. It's rounded down.
fn in_units(length: Int, frame: Rect) -> Int { length * picture_width / frame.width }

// The key's ring, with no number. Where it would leave `room`, it runs along the edge instead.
fn ring_within(room: Rect, own: Ring, inks: Inks) -> Html {
  (x, y, reach) = (own.center.x, own.center.y, own.radius + line_width)
  fits_across = room.left + reach <= x <= room.right() - reach
  fits_down = room.top + reach <= y <= room.bottom() - reach
  if fits_across and fits_down { return round_ring(own, inks) }

  // On a flat side, the lining lies under the line, so that it hides no more of the difference.
  lining = svg.point_list(flattened(room, own, lining_radius(own)))
  line = svg.point_list(flattened(room, own, line_radius(own)))
  """
    <polygon points="{lining}" fill="none" stroke="#ffffff" stroke-width="{lining_width}" stroke-linejoin="round"/>
    <polygon class="answer" points="{line}" fill="none" stroke="{accent(inks)}" stroke-width="{line_width}" stroke-linejoin="round"/>

    """
}

// A circle around the ring's center, pressed in wherever a line along it would leave `room`.
fn flattened(room: Rect, own: Ring, radius: F64) -> List<Point> {
  inset = F64(line_width) / 2.0
  List.filled_by(120, step => {
    angle = tau * F64(step) / 120.0
    x = F64(own.center.x) + radius * angle.cos()
    y = F64(own.center.y) + radius * angle.sin()
    (
      x.clamp(F64(room.left) + inset, F64(room.right()) - inset),
      y.clamp(F64(room.top) + inset, F64(room.bottom()) - inset),
    )
  })
}
