// The difference that's ringed on the page, to show what the puzzle wants.
import markup
import ./key
import ./puzzle { Puzzle }
import ./rect { Rect }
import ./ring { Ring }
import ./shape { picture_height, picture_width }

// What to draw over each of the page's pictures, in a picture's own units. `first` and `second` are
// their frames on the sheet, and `free` is the space around them that has nothing else in it.
pub fn mark(puzzle: Puzzle, number: Int, first: Rect, second: Rect, free: Rect) -> Html {
  key.ring_within(room(first, second, free), ring_of(puzzle, number), puzzle.print.inks)
}

fn ring_of(puzzle: Puzzle, number: Int) -> Ring {
  require 1 <= number <= puzzle.differences.size

  puzzle.differences[number - 1].seen.ring
}

// How far a ring may reach, in a picture's own units. It's the same for both pictures, so that the
// ring doesn't look like another difference.
fn room(first: Rect, second: Rect, free: Rect) -> Rect {
  var left = first.left - free.left, right = free.right() - second.right()
  var above = first.top - free.top, below = free.bottom() - second.bottom()
  if first.left == second.left {
    gap = second.top - first.bottom()
    (above, below) = (min(above, gap), min(below, gap))
  } else {
    gap = second.left - first.right()
    (left, right) = (min(left, gap), min(right, gap))
  }

  Rect {
    left: -in_units(left, first),
    top: -in_units(above, first),
    width: in_units(left, first) + picture_width + in_units(right, first),
    height: in_units(above, first) + picture_height + in_units(below, first),
  }
}

// A length on the sheet, in the units of the picture that's in this frame. It's rounded down.
fn in_units(length: Int, frame: Rect) -> Int { length * picture_width / frame.width }
