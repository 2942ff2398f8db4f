// Puzzles made of plain blocks, for tests whose numbers can be worked out by hand.
import random
import time { YearMonth }
import ./edition { Edition }
import ./handout { Handout }
import ./paint { Inks, Paint }
import ./part { Part }
import ./print { Millimeters, Print }
import ./puzzle { Puzzle, Wanted }
import ./shape { Shape, flat, rectangle }

pub const may = Edition { month: YearMonth { year: 2027, month: 5 }, seed: 0 }

// At this width, a millimeter is ten units.
pub const in_color = Print { width: 120, inks: :color }

pub fn puzzle_of(parts: [Part], wanted: Wanted, seed: Int = 0, print: Print = in_color) -> Puzzle {
  var rng = random.new(seed)
  puzzle.make(parts, wanted, print, edit rng)
}

pub fn handout_of(made: Puzzle, edition: Edition = may, example: Int? = none) -> Handout {
  Handout { puzzle: made, edition, example }
}

fn block(paint: Paint, left: F64, top: F64, right: F64, bottom: F64) -> List<Shape> {
  [flat(paint, rectangle(left, top, right, bottom))]
}

pub fn hat(left: F64, top: F64, width: F64, height: F64, name: Str = "A hat") -> Part {
  Part("hat", name, block(:navy, left, top, left + width, top + height)).removable()
}

// The puzzle in which every one of these hats is missing.
pub fn all_missing(hats: [Part], print: Print = in_color) -> Puzzle {
  puzzle_of(hats, hats.size, print: print)
}

pub fn one_change(print: Print) -> Puzzle { all_missing([hat(400, 300, 200, 100)], print) }

// Up to 48 differences, which can be seen at any width from 70 mm. Rings stick out on every side.
pub fn hats(count: Int, width: Millimeters, inks: Inks = :color, name: Str = "Hat") -> Puzzle {
  grid = List.filled_by(
    count,
    at => hat(F64(10 + 155 * (at % 8)), F64(10 + 146 * (at / 8)), 90, 40, "{name} {at}"),
  )
  all_missing(grid, Print { width, inks })
}

// From left to right: a hat that's 100 wide with 30 behind a wall, an umbrella that grows by a
// strip that's 200 tall, and a bag that's 80 wide. They're listed in another order.
pub fn three_changes(width: Millimeters = 120) -> Puzzle {
  street: List<Part> = [
    Part("bag", "The bag", block(:green, 1000, 600, 1080, 660)).removable(),
    Part("hat", "The hat", block(:red, 100, 100, 200, 160)).removable(),
    part.fixed(block(:navy, 170, 50, 300, 250)),
    Part("umbrella", "The umbrella", block(:blue, 500, 300, 600, 500))
      .offering(:resize, "is bigger", block(:blue, 500, 300, 700, 500)),
  ]
  puzzle_of(street, 3, print: Print { width, inks: :color })
}
