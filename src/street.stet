// Assembles a street from a seeded generator.
import random { Rng }
import ./dice { shuffled, units }
import ./houses
import ./paint { Paint }
import ./part { Part }
import ./people { Person }
import ./shape { Move, Point, Shape, flat, line, outlined, rectangle }

const doorsteps = 520.0
const curb = 606.0

// The parts are in order from the back to the front.
pub fn assemble(edit rng: Rng) -> List<Part> {
  sky = part.fixed([flat(:sky, rectangle(0, 0, 1200, doorsteps))])
  var parts: List<Part> = [sky, ground()]
  parts += houses.row(edit rng, doorsteps)
  parts += crowd(edit rng)
  parts
}

// Three people on the sidewalk, and four in the road, whose umbrellas may hide some of them.
fn crowd(edit rng: Rng) -> List<Part> {
  cloths = shuffled(edit rng, paint.bright)
  var parts = List<Part>()
  for at, person in shuffled(edit rng, Person.all) {
    (x, y, scale) = if at < 3 {
      (300.0 + 300.0 * F64(at) + units(edit rng, -45, 45), units(edit rng, 578, 594), 0.84)
    } else {
      (150.0 + 300.0 * F64(at - 3) + units(edit rng, -22, 22), units(edit rng, 745, 775), 1.08)
    }

    move = Move { is_mirrored: rng.chance(0.5), scale, shift: (x, y) }
    parts += person.parts(edit rng, cloths[at]).map(piece => piece.moved(move))
  }

  parts
}

fn ground() -> Part {
  var shapes: List<Shape> = [
    flat(:road, rectangle(0, curb, 1200, 800)),
    outlined(:pavement, rectangle(0, doorsteps, 1200, curb)),
    outlined(:cloud, rectangle(0, curb, 1200, curb + 13.0)),
  ]
  for x in 60..1200 by 120 { shapes.push(line([(F64(x), curb), (F64(x), curb + 13.0)])) }
  part.fixed(shapes)
}
