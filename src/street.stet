// Assembles a street from a seeded generator.
import random { Rng }
import ./houses
import ./part { Part }
import ./shape { Shape, flat, line, outlined, rectangle }

const doorsteps = 520.0
const curb = 606.0

// The parts are in order from the back to the front.
pub fn assemble(edit rng: Rng) -> List<Part> {
  sky = part.fixed([flat(:sky, rectangle(0, 0, 1200, doorsteps))])
  [sky, ground()] + houses.row(edit rng, doorsteps)
}

fn ground() -> Part {
  var shapes: List<Shape> = [
    flat(:road, rectangle(0, curb, 1200, 800)),
    outlined(:pavement, rectangle(0, doorsteps, 1200, curb)),
    outlined(:cloud, rectangle(0, curb, 1200, curb + 13.0)),
  ]
  for x in 60..1200 by 120 { shapes.push(line([(F64(x), curb), (F64(x), curb + 13.0)])) }
  part.fixed(shapes)
}
