// Assembles a street from a seeded generator.
import random { Rng }
import ./dice { pick, shuffled, units }
import ./houses
import ./paint { Paint }
import ./part { Part }
import ./people { Person }
import ./props
import ./shape { Move, Point, Shape, arc, flat, line, outlined, rectangle }

const doorsteps = 520.0
const curb = 606.0

// The parts are in order from the back to the front.
pub fn assemble(edit rng: Rng) -> List<Part> {
  var parts = sky(edit rng)
  parts.push(ground(edit rng))
  parts += houses.row(edit rng, doorsteps)
  parts.push(rain(edit rng))
  parts += sidewalk(edit rng)
  parts += puddles(edit rng)
  parts += crowd(edit rng)
  parts
}

// Puts a part down at a spot, facing either way.
fn facing_either_way(edit rng: Rng, piece: Part, spot: Point, scale: F64 = 1) -> Part {
  piece.moved(Move { is_mirrored: rng.chance(0.5), scale, shift: spot })
}

fn sky(edit rng: Rng) -> List<Part> {
  var parts: List<Part> = [part.fixed([flat(:sky, rectangle(0, 0, 1200, doorsteps))])]
  birds = rng.sample([0, 1, 2, 3, 4, 5], 2)
  for slot in 0..6 {
    spot = (110.0 + 196.0 * F64(slot) + units(edit rng, -14, 14), units(edit rng, 54, 84))
    piece = if birds.has(slot) { props.bird(pick(edit rng, paint.bright)) } else { props.cloud() }
    parts.push(facing_either_way(edit rng, piece, spot, 0.85 + 0.2 * rng.float()))
  }

  parts
}

// It falls in front of the houses and behind the people, whom their umbrellas keep dry.
fn rain(edit rng: Rng) -> Part {
  var streaks = List<Shape>()
  for row in 0..9 {
    for column in 0..14 {
      x = F64(86 * column + 43 * (row % 2)) + units(edit rng, 0, 40)
      y = F64(100 + 74 * row) + units(edit rng, 0, 44)
      streaks.push(line([(x, y), (x - 5.0, y + 17.0)], 2.2, :rain))
    }
  }

  part.fixed(streaks)
}

fn sidewalk(edit rng: Rng) -> List<Part> {
  is_cat_on_left = rng.chance(0.5)
  (lamp_x, cat_x) = if is_cat_on_left { (1130.0, 46.0) } else { (70.0, 1154.0) }
  cat = props.cat(pick(edit rng, [Paint.orange, :white, :slate]))
  props.street_lamp(edit rng).map(piece => piece.at((lamp_x, 596)))
    + [facing_either_way(edit rng, cat, (cat_x, 548))]
}

// The three gaps between the people in front hold two puddles and the dog.
fn puddles(edit rng: Rng) -> List<Part> {
  gaps = shuffled(edit rng, [300.0, 600.0, 900.0])
  swimmers =
    shuffled(edit rng, [props.duck(), props.frog(), props.boat(pick(edit rng, paint.bright))])
  var parts = List<Part>()
  for at in 0..2 {
    spot = (gaps[at], units(edit rng, 715, 755))
    parts.push(facing_either_way(edit rng, props.puddle(), spot))
    parts.push(facing_either_way(edit rng, swimmers[at], spot))
  }

  splash = props.puddle().removable()
  parts.push(facing_either_way(edit rng, splash, (gaps[2] + units(edit rng, -20, 20), 660), 0.7))
  dog = props.dog(pick(edit rng, [Paint.apricot, :white, :cream]))
  parts.push(facing_either_way(edit rng, dog, (gaps[2], units(edit rng, 755, 775))))
  parts
}

// Three people on the sidewalk, and four on the cobbles, whose umbrellas may hide some of them.
fn crowd(edit rng: Rng) -> List<Part> {
  cloths = shuffled(edit rng, paint.bright)
  var parts = List<Part>()
  for at, person in shuffled(edit rng, Person.all) {
    (x, y, scale) = if at < 3 {
      (300.0 + 300.0 * F64(at) + units(edit rng, -45, 45), units(edit rng, 578, 594), 0.84)
    } else {
      (150.0 + 300.0 * F64(at - 3) + units(edit rng, -22, 22), units(edit rng, 745, 775), 1.08)
    }

    move = Move { is_mirrored: rng.chance(0.5), scale, shift: (x, y) }
    parts += person.parts(edit rng, cloths[at]).map(piece => piece.moved(move))
  }

  parts
}

fn ground(edit rng: Rng) -> Part {
  var shapes: List<Shape> = [
    flat(:road, rectangle(0, curb, 1200, 800)),
    outlined(:pavement, rectangle(0, doorsteps, 1200, curb)),
    outlined(:cloud, rectangle(0, curb, 1200, curb + 13.0)),
  ]
  for x in 60..1200 by 120 { shapes.push(line([(F64(x), curb), (F64(x), curb + 13.0)])) }
  for column in 0..12 {
    cobbles = F64(100 * column) + units(edit rng, 10, 60)
    y = units(edit rng, 645, 785)
    for x in [cobbles, cobbles + 26.0] {
      shapes.push(line(arc((x, y), 11, 6, 0.5, 1), 2.5, :slate))
    }
  }

  part.fixed(shapes)
}
