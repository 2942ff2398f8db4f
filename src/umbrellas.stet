// Umbrellas, drawn with the hand that holds them at the origin.
import math { pi }
import random { Rng }
import ./dice { pick, units }
import ./paint { Paint }
import ./part { Part }
import ./shape { Move, Point, Shape, arc, circle, line, outlined, scalloped }

table Canopy | says: Str {
  dome       | "has a round top"
  pointed    | "has a pointed top"
}

table Pattern | says: Str {
  stripes     | "has stripes"
  spots       | "has spots"
}

// `shaft` is the length from the hand to the rim, and `lean` is in turns.
data Umbrella { canopy: Canopy, pattern: Pattern, cloth: Paint, radius: F64, shaft: F64, lean: F64 }

pub fn umbrella(edit rng: Rng, name: Str, cloth: Paint, shaft: F64) -> Part {
  held = Umbrella {
    canopy: pick(edit rng, [Canopy.dome, :dome, :pointed]),
    pattern: pick(edit rng, Pattern.all),
    cloth,
    radius: units(edit rng, 62, 72),
    shaft,
    lean: -0.03,
  }

  other_canopy: Canopy = if held.canopy == :dome { :pointed } else { :dome }
  other_pattern: Pattern = if held.pattern == :stripes { :spots } else { :stripes }
  Part("umbrella", name, held.shapes())
    .removable()
    .flippable(0, "leans the other way")
    .offering(:resize, "is bigger", Umbrella { ..held, radius: held.radius * 1.35 }.shapes())
    .offering(:resize, "is smaller", Umbrella { ..held, radius: held.radius * 0.68 }.shapes())
    .offering(:reshape, other_canopy.says, Umbrella { ..held, canopy: other_canopy }.shapes())
    .offering(:reshape, other_pattern.says, Umbrella { ..held, pattern: other_pattern }.shapes())
}

// A point on the canopy. `across` runs from -1 to 1, and `down` from 0 at the tip to 1 at the rim.
fn Umbrella.point(self, across: F64, down: F64) -> Point {
  (out, up) = match @canopy {
    :dome => ((down * pi / 2.0).sin(), 0.78 * (down * pi / 2.0).cos())
    :pointed => (down, 0.92 * (1.0 - down) * (1.0 - 0.12 * down))
  }

  (across * out * @radius, -@shaft - up * @radius)
}

fn Umbrella.rib(self, across: F64) -> List<Point> {
  List.filled_by(13, step => @point(across, F64(step) / 12.0))
}

// The cloth from the first of these ribs to the last.
fn Umbrella.panel(self, ribs: [F64]) -> List<Point> {
  rim = scalloped(ribs.map(across => @point(across, 1)), 0.18)
  @rib(ribs[0]) + rim + @rib(ribs[ribs.size - 1]).reversed()
}

fn Umbrella.shapes(self) -> List<Shape> {
  ribs = [-1.0, -0.6, -0.2, 0.2, 0.6, 1.0]
  tip = @point(0, 0).1 - 10.0
  var shapes: List<Shape> = [
    // The shaft is in two pieces. As one, it would tilt a little, all the way down to the hand,
    // whenever a change moved the tip and the SVG rounded it.
    line([(0.0, -@shaft)] + arc((7, 14), 7, 8, 0.5, 0), 4.5),
    line([(0, tip), (0, -@shaft)], 4.5),
    outlined(@cloth, @panel(ribs)),
  ]
  match @pattern {
    :stripes => for at in [1, 3] { shapes.push(outlined(:white, @panel(ribs[at..at + 2]))) }
    :spots => for (across, down) in @spots() {
      shapes.push(outlined(:white, circle(@point(across, down), @radius * 0.105)))
    }
  }

  Move { turn: @lean }.apply(shapes)
}

fn Umbrella.spots(self) -> List<(F64, F64)> {
  match @canopy {
    :dome => [(-0.68, 0.78), (0, 0.78), (0.68, 0.78), (-0.42, 0.48), (0.42, 0.48)]
    :pointed => [(-0.58, 0.71), (0, 0.69), (0.58, 0.71), (0, 0.36)]
  }
}
