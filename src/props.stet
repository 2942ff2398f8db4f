// The smaller things in the street. Each is drawn around the origin, which is on the ground for
// one that stands, and the animals face right.
import random { Rng }
import ./paint { Paint }
import ./part { Form, Part }
import ./shape { Shape, arc, circle, flat, line, outlined, oval, rectangle, rounded, scalloped }

fn eye(x: F64, y: F64) -> Shape { flat(:ink, circle((x, y), 3)) }

pub fn cloud() -> Part {
  edge = scalloped([(-72, 24), (-58, -8), (-4, -16), (40, 2), (76, 24)], 0.38)
  Part("cloud", "A cloud", [outlined(:cloud, edge)]).removable().resizable((0, 10))
}

pub fn bird(feathers: Paint) -> Part {
  shapes: List<Shape> = [
    outlined(:yellow, [(24, -10), (39, -4), (24, 1)]),
    outlined(feathers, rounded([
      (-40, -12),
      (-40, -12),
      (2, -4),
      (14, -20),
      (32, -10),
      (18, 18),
      (-18, 16),
    ])),
    outlined(:white, rounded([(-12, 6), (-22, -34), (-22, -34), (10, -10), (6, 6)])),
    eye(19, -7),
  ]
  Part("bird", "A bird", shapes).removable().flippable(0, "flies the other way").resizable((0, 0))
}

pub fn puddle() -> Part {
  edge =
    rounded([(-84, -4), (-44, -26), (4, -16), (60, -26), (88, 2), (40, 14), (10, 28), (-56, 18)])
  shapes: List<Shape> = [
    outlined(:water, edge),
    line(arc((-46, -2), 14, 6, 0, 0.6), 2.5, :rain),
    line(arc((52, -7), 13, 6, -0.1, 0.5), 2.5, :rain),
  ]
  Part("puddle", "A puddle", shapes).resizable((0, 0), 1.35)
}

pub fn duck() -> Part {
  shapes: List<Shape> = [
    outlined(:orange, rounded([(24, -48), (50, -42), (24, -32)])),
    outlined(:yellow, rounded([(-36, -36), (-36, -36), (-12, -22), (30, -30), (32, 4), (-28, 4)])),
    outlined(:yellow, circle((16, -41), 14)),
    line(arc((-2, -17), 13, 9, 0.05, 0.5)),
    eye(20, -44),
  ]
  Part("duck", "The duck", shapes).removable().flippable(2).resizable((0, 0))
}

pub fn boat(sail: Paint) -> Part {
  shapes: List<Shape> = [
    outlined(sail, [(-8, -64), (32, -26), (-8, -24)]),
    line([(-8, -66), (-8, -14)], 4),
    outlined(:white, [(-30, -13), (44, -19), (23, 3), (-25, 3)]),
  ]
  Part("boat", "The toy boat", shapes)
    .removable()
    .flippable(0, "sails the other way")
    .resizable((0, 0))
}

pub fn frog() -> Part {
  var shapes = [-21.0, 21.0].map(x => outlined(:green, oval((x, -7), 12, 9)))
  shapes.push(outlined(:green, oval((0, -18), 23, 19)))
  for x in [-11.0, 11.0] {
    shapes += [outlined(:white, circle((x, -36), 8)), eye(x, -36)]
  }

  shapes.push(line(arc((0, -23), 13, 9, 0.05, 0.45)))
  Part("frog", "The frog", shapes).removable().resizable((0, 0))
}

pub fn dog(fur: Paint) -> Part {
  var shapes: List<Shape> = [line([(-34, -36), (-45, -46), (-47, -60)], 6)]
  for x in [-26.0, 18.0] {
    shapes.push(outlined(fur, rectangle(x - 6.0, -24, x + 6.0, 0)))
  }

  shapes += [
    outlined(fur, rounded([(-42, -46), (0, -44), (34, -48), (34, -14), (0, -16), (-42, -14)])),
    flat(:brown, oval((-12, -33), 10, 7)),
    outlined(fur, rounded([(10, -76), (40, -76), (44, -62), (60, -60), (56, -40), (12, -38)])),
    outlined(:brown, oval((17, -58), 7, 15)),
    flat(:ink, circle((56, -56), 4.5)),
    eye(34, -62),
  ]
  Part("dog", "The dog", shapes).removable().flippable(4).resizable((0, 0), 1.35)
}

pub fn cat(fur: Paint) -> Part {
  shapes: List<Shape> = [
    line(arc((-18, -24), 20, 20, 0.25, 0.62), 7),
    outlined(fur, rounded([(-24, 0), (-24, 0), (-14, -44), (16, -44), (18, 0), (18, 0)])),
    outlined(
      fur,
      arc((5, -48), 18, 15, -0.05, 0.55) + [(-11, -72), (0, -62), (10, -62), (21, -72)],
    ),
    eye(-1, -50),
    eye(13, -50),
    flat(:ink, [(3, -44), (9, -44), (6, -40)]),
  ]
  Part("cat", "The cat", shapes).removable().flippable(0, "is turned around").resizable((0, 0))
}

// A post, and the lamp on top of it.
pub fn street_lamp(edit rng: Rng) -> List<Part> {
  post: List<Shape> = [
    line([(0, -6), (0, -196)], 7),
    outlined(:ink, [(-11, 0), (-6, -26), (6, -26), (11, 0)]),
  ]
  lantern: List<Shape> = [
    outlined(:yellow, [(-11, -196), (-21, -234), (21, -234), (11, -196)]),
    outlined(:ink, [(-27, -234), (0, -254), (27, -234)]),
  ]
  forms = [
    Form { says: "is a lantern", shapes: lantern },
    Form { says: "is a globe", shapes: [outlined(:yellow, circle((0, -216), 21))] },
  ]
  lamp = part.one_of("lamp", "A street lamp", forms, rng.below(forms.size)).resizable((0, -196))
  [part.fixed(post), lamp]
}
