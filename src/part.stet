// A part is one layer of the street, such as a hat or a chimney, together with the ways in which
// the second picture could change it. Whether a change can be seen is decided elsewhere.
import ./shape { Move, Point, Shape }

pub type Verb = flip | resize | remove | reshape

// `shapes` replace the part's own. `says` ends the key's sentence, as in "is bigger".
pub data Change { verb: Verb, says: Text, shapes: List<Shape> }

// `kind` is a word such as "hat", and `name` begins the key's sentence, as in "The girl's hat".
pub data Part { kind: Text, name: Text, shapes: List<Shape>, changes: List<Change> = [] }

pub fn Part.new(kind: Str, name: Str, shapes: [Shape]) -> Part { Part { kind, name, shapes } }

// A part that never changes.
pub fn fixed(shapes: [Shape]) -> Part { Part("scenery", "The scenery", shapes) }

pub fn Part.offering(take self, verb: Verb, says: Str, shapes: [Shape]) -> Part {
  Part { ..self, changes: @changes + [Change { verb, says, shapes }] }
}

pub fn Part.removable(take self) -> Part { @offering(:remove, "is missing", []) }

// Offers the part's mirror image in the upright line at x.
pub fn Part.flippable(take self, x: F64, says: Str = "faces the other way") -> Part {
  @offering(:flip, says, Move { pivot: (x, 0), is_mirrored: true }.apply(@shapes))
}

// Offers a bigger and a smaller part, which stay attached at `pivot`.
pub fn Part.resizable(take self, pivot: Point, growth: F64 = 1.45) -> Part {
  bigger = Move { pivot, scale: growth }.apply(@shapes)
  smaller = Move { pivot, scale: 1.0 / growth }.apply(@shapes)
  @offering(:resize, "is bigger", bigger).offering(:resize, "is smaller", smaller)
}

// One of the forms that a part can have, with the words for having been changed into it.
pub data Form { says: Text, shapes: List<Shape> }

// A part in one of several forms, which offers each of the others.
pub fn one_of(kind: Str, name: Str, forms: [Form], chosen: Int) -> Part {
  var part = Part(kind, name, forms[chosen].shapes)
  for at, form in forms {
    if at != chosen { part = part.offering(:reshape, form.says, form.shapes) }
  }

  part
}

pub fn Part.moved(self, move: Move) -> Part {
  changes = @changes.map(change => Change { ..change, shapes: move.apply(change.shapes) })
  Part { kind: @kind, name: @name, shapes: move.apply(@shapes), changes }
}

pub fn Part.at(self, spot: Point) -> Part { @moved(Move { shift: spot }) }
