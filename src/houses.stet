// The row of houses. Each is drawn with the middle of its doorstep's line at the origin.
import random { Rng }
import ./dice { pick, shuffled, units }
import ./paint { Paint }
import ./part { Form, Part }
import ./shape { Shape, arc, circle, flat, line, outlined, rectangle, scalloped }

const ordinals: List<Text> = ["first", "second", "third", "fourth", "fifth"]
const ground_floor_height = 122.0
const floor_height = 84.0

data House { name: Text, half_width: F64, upper_floors: Int, wall: Paint, is_cafe: Bool }

// Five houses that fill the picture's width, and stand on the line at `ground`. One is a cafe.
pub fn row(edit rng: Rng, ground: F64) -> List<Part> {
  widths = shuffled(edit rng, [210.0, 225.0, 240.0, 255.0, 270.0])
  walls = shuffled(edit rng, [Paint.cream, :blush, :mint, :lilac, :apricot])
  floors = shuffled(edit rng, [1, 1, 2, 2, 2])
  cafe = rng.between(1, 3)
  var parts = List<Part>(), left = 0.0
  for at, width in widths {
    house = House {
      name: if at == cafe { "cafe" } else { "{ordinals[at]} house" },
      half_width: width / 2.0,
      upper_floors: floors[at],
      wall: walls[at],
      is_cafe: at == cafe,
    }

    parts += house.parts(edit rng).map(piece => piece.at((left + house.half_width, ground)))
    left += width
  }

  parts
}

fn House.parts(self, edit rng: Rng) -> List<Part> {
  eaves = -ground_floor_height - floor_height * F64(@upper_floors)
  side = pick(edit rng, [-1.0, 1.0])
  var parts: List<Part> = [
    @chimney(edit rng).at((side * @half_width * 0.58, eaves)),
    part.fixed([outlined(@wall, rectangle(-@half_width, eaves, @half_width, 0))]),
    @roof(edit rng).at((0, eaves)),
    @attic_window(edit rng).at((0, eaves - 34.0)),
  ]
  parts += @upper_windows(edit rng)
  parts.push(@door(edit rng).at((side * @half_width * 0.55, 0)))
  if @is_cafe {
    parts += cafe_front(edit rng, @half_width, -side * @half_width * 0.33)
  } else {
    parts.push(@window(0, :glow).at((-side * @half_width * 0.42, -66)))
  }

  parts
}

fn House.chimney(self, edit rng: Rng) -> Part {
  top = -units(edit rng, 84, 96)
  stack: List<Shape> = [
    outlined(:brick, rectangle(-15, top, 15, -4)),
    outlined(:cream, rectangle(-20, top - 11.0, 20, top)),
  ]
  smoke = scalloped([(0, -17), (6, -38), (30, -52), (58, -44), (50, -26), (24, -22), (0, -17)], 0.3)
  puff = outlined(:cloud, smoke.map(((x, y)) => (x, top + y)))
  name = "The {@name}'s chimney"
  if rng.chance(0.5) { return Part("chimney", name, stack).removable() }

  Part("chimney", name, stack + [puff])
    .flippable(0, "blows its smoke the other way")
    .offering(:remove, "has no smoke", stack)
}

fn House.roof(self, edit rng: Rng) -> Part {
  tiles = pick(edit rng, [Paint.brick, :slate, :red, :teal])
  w = @half_width
  stepped = [
    (w, 0.0),
    (w, -30.0),
    (w * 0.68, -30.0),
    (w * 0.68, -60.0),
    (w * 0.34, -60.0),
    (w * 0.34, -92.0),
  ]
  forms = [
    Form {
      says: "is pointed",
      shapes: [outlined(tiles, [(-w - 5.0, 0), (0, -108), (w + 5.0, 0)])],
    },
    Form {
      says: "has a flat top",
      shapes: [outlined(tiles, [(-w - 5.0, 0), (-w * 0.72, -70), (w * 0.72, -70), (w + 5.0, 0)])],
    },
    Form {
      says: "has steps",
      shapes: [outlined(tiles, stepped + stepped.reversed().map(((x, y)) => (-x, y)))],
    },
  ]
  part.one_of("roof", "The {@name}'s roof", forms, rng.below(forms.size))
}

fn House.attic_window(self, edit rng: Rng) -> Part {
  round: List<Shape> = [
    outlined(:glow, circle((0, 0), 21)),
    line([(-21, 0), (21, 0)]),
    line([(0, -21), (0, 21)]),
  ]
  forms = [
    Form { says: "is round", shapes: round },
    Form { says: "is a triangle", shapes: [outlined(:glow, [(-28, 20), (0, -26), (28, 20)])] },
  ]
  part.one_of("window", "The {@name}'s attic window", forms, rng.below(forms.size)).removable()
}

fn House.upper_windows(self, edit rng: Rng) -> List<Part> {
  columns = if @half_width > 120.0 { [-0.62, 0.0, 0.62][..] } else { [-0.46, 0.46][..] }
  form = rng.below(2)
  var parts = List<Part>()
  for floor in 0..@upper_floors {
    for column in columns {
      spot = (column * @half_width, -ground_floor_height - floor_height * (F64(floor) + 0.52))
      parts.push(@window(form, pick(edit rng, [Paint.glow, :glow, :cloud, :water])).at(spot))
      if rng.chance(0.3) {
        parts.push(@flower_box(pick(edit rng, paint.bright)).at(spot))
      }
    }
  }

  parts
}

fn House.window(self, form: Int, glass: Paint) -> Part {
  bars: List<Shape> = [line([(0, -28), (0, 28)]), line([(-22, -4), (22, -4)])]
  arch = arc((0, -6), 22, 22, 0.5, 1) + [(22, 28), (-22, 28)]
  forms = [
    Form { says: "has four panes", shapes: [outlined(glass, rectangle(-22, -28, 22, 28))] + bars },
    Form { says: "is one arched pane", shapes: [outlined(glass, arch)] },
    Form {
      says: "is a diamond",
      shapes: [outlined(glass, [(0, -30), (26, 0), (0, 30), (-26, 0)])],
    },
  ]
  part.one_of("window", "A window of the {@name}", forms, form).removable()
}

fn House.flower_box(self, petals: Paint) -> Part {
  flowers = [-17.0, 0.0, 17.0].map(x => outlined(petals, circle((x, 15), 7.5)))
  trough = outlined(:green, [(-29, 22), (29, 22), (25, 36), (-25, 36)])
  Part("flowers", "A flower box on the {@name}", flowers + [trough]).removable()
}

fn House.door(self, edit rng: Rng) -> Part {
  wood = pick(edit rng, paint.bright)
  knob = flat(:ink, circle((15, -42), 4.5))
  square = [
    outlined(wood, rectangle(-27, -92, 27, 0)),
    outlined(:cloud, rectangle(-15, -80, 15, -56)),
    knob,
  ]
  arched = [outlined(wood, arc((0, -68), 27, 27, 0.5, 1) + [(27, 0), (-27, 0)]), knob]
  forms = [
    Form { says: "is square, with a window", shapes: square },
    Form { says: "is arched, with no window", shapes: arched },
  ]
  part.one_of("door", "The {@name}'s door", forms, rng.below(forms.size))
}

// A shop window that's centered on x, with a big cup in it, under a striped awning.
fn cafe_front(edit rng: Rng, half_width: F64, x: F64) -> List<Part> {
  stripe = pick(edit rng, [Paint.red, :green, :navy])
  var front: List<Shape> = [outlined(:glow, rectangle(x - 58.0, -98, x + 58.0, -18))]
  step = half_width / 5.0
  for at in 0..10 {
    left = -half_width + step * F64(at)
    edge = scalloped([(left + step, -104), (left, -104)], 0.4)
    cloth: Paint = if at % 2 == 0 { stripe } else { :white }
    front.push(outlined(cloth, edge + [(left * 0.92, -130), ((left + step) * 0.92, -130)]))
  }

  cup: List<Shape> = [
    line(arc((24, -22), 15, 11, -0.3, 0.3), 5),
    outlined(:red, arc((0, -38), 27, 36, 0, 0.5)),
    line([(-26, 0), (26, 0)], 5),
    line([(-8, -45), (-4, -52), (-8, -59)]),
    line([(8, -45), (12, -52), (8, -59)]),
  ]
  sign = Part("cup", "The cup in the cafe's window", cup).removable().flippable(6)
  [part.fixed(front), sign.at((x - 6.0, -25))]
}
