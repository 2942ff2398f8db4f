// People, drawn facing right, with the ground between their feet at the origin.
import random { Rng }
import ./dice { pick, shuffled }
import ./paint { Paint }
import ./part { Form, Part }
import ./shape { Point, Shape, arc, circle, flat, line, outlined, oval, rectangle, rounded }
import ./umbrellas

type Hair = short | long | bun | pigtails | beard

// `legs` and `coat` are heights.
pub table Person | legs: F64 | coat: F64 | hair: Hair | is_old: Bool {
  girl           | 32.0      | 52.0      | :pigtails  | false
  boy            | 34.0      | 50.0      | :short     | false
  toddler        | 24.0      | 42.0      | :short     | false
  woman          | 46.0      | 72.0      | :long      | false
  man            | 52.0      | 72.0      | :beard     | false
  grandma        | 36.0      | 72.0      | :bun       | true
  grandpa        | 46.0      | 68.0      | :beard     | true
}

pub fn Person.parts(self, edit rng: Rng, umbrella_cloth: Paint) -> List<Part> {
  paints = shuffled(edit rng, paint.bright.filter(each => each != umbrella_cloth))
  (coat, trim, boots) = (paints[0], paints[1], paints[2])
  skin = pick(edit rng, [Paint.fair_skin, :tan_skin, :deep_skin])

  // White hair tells the grandpa from the man, so all other hair has to print black.
  hair = if @is_old { Paint.cloud } else { pick(edit rng, [Paint.ink, :brown, :brown, :ginger]) }
  neck = -@legs - @coat
  front_hand = (44.0, neck + 20.0)
  back_hand = (-37.0, neck + @coat * 0.66)
  owner = "The {@name}'s"
  var parts: List<Part> = [
    umbrellas.umbrella(edit rng, "{owner} umbrella", umbrella_cloth, 100).at(front_hand),
    part.fixed(@legs_and_boots(boots)),
  ]
  if @legs > 35.0 { parts.push(bag(edit rng, owner, boots).at(back_hand)) }
  parts += [
    part.fixed(
      arm([(-12, neck + 12.0), back_hand], coat, skin)
        + arm([(12, neck + 14.0), (29, neck + 29.0), front_hand], coat, skin)
        + @coat_and_buttons(coat)
    ),
    scarf(owner, trim).at((0, neck)),
    part.fixed(head(@hair, hair, skin)).at((0, neck - 22.0)),
  ]
  if @hair is :short | :beard { parts.push(hat(edit rng, owner, trim).at((0, neck - 35.0))) }
  parts
}

fn Person.legs_and_boots(self, rubber: Paint) -> List<Shape> {
  var shapes = List<Shape>()
  for x in [-13.0, 12.0] {
    shapes.push(line([(x * 0.7, -@legs - 4.0), (x, -14)], 10, :navy))
    boot =
      [(x - 8.0, -20.0), (x + 7.0, -20.0), (x + 7.0, -10.0)] + arc((x + 8.0, 0), 10, 10, 0.75, 1)
    shapes.push(outlined(rubber, boot + [(x - 8.0, 0)]))
  }

  shapes
}

fn Person.coat_and_buttons(self, cloth: Paint) -> List<Shape> {
  (hem, neck) = (-@legs, -@legs - @coat)
  outline = arc((0, neck + 16.0), 20, 18, 0.5, 1) + [(30, hem), (-30, hem)]
  buttons = [0.5, 0.78].map(down => flat(:ink, circle((7, neck + @coat * down), 3)))
  [outlined(cloth, outline)] + buttons
}

// A sleeve along these points, with the hand at the last.
fn arm(points: [Point], sleeve: Paint, skin: Paint) -> List<Shape> {
  [line(points, 17), line(points, 11, sleeve), outlined(skin, circle(points[points.size - 1], 7))]
}

// The middle of the face is at the origin.
fn head(style: Hair, hair: Paint, skin: Paint) -> List<Shape> {
  behind: List<Shape> = match style {
    :long => [outlined(hair, rounded([(-27, -30), (26, -30), (30, 26), (-38, 34)]))]
    :bun => [outlined(hair, circle((-12, -26), 12))]
    :pigtails => [-29.0, 27.0].map(x => outlined(hair, oval((x, 4), 8, 13)))
    :short | :beard => []
  }

  var shapes = behind + [outlined(skin, circle((0, 0), 24))]
  if style == :beard {
    shapes.push(outlined(hair, arc((0, 4), 24, 27, 0, 0.5) + arc((3, 4), 19, 15, 0.5, 0)))
  }

  shapes + [
    outlined(hair, arc((0, 0), 25, 25, 0.49, 0.95) + [(8, -14), (-12, -10)]),
    flat(:ink, circle((-3, -1), 3)),
    flat(:ink, circle((13, -1), 3)),
    line(arc((5, 6), 8, 7, 0.08, 0.42), 2.5),
  ]
}

fn hat(edit rng: Rng, owner: Str, felt: Paint) -> Part {
  bobble: List<Shape> = [
    outlined(:white, circle((0, -31), 9)),
    outlined(felt, arc((0, 0), 24, 25, 0.5, 1)),
    outlined(:white, rectangle(-25, -6, 25, 3)),
  ]
  tall: List<Shape> = [
    outlined(:navy, [(-19, -2), (-22, -38), (22, -38), (19, -2)]),
    outlined(felt, rectangle(-32, -5, 32, 3)),
  ]
  brimmed = [outlined(felt, arc((0, -6), 21, 16, 0.5, 1) + [(35, 5), (-38, 9)])]
  forms = [
    Form { says: "has a bobble", shapes: bobble },
    Form { says: "is a top hat", shapes: tall },
    Form { says: "is a rain hat", shapes: brimmed },
  ]
  part.one_of("hat", "{owner} hat", forms, rng.below(forms.size)).removable()
}

fn scarf(owner: Str, wool: Paint) -> Part {
  shapes: List<Shape> = [
    outlined(wool, [(-12, -1), (-36, -4), (-60, -14), (-55, -3), (-63, 6), (-36, 10), (-12, 10)]),
    outlined(wool, rounded([(-22, -4), (22, -4), (24, 12), (-24, 12)])),
  ]
  Part("scarf", "{owner} scarf", shapes).removable()
}

// The hand that carries it is at the origin.
fn bag(edit rng: Rng, owner: Str, leather: Paint) -> Part {
  handle = line(arc((0, 16), 11, 15, 0.5, 1), 3.5)
  clasp = flat(:ink, circle((0, 24), 3))
  forms = [
    Form {
      says: "is square",
      shapes: [handle, outlined(leather, rectangle(-24, 14, 24, 52)), clasp],
    },
    Form { says: "is round", shapes: [handle, outlined(leather, circle((0, 31), 18)), clasp] },
  ]
  part.one_of("bag", "{owner} bag", forms, rng.below(forms.size)).removable().resizable((0, 0))
}
