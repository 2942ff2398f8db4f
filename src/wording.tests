// Checks the key's words against the drawings. What each phrase means is written here, apart from
// the code that draws it, and a phrase that isn't here fails.
import random
import time { YearMonth }
import ./edition { Edition }
import ./outlines { area, body, bounds, fullness, has_paint, is_arch, is_diamond, is_level }
import ./outlines { is_mirror_image, is_round, is_square, is_upright, pieces, sides }
import ./paint { Inks, Paint }
import ./part { Change, Part }
import ./people
import ./props
import ./shape { Shape }
import ./street

fn street_of(seed: Int) -> List<Part> {
  var rng = random.new(seed)
  street.assemble(edit rng)
}

// Every phrase that's true of a drawing of this kind.
fn descriptions(kind: Str, shapes: [Shape]) -> List<Text> {
  main = body(shapes)
  box = bounds([main])
  others = copy pieces(shapes)[1..]
  tests: List<(Text, Bool)> = match kind {
    "umbrella" => [
      ("has a round top", fullness(main) > 0.55),
      ("has a pointed top", fullness(main) < 0.5),
      ("has spots", others.size > 2 and others.all(each => is_round(each))),
      (
        "has stripes",
        others.size > 1 and others.all(each => bounds([each]).height() > 0.7 * box.height()),
      ),
    ]
    "roof" => [
      ("is pointed", main.points.count(point => point.1 == box.top) == 1),
      (
        "has a flat top",
        sides(main).any(
          side => is_level(side)
            and side.0.1 == box.top
            and (side.0.0 - side.1.0).abs() > box.width() / 2.0
        ),
      ),
      (
        "has steps",
        main.points.size >= 8 and sides(main).all(side => is_level(side) or is_upright(side)),
      ),
    ]
    "window" => [
      ("is round", is_round(main)),
      ("is a triangle", main.points.size == 3),
      ("is a diamond", is_diamond(main)),
      ("has four panes", is_square(main) and has_crossed_bars(shapes)),
      ("is one arched pane", is_arch(main) and shapes.size == 1),
    ]
    "door" => [
      ("is square, with a window", is_square(main) and others.size == 1),
      ("is arched, with no window", is_arch(main) and others.is_empty()),
    ]
    "hat" => [
      ("has a bobble", others.any(each => is_round(each) and bounds([each]).top < box.top)),
      ("is a top hat", main.points.size == 4 and bounds(others).width() > box.width()),
      ("is a rain hat", others.is_empty() and box.width() > 2.0 * box.height()),
    ]
    "bag" => [("is square", is_square(main)), ("is round", is_round(main))]
    "lamp" => [
      ("is a lantern", main.points.size == 4 and bounds(others).top < box.top),
      ("is a globe", is_round(main) and others.is_empty()),
    ]
    else => []
  }

  tests.filter(((_, is_true)) => is_true).map(((phrase, _)) => phrase)
}

fn has_crossed_bars(shapes: [Shape]) -> Bool {
  bars = shapes.filter(each => each.style is :line(_, _)).map(each => sides(each)[0])
  bars.size == 2 and bars.any(bar => is_level(bar)) and bars.any(bar => is_upright(bar))
}

fn is_clearly_bigger(a: [Shape], b: [Shape]) -> Bool {
  area(body(a)) > 1.5 * area(body(b)) and bounds(a).width() > 1.2 * bounds(b).width()
}

// The words for a kind of thing's mirror image.
table flipped(kind: Str) -> Str {
  "umbrella" => "leans the other way"
  "chimney"  => "blows its smoke the other way"
  "bird"     => "flies the other way"
  "boat"     => "sails the other way"
  "cat"      => "is turned around"
  else       => "faces the other way"
}

fn is_true(piece: Part, change: Change) -> Bool {
  (was, now) = (piece.shapes, change.shapes)
  if now.is_empty() {
    return change.verb == :remove and change.says == "is missing"
  }

  // A change does nothing but what it says, so a bigger umbrella keeps its spots.
  before = descriptions(piece.kind, was)
  after = descriptions(piece.kind, now)
  gained = after.filter(phrase => not before.has(phrase))
  if before.size != after.size { return false }

  match (change.verb, change.says[..]) {
    (:reshape, _) => gained == [change.says]
    (:resize, "is bigger") => gained.is_empty() and is_clearly_bigger(now, was)
    (:resize, "is smaller") => gained.is_empty() and is_clearly_bigger(was, now)
    (:flip, _) => change.says == flipped(piece.kind) and is_mirror_image(was, now)
    (:remove, "has no smoke") => {
      has_paint(was, :cloud) and now == was.filter(each => not has_paint([each], :cloud))
    }
    else => false
  }
}

test "every sentence that a key could have is true of the drawing" (seed: Int) {
  untrue = street_of(seed).flat_map(piece => {
    piece.changes
      .filter(change => not is_true(piece, change))
      .map(change => "{piece.name} {change.says}")
  })

  expect untrue == []
}

test "in a few streets, every phrase is used, and none is true of another change to that part" {
  var used = Set<Text>()
  for seed in 0..4 {
    for piece in street_of(seed) {
      for at, change in piece.changes {
        used.add(change.says)
        for other_at, other in piece.changes {
          expect is_true(piece, Change { ..change, shapes: other.shapes }) == (at == other_at)
        }
      }
    }
  }

  expect used.size == 30  // The phrases name 20 forms, 6 flips, 2 sizes and 2 removals.
}

fn named(parts: [Part], name: Str) -> Part {
  parts.first_where(piece => piece.name == name) else panic("nothing is called {name}")
}

test "what's named for a house is on that house, counting from the left" (seed: Int) {
  parts = street_of(seed)
  roofs = parts.filter(piece => piece.kind == "roof").sorted_by(roof => bounds(roof.shapes).left)
  cup = bounds(named(parts, "The cup in the cafe's window").shapes).middle().0
  var checked = 0
  for at, ordinal in ["first", "second", "third", "fourth", "fifth"] {
    roof = bounds(roofs[at].shapes)
    house = if roof.left < cup < roof.right { "cafe" } else { "{ordinal} house" }
    for piece in parts.filter(each => each.name.contains(house)) {
      expect roof.left < bounds(piece.shapes).middle().0 < roof.right
      if piece.kind == "window" {
        expect piece.name.contains("attic") == roof.holds(bounds(piece.shapes).middle())
      }

      checked += 1
    }
  }

  of_houses = ["roof", "chimney", "window", "flowers", "door", "cup"]
  expect checked == parts.count(piece => of_houses.has(piece.kind))
}

test "what's named for a person is nearer to that person than to any other" (seed: Int) {
  parts = street_of(seed)
  scarves = parts.filter(piece => piece.kind == "scarf")
  for piece in parts.filter(each => ["umbrella", "hat", "bag"].has(each.kind)) {
    // An umbrella may be over someone further back, but its handle is in its owner's hand.
    box = bounds(piece.shapes)
    spot = (box.middle().0, if piece.kind == "bag" { box.top } else { box.bottom })
    nearest = scarves.min_by(scarf => outlines.distance(bounds(scarf.shapes).middle(), spot))
    expect nearest is some(scarf) and piece.name == scarf.name.replace("scarf", piece.kind)
  }
}

test "only children are short, and only grandparents have white hair" {
  var rng = random.new(each(0..3))
  for person in people.Person.all {
    parts = person.parts(edit rng, :red)
    neck = bounds(named(parts, "The {person.name}'s scarf").shapes).middle().1
    drawn = parts.flat_map(piece => piece.shapes)
    expect (-neck < 95.0) == (person is :girl | :boy | :toddler)
    expect has_paint(drawn, :cloud) == (person is :grandma | :grandpa)
  }
}

// A head is drawn straight after its scarf, and its last outlined shape is the hair on top.
fn printed_hair(parts: [Part], person: people.Person, inks: Inks) -> Paint {
  scarf = parts.find_where(piece => piece.name == "The {person.name}'s scarf")
    else panic("everyone has a scarf")
  paints = parts[scarf + 1].shapes.filter_map(each => {
    if each.style is :outlined(fill) { some(fill) } else { none }
  })

  inks.printed(paints[paints.size - 1])
}

test "in black and white, March 2027's man doesn't have the grandpa's white hair" {
  var rng = Edition { month: YearMonth { year: 2027, month: 3 }, seed: 0 }.generator()
  parts = street.assemble(edit rng)
  expect printed_hair(parts, :grandpa, :black_and_white) == :white
  expect printed_hair(parts, :man, :black_and_white) == :black
}

test "on either kind of page, hair tells the grandparents from everyone else" (seed: Int) {
  parts = street_of(seed)
  for inks in Inks.all {
    white_haired =
      people.Person.all.filter(person => printed_hair(parts, person, inks).looks_like(:white))
    expect white_haired == [:grandma, :grandpa]
  }
}

test "the small things are called what they look like" {
  expect props.duck().name == "The duck" and has_paint([body(props.duck().shapes)], :yellow)
  expect props.frog().name == "The frog" and has_paint([body(props.frog().shapes)], :green)
  expect props.puddle().name == "A puddle" and has_paint(props.puddle().shapes, :water)
  for piece in street_of(each(0..4)).filter(piece => not piece.changes.is_empty()) {
    expect piece.name.contains(if piece.kind == "flowers" { "flower box" } else { piece.kind })
  }
}
