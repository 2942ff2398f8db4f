import ./blocks { in_color, puzzle_of }
import ./paint { Inks, Paint }
import ./shape { flat, rectangle }
import ./street

fn block(name: Str, x: F64, size: F64 = 60, paint: Paint = :navy) -> Part {
  Part(name, "The {name}", [flat(paint, rectangle(x, 300, x + size, 300.0 + size))]).removable()
}

fn Puzzle.sentences(self) -> Text { @differences.map(each => each.sentence).join(" ") }

test "a hidden change and a tiny one are replaced, whichever is tried first" {
  wall = part.fixed(block("wall", 90, 100, :red).shapes)
  parts = [
    block("umbrella", 100),
    wall,
    block("crumb", 400, 20),
    block("door", 900),
    block("hat", 600),
  ]
  expect puzzle_of(parts, 2, each(0..3)).sentences() == "The hat is missing. The door is missing."
  expect puzzle_of(parts, 3) fails NoRoom { found: 2 }
}

test "of two changes whose rings would overlap, only one is kept" {
  expect puzzle_of([block("hat", 100), block("bag", 190)], 2) fails NoRoom { found: 1 }
}

test "a change is judged with what an earlier one has uncovered" {
  // With the umbrella gone, both boots would be seen to vanish, and one inside the umbrella's ring.
  boots =
    Part("boots", "The boots", block("left", 110, 40, :red).shapes + block("right", 600).shapes)
  expect puzzle_of([boots.removable(), block("umbrella", 100)], 2) fails NoRoom { found: 1 }
}

test "an umbrella is tried first" {
  parts = [block("hat", 100), block("bag", 400), block("umbrella", 700), block("door", 1000)]
  expect puzzle_of(parts, 1, each(0..6)).sentences() == "The umbrella is missing."
}

test "a part is changed only once" {
  shapes = block("hat", 100).shapes
  two_ways = Part("hat", "The hat", [])
    .offering(:reshape, "is here", shapes)
    .offering(:reshape, "is there", block("hat", 700).shapes)
  expect puzzle_of([two_ways], 2) fails NoRoom { found: 1 }
}

test "a change that leaves its part as it was isn't a difference" {
  hat = block("hat", 100).shapes
  expect puzzle_of(
    [Part("hat", "The hat", hat).offering(:flip, "is flipped", hat)],
    1,
  ) fails NoRoom { found: 0 }
}

test "the first picture is the street, and the second has the change" {
  (hat, wall) = (block("hat", 100), part.fixed(block("wall", 600).shapes))
  puzzle = puzzle_of([hat, wall], 1)
  expect puzzle.first_picture() == hat.shapes + wall.shapes
  expect puzzle.second_picture() == wall.shapes
}

test "a ring that would run off the key isn't kept" {
  expect puzzle_of([block("wall", 5, 300)], 1) fails NoRoom { found: 0 }
}

test "a street with nothing to change has no puzzle" {
  expect puzzle_of([], 1) fails NoRoom { found: 0 }
}

test "in black and white, a change that only shows in color is replaced" {
  parts = [block("umbrella", 100, 60, :red), block("hat", 600)]
  expect puzzle_of(parts, 1).sentences() == "The umbrella is missing."
  expect puzzle_of(parts, 1, 0, Print { width: 120, inks: :black_and_white }).sentences()
    == "The hat is missing."
}

test "the last check refuses a difference with no ring, and a ring with no difference" {
  puzzle = puzzle_of([block("umbrella", 100), block("hat", 600)], 1)
  var extra = copy puzzle, undone = copy puzzle
  extra.second[1].shapes = []
  undone.second = puzzle.first
  expect not extra.differs_only_as_keyed() and not undone.differs_only_as_keyed()
}

test "the last check refuses a difference that shows less than was measured" {
  var puzzle = puzzle_of([block("hat", 600)], 1)
  puzzle.second[0].shapes = block("hat", 600, 10).shapes
  expect not puzzle.differs_only_as_keyed()
}

test "a real street gets a changed umbrella and all four kinds of change, as its key says" {
  set_time_limit(120s)
  var rng = random.new(each(1, 2))
  parts = street.assemble(edit rng)
  puzzle = make(parts, 7, Print { width: 120, inks: each(Inks.all) }, edit rng)
  expect puzzle.sentences().contains("umbrella")
  expect Verb.all.all(verb => puzzle.differences.any(each => each.verb == verb))
  expect puzzle.differences.map(each => each.seen.ring.center.x).is_sorted()
  for at, piece in parts {
    now = puzzle.second[at].shapes
    if puzzle.differences.first_where(each => each.part == at) is some(difference) {
      expect piece.changes.any(change => {
        change.shapes == now and difference.sentence == "{piece.name} {change.says}."
      })
    } else {
      expect now == piece.shapes
    }
  }
}

// A row of blocks, each in its own slot. The rings of two neighbors would overlap, so how many fit
// depends on the order. A speck is too small to see.
type Slot = empty | hat | speck
type Row = List<Slot> where it.size <= 12
type Few = Int where 1 <= it <= 6

// An umbrella stands in the slot after the row's last.
fn row_of(slots: Row) -> List<(Int, Part)> {
  var filled = List<(Int, Part)>()
  for at, slot in slots {
    size = if slot == :speck { 20.0 } else { 60.0 }
    if slot != :empty { filled.push((at, block("hat", F64(30 + 90 * at), size))) }
  }

  filled + [(slots.size, block("umbrella", F64(30 + 90 * slots.size)))]
}

// The slots that one try keeps, in the order that it keeps them, if it goes on to the end.
fn kept_by_hand(slots: Row, order: [Int]) -> List<Int> {
  var kept: List<Int> = [slots.size]
  for at in order {
    if slots.get(at) == :hat and kept.all(other => (other - at).abs() > 1) { kept.push(at) }
  }

  kept
}

test "a puzzle comes from the first of ten tries that fits, or the refusal gives the best of them" (
  slots: Row,
  wanted: Few,
  seed: Int,
) {
  set_time_limit(120s)
  (places, parts) = (row_of(slots).map(each => each.0), row_of(slots).map(each => each.1))
  var rng = random.new(seed), by_try = List<List<Int>>()
  for _ in 0..10 { by_try.push(kept_by_hand(slots, shuffled(edit rng, places))) }

  most = by_try.map(kept => kept.size).max() else panic("there are ten")
  for count in [wanted, most, most + 1] {
    if by_try.first_where(kept => kept.size >= count) is some(kept) {
      expect puzzle_of(parts, count, seed).differences.map(each => places[each.part])
        == kept[..count].sorted()
    } else {
      expect puzzle_of(parts, count, seed) fails NoRoom { found } and found == most
    }
  }
}

test "a try that starts with the middle one of three hats isn't the last word" {
  parts = row_of([:hat, :hat, :hat, :empty]).map(each => each.1)
  seed = each(0..6)
  expect puzzle_of(parts, 3, seed).differences.map(each => each.part) == [0, 2, 3]
  expect puzzle_of(parts, 4, seed) fails NoRoom { found: 3 }
}
