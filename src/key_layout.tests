import random
import ./paper { Paper, PaperSize }
import ./street

// The room inside the margins, less the 16 mm of the tallest heading.
fn body_of(on: Paper) -> Rect {
  room = on.room()
  Rect { ..room, top: room.top + 192, height: room.height - 192 }
}

fn named(size: Str, is_landscape: Bool) -> Paper {
  upright = PaperSize.read(size) else panic("it's a size")
  Paper.of(if is_landscape { upright.landscape() } else { upright }, 10) else panic("it has room")
}

// The longest sentence of each part of a street, with the longest first. No key could be longer.
fn worst_sentences(seed: Int) -> List<Text> {
  var rng = random.new(seed)
  street.assemble(edit rng)
    .filter_map(piece => {
      piece.changes.map(change => "{piece.name} {change.says}.").max_by(each => each.size)
    })
    .sorted_by(each => -each.size)
}

fn laid_out(body: Rect, sentences: [Text]) -> KeyLayout {
  arrange(body, sentences) else panic("it takes more than two sheets")
}

// Of 60 streets at the widest, the fullest had room for 34 rings.
test "one sheet of A3, A4 or letter holds the 60 longest sentences" (seed: Int) {
  set_time_limit(120s)
  body = body_of(named(each("A3", "A4", "letter"), each(false, true)))
  expect laid_out(body, worst_sentences(seed)[..60]).continued is none
}

test "one sheet of A5 holds the seven longest sentences" (seed: Int) {
  set_time_limit(120s)
  body = body_of(named("A5", each(false, true)))
  expect laid_out(body, worst_sentences(seed)[..7]).continued is none
}

// Of 40 streets, the fullest had 18 differences at 80 mm, 25 at 90 mm and 32 at 112 mm.
type Tight = Int where 80 <= it <= 300

test "two of the smallest sheets for a width hold a long sentence for every 3 mm of it" (
  seed: Int,
  width: Tight,
) {
  set_time_limit(120s)
  size = each(
    PaperSize { width, height: (4 * width).ceil_div(3) + 40 },
    PaperSize { width: 2 * width + 5, height: (2 * width).ceil_div(3) + 35 },
  )
  on = Paper.of(size, 0) else panic("it has room")
  expect on.greatest_width == width
  expect arrange(body_of(on), worst_sentences(seed).first_items(width / 3)) is not none
}

// The pictures' width in millimeters, and how many sentences are on each sheet.
fn outcome(width: Int, height: Int, count: Int) -> (Int, Int, Int)? {
  arrange(Rect { left: 0, top: 0, width, height }, List.filled(count, "A bird is bigger.")).map(
    found => (
      found.first.width / 13,
      found.listed.entries.size,
      found.continued?.entries.size else 0,
    )
  )
}

// Stacked pictures take 18 of the height for each millimeter, and a sentence takes 51. The intro
// and the line that says that the key is continued take 39 each.
test "the pictures shrink as far as 70 mm for the sentences, which then go on to one more sheet" {
  expect outcome(1040, 1560, 1) == (80, 1, 0)
  expect outcome(1040, 1560, 2) == (78, 2, 0)
  expect outcome(1040, 1560, 5) == (70, 5, 0)
  expect outcome(1040, 1560, 6) == (70, 4, 2)
  expect outcome(1040, 1560, 33) == (70, 4, 29)
  expect outcome(1040, 1560, 34) is none
}

test "sentences go beside the pictures if that leaves the pictures wider" {
  expect outcome(1840, 1800, 20) == (100, 20, 0)
}
