// These tests read the sheets back, for a street of small blocks that can all be removed.
import random
import time { YearMonth }
import ./blocks { all_missing, handout_of, hat, hats, may }
import ./edition { Edition }
import ./paper { Margin, PaperSize, Side }
import ./print { Millimeters, Print }
import ./printout { Mark, Printout, hair }
import ./puzzle { Puzzle }
import ./ring { Ring }
import ./sheets

const longest = Edition { month: YearMonth { year: 2027, month: 9 }, seed: Int.min_value() }

fn paper_of(size: Str, margin: Margin = 10) -> Paper {
  Paper.of(PaperSize.read(size) else panic("it's a size"), margin) else panic("it's large enough")
}

// In tenths of a millimeter.
fn box(mark: Mark) -> Text {
  [mark.left, mark.top, mark.right, mark.bottom].map(each => (10.0 * each).to_fixed(0)).join(" ")
}

fn frames(size: Str, width: Millimeters) -> List<Text> {
  printout.read(page(handout_of(hats(1, width)), paper_of(size)))
    .all(:picture)
    .map(each => box(each))
}

test "the page's pictures are centered, with the first on top or on the left" {
  expect frames("A4", 177) == ["165 305 1935 1485", "165 1535 1935 2715"]
  expect frames("A4", 90) == ["600 885 1500 1485", "600 1535 1500 2135"]
  expect frames("297x210", 120) == ["260 700 1460 1500", "1510 700 2710 1500"]
}

test "on the narrowest paper, the question and a long label wrap" {
  on = paper_of("80x147", 0)
  printed = printout.read(page(handout_of(hats(20, 80, :black_and_white), longest), on))
  expect printed.faults(0) == []
  expect printed.lines() == [
    "Spot the Changed Umbrella",
    "Can you find 20 differences? Fill in a raindrop",
    "for each!",
    "September 2027, seed -9223372036854775808, 80 mm,",
    "black and white",
  ]
}

// Any paper that's large enough. Half of them are near the smallest.
fn some_paper(edit rng: random.Rng) -> Paper {
  most = if rng.chance(0.5) { 240 } else { 2000 }
  loop {
    size = PaperSize { width: rng.between(1, most), height: rng.between(1, most) }
    if Paper.of(size, rng.below(most / 10)) is some(found) { return found }
  }
}

// What's in first.svg and second.svg.
fn pictures_alone(made: Puzzle, edition: Edition) -> List<Text> {
  files = sheets.all(handout_of(made, edition), none)[..2]
  files.flat_map(file => printout.read(file.contents).marks.map(each => each.text))
}

test "on any paper, the page is whole, and has the puzzle's pictures at their width" (
  seed: Int,
  edition: Edition,
  inks: Inks,
) {
  set_time_limit(120s)
  var rng = random.new(seed)
  on = some_paper(edit rng)
  width = if rng.chance(0.5) { on.greatest_width } else { rng.between(70, on.greatest_width) }
  made = hats(rng.between(1, 48), width, inks)
  printed = printout.read(page(handout_of(made, edition), on))
  expect (printed.width, printed.height) == (F64(on.size.width), F64(on.size.height))
  expect printed.faults(on.margin) == []
  expect printed.all(:raindrop).size == made.differences.size
  expect printed.words()
    == "Spot the Changed Umbrella {handout_of(made).question()} {edition.label(made.print)}"

  expect printed.all(:picture).map(each => each.text) == pictures_alone(made, edition)
  for picture in printed.all(:picture) {
    expect (picture.right - picture.left - F64(width)).abs() < hair
    expect (picture.bottom - picture.top - F64(width) / 1.5).abs() < hair
  }
}

// Checks a page that has an example against the one that hasn't. Returns how far its ring falls
// short of the key's, in picture units: on the left, above, on the right and below.
fn check_example(made: Puzzle, edition: Edition, on: Paper, number: Int) -> List<F64> {
  printed = printout.read(page(handout_of(made, edition, number), on))
  plain = printout.read(page(handout_of(made, edition), on))
  expect printed.faults(on.margin) == []
  expect (printed.width, printed.height) == (plain.width, plain.height)
  expect printed.all(:picture) == plain.all(:picture)
  expect printed.all(:raindrop) == plain.all(:raindrop)
  expect printed.marks.last() == plain.marks.last() and printed.all(:badge).is_empty()
  expect printed.words()
    == plain.words().replace("Fill in a raindrop for each!", "One is ringed for you!")

  // Each ring is a lining and a line.
  [_, on_first, _, on_second] = printed.all(:ring) else panic("each picture has one ring")
  own = made.differences[number - 1].seen.ring
  short = shortfall(on_first, printed.all(:picture)[0], own)
  expect shortfall(on_second, printed.all(:picture)[1], own) == short
  expect short.all(each => each >= 0.0)
  short
}

fn shortfall(drawn: Mark, picture: Mark, own: Ring) -> List<F64> {
  unit = (picture.right - picture.left) / 1200.0
  (x, y, reach) = (F64(own.center.x), F64(own.center.y), F64(own.radius + 7))
  (left, top) = ((drawn.left - picture.left) / unit, (drawn.top - picture.top) / unit)
  (right, bottom) = ((drawn.right - picture.left) / unit, (drawn.bottom - picture.top) / unit)

  // The ring may be flattened, but never inside the picture's frame.
  expect left < max(x - reach, 0.0) + hair and right > min(x + reach, 1200.0) - hair
  expect top < max(y - reach, 0.0) + hair and bottom > min(y + reach, 800.0) - hair
  [left - (x - reach), top - (y - reach), x + reach - right, y + reach - bottom].map(
    each => each.round_to(3)
  )
}

// Four squares, whose rings stick far out of the picture: on the left, above, below and on the
// right.
fn squares_at_the_edges(width: Millimeters, inks: Inks = :color) -> Puzzle {
  corners = [(0.0, 300.0), (300.0, 0.0), (600.0, 664.0), (1064.0, 300.0)]
  all_missing(corners.map(((x, y)) => hat(x, y, 136, 136)), Print { width, inks })
}

fn flattened_examples(size: Str, width: Millimeters) -> List<Int> {
  made = squares_at_the_edges(width)
  [1, 2, 3, 4].filter(n => check_example(made, may, paper_of(size), n).any(each => each > 0.0))
}

test "an example's ring is only flattened on a side that lacks room" {
  expect flattened_examples("A4", 60) == []
  expect flattened_examples("A4", 177) == [2, 3]
  expect flattened_examples("A5", 112) == [2, 3]  // The question is 3 mm above the pictures.
  expect flattened_examples("A3", 270) == [1, 2, 3, 4]
  expect flattened_examples("297x210", 136) == [1, 3, 4]
}

test "on any paper, an example's ring is the key's, and runs into nothing" (
  seed: Int,
  edition: Edition,
  inks: Inks,
) {
  set_time_limit(120s)
  var rng = random.new(seed)
  on = some_paper(edit rng)
  width = if rng.chance(0.5) { on.greatest_width } else { rng.between(70, on.greatest_width) }
  at_edges = squares_at_the_edges(width, inks)
  for number in 1..=4 { _ = check_example(at_edges, edition, on, number) }

  count = rng.between(2, 48)
  _ = check_example(hats(count, width, inks), edition, on, rng.between(1, count))
}

test "on paper, an example fills the first raindrop, and leaves the other files alone" {
  (made, on) = (hats(20, 80, :black_and_white), paper_of("80x147", 0))
  (with_example, plain) =
    (sheets.all(handout_of(made, longest, 20), on), sheets.all(handout_of(made, longest), on))
  expect with_example.size == 5 and with_example[2].file_name == "page.svg"
  expect with_example[..2] == plain[..2] and with_example[3..] == plain[3..]

  fills = printout.raindrop_fills(with_example[2].contents)
  expect fills.join(" ") == "#000000" + " none".repeat(19)
}

// What's read on a sheet of the key, with the numbers that stand beside the sentences.
fn reading(printed: Printout) -> Text {
  List
    .filled_by(printed.marks.size, at => at)
    .filter(at => printed.start_of_picture(at) is none)
    .map(at => printed.marks[at].text)
    .join(" ")
}

// Checks all that a key has to be, and returns how many sheets it has.
fn check_key(made: Puzzle, edition: Edition, on: Paper) -> Int {
  files = sheets.all(handout_of(made, edition), on)[3..]
  names: List<Text> = ["key.svg", "key-continued.svg"]
  expect files.map(each => each.file_name) == names[..files.size]

  printed = files.map(each => printout.read(each.contents))
  count = made.differences.size.with_noun("difference", "differences")
  heading = "Answers {edition.label(made.print)}: {count} In the second picture:"
  var named = ""
  for at, each in printed {
    expect (each.width, each.height) == (F64(on.size.width), F64(on.size.height))
    expect each.faults(on.margin) == []
    ending = if at + 1 < printed.size { " This key is continued on the next sheet." } else { "" }
    words = reading(each)
    expect words.starts_with(heading) and words.ends_with(ending) and words.size > heading.size
    named.add(words[heading.size..words.size - ending.size])
  }

  var expected = ""
  for at, difference in made.differences { expected.add(" {at + 1} {difference.sentence}") }
  expect named == expected

  expect printed[0].all(:picture).map(each => each.text) == pictures_alone(made, edition)
  for at, mark in printed[0].marks {
    if mark.kind == :picture { check_rings(mark, printed[0].marks[at + 1..], made) }
  }

  files.size
}

// Each ring is two circles, and their numbers come after them all.
fn check_rings(picture: Mark, after: [Mark], made: Puzzle) {
  expect picture.right - picture.left >= 70.0 - hair
  unit = (picture.right - picture.left) / 1200.0
  for at, difference in made.differences {
    (drawn, own) = (after[2 * at + 1], difference.seen.ring)
    expect (drawn.left - picture.left - unit * F64(own.center.x - own.radius - 7)).abs() < hair
    expect (drawn.bottom - picture.top - unit * F64(own.center.y + own.radius + 7)).abs() < hair
    expect after[2 * made.differences.size + at].text == "{at + 1}"
  }
}

test "a key with rings over every edge of its pictures stays inside the margins" {
  on = paper_of(each("A4", "297x210", "2000x2000"), each(0, 10))
  expect check_key(hats(48, 120), may, on) == 1
}

test "on the smallest papers, a long key goes on to a second sheet" {
  on = paper_of(each("80x147", "165x89"), 0)
  expect check_key(hats(1, 80), longest, on) == 1
  expect check_key(hats(20, 80, :black_and_white, "The second house's hat number"), longest, on)
    == 2
}

test "on any paper, the key is whole, and names every difference once" (
  seed: Int,
  edition: Edition,
  inks: Inks,
) {
  set_time_limit(120s)
  var rng = random.new(seed)
  on = some_paper(edit rng)
  count = rng.between(1, min(48, on.greatest_width / 4))
  name = if rng.chance(0.5) { "Hat" } else { "The second house's chimney's hat number" }
  _ = check_key(hats(count, on.greatest_width, inks, name), edition, on)
}

// The smallest shows at 80 mm, and the ring around the largest sticks out as far as any may.
type SquareSide = Int where 70 <= it <= 147

// Three squares along the top of the picture, and three along its foot.
fn squares_by_the_words(side: SquareSide, first_x: Int, print: Print) -> Puzzle {
  squares = List.filled_by(6, at => {
    (x, y) = (first_x + 300 * (at % 3), if at < 3 { 0 } else { 800 - side })
    hat(F64(x), F64(y), F64(side), F64(side))
  })

  all_missing(squares, print)
}

test "with or without paper, the key's words are clear of every ring and number" (
  side: SquareSide,
  seed: Int,
  edition: Edition,
  inks: Inks,
) {
  set_time_limit(120s)
  var rng = random.new(seed)
  on = some_paper(edit rng)
  made = squares_by_the_words(side, rng.between(10, 440), Print { width: on.greatest_width, inks })
  for file in sheets.all(handout_of(made, edition), none)
      + sheets.all(handout_of(made, edition), on) {
    if file.file_name.starts_with("key") {
      expect printout.read(file.contents).words_on_rings() == []
    }
  }
}
