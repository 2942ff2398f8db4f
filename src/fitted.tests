// These tests read the sheets back, for a street of small blocks that can all be removed.
import random
import time { YearMonth }
import ./paper { Margin, PaperSize, Side }
import ./part { Part }
import ./print { Millimeters, Print }
import ./printout { Mark, Printout, hair }
import ./shape { flat, rectangle }

const may = Edition { month: YearMonth { year: 2027, month: 5 }, seed: 0 }
const longest = Edition { month: YearMonth { year: 2027, month: 9 }, seed: Int.min_value() }

// Up to 48 differences, which can be seen at any width from 70 mm.
fn hats(count: Int, width: Millimeters, inks: Inks = :color) -> Puzzle {
  street = List.filled_by(count, at => {
    (x, y) = (F64(10 + 155 * (at % 8)), F64(10 + 146 * (at / 8)))
    Part("hat", "Hat {at}", [flat(:navy, rectangle(x, y, x + 90.0, y + 40.0))]).removable()
  })

  var rng = random.new(0)
  puzzle.make(street, count, Print { width, inks }, edit rng)
}

fn paper_of(size: Str, margin: Margin = 10) -> Paper {
  Paper.of(PaperSize.read(size) else panic("it's a size"), margin) else panic("it's large enough")
}

// In tenths of a millimeter.
fn box(mark: Mark) -> Text {
  [mark.left, mark.top, mark.right, mark.bottom].map(each => (10.0 * each).to_fixed(0)).join(" ")
}

fn frames(size: Str, width: Millimeters) -> List<Text> {
  printout.read(page(hats(1, width), may, paper_of(size))).all(:picture).map(each => box(each))
}

test "the page's pictures are centered, with the first on top or on the left" {
  expect frames("A4", 177) == ["165 305 1935 1485", "165 1535 1935 2715"]
  expect frames("A4", 90) == ["600 885 1500 1485", "600 1535 1500 2135"]
  expect frames("297x210", 120) == ["260 700 1460 1500", "1510 700 2710 1500"]
}

test "on the narrowest paper, the question and a long label wrap" {
  on = paper_of("80x147", 0)
  printed = printout.read(page(hats(20, 80, :black_and_white), longest, on))
  expect printed.faults(0) == []
  expect printed.all(:words).map(each => each.text) == [
    "Spot the Changed Umbrella",
    "Can you find 20 differences? Fill in a raindrop",
    "for each!",
    "September 2027, seed -9223372036854775808, 80 mm,",
    "black and white",
  ]
}

// Any paper that's large enough. Half of them are near the smallest.
fn some_paper(edit rng: random.Rng) -> Paper {
  most = if rng.chance(0.5) { 240 } else { 2000 }
  loop {
    size = PaperSize { width: rng.between(1, most), height: rng.between(1, most) }
    if Paper.of(size, rng.below(most / 10)) is some(found) { return found }
  }
}

test "on any paper, the page is whole, and has the puzzle's pictures at their width" (
  seed: Int,
  edition: Edition,
  inks: Inks,
) {
  set_time_limit(120s)
  var rng = random.new(seed)
  on = some_paper(edit rng)
  width = if rng.chance(0.5) { on.greatest_width } else { rng.between(70, on.greatest_width) }
  made = hats(rng.between(1, 48), width, inks)
  printed = printout.read(page(made, edition, on))
  expect (printed.width, printed.height) == (F64(on.size.width), F64(on.size.height))
  expect printed.faults(on.margin) == []
  expect printed.all(:raindrop).size == made.differences.size
  expect printed.words()
    == "Spot the Changed Umbrella {sheets.question(made)} {edition.label(made.print)}"

  alone = sheets.picture_files(made, edition).flat_map(each => printout.read(each.contents).marks)
  expect printed.all(:picture).map(each => each.text) == alone.map(each => each.text)
  for picture in printed.all(:picture) {
    expect (picture.right - picture.left - F64(width)).abs() < hair
    expect (picture.bottom - picture.top - F64(width) / 1.5).abs() < hair
  }
}
