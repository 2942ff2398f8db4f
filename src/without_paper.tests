// These tests use a street of three blocks, so that every number can be worked out by hand.
import time { YearMonth }
import ./blocks { all_missing, handout_of, hat, hats, may, one_change, three_changes }
import ./edition { Edition }
import ./paint { Inks }
import ./print { Millimeters, Print }
import ./printout { Mark, Printout, each_between, read_in_units }
import ./sheets

// With one kind of quotation mark.
fn file(name: Str, width: Millimeters = 120, example: Int? = none) -> Text {
  found = sheets.all(handout_of(three_changes(width), may, example), none)
      .first_where(each => each.file_name == name)
    else panic("there is no {name}")
  found.contents.replace(`"`, "'")
}

fn drawn(name: Str) -> Printout { read_in_units(file(name)) }

const before = "1000,600 1080,600 1080,660 1000,660;100,100 200,100 200,160 100,160;170,50 300,50 300,250 170,250;500,300 600,300 600,500 500,500;"
const after = "170,50 300,50 300,250 170,250;500,300 700,300 700,500 500,500;"

// Each picture's top left corner, and what's in it.
fn framed(name: Str) -> List<(F64, F64, Text)> {
  frames = drawn(name).all(:picture)
  expect frames.all(each => (each.right - each.left, each.bottom - each.top) == (1200.0, 800.0))
  frames.map(each => (each.left, each.top, each.text))
}

test "what's missing is in the first picture, and what's bigger is in the second, below it" {
  expect framed("first.svg") == [(0.0, 0.0, before)]
  expect framed("second.svg") == [(0.0, 0.0, after)]
  expect framed("page.svg") == [(50.0, 190.0, before), (50.0, 1030.0, after)]
  expect framed("key.svg") == [(50.0, 190.0, before), (50.0, 1090.0, after)]
}

test "the key lays the same numbered rings over each picture, around the changes" {
  printed = drawn("key.svg")
  expect printed.all(:ring).size == 2 * 3 * 2  // Each ring is a lining and a line.
  for layer, top in [190.0, 1090.0] {
    for at, (x, y, radius) in [(134.0, 129.0, 58.5), (599.0, 399.0, 153.5), (1039.0, 629.0, 62.5)] {
      line = printed.all(:ring)[6 * layer + 2 * at + 1]
      expect line.spot == (50.0 + x, top + y) and line.right == 50.0 + x + radius + 3.5

      number = printed.all(:badge)[3 * layer + at]
      expect number.text == "{at + 1}"
      expect (number.spot.0 - line.spot.0).hypot(number.spot.1 - line.spot.1) < radius + 30.0
    }
  }
}

test "each sentence on the key has its ring's number beside it, under the pictures" {
  printed = drawn("key.svg")
  intro = printed.marks.find_where(each => each.text == "In the second picture:")
    else panic("it has a heading")
  rows = printed.marks[intro + 1..].chunks(2)
  expect rows.map(row => "{row[0].text} {row[1].text}")
    == ["1 The hat is missing.", "2 The umbrella is bigger.", "3 The bag is missing."]
  expect rows.all(
    row => row[0].spot.0 < row[1].spot.0 and (row[0].spot.1 - row[1].spot.1).abs() < 5.0
  )
  expect rows.map(row => row[1].spot.1) == [2022.0, 2074.0, 2126.0]
  expect (printed.width, printed.height) == (1300.0, 2176.0)
  expect printed.all(:badge).size == 3 * 3
}

test "the page fits on A5, and it and the key print their pictures at the width that was judged" {
  expect file("page.svg").contains("width='130mm' height='199mm' viewBox='0 0 1300 1990'")
  expect file("page.svg", 240).contains("width='260mm' height='398mm' viewBox='0 0 1300 1990'")
  expect file("key.svg", 240).contains("width='260mm' height='435.2mm' viewBox='0 0 1300 2176'")
}

test "the page and the key both say which puzzle they are, and how many differences it has" {
  expect drawn("page.svg").lines() == [
    "Spot the Changed Umbrella",
    "Can you find 3 differences? Fill in a raindrop for each!",
    "May 2027, 120 mm, color",
  ]
  expect drawn("key.svg").lines()[1] == "May 2027, 120 mm, color: 3 differences"
  expect drawn("page.svg").all(:raindrop).map(each => each.spot)
    == [(570.0, 1860.0), (650.0, 1860.0), (730.0, 1860.0)]
}

test "an example has the key's ring for that number over each picture, with no number" {
  number = each(1..=3)
  layers = each_between(file("page.svg", example: number), "<g transform='", "</g>")
  expect layers.map(layer => "{layer.cut('\'').0}") == ["translate(50 190)", "translate(50 1030)"]

  on_key = each_between(file("key.svg"), "<circle ", "/>")[2 * number - 2..2 * number]
  for layer in layers {
    expect each_between(layer, "<circle ", "/>") == on_key and not layer.contains("<text")
  }
}

test "an example fills the first raindrop and changes the question, and nothing else" {
  number = each(1..=3)
  page_file = file("page.svg", example: number)
  expect printout.raindrop_fills(page_file) == ["#4f86b8", "none", "none"]
  expect read_in_units(page_file).lines()[1] == "Can you find 3 differences? One is ringed for you!"

  var undone = page_file
    .replace("One is ringed for you!", "Fill in a raindrop for each!")
    .replace("fill='#4f86b8'", "fill='none'")
  for layer in each_between(page_file, "<g transform=", "</g>") {
    undone = undone.replace("<g transform={layer}</g>\n", "")
  }

  expect undone == file("page.svg")
  for name in ["first.svg", "second.svg", "key.svg"] {
    expect file(name, example: number) == file(name)
  }
}

// How high and how low the ring reaches, for a square that's this far down the picture.
fn reach_of_example(top: F64) -> (F64, F64) {
  printed = read_in_units(page(handout_of(all_missing([hat(500, top, 136, 136)]), may, 1)))
  (picture, line) = (printed.all(:picture)[0], printed.all(:ring)[1])
  (line.top - picture.top, line.bottom - picture.top)
}

test "an example's ring stops at the question, the other picture and the raindrops" {
  expect reach_of_example(0).0 == -40.0
  expect reach_of_example(664).1 == 828.0
}

// The lines that are centered on a sheet.
fn Printout.centered(self) -> List<Mark> { @all(:words).filter(each => each.spot.0 == 650.0) }

test "an everyday label, the titles and the question are at full size" {
  september = Edition { month: YearMonth { year: 2027, month: 9 }, seed: 0 }
  made = one_change(Print { width: 120, inks: :black_and_white })
  expect read_in_units(page(handout_of(made, september))).centered().map(each => each.size)
    == [64.0, 36.0, 28.0]
  expect read_in_units(key_sheet(handout_of(made, september))).centered().map(each => each.size)
    == [64.0, 36.0]

  question = read_in_units(page(handout_of(hats(30, 120)))).centered()[1]
  expect question.text.starts_with("Can you find 30 differences? Fill") and question.size == 36.0
}

// test/without_paper.py measures such lines in real fonts.
test "however long the seed and the width are, each line fits, on a sheet of the same size" {
  seed = each(12, 88_888_888, Int.min_value())
  edition = Edition { month: YearMonth { year: 2027, month: 9 }, seed }
  made = one_change(Print { width: each(120, Int.max_value()), inks: each(Inks.all) })
  (page_file, key_file) = (page(handout_of(made, edition)), key_sheet(handout_of(made, edition)))
  expect page_file.contains(`viewBox="0 0 1300 1990"`)
    and key_file.contains(`viewBox="0 0 1300 2072"`)
  for line in read_in_units(page_file).centered() + read_in_units(key_file).centered() {
    expect line.size >= 20.0
    expect 0.62 * line.size * F64(line.text.size) <= 1300.0  // A typewriter's is 0.6.
  }
}

fn check_raindrops_stand_apart(count: Int) {
  made = all_missing(
    List.filled_by(count, at => hat(F64(30 + 115 * (at % 10)), F64(30 + 115 * (at / 10)), 40, 20))
  )
  drops = read_in_units(page(handout_of(made))).all(:raindrop)
  expect drops.size == count and drops[0].left > 0.0
  for at in 1..count { expect drops[at - 1].right < drops[at].left }
}

test "32 raindrops don't run together" { check_raindrops_stand_apart(32) }

type Drops = Int where 1 <= it <= 60  // That many blocks fit in the test's street.

test "raindrops stand apart, however many there are" (count: Drops) {
  set_time_limit(120s)
  check_raindrops_stand_apart(count)
}
