// These tests use a street of three blocks, so that every number can be worked out by hand.
import time { YearMonth }
import ./blocks { all_missing, hat, may, three_changes }
import ./print { Millimeters, Print }
import ./printout { each_between }

// With one kind of quotation mark.
fn file(name: Str, width: Millimeters = 120, example_number: Int? = none) -> Text {
  found = all(three_changes(width), may, example_number).first_where(each => each.file_name == name)
    else panic("there is no {name}")
  found.contents.replace(`"`, "'")
}

fn polygons(drawing: Str) -> Text { each_between(drawing, "<polygon points='", "'").join("; ") }

const before = "1000,600 1080,600 1080,660 1000,660; 100,100 200,100 200,160 100,160; 170,50 300,50 300,250 170,250; 500,300 600,300 600,500 500,500"
const after = "170,50 300,50 300,250 170,250; 500,300 700,300 700,500 500,500"

// Each picture's place and size, and what's in it.
fn framed(name: Str) -> List<(Text, Text)> {
  each_between(file(name), "<svg x=", "</svg>").map(each => ("x={each.cut('>').0}", polygons(each)))
}

fn placed_at(x: Int, y: Int) -> Text { "x='{x}' y='{y}' width='1200' height='800'" }

test "what's missing is in the first picture, and what's bigger is in the second, below it" {
  expect framed("first.svg") == [(placed_at(0, 0), before)]
  expect framed("second.svg") == [(placed_at(0, 0), after)]
  expect framed("page.svg") == [(placed_at(50, 190), before), (placed_at(50, 1030), after)]
  expect framed("key.svg") == [(placed_at(50, 190), before), (placed_at(50, 1090), after)]
}

data Label { x: F64, y: F64, words: Text }

fn attribute(element: Str, name: Str) -> F64 {
  each_between(" {element}", " {name}='", "'")[0].to_float() else panic("{name} is a number")
}

fn labels(drawing: Str) -> List<Label> {
  each_between(drawing, "<text ", "</text>").map(each => Label {
    x: attribute(each, "x"),
    y: attribute(each, "y"),
    words: each.cut('>').1 else panic("the tag ends"),
  })
}

test "the key lays the same numbered rings over each picture, around the changes" {
  layers = each_between(file("key.svg"), "<g transform='", "</g>")
  expect layers.map(layer => "{layer.cut('\'').0}") == ["translate(50 190)", "translate(50 1090)"]
  for layer in layers {
    rings = each_between(layer, "<circle class='answer'", "/>")
      .map(each => (attribute(each, "cx"), attribute(each, "cy"), attribute(each, "r")))
    expect rings == [(134.0, 129.0, 58.5), (599.0, 399.0, 153.5), (1039.0, 629.0, 62.5)]
    expect labels(layer).map(label => label.words) == ["1", "2", "3"]
    for at, label in labels(layer) {
      (x, y, radius) = rings[at]
      expect (label.x - x).hypot(label.y - y) < radius + 30.0
    }
  }
}

test "each sentence on the key has its ring's number beside it, under the pictures" {
  key_file = file("key.svg")
  below = labels(key_file.cut_text("In the second picture:").1 else panic("it has a heading"))
  rows = below.chunks(2)
  expect rows.map(row => "{row[0].words} {row[1].words}")
    == ["1 The hat is missing.", "2 The umbrella is bigger.", "3 The bag is missing."]
  expect rows.all(row => row[0].x < row[1].x and (row[0].y - row[1].y).abs() < 5.0)
  expect rows.map(row => row[1].y) == [2022.0, 2074.0, 2126.0]
  expect key_file.contains("viewBox='0 0 1300 2176'")
}

test "the answers say how much shows, and its size at the width that's printed" {
  expect answers(three_changes(120), may) == """
    May 2027, 120 mm, color: 3 differences in the second picture
    1. The hat is missing. (70% shows, 7 mm across)
    2. The umbrella is bigger. (100% shows, 20 mm across)
    3. The bag is missing. (100% shows, 8 mm across)

    """
  expect each_between(answers(three_changes(600), may), "shows, ", " mm") == ["35", "100", "40"]
}

test "the page fits on A5, and it and the key print their pictures at the width that was judged" {
  expect file("page.svg").contains("width='130mm' height='199mm' viewBox='0 0 1300 1990'")
  expect file("page.svg", 240).contains("width='260mm' height='398mm' viewBox='0 0 1300 1990'")
  expect file("key.svg", 240).contains("width='260mm' height='435.2mm' viewBox='0 0 1300 2176'")
}

test "the page and the key both say which puzzle they are, and how many differences it has" {
  expect labels(file("page.svg")).map(label => label.words) == [
    "Spot the Changed Umbrella",
    "Can you find 3 differences? Fill in a raindrop for each!",
    "May 2027, 120 mm, color",
  ]
  expect labels(file("key.svg"))[1].words == "May 2027, 120 mm, color: 3 differences"
  expect each_between(file("page.svg"), "<path d='M", " ") == ["570,1860", "650,1860", "730,1860"]
}

test "an example has the key's ring for that number over each picture, with no number" {
  number = each(1..=3)
  layers = each_between(file("page.svg", example_number: number), "<g transform='", "</g>")
  expect layers.map(layer => "{layer.cut('\'').0}") == ["translate(50 190)", "translate(50 1030)"]

  on_key = each_between(file("key.svg"), "<circle ", "/>")[2 * number - 2..2 * number]
  for layer in layers {
    expect each_between(layer, "<circle ", "/>") == on_key and labels(layer).is_empty()
  }
}

test "an example fills the first raindrop and changes the question, and nothing else" {
  number = each(1..=3)
  page = file("page.svg", example_number: number)
  expect each_between(page, "z' fill='", "'") == ["#4f86b8", "none", "none"]
  expect labels(page)[1].words == "Can you find 3 differences? One is ringed for you!"

  var undone = page
    .replace("One is ringed for you!", "Fill in a raindrop for each!")
    .replace("fill='#4f86b8'", "fill='none'")
  for layer in each_between(page, "<g transform=", "</g>") {
    undone = undone.replace("<g transform={layer}</g>\n", "")
  }

  expect undone == file("page.svg")
  for name in ["first.svg", "second.svg", "key.svg"] {
    expect file(name, example_number: number) == file(name)
  }
}

// How high and how low the ring runs, for a square that's this far down the picture.
fn reach_of_example(top: F64) -> (F64, F64) {
  made = all_missing([hat(500, top, 136, 136)])
  points = each_between(puzzle_page(made, may, 1), `class="answer" points="`, `"`)[0]
  ys = points.words().map(pair => pair.cut(',').1?.to_float() else panic("it's a point"))
  (ys.sorted_by(y => y)[0], ys.sorted_by(y => -y)[0])
}

test "an example's ring stops at the question, the other picture and the raindrops" {
  expect reach_of_example(0).0 == -40.0 + 3.5
  expect reach_of_example(664).1 == 828.0 - 3.5
}

const month_names: List<Text> = [
  "January", "February", "March", "April", "May", "June", "July", "August", "September", "October",
  "November", "December",
]

// The options that someone would type, with only a label to go by.
fn options_from(label: Str) -> (Edition, Print)? {
  var fields = label.split_text(", ").list()
  inks: Inks = match try fields.pop() {
    "color" => :color
    "black and white" => :black_and_white
    else => return none
  }

  width = try Millimeters.of(try (try (try fields.pop()).strip_suffix(" mm")).to_int())
  seed = match fields {
    [_] => 0
    [_, stated] => try (try stated.strip_prefix("seed ")).to_int()
    else => return none
  }

  (name, some(year)) = fields[0].cut(' ') else return none
  number = 1 + try month_names.find_where(each => each == name)
  (
    Edition { month: try YearMonth.parse("{year}-{number.zero_pad(2)}"), seed },
    Print { width, inks },
  )
}

type Roomy = Millimeters where it >= 30  // The hat below is too small to see on a narrower page.

fn one_change(print: Print) -> Puzzle { all_missing([hat(400, 300, 200, 100)], print) }

test "every sheet and the printed answers give all the options that made them" (
  edition: Edition,
  width: Roomy,
  inks: Inks,
) {
  set_time_limit(120s)
  print = Print { width, inks }
  made = one_change(print)
  [first, second, page, key_file] = all(made, edition).map(each => each.contents.replace(`"`, "'"))
    else panic("there are four files")
  label = labels(page)[2].words
  expect options_from(label) == (edition, print)
  expect labels(key_file)[1].words == "{label}: 1 difference"
  expect answers(made, edition).lines()[0] == "{label}: 1 difference in the second picture"
  for picture in [first, second] {
    expect each_between(picture, "<title>", "</title>") == ["A rainy street, {label}"]
  }
}

// The lines that are centered on a sheet, each with its font size.
fn centered_lines(sheet_file: Str) -> List<(Text, F64)> {
  each_between(sheet_file, "<text x='650' ", "</text>")
    .map(each => ("{each.cut('>').1 else panic("the tag ends")}", attribute(each, "font-size")))
}

test "an everyday label, the titles and the question are at full size" {
  september = Edition { month: YearMonth { year: 2027, month: 9 }, seed: 0 }
  made = one_change(Print { width: 120, inks: :black_and_white })
  expect centered_lines(puzzle_page(made, september)).map(each => each.1) == [64.0, 36.0, 28.0]
  expect centered_lines(key_page(made, september)).map(each => each.1) == [64.0, 36.0]

  question = centered("Can you find 30 differences? Fill in a raindrop for each!", 140, 36)
  expect attribute(question.into_text(), "font-size") == 36.0
}

// test/browser.py measures such lines in real fonts.
test "however long the seed and the width are, each line fits, on a sheet of the same size" {
  seed = each(12, 88_888_888, Int.min_value())
  edition = Edition { month: YearMonth { year: 2027, month: 9 }, seed }
  made = one_change(Print { width: each(120, Int.max_value()), inks: each(Inks.all) })
  (page, key_file) = (puzzle_page(made, edition), key_page(made, edition))
  expect page.contains(`viewBox="0 0 1300 1990"`) and key_file.contains(`viewBox="0 0 1300 2072"`)
  for (words, size) in centered_lines(page) + centered_lines(key_file) {
    expect size >= 20.0 and 0.62 * size * F64(words.size) <= 1300.0  // A typewriter's is 0.6.
  }
}

// The least room between two raindrops' lines, on a page with this many differences.
fn gap_between_raindrops(count: Int) -> F64 {
  made = all_missing(
    List.filled_by(count, at => hat(F64(30 + 115 * (at % 10)), F64(30 + 115 * (at / 10)), 40, 20))
  )
  drops = each_between(puzzle_page(made, may), "<path ", "/>")
  var gap = F64.infinity(), edge = 0.0
  for at in 0..count {
    x = each_between(drops[at], "d='M", ",")[0].to_float() else panic("it starts at its tip")
    radius = each_between(drops[at], " a", ",")[0].to_float() else panic("it has an arc")
    reach = radius + attribute(drops[at], "stroke-width") / 2.0
    gap = min(gap, x - reach - edge)
    edge = x + reach
  }

  gap
}

test "32 raindrops don't run together" { expect gap_between_raindrops(32) > 0.0 }

type Drops = Int where 1 <= it <= 60  // That many blocks fit in the test's street.

test "raindrops stand apart, however many there are" (count: Drops) {
  set_time_limit(120s)
  expect gap_between_raindrops(count) > 0.0
}
