// At the least size, the intro is 39 high. An entry is 51 high, or 90 if it takes two lines.
const sentences: List<Text> = [
  "The hat is missing.",
  "The cat is turned around.",
  "The cafe's chimney blows its smoke the other way.",
  "A bird is bigger.",
]

fn area_of(width: Int, height: Int) -> Rect { Rect { left: 100, top: 200, width, height } }

// Each entry's number, left and top.
fn places(width: Int, height: Int, skipped: Int = 0) -> List<(Int, Int, Int)> {
  listed = of_most(sentences, skipped, area_of(width, height), least_size) else panic("it has room")
  listed.entries.map(each => (each.number, each.place.left, each.place.top))
}

test "sentences take one column if that holds them, and otherwise run on into the next" {
  expect places(1236, 243) == [(1, 100, 239), (2, 100, 290), (3, 100, 341), (4, 100, 392)]
  expect places(1236, 180) == [(1, 100, 239), (2, 100, 290), (3, 736, 239), (4, 736, 329)]
}

test "a sentence isn't split or passed over, even if the next would fit" {
  expect places(600, 230) == [(1, 100, 239), (2, 100, 290)]
  expect places(600, 230, skipped: 2) == [(3, 100, 239), (4, 100, 329)]
}

test "a column is at least 45 mm wide" {
  expect places(540, 90) == [(1, 100, 239)]
  expect of_most(sentences, 0, area_of(539, 1000), least_size) is none
}

fn size_within(width: Int, height: Int) -> Int? {
  of_all(sentences, 0, area_of(width, height)).map(listed => Int(listed.intro.size))
}

test "the type grows into spare room, up to 3.5 mm" {
  expect size_within(1100, 242) is none
  expect size_within(1100, 243) == 30
  expect size_within(1100, 263) == 32
  expect size_within(5000, 5000) == 42
}
