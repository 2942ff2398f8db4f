fn size_of(text: Str) -> PaperSize { PaperSize.read(text) else panic("{text} is a size") }

fn best(size: PaperSize, margin: Margin = 10) -> (Int, Arrangement)? {
  Paper.of(size, margin).map(each => (Int(each.greatest_width), each.arrangement))
}

test "a size is a name, in capitals or not, or a width and a height" {
  sizes = ["A3", "a4", "A5", "letter", "LETTER", "230x196", "1X2000"].map(text => size_of(text))
  expect sizes.map(size => "{size}").join(" ")
    == "297x420 210x297 148x210 216x279 216x279 230x196 1x2000"
}

test "anything else isn't a size" {
  text = each(
    "",
    "A6",
    "A4 ",
    "210",
    "x",
    "210x",
    "x297",
    "0x297",
    "210x0",
    "2001x297",
    "210x2001",
    "210x297x3",
    "210.5x297",
    "+210x297",
    "210x-297",
    "210 x 297",
    "99999999999999999999x297",
  )
  expect PaperSize.read(text) is none
}

test "landscape puts the longer side across, even if it's there already" {
  expect size_of(each("196x230", "230x196")).landscape() == size_of("230x196")
}

test "the arrangement that allows more is used, and a tie goes to stacked" {
  expect best(size_of("A4")) == (177, :stacked)
  expect best(size_of("A4").landscape()) == (136, :side_by_side)
  expect best(size_of("A5")) == (112, :stacked)
  expect best(size_of("230x196")) == (102, :stacked)
  expect best(size_of("231x196")) == (103, :side_by_side)
}

test "paper is too small if it can't take pictures 80 mm wide" {
  expect best(size_of("80x147"), 0) == (80, :stacked)
  expect best(size_of("165x89"), 0) == (80, :side_by_side)
  expect best(size_of(each("79x147", "80x146", "164x89", "165x88", "1x1")), 0) is none
  expect best(size_of("2000x2000"), each(956, 1000, 1001, Int.max_value())) is none
}
