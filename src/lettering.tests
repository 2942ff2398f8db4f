// A short line of these letters is as wide as a typewriter's: 61 for each character at size 100.
const words = "it is still a lift"

fn lines_within(width: Int) -> Text? {
  wrapped(words, 100, :normal, width).map(block => block.lines.join("/"))
}

test "each line takes as many words as fit, and no word is cut" {
  expect lines_within(18 * 61) == "it is still a lift"
  expect lines_within(18 * 61 - 1) == "it is still a/lift"
  expect lines_within(5 * 61) == "it is/still/a/lift"
  expect lines_within(5 * 61 - 1) is none
}

test "wide letters and bold type get more room" {
  expect line_width("mow", 100, :normal) == 264 and line_width("lift", 100, :bold) == 281
}

test "wrapping keeps every word, in order, on lines that fit" (width: u16, weight: Weight) {
  label = "November 2027, seed -9223372036854775808, 80 mm, black and white"
  if wrapped(label, 200, weight, width) is some(block) {
    expect block.lines.join(" ") == label
    expect block.lines.all(line => line_width(line, 200, weight) <= width)
  } else {
    expect width < line_width("-9223372036854775808,", 200, weight)
  }
}

fn size_and_lines(width: Int, height: Int) -> (Int, Int)? {
  fitted(words, 100, :normal, width, height).map(block => (Int(block.size), block.lines.size))
}

test "words are set as large as fits, but never under 2.5 mm" {
  expect size_and_lines(2000, 1000) == (100, 1)
  expect size_and_lines(549, 130) == (50, 1)
  expect size_and_lines(549, 156) == (60, 2)
  expect size_and_lines(2000, 39) == (30, 1)
  expect size_and_lines(2000, 38) is none
}

test "lines are drawn one under another" {
  block = Block { lines: ["Cats &", "dogs"], size: 40, weight: :bold }
  expect block.drawn(:middle, 500, 100).text() == """
    <text x='500' y='140' font-size='40' font-weight='bold' text-anchor='middle'>Cats &amp;</text>
    <text x='500' y='192' font-size='40' font-weight='bold' text-anchor='middle'>dogs</text>

    """
}
