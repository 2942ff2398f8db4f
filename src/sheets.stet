// What's made from a puzzle: its files, and its answers as text.
import ./edition { Edition }
import ./puzzle { Puzzle }
import ./shape { picture_width }
import ./svg

pub data Sheet { file_name: Text, contents: Text }

// The two pictures have one title, so that they differ in nothing but their shapes.
pub fn all(puzzle: Puzzle, edition: Edition) -> List<Sheet> {
  title = "A rainy street, {edition.label()}"
  [
    Sheet {
      file_name: "first.svg",
      contents: svg.picture_file(title, puzzle.first_picture(), puzzle.print),
    },
    Sheet {
      file_name: "second.svg",
      contents: svg.picture_file(title, puzzle.second_picture(), puzzle.print),
    },
  ]
}

fn count_of_differences(puzzle: Puzzle) -> Text {
  puzzle.differences.size.with_noun("difference", "differences")
}

// Lists the differences, with how much of each shows on paper.
pub fn answers(puzzle: Puzzle, edition: Edition) -> Text {
  unit_mm = F64(puzzle.print.width) / F64(picture_width)
  var text = "{edition.label()}: {count_of_differences(puzzle)} in the second picture\n"
  for at, difference in puzzle.differences {
    seen = difference.seen
    percent = 100 * seen.shown / seen.whole
    span = (F64(seen.span) * unit_mm).to_fixed(0)
    text.add("{at + 1}. {difference.sentence} ({percent}% shows, {span} mm across)\n")
  }

  text
}
