// A puzzle's files. The page and the key are laid out in one of two ways, and the rest is shared.
import ./handout { Handout }
import ./paper { Paper }
import ./svg
import ./with_paper
import ./without_paper

pub data Sheet { file_name: Text, contents: Text }

// Only some keys have this sheet.
pub const continued_name = "key-continued.svg"

pub fn all(handout: Handout, on: Paper?) -> List<Sheet> {
  picture_files(handout) + match on {
    some(named) => {
      (key, continued) = with_paper.key_sheets(handout, named)
      page_and_key(with_paper.page(handout, named), key, continued)
    }
    none => page_and_key(without_paper.page(handout), without_paper.key_sheet(handout), none)
  }
}

// The two pictures have one title, so that they differ in nothing but their shapes.
fn picture_files(handout: Handout) -> List<Sheet> {
  puzzle = handout.puzzle
  title = "A rainy street, {handout.label()}"
  first = svg.picture_file(title, puzzle.first_picture(), puzzle.print)
  second = svg.picture_file(title, puzzle.second_picture(), puzzle.print)
  [
    Sheet { file_name: "first.svg", contents: first },
    Sheet { file_name: "second.svg", contents: second },
  ]
}

fn page_and_key(take page: Text, take key: Text, take continued: Text?) -> List<Sheet> {
  var files: List<Sheet> = [
    Sheet { file_name: "page.svg", contents: page },
    Sheet { file_name: "key.svg", contents: key },
  ]
  if continued is some(contents) { files.push(Sheet { file_name: continued_name, contents }) }
  files
}
