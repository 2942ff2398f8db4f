// A puzzle's files, with the page drawn on paper that was named.
import markup
import ./edition { Edition }
import ./lettering { Block, FontSize, Weight }
import ./page_layout
import ./paint { Inks }
import ./paper { Paper }
import ./puzzle { Puzzle }
import ./rect { Rect, per_mm }
import ./shape { picture_width }
import ./sheets { Sheet }
import ./svg

pub fn all(puzzle: Puzzle, edition: Edition, on: Paper) -> List<Sheet> {
  sheets.all(puzzle, edition).map(each => {
    if each.file_name == "page.svg" {
      Sheet { ..each, contents: page(puzzle, edition, on) }
    } else {
      each
    }
  })
}

fn page(puzzle: Puzzle, edition: Edition, on: Paper) -> Text {
  layout = page_layout.arrange(on, puzzle.print.width)
  (head, foot, mm) = (layout.head, layout.foot, layout.grown_mm)
  inks = puzzle.print.inks

  title = set(sheets.page_title, 8 * mm, :bold, head.width, 10 * mm)
  question = set(sheets.question(puzzle), 4 * mm, :normal, head.width, 7 * mm)
  title_top = head.top + (head.height - title.height() - question.height()) / 3

  // The raindrops are drawn in tenths of a millimeter, and take the foot's first 8 mm.
  drops = sheets.raindrops(puzzle, 0, 24, 10 * foot.width / mm)
  label = set(edition.label(puzzle.print), 3 * mm, :normal, foot.width, 7 * mm)
  label_top = foot.top + 8 * mm + (7 * mm - label.height()) / 2

  sheet(sheets.page_title, on, inks, [
    title.drawn(:middle, head.middle(), title_top),
    question.drawn(:middle, head.middle(), title_top + title.height()),
    in_frame(layout.first, svg.picture(puzzle.first_picture(), inks, 0, 0)),
    in_frame(layout.second, svg.picture(puzzle.second_picture(), inks, 0, 0)),
    placed(foot.middle(), foot.top, F64(mm) / 10.0, drops),
    label.drawn(:middle, foot.middle(), label_top),
  ])
}

fn set(words: Str, largest: FontSize, weight: Weight, width: Int, height: Int) -> Block {
  lettering.fitted(words, largest, weight, width, height)
    else panic("even the longest label fits on the smallest paper")
}

// Scales a drawing from a picture's own units to its frame on the sheet.
fn in_frame(frame: Rect, drawing: Html) -> Html {
  placed(frame.left, frame.top, F64(frame.width) / F64(picture_width), drawing)
}

fn placed(x: Int, y: Int, scale: F64, drawing: Html) -> Html {
  "<g transform='translate({x} {y}) scale({scale})'>\n{drawing}</g>\n"
}

fn sheet(title: Str, on: Paper, inks: Inks, body: [Html]) -> Text {
  (width, height) = (per_mm * on.size.width, per_mm * on.size.height)
  svg.document(title, width, height, 1.0 / F64(per_mm), sheets.lettered(inks, "{body}"))
}
