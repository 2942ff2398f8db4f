// Draws the page and the key for a run with --paper, on sheets that are the paper's size.
// without_paper.stet is the alternative.
import markup
import ./example
import ./handout { Handout, key_title, page_title }
import ./key
import ./key_layout
import ./lettering { Block, FontSize, Weight, least_size, line_height }
import ./listing { Listing }
import ./page_layout
import ./paint { Inks }
import ./paper { Paper }
import ./raindrops
import ./rect { Rect, per_mm }
import ./shape { Shape, border, bordered_width, picture_width }
import ./svg

// The raindrops are drawn in units of their own, from the top of the page's foot.
const drop_units_per_mm = 10
const drop_tips_y = 24

pub fn page(handout: Handout, on: Paper) -> Text {
  puzzle = handout.puzzle
  layout = page_layout.arrange(on, puzzle.print.width)
  (head, foot, mm) = (layout.head, layout.foot, layout.grown_mm)
  inks = puzzle.print.inks

  title = set(page_title, 8 * mm, :bold, head.width, 10 * mm)
  question = set(handout.question(), 4 * mm, :normal, head.width, 7 * mm)
  title_top = head.top + (head.height - title.height() - question.height()) / 3

  // The raindrops take the foot's first 8 mm.
  drops = raindrops.row(handout, 0, drop_tips_y, drop_units_per_mm * foot.width / mm)
  label = set(handout.label(), 3 * mm, :normal, foot.width, 7 * mm)
  label_top = foot.top + 8 * mm + (7 * mm - label.height()) / 2

  // An example's ring has to keep between the question and the last whole millimeter above the
  // raindrops.
  free_top = title_top + title.height() + question.height()
  free_bottom = foot.top + mm * (raindrops.top(drop_tips_y) / drop_units_per_mm)
  free = Rect { ..head, top: free_top, height: free_bottom - free_top }
  mark: Html = match handout.example {
    some(number) => example.mark(puzzle, number, layout.first, layout.second, free)
    none => ""
  }

  sheet(page_title, on, inks, [
    title.drawn(:middle, head.middle(), title_top),
    question.drawn(:middle, head.middle(), title_top + title.height()),
    in_frame(layout.first, marked(puzzle.first_picture(), mark, inks)),
    in_frame(layout.second, marked(puzzle.second_picture(), mark, inks)),
    placed(foot.middle(), foot.top, F64(mm) / F64(drop_units_per_mm), drops),
    label.drawn(:middle, foot.middle(), label_top),
  ])
}

// Returns the key, and the sheet that it's continued on if it needs one.
pub fn key_sheets(handout: Handout, on: Paper) -> (Text, Text?) {
  puzzle = handout.puzzle
  inks = puzzle.print.inks
  (heading, body) = key_heading(handout.key_subtitle(), on.room())
  layout = key_layout.arrange(body, puzzle.differences.map(each => each.sentence))
    else panic("two sheets hold more sentences than a page of their size has differences")
  marks = key.marks(puzzle.differences.map(each => each.seen.ring), inks)
  first: List<Html> = [
    heading,
    ringed(layout.first, puzzle.first_picture(), marks, inks),
    ringed(layout.second, puzzle.second_picture(), marks, inks),
    listed(layout.listed, inks),
  ]
  rest = layout.continued else return (sheet(key_title, on, inks, first), none)

  last_line = line_height(least_size)
  notice = set(
    "This key is continued on the next sheet.",
    least_size,
    :normal,
    body.width,
    last_line,
  ).drawn(:middle, body.middle(), body.bottom() - last_line)
  (
    sheet(key_title, on, inks, first + [notice]),
    sheet(key_title, on, inks, [heading, listed(rest, inks)]),
  )
}

// Also returns the room that's left under it.
fn key_heading(words: Str, room: Rect) -> (Html, Rect) {
  title = set(key_title, 6 * per_mm, :bold, room.width, 8 * per_mm)
  subtitle = set(words, 7 * per_mm / 2, :normal, room.width, 7 * per_mm)
  upper = title.drawn(:middle, room.middle(), room.top)
  lower = subtitle.drawn(:middle, room.middle(), room.top + title.height())
  height = title.height() + subtitle.height() + per_mm
  ("{upper}{lower}", Rect { ..room, top: room.top + height, height: room.height - height })
}

// `place` includes the picture's border.
fn ringed(place: Rect, shapes: [Shape], marks: Html, inks: Inks) -> Html {
  scale = F64(place.width) / F64(bordered_width)
  drawing = marked(shapes, marks, inks)
  placed(place.left, place.top, scale, placed(border, border, 1, drawing))
}

fn marked(shapes: [Shape], marks: Html, inks: Inks) -> Html {
  "{svg.picture(shapes, inks, 0, 0)}{marks}"
}

fn listed(list: Listing, inks: Inks) -> Html {
  var drawn: List<Html> = [list.intro.drawn(:start, list.area.left, list.area.top)]
  for entry in list.entries {
    (place, size) = (entry.place, entry.sentence.size)
    scale = F64(size) / F64(key.number_size)
    center = F64(listing.badge_width(size)) / 2.0 / scale
    drawn.push(
      placed(place.left, place.top, scale, key.badge(entry.number, (center, center), inks))
    )
    top = place.top + (place.height - entry.sentence.height()) / 2
    drawn.push(entry.sentence.drawn(:start, place.left + listing.indent(size), top))
  }

  "{drawn}"
}

fn set(words: Str, largest: FontSize, weight: Weight, width: Int, height: Int) -> Block {
  lettering.fitted(words, largest, weight, width, height)
    else panic("even the longest label fits on the smallest paper")
}

// Scales a drawing from a picture's own units to its frame on the sheet.
fn in_frame(frame: Rect, drawing: Html) -> Html {
  placed(frame.left, frame.top, F64(frame.width) / F64(picture_width), drawing)
}

fn placed(x: Int, y: Int, scale: F64, drawing: Html) -> Html {
  "<g transform='translate({x} {y}) scale({scale})'>\n{drawing}</g>\n"
}

fn sheet(title: Str, on: Paper, inks: Inks, body: [Html]) -> Text {
  (width, height) = (per_mm * on.size.width, per_mm * on.size.height)
  contents = lettering.inked(inks, "{body}")
  svg.document(title, :paper_of_its_size, width, height, 1.0 / F64(per_mm), contents)
}
