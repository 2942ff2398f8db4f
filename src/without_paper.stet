// Draws the page and the key for a run without --paper, on sheets that are sized to the pictures.
// with_paper.stet is the alternative.
import markup
import ./example
import ./handout { Handout, key_intro, key_title, page_title }
import ./key
import ./lettering
import ./puzzle { Puzzle }
import ./raindrops
import ./rect { Rect }
import ./ring { Ring }
import ./shape { border, bordered_height, bordered_width, picture_height, picture_width }
import ./svg

// The page and the key are laid out in picture units.
const sheet_width = bordered_width
const question_y = 140
const first_top = 190
const key_subtitle_y = first_top - border - tail_depth
const key_second_top = first_top + bordered_height
const key_list_y = key_second_top + picture_height + border + 30
const key_list_size = 34

// The tails of a subtitle's letters reach less than this far under its line.
const tail_depth = 10

// Both pictures, over a row of raindrops for the child to mark off.
pub fn page(handout: Handout) -> Text {
  puzzle = handout.puzzle
  second_top = first_top + picture_height + 40
  drops_y = second_top + picture_height + 30
  var body = pictures(puzzle, second_top)
  if handout.example is some(number) {
    first = Rect { left: border, top: first_top, width: picture_width, height: picture_height }
    (free_top, free_bottom) = (question_y + tail_depth, raindrops.top(drops_y))
    free = Rect { left: 0, top: free_top, width: sheet_width, height: free_bottom - free_top }
    mark = example.mark(puzzle, number, first, Rect { ..first, top: second_top }, free)
    body.append(over_pictures(mark, second_top))
  }

  body.push(raindrops.row(handout, sheet_width / 2, drops_y, picture_width))
  body.push(centered(handout.label(), drops_y + 100, 28))
  sheet(puzzle, page_title, handout.question(), question_y, body, drops_y + 130)
}

// Both pictures with their rings, since a missing thing can only be seen in the first.
pub fn key_sheet(handout: Handout) -> Text {
  puzzle = handout.puzzle
  marks = key.marks(puzzle.differences.map(each => each.seen.ring), puzzle.print.inks)
  var body = pictures(puzzle, key_second_top) + over_pictures(marks, key_second_top)

  var y = key_list_y
  body.push(
    "<text x='{border}' y='{y}' font-size='{key_list_size}' font-weight='bold'>{key_intro}</text>\n"
  )
  for at, difference in puzzle.differences {
    y += 52
    body.push(key.badge(at + 1, (F64(border + key.badge_radius), F64(y - 11)), puzzle.print.inks))
    body.push(
      "<text x='{border + 60}' y='{y}' font-size='{key_list_size}'>{difference.sentence}</text>\n"
    )
  }

  sheet(puzzle, key_title, handout.key_subtitle(), key_subtitle_y, body, y + border)
}

// The key has each ring twice. One that sticks out of the first picture mustn't meet one that
// sticks out of the second, run off the side of the sheet, or reach the words above or below.
pub proof fn rings_keep_to_their_pictures(upper: Ring, lower: Ring, x: Int, y: Int) {
  require puzzle.stays_near_picture(upper), puzzle.stays_near_picture(lower)

  spec is_on_upper = ring.covers(upper, x - border, y - first_top)
  spec is_on_lower = ring.covers(lower, x - border, y - key_second_top)
  claim not (is_on_upper and is_on_lower)
  claim if is_on_upper or is_on_lower { 0 <= x <= sheet_width }
  claim if is_on_upper or is_on_lower {
    key_subtitle_y + tail_depth < y < key_list_y - key_list_size
  }

  // Each ring stays within a border of its own picture, and two borders lie between the pictures.
  within_border(upper, x - border, y - first_top)
  within_border(lower, x - border, y - key_second_top)
}

proof fn within_border(answer: Ring, x: Int, y: Int) {
  require puzzle.stays_near_picture(answer)
  claim if ring.covers(answer, x, y) {
    -border < x < picture_width + border and -border < y < picture_height + border
  }
}

fn pictures(puzzle: Puzzle, second_top: Int) -> List<Html> {
  [
    svg.picture(puzzle.first_picture(), puzzle.print.inks, border, first_top),
    svg.picture(puzzle.second_picture(), puzzle.print.inks, border, second_top),
  ]
}

fn over_pictures(marks: Html, second_top: Int) -> List<Html> {
  [first_top, second_top].map(top => "<g transform='translate({border} {top})'>\n{marks}</g>\n")
}

// The reader's computer picks the font. In a wide one, a line that's half digits takes about this
// share of the font size for each character. An average will do here, since a line that runs over
// has the border to spill into. lettering.line_width allows for the worst case, and so would shrink
// lines that fit.
const character_width_percent = 58

// A line that would be wider than the pictures is set smaller.
fn centered(words: Str, y: Int, usual_size: Int) -> Html {
  size = min(usual_size, 100 * picture_width / (character_width_percent * words.size))
  "<text x='{sheet_width / 2}' y='{y}' font-size='{size}' text-anchor='middle'>{words}</text>\n"
}

fn sheet(
  puzzle: Puzzle,
  title: Str,
  subtitle: Str,
  subtitle_y: Int,
  body: [Html],
  height: Int,
) -> Text {
  contents = lettering.inked(puzzle.print.inks, """
    <g font-weight="bold">{centered(title, subtitle_y - 56, 64)}</g>
    {centered(subtitle, subtitle_y, 36)}{body}
    """)
  svg.document(title, :larger_paper, sheet_width, height, puzzle.print.unit_mm(), contents)
}
