// What's made from a puzzle: its files, and its answers as text.
import markup
import ./edition { Edition }
import ./key
import ./puzzle { Puzzle }
import ./ring { Ring }
import ./shape { picture_height, picture_width }
import ./svg

pub data Sheet { file_name: Text, contents: Text }

// The page and the key are laid out in picture units. A margin has room for a ring's overhang.
const margin = 50
const sheet_width = picture_width + 2 * margin
const first_top = 190
const key_second_top = first_top + picture_height + 2 * margin

// The two pictures have one title, so that they differ in nothing but their shapes.
pub fn all(puzzle: Puzzle, edition: Edition) -> List<Sheet> {
  title = "A rainy street, {edition.label(puzzle.print)}"
  first = svg.picture_file(title, puzzle.first_picture(), puzzle.print)
  second = svg.picture_file(title, puzzle.second_picture(), puzzle.print)
  [
    Sheet { file_name: "first.svg", contents: first },
    Sheet { file_name: "second.svg", contents: second },
    Sheet { file_name: "page.svg", contents: puzzle_page(puzzle, edition) },
    Sheet { file_name: "key.svg", contents: key_page(puzzle, edition) },
  ]
}

// Both pictures, over a row of raindrops for the child to mark off.
fn puzzle_page(puzzle: Puzzle, edition: Edition) -> Text {
  second_top = first_top + picture_height + 40
  count = puzzle.differences.size
  drops_y = second_top + picture_height + 30
  spacing = min(80, picture_width / count)
  radius = min(17, (spacing - 6) / 2)  // In a crowded row, the drops are narrower.
  var body = pictures(puzzle, second_top)
  for at in 0..count {
    x = sheet_width / 2 + spacing * (2 * at + 1 - count) / 2
    body.push(
      "<path d='M{x},{drops_y} l{2 - radius},27 a{radius},{radius} 0 1 0 {2 * (radius - 2)},0 z' fill='none' stroke='{puzzle.print.inks.printed(:rain).hex()}' stroke-width='4' stroke-linejoin='round'/>\n"
    )
  }

  body.push(centered(edition.label(puzzle.print), drops_y + 100, 28))
  question = "Can you find {count_of_differences(puzzle)}? Fill in a raindrop for each!"
  sheet(puzzle, "Spot the Changed Umbrella", question, body, drops_y + 130)
}

// Both pictures with their rings, since a missing thing can only be seen in the first.
fn key_page(puzzle: Puzzle, edition: Edition) -> Text {
  marks = key.marks(puzzle.differences.map(each => each.seen.ring), puzzle.print.inks)
  var body = pictures(puzzle, key_second_top)
  for top in [first_top, key_second_top] {
    body.push("<g transform='translate({margin} {top})'>\n{marks}</g>\n")
  }

  var y = key_second_top + picture_height + margin + 30
  body.push(
    "<text x='{margin}' y='{y}' font-size='34' font-weight='bold'>In the second picture:</text>\n"
  )
  for at, difference in puzzle.differences {
    y += 52
    body.push(key.badge(at + 1, (F64(margin + 22), F64(y - 11)), puzzle.print.inks))
    body.push("<text x='{margin + 60}' y='{y}' font-size='34'>{difference.sentence}</text>\n")
  }

  sheet(
    puzzle,
    "Answers",
    "{edition.label(puzzle.print)}: {count_of_differences(puzzle)}",
    body,
    y + margin,
  )
}

// The key has each ring twice. One that sticks out of the first picture mustn't meet one that
// sticks out of the second, or run off the side of the sheet.
pub proof fn rings_keep_to_their_pictures(upper: Ring, lower: Ring, x: Int, y: Int) {
  require puzzle.stays_near_picture(upper), puzzle.stays_near_picture(lower)

  spec is_on_upper = ring.covers(upper, x - margin, y - first_top)
  spec is_on_lower = ring.covers(lower, x - margin, y - key_second_top)
  claim not (is_on_upper and is_on_lower)
  claim if is_on_upper or is_on_lower { 0 <= x <= sheet_width }

  // Each ring stays within a margin of its own picture, and two margins lie between the pictures.
  within_margin(upper, x - margin, y - first_top)
  within_margin(lower, x - margin, y - key_second_top)
}

proof fn within_margin(answer: Ring, x: Int, y: Int) {
  require puzzle.stays_near_picture(answer)
  claim if ring.covers(answer, x, y) {
    -margin < x < picture_width + margin and -margin < y < picture_height + margin
  }
}

fn pictures(puzzle: Puzzle, second_top: Int) -> List<Html> {
  [
    svg.picture(puzzle.first_picture(), puzzle.print.inks, margin, first_top),
    svg.picture(puzzle.second_picture(), puzzle.print.inks, margin, second_top),
  ]
}

// The reader's computer picks the font. In a wide one, a line that's half digits takes about this
// share of the font size for each character.
const character_width_percent = 58

// A line that would be wider than the pictures is set smaller.
fn centered(words: Str, y: Int, usual_size: Int) -> Html {
  size = min(usual_size, 100 * picture_width / (character_width_percent * words.size))
  "<text x='{sheet_width / 2}' y='{y}' font-size='{size}' text-anchor='middle'>{words}</text>\n"
}

fn sheet(puzzle: Puzzle, title: Str, subtitle: Str, body: [Html], height: Int) -> Text {
  ink = puzzle.print.inks.printed(:ink).hex()
  svg.document(title, sheet_width, height, puzzle.print, """
    <g font-family="Trebuchet MS, Arial, sans-serif" fill="{ink}">
    <g font-weight="bold">{centered(title, 84, 64)}</g>
    {centered(subtitle, 140, 36)}{body}</g>

    """)
}

fn count_of_differences(puzzle: Puzzle) -> Text {
  puzzle.differences.size.with_noun("difference", "differences")
}

// Lists the differences, with how much of each shows on paper.
pub fn answers(puzzle: Puzzle, edition: Edition) -> Text {
  unit_mm = F64(puzzle.print.width) / F64(picture_width)
  var text = "{edition.label(puzzle.print)}: {count_of_differences(puzzle)} in the second picture\n"
  for at, difference in puzzle.differences {
    seen = difference.seen
    percent = 100 * seen.shown / seen.whole
    span = (F64(seen.span) * unit_mm).to_fixed(0)
    text.add("{at + 1}. {difference.sentence} ({percent}% shows, {span} mm across)\n")
  }

  text
}
