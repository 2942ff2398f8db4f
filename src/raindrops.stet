// The page's raindrops, for a child to fill in as the differences are found.
import markup
import ./handout { Handout }

const line_width = 4

// How high a row reaches, counting the line around its tips.
pub fn top(tips_y: Int) -> Int { tips_y - line_width / 2 }

// A row that's no longer than `length`. It reaches 54 units below `tips_y`.
pub fn row(handout: Handout, middle: Int, tips_y: Int, length: Int) -> Html {
  color = handout.puzzle.print.inks.printed(:rain).hex()
  count = handout.puzzle.differences.size
  spacing = min(80, length / count)
  radius = min(17, (spacing - 6) / 2)  // In a crowded row, the drops are narrower.
  var drops = List<Html>()
  for at in 0..count {
    x = middle + spacing * (2 * at + 1 - count) / 2
    fill = if at == 0 and handout.example is not none { color } else { "none" }
    drops.push(
      "<path d='M{x},{tips_y} l{2 - radius},27 a{radius},{radius} 0 1 0 {2 * (radius - 2)},0 z' fill='{fill}' stroke='{color}' stroke-width='{line_width}' stroke-linejoin='round'/>\n"
    )
  }

  "{drops}"
}
