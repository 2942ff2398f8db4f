// The lines that a run prints.
import ./handout { Handout }
import ./paper { Paper }

// Lists the differences, with how much of each shows in print, and then any example and paper.
pub fn text(handout: Handout, on: Paper?) -> Text {
  puzzle = handout.puzzle
  var lines = "{handout.key_subtitle()} in the second picture\n"
  for at, difference in puzzle.differences {
    seen = difference.seen
    percent = 100 * seen.shown / seen.whole
    span = (F64(seen.span) * puzzle.print.unit_mm()).to_fixed(0)
    lines.add("{at + 1}. {difference.sentence} ({percent}% shows, {span} mm across)\n")
  }

  if handout.example is some(number) {
    lines.add("Example: number {number} is ringed on the page\n")
  }

  if on is some(named) {
    size = named.size
    lines.add("Paper: {size.width} x {size.height} mm, pictures {named.arrangement.words}\n")
  }

  lines
}
