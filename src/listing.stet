// Sets the key's numbered sentences in columns.
import ./key
import ./lettering { Block, FontSize, least_size, line_height }
import ./rect { Rect, per_mm }

pub const intro = "In the second picture:"

const largest_size = 7 * per_mm / 2
const least_column = 45 * per_mm
const gutter = 3 * per_mm

// A sentence, with a round badge for its number at the top left of its place.
pub data Entry { number: Int, place: Rect, sentence: Block }

// `intro` goes at the top left of `area`, over the entries.
pub data Listing { area: Rect, intro: Block, entries: List<Entry> }

// A badge is 47 wide on a picture. Here it's scaled so that its number is as large as the words.
pub fn badge_width(size: FontSize) -> Int { (47 * size).ceil_div(key.number_size) }

pub fn indent(size: FontSize) -> Int { badge_width(size) + size / 3 }

// Lists all the sentences that follow the first `skipped`, in the largest type that fits.
pub fn of_all(sentences: [Text], skipped: Int, area: Rect) -> Listing? {
  var best: Listing? = none
  for size in least_size..=largest_size {
    larger = of_most(sentences, skipped, area, size) else break
    if skipped + larger.entries.size < sentences.size { break }
    best = larger
  }

  best
}

// Lists as many as fit, in no more columns than that takes. Returns none if not even one column
// fits.
pub fn of_most(sentences: [Text], skipped: Int, area: Rect, size: FontSize) -> Listing? {
  heading = try lettering.wrapped(intro, size, :bold, area.width)
  if heading.height() > area.height { return none }

  under = Rect { ..area, top: area.top + heading.height(), height: area.height - heading.height() }
  choices = List.filled_by(
    (area.width + gutter) / (least_column + gutter),
    at => in_columns(sentences, skipped, under, size, at + 1),
  )
  Listing { area, intro: heading, entries: try choices.max_by(entries => entries.size) }
}

// Fills each column before the next, and stops at the first sentence that has no room.
fn in_columns(
  sentences: [Text],
  skipped: Int,
  area: Rect,
  size: FontSize,
  columns: Int,
) -> List<Entry> {
  width = (area.width + gutter) / columns - gutter
  var entries = List<Entry>(), left = area.left, top = area.top
  for at in skipped..sentences.size {
    sentence = lettering.wrapped(sentences[at], size, :normal, width - indent(size)) else break
    height = sentence.height() + badge_width(size) - line_height(size)
    if top + height > area.bottom() {
      left += width + gutter
      top = area.top
    }

    if left + width > area.right() or top + height > area.bottom() { break }
    entries.push(Entry { number: at + 1, place: Rect { left, top, width, height }, sentence })
    top += height
  }

  entries
}
