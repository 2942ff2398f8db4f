// Sets the key's numbered sentences in columns.
import ./handout { key_intro }
import ./key
import ./lettering { Block, FontSize, least_size, line_height }
import ./rect { Rect, are_apart, is_inside, per_mm }

const largest_size = 7 * per_mm / 2
const least_column = 45 * per_mm
const gutter = 3 * per_mm

// A sentence, with a round badge for its number at the top left of its place.
pub data Entry { number: Int, place: Rect, sentence: Block }

// `intro` goes at the top left of `area`, over the entries.
pub data Listing { area: Rect, intro: Block, entries: List<Entry> }

// The entries are numbered on from `skipped`, and each has a place of its own in the area.
pub spec fn are_in_order(entries: [Entry], skipped: Int, area: Rect) -> Bool {
  every i in 0..entries.size {
    entries[i].number == skipped + i + 1
      and is_inside(entries[i].place, area)
      and every j in 0..i { are_apart(entries[j].place, entries[i].place) }
  }
}

// A picture's badge is scaled here, so that its number is as large as the words.
pub fn badge_width(size: FontSize) -> Int { (key.badge_width * size).ceil_div(key.number_size) }

pub fn indent(size: FontSize) -> Int { badge_width(size) + size / 3 }

// Lists all the sentences that follow the first `skipped`, in the largest type that fits.
pub fn of_all(sentences: [Text], skipped: Int, area: Rect) -> Listing? {
  require 0 <= skipped <= sentences.size
  claim if result is some(made) {
    made.area == area
      and are_in_order(made.entries, skipped, area)
      and skipped + made.entries.size == sentences.size
  }

  var best: Listing? = none
  for size in least_size..=largest_size {
    larger = of_most(sentences, skipped, area, size) else break
    if skipped + larger.entries.size < sentences.size { break }
    best = larger
  }

  best
}

// Lists as many as fit, in no more columns than that takes. Returns none if not even one column
// fits.
pub fn of_most(sentences: [Text], skipped: Int, area: Rect, size: FontSize) -> Listing? {
  require 0 <= skipped <= sentences.size
  claim if result is some(made) {
    made.area == area
      and are_in_order(made.entries, skipped, area)
      and skipped + made.entries.size <= sentences.size
  }

  heading = try lettering.wrapped(key_intro, size, :bold, area.width)
  if heading.height() > area.height { return none }

  under = Rect { ..area, top: area.top + heading.height(), height: area.height - heading.height() }
  choices = List.filled_by(
    (area.width + gutter) / (least_column + gutter),
    at => in_columns(sentences, skipped, under, size, at + 1),
  )
  Listing { area, intro: heading, entries: try choices.max_by(entries => entries.size) }
}

// Fills each column before the next, and stops at the first sentence that has no room.
fn in_columns(
  sentences: [Text],
  skipped: Int,
  area: Rect,
  size: FontSize,
  columns: Int,
) -> List<Entry> {
  require 0 <= skipped <= sentences.size
  require columns >= 1, columns * (least_column + gutter) <= area.width + gutter
  claim are_in_order(result, skipped, area) and skipped + result.size <= sentences.size

  width = (area.width + gutter) / columns - gutter
  var entries = List<Entry>(), left = area.left, top = area.top
  for at in skipped..sentences.size {
    invariant left >= area.left and top >= area.top
    invariant every each in entries {
      each.place.left + each.place.width <= left
        or (each.place.left == left
          and each.place.width == width
          and each.place.top + each.place.height <= top)
    }

    sentence = lettering.wrapped(sentences[at], size, :normal, width - indent(size)) else break
    height = sentence.height() + badge_width(size) - line_height(size)
    if top + height > area.bottom() {
      left += width + gutter
      top = area.top
    }

    if left + width > area.right() or top + height > area.bottom() { break }
    entries.push(Entry { number: at + 1, place: Rect { left, top, width, height }, sentence })
    top += height
  }

  entries
}
