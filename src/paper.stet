// The paper that the sheets are printed on, and how wide the page's pictures can be on it.
import ./print { Millimeters }
import ./rect { Rect, per_mm }

pub type Side = Int where 1 <= it <= 2000
pub type Margin = Int where it >= 0

// In millimeters.
pub data PaperSize { width: Side, height: Side }

PaperSize is Shown {
  fn text(self) -> Text { "{@width}x{@height}" }
}

pub PaperSize is FromText {
  misfit = "must be A3, A4, A5, letter, or WIDTHxHEIGHT in whole millimeters from 1 to 2000"

  fn read(text: Str) -> PaperSize? {
    name = text.lower_ascii()
    match name[..] {
      "a3" => PaperSize { width: 297, height: 420 }
      "a4" => PaperSize { width: 210, height: 297 }
      "a5" => PaperSize { width: 148, height: 210 }
      "letter" => PaperSize { width: 216, height: 279 }
      else => {
        (width, height) = name.cut('x')
        PaperSize { width: try read_side(width), height: try read_side(try height) }
      }
    }
  }
}

fn read_side(digits: Str) -> Side? { Side.of(try digits.parse_digits(10)) }

pub fn PaperSize.landscape(self) -> PaperSize {
  PaperSize { width: max(@width, @height), height: min(@width, @height) }
}

pub table Arrangement | words: Str {
  stacked             | "stacked"
  side_by_side        | "side by side"
}

// The width and height of two things of one size, with a gap between them.
pub fn Arrangement.span(self, width: Int, height: Int, gap: Int) -> (Int, Int) {
  match self {
    :stacked => (width, 2 * height + gap)
    :side_by_side => (2 * width + gap, height)
  }
}

// Where the second goes.
pub fn Arrangement.after(self, first: Rect, gap: Int) -> Rect {
  match self {
    :stacked => Rect { ..first, top: first.bottom() + gap }
    :side_by_side => Rect { ..first, left: first.right() + gap }
  }
}

// What the page keeps above, below and between its pictures.
pub const head_mm = 20
pub const foot_mm = 15
pub const gap_mm = 5

pub const least_page_picture_mm = 80

// Whether a page with pictures of this width fits. A picture's height is two thirds of its width,
// so heights are compared in thirds of a millimeter.
pub spec fn page_fits(size: PaperSize, margin: Int, arrangement: Arrangement, width: Int) -> Bool {
  match arrangement {
    :stacked => {
      2 * margin + width <= size.width
        and 3 * (2 * margin + 20 + 5 + 15) + 2 * 2 * width <= 3 * size.height
    }
    :side_by_side => {
      2 * margin + 2 * width + 5 <= size.width
        and 3 * (2 * margin + 20 + 15) + 2 * width <= 3 * size.height
    }
  }
}

// Paper that's large enough for a page. `arrangement` is the one that allows the greatest width.
pub type Paper {
  pub readonly size: PaperSize,
  pub readonly margin: Margin,
  pub readonly arrangement: Arrangement,
  pub readonly greatest_width: Millimeters,
}
  claim @greatest_width >= 80 and page_fits(@size, @margin, @arrangement, @greatest_width)
  claim every other: Arrangement { not page_fits(@size, @margin, other, @greatest_width + 1) }
  claim if page_fits(@size, @margin, :stacked, @greatest_width) { @arrangement == :stacked }

pub spec fn is_inside_margins(on: Paper, place: Rect) -> Bool {
  12 * on.margin <= place.left
    and 12 * on.margin <= place.top
    and place.left + place.width <= 12 * (on.size.width - on.margin)
    and place.top + place.height <= 12 * (on.size.height - on.margin)
}

// Returns none if the paper is too small.
pub fn Paper.of(size: PaperSize, margin: Margin) -> Paper? {
  claim (result is not none)
    == (page_fits(size, margin, :stacked, 80) or page_fits(size, margin, :side_by_side, 80))
  claim if result is some(made) { made.size == size and made.margin == margin }

  if margin > size.width / 2 or margin > size.height / 2 { return none }

  (across, down) = (size.width - 2 * margin, size.height - 2 * margin - head_mm - foot_mm)
  stacked = min(across, (3 * (down - gap_mm)).floor_div(4))
  side_by_side = min((across - gap_mm).floor_div(2), (3 * down).floor_div(2))
  greatest_width = max(stacked, side_by_side)
  if greatest_width < least_page_picture_mm { return none }

  arrangement: Arrangement = if stacked >= side_by_side { :stacked } else { :side_by_side }
  Paper { size, margin, arrangement, greatest_width }
}

// All that's inside the margins.
pub fn Paper.room(self) -> Rect {
  Rect {
    left: per_mm * @margin,
    top: per_mm * @margin,
    width: per_mm * (@size.width - 2 * @margin),
    height: per_mm * (@size.height - 2 * @margin),
  }
}
