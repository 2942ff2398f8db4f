// Breaks words into lines that fit on paper. The reader's computer picks the font, so there's room
// for a wide one.
import markup
import ./paint { Inks }
import ./rect { per_mm }

pub const least_size = 5 * per_mm / 2

pub type FontSize = Int where it >= least_size

pub table Weight | width_percent: Int {
  normal         | 100
  bold           | 115
}

// Lines of type, one under another.
pub data Block { lines: List<Text>, size: FontSize, weight: Weight }

// As a percentage of the font size. These cover Verdana and DejaVu Sans.
table character_width(character: u8) -> Int {
  ' ' or '\'' or ',' or '.' or 'i' or 'j' or 'l' => 37
  '-' or ':' or '!' or 'f' or 'r' or 't' => 46
  'm' or 'w' or 'M' or 'W'               => 100
  'A'..='Z'                              => 80
  else                                   => 64
}

const typewriter_width = 61

// This is the most that a line could take, since on named paper it mustn't reach into the margins
// at all. Sheets without paper have room to spare, and make do with an average.
fn line_width(line: Str, size: FontSize, weight: Weight) -> Int {
  percent = max(line.bytes.sum(each => character_width(each)), typewriter_width * line.size)
  (size * percent * weight.width_percent).ceil_div(100 * 100)
}

// A line's baseline is one font size below its top.
pub fn line_height(size: FontSize) -> Int { (13 * size).ceil_div(10) }

pub fn Block.height(self) -> Int { @lines.size * line_height(@size) }

// Returns none if one word alone is too wide.
pub fn wrapped(words: Str, size: FontSize, weight: Weight, width: Int) -> Block? {
  var lines = List<Text>()
  for word in words.words() {
    if line_width(word, size, weight) > width { return none }

    if edit lines.last() is some(line) and line_width("{line} {word}", size, weight) <= width {
      line.add(" {word}")
    } else {
      lines.push(word)
    }
  }

  Block { lines, size, weight }
}

// Sets the words as large as fits, which may take several lines.
pub fn fitted(words: Str, largest: FontSize, weight: Weight, width: Int, height: Int) -> Block? {
  for size in reverse least_size..=largest {
    if wrapped(words, size, weight, width) is some(block) and block.height() <= height {
      return block
    }
  }

  none
}

// Whether lines start at their x, or are centered on it.
pub type Anchor = start | middle

pub fn Block.drawn(self, anchor: Anchor, x: Int, top: Int) -> Html {
  var drawn = List<Html>()
  for at, line in @lines {
    y = top + at * line_height(@size) + @size
    drawn.push(
      "<text x='{x}' y='{y}' font-size='{@size}' font-weight='{@weight.name}' text-anchor='{anchor.name}'>{line}</text>\n"
    )
  }

  "{drawn}"
}

// Gives the words in `body` their font and their ink.
pub fn inked(inks: Inks, body: Html) -> Html {
  """
    <g font-family="Trebuchet MS, Arial, sans-serif" fill="{inks.printed(:ink).hex()}">
    {body}</g>

    """
}
